// A learner's speed and breakage, in two panels with a column for each weighed day. It's laid out
// in percents, so that its words stay the same size on a phone.
import icons { Icon }
import locale
import time { Date }
import ../../share/climb { JudgedDay }
import ../../src/comparison { Others }
import ./words { grams }

table Span   | label: Str | days: Int {
  fortnight  | "14 days"  | 14
  month      | "30 days"  | 30
  everything | "All"      | Int.max_value()
}

// Everyone else's whole share in tenths of a percent, for each day that has one.
type Shares = Map<Date, Int>

// The days are oldest first, and there's at least one.
pub view Chart(days: List<JudgedDay>, others_grams: List<Others>) {
  var span = Span.fortnight
  live shown: List<JudgedDay> = days[max(days.size - @span.days, 0)..]
  live others_shares =
    Map.of(others_grams, it => (it.date, words.whole_tenths(it.whole, it.broken)))

  <section class="card chart" aria-label="Speed and breakage">
    <header class="row">
      <h2>"Speed and breakage"</h2>
      if days.size > Span.fortnight.days {
        <div class="segmented end" role="group" aria-label="Weighed days to show">
          for choice in Span.all {
            <button aria-pressed={choice == @span} on.click={@span = choice}>{choice.label}</button>
          }
        </div>
      }
    </header>
    <SpeedPanel days={@shown} others_shares={@others_shares}/>
    <BreakagePanel days={@shown} others_shares={@others_shares}/>
    <Dates days={@shown}/>
  </section>
}

view SpeedPanel(days: List<JudgedDay>, others_shares: Shares) {
  live top = axis_top(days.map(day => max(day.weights.total(), day.full_target)), step: 1_000)

  <div class="legend">
    <h3>"Shelled"</h3>
    <span class="whole">"Whole"</span>
    <span class="broken">"Broken"</span>
    <span class="target">"Target"</span>
    if days.any(day => day.is_short()) { <span class="short">"Short day"</span> }
  </div>
  <div class="panel speed">
    <Axis labels={[grams(@top), grams(@top / 2), "0"]}/>
    <div class="plot">
      for day in days {
        <div
          class="day"
          role="img"
          aria-label={caption(day, others_shares)}
          data-tip={caption(day, others_shares)}
        >
          // This reaches up to the rung's weight, to show that a lower target isn't a lower rung.
          if day.is_short() {
            <i class="short" style.height="{height(day.full_target, @top)}%"></i>
          }
          match day.move() {
            :up => <Icon name={icons.arrow_up} class="success"/>
            :down => <Icon name={icons.arrow_down} class="danger"/>
            :hold => {}
          }
          <i class="broken" style.height="{height(day.weights.broken, @top)}%"></i>
          <i class="whole" style.height="{height(day.weights.whole, @top)}%"></i>
          <i class="target" style.bottom="{height(day.target, @top)}%"></i>
        </div>
      }
    </div>
  </div>
}

view BreakagePanel(days: List<JudgedDay>, others_shares: Shares) {
  live rings = days.filter_map(day => others_breakage(day, others_shares))
  live top = axis_top(days.map(day => max(breakage(day), limit(day))) + @rings, step: 200)
  live points =
    List.filled_by(days.size, i => (F64(i) + 0.5, 100.0 - height(breakage(days[i]), @top)))

  <div class="legend">
    <h3>"Share that broke"</h3>
    <span class="limit">"Too many"</span>
    if not @rings.is_empty() { <span class="others">"Everyone else"</span> }
  </div>
  <div class="panel breakage">
    <Axis labels={[words.percent(@top), words.percent(@top / 2), "0"]}/>
    <div class="plot">
      <svg viewBox="0 0 {days.size} 100" preserveAspectRatio="none" aria-hidden="true">
        for i in 1..@points.size {
          <line x1={@points[i - 1].0} y1={@points[i - 1].1} x2={@points[i].0} y2={@points[i].1}/>
        }
      </svg>
      for day in days {
        <div class="day" data-tip={caption(day, others_shares)}>
          <i class="limit" style.bottom="{height(limit(day), @top)}%"></i>
          if others_breakage(day, others_shares) is some(tenths) {
            <i class="others" style.bottom="{height(tenths, @top)}%"></i>
          }
          <i
            class="dot"
            class.over={day.verdict is :broken}
            style.bottom="{height(breakage(day), @top)}%"
          ></i>
        </div>
      }
    </div>
  </div>
}

view Axis(labels: List<Text>) {
  <div class="axis" aria-hidden="true">
    for i, label in labels key i { <span>{label}</span> }
  </div>
}

// At most four days are named, counting back from the latest, since a phone has room for no more.
view Dates(days: List<JudgedDay>) {
  live step = days.size.ceil_div(4)

  <div class="dates" aria-hidden="true">
    for i, day in days {
      <div>
        if (days.size - 1 - i) % @step == 0 { <span>{locale.date(day.date, :month_and_day)}</span> }
      </div>
    }
  </div>
}

fn caption(day: JudgedDay, others_shares: Shares) -> Text {
  date = locale.date(day.date, :month_and_day)
  target = words.target_in(day.target, day.weights.minutes, day.full_day)
  note = if day.verdict is :too_short { " {day.verdict.label()}." } else { "" }
  own = "{date}: {words.total_and_share(day.weights)}. The target was {target}.{note}"
  share = others_shares.get(day.date) else return own
  "{own} Everyone else: {words.percent(share)} whole."
}

// These three are in tenths of a percent.
fn breakage(day: JudgedDay) -> Int {
  1_000 - words.whole_tenths(day.weights.whole, day.weights.broken)
}

fn others_breakage(day: JudgedDay, others_shares: Shares) -> Int? {
  1_000 - (try others_shares.get(day.date))
}

fn limit(day: JudgedDay) -> Int { 10 * (100 - day.whole_percent) }

// The first multiple of `step` that all the values fit under.
fn axis_top(values: [Int], step: Int) -> Int { max((values.max() else 0).ceil_div(step), 1) * step }

fn height(value: Int, top: Int) -> F64 { F64(value * 1_000 / top) / 10.0 }

expect axis_top([0], step: 200) == 200 and axis_top([2_000, 10], step: 1_000) == 2_000
