// A learner's own screen, and the same as a weigher or a trainer sees it.
import locale
import ../../share/climb { Place }
import ../../src/account
import ../../src/progress { Progress }
import ./chart { Chart }
import ./days_table { DaysTable }
import ./layout { Shell }
import ./rungs { Rungs }
import ./target_card { TargetCard }

view TodayScreen() at "/today" in Shell {
  live mine = await Server.progress.mine()

  <title>"Today"</title>
  <Report title="Hello, {@mine.name}" shown={@mine} may_correct={false}/>
}

view LearnerScreen(id: Text) at "/learners/{id}" in Shell {
  live me = await Server.account.me()
  live theirs = await Server.progress.of(id)

  <title>{@theirs.name}</title>
  <Report title={@theirs.name} shown={@theirs} may_correct={@me.allowed.has(:weigh)}/>
}

view Report(title: Str, shown: Progress, may_correct: Bool) {
  live recorded_today =
    shown.days.last_where(day => day.date == shown.date and day.entry.mark is not :blank)
  live weighed = shown.days.filter_map(day => day.judged)

  <main class="flow">
    <header>
      <hgroup><h1>{title}</h1><p>{locale.date(shown.date, :full)}</p></hgroup>
    </header>
    if not shown.is_learning {
      <p class="alert">"{shown.name} isn't in training, so has no target."</p>
    } else if shown.today is some(today) and shown.tomorrow is some(tomorrow) {
      <div class="columns even">
        <TargetCard today={today} tomorrow={tomorrow} recorded={@recorded_today}/>
        <PlaceCard place={today}/>
      </div>
    } else {
      <p class="empty">"The first target will be here once a trainer has set the ladder."</p>
    }
    if @weighed.is_empty() {
      <p class="empty">"A chart of speed and breakage starts with the first weighing."</p>
    } else {
      <Chart days={@weighed} others_grams={shown.others}/>
    }
    if not shown.days.is_empty() {
      <section>
        <h2>"Day by day"</h2>
        <DaysTable days={shown.days} links_to_sheets={may_correct and shown.is_learning}/>
      </section>
    }
  </main>
}

view PlaceCard(place: Place) {
  <section class="card stack">
    <h2>"Rung {place.standing.rung} of {place.ladder.top()}"</h2>
    <Rungs ladder={place.ladder} current={place.standing.rung}/>
  </section>
}
