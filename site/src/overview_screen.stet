// How the whole class is doing.
import avatar { Avatar }
import browser
import icons { Icon }
import locale
import ../../share/ladder { Ladder }
import ../../src/account
import ../../src/overview { Note, Summary }
import ../../src/spreadsheet
import ./cells { Share }
import ./layout { Shell }
import ./learners_table { LearnersTable }
import ./rungs { Rungs }
import ./words

view OverviewScreen() at "/learners" in Shell {
  live me = await Server.account.me()
  live everyone = await Server.overview.everyone()

  fn download_log() {
    log = await Server.spreadsheet.all_days()
    Files.download(File([log], "whole-kernels-{@everyone.date}.csv"))
  }

  <title>"Learners"</title>
  <main class="flow">
    <header>
      <hgroup><h1>"Learners"</h1><p>{locale.date(@everyone.date, :full)}</p></hgroup>
      if @everyone.ladder is not none {
        <button on.click={await download_log()}>
          <Icon name={icons.download}/>"Download the log"
        </button>
      }
    </header>
    if @everyone.ladder is some(ladder) and not @everyone.learners.is_empty() {
      <Totals learners={@everyone.learners}/>
      <div class="columns even">
        <Notes learners={@everyone.learners}/>
        <Spread learners={@everyone.learners} ladder={ladder}/>
      </div>
      <section>
        <h2>"Everyone in training"</h2>
        <LearnersTable learners={@everyone.learners} ladder={ladder}/>
      </section>
    } else if not @me.allowed.has(:run_workshop) {
      <p class="empty">
        "Learners are listed here once a trainer has added them and set the ladder."
      </p>
    } else {
      <FirstSteps
        has_ladder={@everyone.ladder is not none}
        has_learners={not @everyone.learners.is_empty()}
      />
    }
  </main>
}

view FirstSteps(has_ladder: Bool, has_learners: Bool) {
  <section class="card stack">
    <h2>"Before the first weighing"</h2>
    <ol class="list">
      <Step
        is_done={has_ladder}
        detail="Choose the daily weights, the whole share and your time zone."
      >
        <a href="/ladder">"Set the ladder"</a>
      </Step>
      <Step is_done={has_learners} detail="Add a weigher too, and hand each person their slip.">
        <a href="/people">"Add the learners"</a>
      </Step>
    </ol>
  </section>
}

view Step(is_done: Bool, detail: Str, children: view()) {
  <li>
    <div>children()<small>{detail}</small></div>
    if is_done {
      <span class="badge success">"Done"</span>
    } else {
      <span class="badge">"To do"</span>
    }
  </li>
}

view Totals(learners: List<Summary>) {
  live whole = learners.sum(learner => learner.week.whole)
  live broken = learners.sum(learner => learner.week.broken)

  <dl class="stats">
    <div>
      <dt>"Recorded today"</dt>
      <dd>"{learners.count(learner => learner.is_recorded_today)} of {learners.size}"</dd>
    </div>
    <div>
      <dt>"Shelled in 7 days"</dt>
      <dd>"{locale.number(F64(@whole + @broken) / 1_000.0, max_decimals: 1)} kg"</dd>
    </div>
    <div>
      <dt>"Whole in 7 days"</dt>
      <dd><Share tenths={words.whole_tenths_if_any(@whole, @broken)}/></dd>
    </div>
  </dl>
}

table explain(note: Note) -> Str {
  :breaking   => "Too many broke on their last day that counted."
  :eased_down => "Has just been eased down a rung."
  :stuck      => "Careful, but short of the weight five days running."
  :finished   => "Has three good days in a row on the top rung."
}

view Notes(learners: List<Summary>) {
  <section class="card stack" aria-label="Worth a word">
    <h2>"Worth a word"</h2>
    if learners.all(learner => learner.note is none) {
      <p class="empty">"Nobody is breaking too many, and nobody is stuck."</p>
    }
    <ul class="list">
      for note in Note.all {
        for learner in learners if learner.note == note {
          <li>
            <Avatar name={learner.name}/>
            <div>
              <a class="person" href="/learners/{learner.id}">{learner.name}</a>
              <small>{explain(note)}</small>
            </div>
          </li>
        }
      }
    </ul>
  </section>
}

view Spread(learners: List<Summary>, ladder: Ladder) {
  <section class="card stack">
    <h2>"On the ladder today"</h2>
    <Rungs ladder={ladder}>
      view note(rung) {
        count = learners.count(learner => learner.rung == rung)
        if count > 0 {
          <span class="badge primary">{count.with_noun("learner", "learners")}</span>
        }
      }
    </Rungs>
  </section>
}
