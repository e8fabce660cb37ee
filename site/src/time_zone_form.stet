// Where a trainer says which time zone the workshop is in.
import editing { Draft }
import locale
import widgets/combobox { Option }
import widgets/toasts
import ../../src/time_zone

pub view TimeZoneCard() {
  live saved = Server.time_zone.current()

  <section class="card stack">
    <h2>"The working day"</h2>
    <p class="muted">
      "A new day begins at midnight in the workshop's time zone."
      if locale.zone_name() is some(here) and here != @saved { " This device is set to {here}." }
    </p>
    if @saved is some(saved) { <TimeZoneForm saved={saved}/> }
  </section>
}

view TimeZoneForm(saved: Text) {
  var draft = Draft.of(some(saved))
  var words = ""
  live matches = Server.time_zone.search(@words)

  <form
    edits={edit @draft}
    key={1}
    on.submit={
      await Server.time_zone.set(form)
      toasts.show("The time zone has been saved.", kind: :success)
    }
  >
    <combobox.SelectField
      aria-label="Time zone"
      value={edit @draft}
      saved={option(saved)}
      options={@matches.map(names => names.map(name => option(name)))}
      no_options="Try the name of a large city near you."
      on.search={@words = value}
    />
    <button>"Save the time zone"</button>
  </form>
}

fn option(name: Str) -> Option { Option { value: name, label: name } }
