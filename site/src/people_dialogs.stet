// Adding or renaming a person, and the slip that they're handed.
import browser
import editing { Draft }
import icons { Icon }
import widgets/dialog
import ../../share/usernames { Username }
import ../../src/people { Account, PersonName }
import ../../src/roles { Role }
import ./kernel { Kernel }
import ./layout { Field }

pub data Slip { name: Text, username: Text, code: Text }

pub table duties(role: Role) -> Str {
  :learner => "A learner is weighed each day, and sees only their own weights."
  :weigher => "A weigher sees and records every learner's weights."
  :trainer => "A trainer can do everything, and can change anyone's account, including yours."
}

pub view AddDialog(on.add: Slip, on.close) {
  var role = Role.learner

  fn add(name: PersonName, username: Username) {
    code = await Server.people.add(name, username, @role)
    await on.add(Slip { name, username, code })
    on.close()
  }

  <dialog.Dialog aria-label="Add a person" on.close={on.close()}>
    <h2>"Add a person"</h2>
    <form on.submit={await add(form)}>
      <Field label="Name" name="name" required autocomplete="off" autofocus/>
      <Field
        label="Username or phone number"
        name="username"
        required
        autocomplete="off"
        autocapitalize="none"
      />
      <label>
        "Role"
        <select value={edit @role}>
          for choice in Role.all { <option value={choice.name}>{choice.name}</option> }
        </select>
      </label>
      <p class="muted">{duties(@role)}</p>
      <footer>
        <button type="button" on.click={on.close()}>"Cancel"</button>
        <button class="primary">"Add and make a slip"</button>
      </footer>
    </form>
  </dialog.Dialog>
}

pub view RenameDialog(person: Account, on.close) {
  var draft = Draft.of(person.name)

  <dialog.Dialog aria-label="Rename" on.close={on.close()}>
    <h2>"Rename {person.name}"</h2>
    <form
      edits={edit @draft}
      key={person.id}
      on.submit={
        await Server.people.rename(person.id, form)
        on.close()
      }
    >
      <Field label="New name" value={edit @draft} required autofocus/>
      <footer>
        <button type="button" on.click={on.close()}>"Cancel"</button>
        <button class="primary">"Save"</button>
      </footer>
    </form>
  </dialog.Dialog>
}

// The code can't be shown again, so a stray click outside doesn't close this.
pub view SlipDialog(slip: Slip, on.close) {
  var site_address = window.location.origin

  <dialog.AlertDialog class="stack" aria-label="Slip" on.close={on.close()}>
    <div class="slip stack">
      <h2 class="row"><Kernel/>"For {slip.name}"</h2>
      <p>"Open {@site_address}/slip and type this code to choose your password."</p>
      <dl>
        <div><dt>"Code"</dt><dd>{slip.code}</dd></div>
        <div><dt>"Username"</dt><dd>{slip.username}</dd></div>
      </dl>
      <small>"The code works once, within a week."</small>
    </div>
    <p class="muted">"Print it or copy it now. It isn't shown again."</p>
    <footer>
      <button on.click={Window.print()}><Icon name={icons.printer}/>"Print"</button>
      <button class="primary" on.click={on.close()}>"Done"</button>
    </footer>
  </dialog.AlertDialog>
}
