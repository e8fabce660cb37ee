// Where someone uses the code on their slip to choose a password.
import calls
import ../../src/account
import ./layout { Field, Layout }
import ./sign_in { Doorway }

view SlipScreen() at "/slip" in Layout {
  var is_set = false

  action use_slip(code: Text, password: Text) {
    skip if running

    await Server.account.use_slip(code, password) catch error {
      if error.code != "bad-link" { fail error }
      advice = "That code is wrong, used or too old. Check it, or ask your trainer for a new slip."
      fail calls.invalid(advice, field: "code")
    }

    @is_set = true
  }

  <title>"Choose a password"</title>
  <Doorway>
    <h2>"Choose a password"</h2>
    if @is_set {
      <p role="status">"Your password has been set. Your username is on your slip."</p>
      // Someone else may be signed in on this browser.
      <button class="primary" autofocus on.click={Server.sign_out("/")}>"Sign in with it"</button>
    } else {
      <form on.submit={use_slip(form)}>
        <Field label="Code on your slip" name="code" required autocomplete="one-time-code"/>
        <Field
          label="New password"
          name="password"
          type="password"
          required
          autocomplete="new-password"
        />
        <button class="primary">"Set my password"</button>
      </form>
      <a href="/">"I already have a password"</a>
    }
  </Doorway>
}
