// Signing in, which loads the page afresh at the same address.
import ../../src/account
import ./kernel { Kernel }
import ./layout { Field }

// The frame around a screen for someone who isn't signed in.
pub view Doorway(children: view()) {
  <main class="doorway">
    <div class="motto">
      <Kernel/>
      <h1>"Whole Kernels First"</h1>
      <p class="muted">
        "Care comes before speed. Keep your kernels whole, and your target grows with you."
      </p>
    </div>
    <div class="card stack">children()</div>
  </main>
}

pub view Welcome() {
  live has_accounts = Server.account.has_accounts()

  <Doorway>
    <h2>"Welcome"</h2>
    if @has_accounts == false {
      <p class="alert warning">
        "There's no trainer yet. To add one, start the server with the settings ADMIN_EMAIL and ADMIN_PASSWORD."
      </p>
    }
    <SignInForm/>
  </Doorway>
}

view SignInForm() {
  <form on.submit={await Server.account.sign_in(form)}>
    <Field label="Username" name="username" required autocomplete="username" autocapitalize="none"/>
    <Field
      label="Password"
      name="password"
      type="password"
      required
      autocomplete="current-password"
    />
    <button class="primary">"Sign in"</button>
  </form>

  // This loads a new page, so that SignInAgain doesn't stay over it.
  <a href="/slip" rel="external">"I have a slip from my trainer"</a>
  <small class="muted">"If you've forgotten your password, ask your trainer for a new slip."</small>
}

// For a session that ends while a screen is open. The same person signs in with no reload.
pub view SignInAgain() {
  // Escape does nothing, since there's no screen to go back to.
  <dialog aria-label="Sign in again" class="sign-in-again" on.cancel={}>
    <h2>"Your session has ended"</h2>
    <SignInForm/>
  </dialog>
}
