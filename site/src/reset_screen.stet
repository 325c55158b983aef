// Where someone who has forgotten their password uses the code that an admin gave them.
import calls
import ../../src/reset
import ./layout { Field, Layout }

view ResetScreen() at "/forgot-password" in Layout {
  var is_set = false

  <title>"Forgot your password?"</title>
  <main class="flow narrow">
    <h1>"Forgot your password?"</h1>
    if @is_set {
      <p role="status">"Your password has been set."</p>
      // Someone else may be signed in on this browser.
      <button class="primary" autofocus on.click={Server.sign_out("/")}>"Sign in with it"</button>
    } else {
      <p>"Ask the grown-up who runs this site for a code. Then choose a new password here."</p>
      <form
        class="card"
        on.submit={
          await Server.reset.set_password(form) catch error {
            if error.code != "bad-link" { fail error }
            fail calls.invalid(
              "That code is wrong, used or too old. Ask for another.",
              field: "code",
            )
          }
          @is_set = true
        }
      >
        <Field label="Code" name="code" required autocomplete="one-time-code" data-never-store=""/>
        <Field
          label="New password"
          name="password"
          type="password"
          required
          autocomplete="new-password"
        />
        <button class="primary">"Set password"</button>
        <a href="/">"Back"</a>
      </form>
    }
  </main>
}
