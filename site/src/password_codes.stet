// The password codes that an admin has made, and has yet to hand over. The server gives each just
// once, so they're kept here, and not by a row or a screen that someone else's change could remove.
import widgets/dialog
import ./presses

data Handout { key code: Text, owner: Text }

var handouts: List<Handout> = []

pub action replace_password(id: Text, name: Text) {
  skip if running for id

  detail = "Their old password stops working at once, and you get a code to give them."
  if await dialog.confirm("Replace {name}'s password?", detail, accept: "Make a code") {
    code = await presses.make_password_code(id)
    @handouts.push(Handout { code, owner: name })
  }
}

fn close(code: Str) { @handouts.retain(handout => handout.code != code) }

pub view PasswordCodes() {
  for handout in @handouts {
    <dialog.AlertDialog aria-label="Password code" on.close={close(handout.code)}>
      <div class="stack">
        <h2>"Give {handout.owner} this code"</h2>
        <p><code>{handout.code}</code></p>
        <p>"They type it in at “Forgot your password?”. It works once, within a week."</p>
        <button class="primary" on.click={close(handout.code)}>"Done"</button>
      </div>
    </dialog.AlertDialog>
  }
}
