// The page. Each screen is a view with an address. To add one, write it in a file of its own and
// import that file here.
import calls { CallError }
import site
import widgets/dialog
import ./layout { Layout }
import ./account_screen
import ./home_screen
import ./people_screen
import ./plan_screens
import ./practice_screen
import ./presses
import ./reset_screen
import ./shore_screen
import ./sign_in
import ./welcome { Welcome }

const config = site.Config {}

// The server takes the page's word that the keeper has agreed to lose the children's work. What the
// question says, that it's in sight, and that a save which loses nothing asks nothing, are only
// tested.
claim before presses.reply_to(press) {
  press is not (:change(_, :diary | :rocks_and_diary, _) | :start_over(_) | :delete(_))
    or dialog.confirm returned true
}

// A mutation that a button awaits by itself can be taken for an earlier press.
claim never uses Server.mutations except [
  presses.call,
  shore_screen.move_rock,
  account_screen.AccountScreen,
  reset_screen.ResetScreen,
  sign_in.SignInForm,
]

// This takes a screen's place if there's no such address, or if a query that the screen awaits is
// refused.
view ErrorPage(error: CallError) at else in Layout {
  // If a session has just ended, the layout is already offering a sign-in.
  if error.kind is :signed_out and not Server.session_ended {
    <Welcome/>
  } else {
    <main class="flow narrow">
      <h1>{error.message}</h1>
      <a href="/">"Go to your shores"</a>
    </main>
  }
}
