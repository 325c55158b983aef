// What a visitor sees in place of any screen that needs an account.
import ../../share/board { Board }
import ../../share/samples { Sample }
import ./picture { ShorePicture }
import ./sign_in { SignInForm }

const showpiece = Board { design: Sample.point.design(), rocks: [1, 1, 1, 8, 8, 8, 15, 15, 15] }

pub view Welcome() {
  <main class="welcome light">
    <div class="intro">
      <div class="stack pitch">
        <h1>"Keepers of the Tide Pools"</h1>
        <p>"Move rocks, trap the falling tide, and see who comes to live in your pools."</p>
        <div><a class="button" href="/practice">"Try the practice shore"</a></div>
      </div>
      <SignInForm/>
    </div>
    <div class="backdrop"><ShorePicture board={showpiece} hour={13}/></div>
  </main>
}
