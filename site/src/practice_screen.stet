// A shore that anyone can play on alone. It lives in the browser, and nothing is saved.
import ../../share/board { Board }
import ../../share/samples { Sample }
import ./layout { Brand, Layout }
import ./picture { ShorePicture }
import ./tide_clock { TideClock }

view PracticeScreen() at "/practice" in Layout {
  var board = Board { design: Sample.cove.design() }
  var hour = tide_clock.best_hour(@board.design.tides)

  <title>"Practice shore"</title>
  <div class="shell">
    <header><Brand/></header>
    <main class="flow">
      <h1>"Practice shore"</h1>
      <ShorePicture board={@board} hour={@hour}/>
      <TideClock tides={@board.design.tides} hour={edit @hour}/>
    </main>
  </div>
}
