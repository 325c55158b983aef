// A shore that anyone can play on alone. It lives in the browser, and nothing is saved.
import ../../share/board { Board }
import ../../share/samples { Sample }
import ../../share/words
import ./game { Game, HowToPlay }
import ./layout { Brand, Layout }

view PracticeScreen() at "/practice" in Layout {
  var board = Board { design: Sample.cove.design() }
  var own_stretch = 0
  live tenders = List.filled_by(@board.design.stretch_count, stretch => {
    if stretch == @own_stretch { some(Text("You")) } else { none }
  })

  <title>"Practice shore"</title>
  <div class="shell">
    <header>
      <Brand/>
      <div class="row"><a class="button" href="/">"Done"</a></div>
    </header>
    <main class="flow">
      <header>
        <hgroup>
          <h1>"Practice shore"</h1>
          <p>
            "Press + to build a wall, then run the tide and see who moves in. Nothing here is saved."
          </p>
        </hgroup>
        <div class="segmented" role="group" aria-label="Your stretch">
          for stretch in 0..@tenders.size {
            <button aria-pressed={stretch == @own_stretch} on.click={@own_stretch = stretch}>
              "Tend {words.stretch_letter(stretch)}"
            </button>
          }
        </div>
        <button on.click={@board = Board { design: @board.design }}>"Start over"</button>
      </header>
      <Game
        board={@board}
        own_stretch={@own_stretch}
        tenders={@tenders}
        on.move={@board = @board.preview(@own_stretch, [value])}
      >
        <h2>"How to play"</h2>
        <HowToPlay weather={@board.design.weather}/>
      </Game>
    </main>
  </div>
}
