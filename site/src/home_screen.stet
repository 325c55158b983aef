// The first screen lists the shores that someone keeps or has joined.
import router
import ../../share/board { Board }
import ../../share/habitat
import ../../share/samples { Sample }
import ../../share/wishes
import ../../share/words
import ../../src/account
import ../../src/shores { ShoreView }
import ./goals
import ./layout { Shell }
import ./picture { ShorePicture }
import ./presses
import ./tide_clock { best_hour }

view HomeScreen() at "/" in Shell {
  live me = await Server.account.me()
  live my_shores = await Server.shores.mine()

  <main class="flow">
    <header>
      <h1>"Your shores"</h1>
      <JoinForm/>
      if @me.may_make_shores {
        <a class="button primary" href="/new-shore/cove">"Make a shore"</a>
      }
    </header>
    if @my_shores.is_empty() {
      <p class="muted">
        "You aren't on a shore yet. If you have a code from a keeper, type it in above."
      </p>
    }
    <ul class="shores">
      for shore in @my_shores { <ShoreCard shore={shore}/> }
      <Tile board={Board { design: Sample.cove.design() }}>
        <h2><a href="/practice">"Practice shore"</a></h2>
        <p class="muted">"Try building on your own. Nothing is saved."</p>
      </Tile>
    </ul>
  </main>
}

view JoinForm() {
  <form
    class="row"
    on.submit={
      id = await presses.join(form)
      router.push("/shores/{id}")
    }
  >
    <div>
      <input
        name="code"
        aria-label="Shore code"
        placeholder="Shore code"
        required
        autocomplete="off"
        autocapitalize="characters"
      />
    </div>
    <button>"Join"</button>
  </form>
}

view ShoreCard(shore: ShoreView) {
  live score = wishes.score(habitat.survey(shore.board), shore.board.design)

  <Tile board={shore.board}>
    <h2><a href="/shores/{shore.id}">{shore.name}</a></h2>
    <p class="muted">"Kept by {if shore.is_keeper { "you" } else { shore.keeper }}"</p>
    <div class="row">
      <span class="badge" class.success={@score.is_thriving()}>{goals.headline(@score)}</span>
      if @score.wishes > 0 {
        <span class="badge" class.success={@score.is_thriving()}>{goals.wish_count(@score)}</span>
      }
      <span class="badge">{shore.players.size.with_noun("player", "players")}</span>
      if shore.own_stretch is some(stretch) {
        <span class="badge primary">"You tend {words.stretch_letter(stretch)}"</span>
      }
    </div>
  </Tile>
}

view Tile(board: Board, children: view()) {
  <li class="card tile">
    <ShorePicture board={board} hour={best_hour(board.design.tides)}/>
    <div class="stack">children()</div>
  </li>
}
