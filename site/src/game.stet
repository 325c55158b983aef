// What a shared shore and the practice shore have in common.
import widgets/toasts
import ../../share/board { Board, Move }
import ../../share/design { CreatureId, Weather }
import ../../share/habitat
import ./findings { Findings, SpotCard }
import ./goals { Goals }
import ./stage { Stage }
import ./tide_clock { TideClock }
import ./wish_note { WishNote }

// `children` go beside the lists of who lives where.
pub view Game(board: Board, own_stretch: Int?, tenders: [Text?], on.move: Move, children: view()) {
  live habitats = habitat.survey(board)
  var hour = tide_clock.best_hour(board.design.tides)
  var selected: Int? = none
  var pressed: CreatureId? = none

  fn try_move(move: Move) {
    stretch = own_stretch else return
    if board.refusal(stretch, move) is some(refusal) {
      toasts.show(refusal.message, kind: :warning)
    } else {
      on.move(move)
    }
  }

  <div class="card game">
    <Goals habitats={@habitats} design={board.design} pressed={edit @pressed}/>

    // The key ends a drag whose spot may have gone, since nothing would hear it being let go.
    <Stage
      key={board.design.ground.size}
      board={board}
      hour={@hour}
      only={goals.pressed_creature(board.design, @pressed)}
      own_stretch={own_stretch}
      tenders={tenders}
      selected={edit @selected}
      on.move={try_move(value)}
    />
    <div class="controls">
      <TideClock tides={board.design.tides} hour={edit @hour}/>
      if own_stretch is some(stretch) {
        <Bucket left={board.in_bucket(stretch)} supply={board.design.rocks_each}>
          <WishNote habitats={@habitats} design={board.design} stretch={stretch} label="Your wish"/>
        </Bucket>
      }
    </div>
    if @selected is some(spot) and @habitats.get(spot) is some(home) {
      <SpotCard board={board} home={home} hour={@hour} on.close={@selected = none}/>
    }
  </div>
  <div class="below">
    <div class="stack findings"><Findings design={board.design} habitats={@habitats}/></div>
    <aside class="stack">children()</aside>
  </div>
}

pub view HowToPlay(weather: Weather) {
  <ol class="how-to-play">
    <li><b>"Build a wall."</b>" Press + under your stretch, or drag a rock to another spot."</li>
    <li>
      <b>"Trap the tide."</b>
      " Water stays behind your wall as the sea goes out. It's {weather.name} here, so {weather.effect}."
    </li>
    <li><b>"Think of your neighbors."</b>" The sea has to get over your wall to reach them."</li>
    <li>
      <b>"Find everyone a home."</b>
      " A creature settles on each spot that suits it. Press a spot to see who's there, or a creature in the score to see all its homes."
    </li>
    <li>
      <b>"Leave some air."</b>
      " No creature can be dry for too long, but some need a dry spell each day too. A deep pool is too wet for them."
    </li>
    <li>
      <b>"Grant the wishes."</b>
      " A stretch may wish for some homes there for one creature, and anyone's rocks can help. The shore thrives once every creature is happy and every wish is granted."
    </li>
  </ol>
}

view Bucket(left: Int, supply: Int, children: view()) {
  <div class="bucket">
    <div aria-hidden="true">
      for rock in 0..supply { <i class.out={rock >= left}></i> }
    </div>
    <p role="status">"{left} of {supply.with_noun("rock", "rocks")} in your bucket"</p>
    children()
  </div>
}
