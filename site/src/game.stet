// What a shared shore and the practice shore have in common.
import widgets/toasts
import ../../share/board { Board, Move }
import ./stage { Stage }
import ./tide_clock { TideClock }

pub view Game(board: Board, own_stretch: Int?, tenders: [Text?], on.move: Move) {
  var hour = tide_clock.best_hour(board.design.tides)
  var selected: Int? = none

  fn try_move(move: Move) {
    stretch = own_stretch else return
    if board.refusal(stretch, move) is some(refusal) {
      toasts.show(refusal.message, kind: :warning)
    } else {
      on.move(move)
    }
  }

  <div class="card game">
    <Stage
      board={board}
      hour={@hour}
      own_stretch={own_stretch}
      tenders={tenders}
      selected={edit @selected}
      on.move={try_move(value)}
    />
    <div class="controls">
      <TideClock tides={board.design.tides} hour={edit @hour}/>
      if own_stretch is some(stretch) {
        <Bucket left={board.in_bucket(stretch)} supply={board.design.rocks_each}/>
      }
    </div>
  </div>
}

view Bucket(left: Int, supply: Int) {
  <div class="bucket">
    <div aria-hidden="true">
      for rock in 0..supply { <i class.out={rock >= left}></i> }
    </div>
    <p role="status">"{left} of {supply.with_noun("rock", "rocks")} in your bucket"</p>
  </div>
}
