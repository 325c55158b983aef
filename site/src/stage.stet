// The picture with its controls: a button over each spot, buttons for a player's own rocks, and a
// label under each stretch.
import icons { Icon }
import ../../share/board { Board, Move }
import ../../share/design { Creature }
import ../../share/numbering
import ../../share/water { Hour }
import ../../share/words
import ./picture { ShorePicture }

// The finger or mouse that holds a rock, and the move that letting go would make.
data Drag { pointer_id: Int, move: Move }

// `tenders` has the name of whoever tends each stretch, and `only` is as for the picture.
pub view Stage(
  board: Board,
  hour: Hour,
  only: Creature?,
  own_stretch: Int?,
  tenders: [Text?],
  edit selected: Int?,
  on.move: Move,
) {
  var is_fitted = false

  // While a rock is being dragged, the picture shows the shore as if it had been dropped.
  var dragged: Drag? = none
  live shown = if @dragged is some(drag) {
    board.preview(own_stretch, [drag.move])
  } else {
    copy board
  }

  live own_spots = if own_stretch is some(stretch) {
    board.design.spots_in(stretch)
  } else {
    List<Int>()
  }

  task scroll_to_own_stretch {
    restart on own_stretch, @is_fitted

    await next_draw()
    if own_stretch is not none { Window.scroll_into_view("own-stretch") }
  }

  // On a small screen the stage scrolls sideways, unless it's shrunk to fit.
  <button class="ghost small fit" on.click={@is_fitted = not @is_fitted}>
    if @is_fitted {
      <Icon name={icons.zoom_in}/>"Look closer"
    } else {
      <Icon name={icons.zoom_out}/>"See the whole shore"
    }
  </button>
  <div class="scroller" class.fitted={@is_fitted}>
    <div class="stage" style.--columns={picture.column_count(board.design.ground.size)}>
      <div class="scene"><ShorePicture board={@shown} hour={hour} only={only}/></div>
      for stretch, tender in tenders key stretch {
        <StretchMarks
          stretch={stretch}
          spots={board.design.spots_in(stretch)}
          tender={tender}
          is_own={stretch == own_stretch}
        />
      }
      for spot in board.design.spots() {
        <SpotButton
          spot={spot}
          is_selected={spot == @selected}
          can_drag={@own_spots.has(spot) and board.pile(spot) > 0}
          dragged={edit @dragged}
          on.select={@selected = spot}
          on.move={on.move(value)}
        />
      }
      for spot in @own_spots {
        <RockButtons spot={spot} pile={board.pile(spot)} on.move={on.move(value)}/>
      }
    </div>
  </div>
}

// The grid counts its columns from 1, and starts in the open sea.
fn grid_column(spot: Int) -> Int { picture.sea_columns + spot + 1 }

view StretchMarks(stretch: Int, spots: [Int], tender: Text?, is_own: Bool) {
  live first = grid_column(spots[0])

  <div class="stretch stretch-{stretch}" style.--first={@first} style.--span={spots.size}>
    <div class="bounds" class.own={is_own} id={if is_own { "own-stretch" }}></div>
    <p class="tag">
      // A name that doesn't fit is cut short, but keeps its number.
      (name, number) = numbering.name_and_number(tender else "Free")
      <span class="tender"><b>{words.stretch_letter(stretch)}</b>" {name}"</span>
      if number != "" { <span class="number">{number}</span> }
    </p>
  </div>
}

view SpotButton(
  spot: Int,
  is_selected: Bool,
  can_drag: Bool,
  edit dragged: Drag?,
  on.select,
  on.move: Move,
) {
  fn has_rock(pointer: PointerEvent) -> Bool { @dragged?.pointer_id == pointer.id }

  fn drag_to(pointer: PointerEvent) {
    offset = (pointer.x / pointer.width).floor().to_int_clamped(-99, 99)
    move = Move { from: :spot(spot), to: :spot(spot + offset) }
    @dragged = Drag { pointer_id: pointer.id, move }
  }

  fn drop_rock() {
    move = @dragged.take()?.move else return
    if move.from != move.to { on.move(move) }
  }

  <button
    class="plain spot"
    class.draggable={can_drag}
    style.--first={grid_column(spot)}
    aria-label="Look at spot {spot + 1}"
    aria-pressed={is_selected}
    on.click={on.select()}
    on.pointerdown={if can_drag and @dragged is none and event.button == 0 { drag_to(event) }}
    on.pointermove={if has_rock(event) { drag_to(event) }}
    on.pointerup={if has_rock(event) { drop_rock() }}
    on.pointercancel={if has_rock(event) { @dragged = none }}
  >
    "{spot + 1}"
  </button>
}

// Plus is never disabled, so that a child who presses it is told why nothing happened.
view RockButtons(spot: Int, pile: Int, on.move: Move) {
  <div class="rock-buttons" style.--first={grid_column(spot)}>
    <button
      aria-label="Put a rock on spot {spot + 1}"
      on.click={on.move(Move { from: :bucket, to: :spot(spot) })}
    >
      <Icon name={icons.plus}/>
    </button>
    <button
      aria-label="Take a rock from spot {spot + 1}"
      disabled={pile == 0}
      on.click={on.move(Move { from: :spot(spot), to: :bucket })}
    >
      <Icon name={icons.minus}/>
    </button>
  </div>
}
