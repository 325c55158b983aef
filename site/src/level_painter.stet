// A row of bars that a keeper shapes by drawing over them. The same numbers can be typed beside it.
import ../../share/design { max_level }
import ../../share/water { Height }

// The finger or mouse that's drawing, and where it last was.
data Stroke { pointer_id: Int, x: F64 }

pub view LevelPainter(levels: List<Height>, color: Literal, on.paint: List<Height>) {
  var stroke: Stroke? = none

  fn is_drawing(pointer: PointerEvent) -> Bool { @stroke?.pointer_id == pointer.id }

  fn bar_at(x: F64, width: F64) -> Int {
    (x / width * F64(levels.size)).floor().to_int_clamped(0, levels.size - 1)
  }

  fn paint(pointer: PointerEvent) {
    if levels.is_empty() { return }
    level = ((1.0 - pointer.y / pointer.height) * F64(max_level + 1)).floor()

    // A quick stroke jumps over bars, so those since the last one are painted too.
    from = bar_at(@stroke?.x else pointer.x, pointer.width)
    to = bar_at(pointer.x, pointer.width)
    var painted = levels
    for i in min(from, to)..=max(from, to) { painted[i] = level.to_int_clamped(0, max_level) }

    @stroke = Stroke { pointer_id: pointer.id, x: pointer.x }
    on.paint(painted)
  }

  <div
    class="painter"
    aria-hidden="true"
    on.pointerdown={if @stroke is none and event.button == 0 { paint(event) }}
    on.pointermove={if is_drawing(event) { paint(event) }}
    on.pointerup={if is_drawing(event) { @stroke = none }}
    on.pointercancel={if is_drawing(event) { @stroke = none }}
  >
    for i, level in levels key i {
      <div
        style.height="{100 * (level + 1) / (max_level + 1)}%"
        style.background-color={color}
      ></div>
    }
  </div>
}
