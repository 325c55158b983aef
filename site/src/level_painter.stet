// A row of bars that a keeper shapes by drawing over them. The same numbers can be typed beside it.
import ../../share/design { max_level }
import ../../share/water { Height }

pub view LevelPainter(levels: List<Height>, color: Literal, on.paint: List<Height>) {
  var last_bar: Int? = none

  fn paint(pointer: PointerEvent) {
    bar = (pointer.x / pointer.width * F64(levels.size)).floor().to_int_clamped(0, levels.size - 1)
    level = ((1.0 - pointer.y / pointer.height) * F64(max_level + 1)).floor()

    // A quick stroke jumps over bars, so those since the last one are painted too.
    from = @last_bar else bar
    var painted = levels
    for i in min(from, bar)..=max(from, bar) { painted[i] = level.to_int_clamped(0, max_level) }

    @last_bar = bar
    on.paint(painted)
  }

  <div
    class="painter"
    aria-hidden="true"
    on.pointerdown={if not levels.is_empty() { paint(event) }}
    on.pointermove={if @last_bar is not none { paint(event) }}
    on.pointerup={@last_bar = none}
    on.pointercancel={@last_bar = none}
  >
    for i, level in levels key i {
      <div
        style.height="{100 * (level + 1) / (max_level + 1)}%"
        style.background-color={color}
      ></div>
    }
  </div>
}
