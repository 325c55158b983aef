// The day's tides, with a slider that picks an hour and a button that plays through them.
import icons { Icon }
import ../../share/design { Tides, max_level }
import ../../share/water { Hour, hours_in_day }
import ../../share/words

// Pools show best at the lowest tide in daylight, so pictures start there.
pub fn best_hour(tides: Tides) -> Hour {
  var best: Hour = 7
  for hour in 8..18 {
    if tides[hour] < tides[best] { best = hour }
  }

  best
}

pub view TideClock(tides: Tides, edit hour: Hour) {
  var is_playing = false

  task advance {
    run while @is_playing

    loop {
      await sleep(700ms)
      @hour = (@hour + 1) % hours_in_day
    }
  }

  <div class="tide-clock">
    <button type="button" class="primary" on.click={@is_playing = not @is_playing}>
      if @is_playing {
        <Icon name={icons.pause}/>"Stop the tide"
      } else {
        <Icon name={icons.play}/>"Run the tide"
      }
    </button>
    <p class="reading"><b>{words.clock_time(@hour)}</b>" " <span>"Tide at {tides[@hour]}"</span></p>
    <div class="dial">
      <div class="bars" aria-hidden="true">
        for at, tide in tides key at {
          <div class.now={at == @hour} style.height="{10 + 90 * tide / max_level}%"></div>
        }
      </div>
      <input
        type="range"
        aria-label="Hour"
        aria-valuetext={words.clock_time(@hour)}
        min="0"
        max="23"
        value={edit @hour}
        on.input={@is_playing = false}
      />
      <div class="ticks" aria-hidden="true">
        for at in [0, 6, 12, 18] { <span>{words.clock_time(at)}</span> }
      </div>
    </div>
  </div>
}
