// High water is at 22:00 and 23:00, and the tide is out for the rest of the day.
const late_tide: List<Height> = List.filled_by(24, hour => if hour >= 22 { 5 } else { 0 })

test "the falling tide leaves a pool at its rim, which sinks on past midnight" {
  heights: List<Height> = [0, 3, 1, 2, 6]
  expect flood(heights, late_tide, 2, 23) == [20, 20, 20, 20, 24]
  expect flood(heights, late_tide, 2, 0) == [0, 12, 12, 12, 24]
  expect flood(heights, late_tide, 2, 1) == [0, 12, 10, 10, 24]
  expect flood(heights, late_tide, 2, 3) == [0, 12, 6, 8, 24]
  expect flood(heights, late_tide, 2, 4) == [0, 12, 4, 8, 24]
  expect flood(heights, late_tide, 0, 21) == [0, 12, 12, 12, 24]
}

test "ground that's level with the tide keeps the sea out" {
  expect flood([0, 5, 1], late_tide, 0, 23) == [20, 20, 4]
  expect flood([0, 4, 1], late_tide, 0, 23) == [20, 20, 20]
}

test "pools on a slope each stand at their own rim" {
  expect flood([2, 0, 4, 1, 3], late_tide, 0, 9) == [8, 8, 16, 16, 16]
}

// A slow model, which knows nothing of sills. The sea walks inland, pools shrink, and then water
// trickles off any spot that's higher than its neighbor.
fn next_hour(
  heights: [Height],
  before: [Int],
  last_tide: Int,
  tide: Int,
  sink_rate: Int,
) -> Surface {
  reach = heights.find_where(height => height >= tide) else heights.size
  last_reach = heights.find_where(height => height >= last_tide) else heights.size
  var water = List.filled_by(heights.size, i => {
    if i < reach { return 4 * tide }
    if i < last_reach { before[i] } else { max(4 * heights[i], before[i] - sink_rate) }
  })

  loop {
    var is_still = true
    for i in reach..heights.size {
      left = if i == 0 { 4 * tide } else { water[i - 1] }
      right = water.get(i + 1) else 1000
      if water[i] > max(4 * heights[i], min(left, right)) {
        water[i] -= 1
        is_still = false
      }
    }

    if is_still { return water }
  }
}

test "the water matches a model that lets it trickle, from its second day on" (
  heights: List<Height>,
  tides: [Height; 24],
  sink_rate: SinkRate,
) {
  var water = heights.map(in_quarters)
  for elapsed in 0..72 {
    hour = elapsed % 24
    water = next_hour(heights, water, tides[(hour + 23) % 24], tides[hour], sink_rate)
    if elapsed >= 24 { expect flood(heights, tides, sink_rate, hour) == water }
  }
}
