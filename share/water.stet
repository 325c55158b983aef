// How the tide floods and drains a shore. The shore is a row of spots, with the sea before the
// first and a cliff after the last. Heights and tides are measured in rocks. Water is measured in
// quarters of a rock, so that a pool can sink slowly.

pub const hours_in_day = 24
pub const quarters_per_rock = 4

pub type Hour = Int where 0 <= it < hours_in_day

// The top of the ground, or of the rocks that are piled on it, or of the tide.
pub type Height = Int where 0 <= it <= 16

// How many quarters a stranded pool sinks each hour.
pub type SinkRate = Int where 0 <= it <= quarters_per_rock

// Where the surface is at each spot, in quarters. At a dry spot, that's the top of the ground.
pub type Surface = List<Int>

pub fn in_quarters(height: Height) -> Int { height * quarters_per_rock }

// The highest ground between the sea and a spot, including the spot itself. The tide has to top it
// to get in, and any water above it runs back out.
pub fn sill(heights: [Height], spot: Int) -> Height {
  require 0 <= spot < heights.size
  claim every i in 0..=spot { heights[i] <= result }
  claim any i in 0..=spot { heights[i] == result }

  heights[..spot + 1].max() else never
}

pub fn sea_reaches(heights: [Height], tide: Height, spot: Int) -> Bool {
  require 0 <= spot < heights.size
  claim result == every i in 0..=spot { heights[i] < tide }

  sill(heights, spot) < tide
}

// The surface at one spot and one hour. The day repeats, so a pool that's stranded in the evening
// is still there in the morning.
fn surface_at(
  heights: [Height],
  tides: [Height],
  sink_rate: SinkRate,
  hour: Hour,
  spot: Int,
) -> Int {
  require tides.size == hours_in_day and 0 <= spot < heights.size

  if sea_reaches(heights, tides[hour], spot) { return in_quarters(tides[hour]) }

  (floor, brim) = (in_quarters(heights[spot]), sill(heights, spot))
  hours = hours_stranded(tides, brim, hour) else return floor
  max(floor, in_quarters(brim) - hours * sink_rate)
}

// The hour that's `count` before this one, which may be in the day before.
pub fn hours_before(hour: Hour, count: Int) -> Hour {
  require 0 <= count <= hours_in_day
  claim result == (hour + 24 - count) % 24

  if count <= hour { hour - count } else { hour - count + hours_in_day }
}

// How many hours in a row, just before this one, the tide stayed at or below `brim`. It's none if
// the tide never tops it.
fn hours_stranded(tides: [Height], brim: Height, hour: Hour) -> Hour? {
  require tides.size == hours_in_day
  claim (result is none) == every tide in tides { tide <= brim }
  claim if result is some(hours) {
    tides[hours_before(hour, hours + 1)] > brim and every other in 0..hours_in_day {
      tides[other] <= brim or (hour - 1 - other).floor_mod(hours_in_day) >= hours
    }
  }

  for hours in 0..hours_in_day {
    if tides[hours_before(hour, hours + 1)] > brim { return hours }
  }

  none
}

// The water along the whole shore at one hour.
pub fn flood(heights: [Height], tides: [Height], sink_rate: SinkRate, hour: Hour) -> Surface {
  require tides.size == hours_in_day
  claim result.size == heights.size
  claim every spot in 0..heights.size {
    result[spot] == surface_at(heights, tides, sink_rate, hour, spot)
  }

  List.filled_by(heights.size, spot => surface_at(heights, tides, sink_rate, hour, spot))
}

pub fn is_wet(
  heights: [Height],
  tides: [Height],
  sink_rate: SinkRate,
  hour: Hour,
  spot: Int,
) -> Bool {
  require tides.size == hours_in_day and 0 <= spot < heights.size

  surface_at(heights, tides, sink_rate, hour, spot) > in_quarters(heights[spot])
}

// ## The rules of the water

// If all the ground on the way to a spot is lower than the tide, the water there is at the tide's
// level. If any of it isn't, the water there is no higher than it was an hour before.
pub proof fn sea_needs_low_ground(
  heights: [Height],
  tides: [Height],
  sink_rate: SinkRate,
  hour: Hour,
  spot: Int,
) {
  require tides.size == hours_in_day and 0 <= spot < heights.size

  spec now = flood(heights, tides, sink_rate, hour)
  spec earlier = flood(heights, tides, sink_rate, hours_before(hour, 1))
  spec is_open = every i in 0..=spot { heights[i] < tides[hour] }
  claim if is_open { now[spot] == 4 * tides[hour] } else { now[spot] <= earlier[spot] }
}

// A spot behind ground that no tide tops is dry all day.
pub proof fn sealed_hollow_stays_dry(
  heights: [Height],
  tides: [Height],
  sink_rate: SinkRate,
  hour: Hour,
  wall: Int,
  spot: Int,
) {
  require tides.size == hours_in_day and 0 <= wall <= spot < heights.size
  require every tide in tides { tide <= heights[wall] }
  claim flood(heights, tides, sink_rate, hour)[spot] == 4 * heights[spot]
}

// A pool's rims are the dry spots at its two ends. So if every spot from `first` to `last` is wet,
// the water on them is level, and is no higher than a dry spot on either side.
pub proof fn pool_stays_below_rims(
  heights: [Height],
  tides: [Height],
  sink_rate: SinkRate,
  hour: Hour,
  first: Int,
  last: Int,
) {
  require tides.size == hours_in_day and 0 <= first <= last < heights.size

  spec water = flood(heights, tides, sink_rate, hour)

  require every i in first..=last { water[i] > 4 * heights[i] }

  claim every i in first..=last { water[i] == water[first] }
  claim every rim in [first - 1, last + 1] {
    if 0 <= rim < heights.size and water[rim] <= 4 * heights[rim] {
      water[first] <= 4 * heights[rim]
    }
  }

  if first < last {
    pool_stays_below_rims(heights, tides, sink_rate, hour, first, last - 1)
  }
}

// ## A wall traps water
// Pools that emptied at once would keep all the rules above. These say that the water stays.

// Once the sea has covered a spot, any wall on its seaward side holds the water up to its top in
// the next hour. Some `hours` after that, the pool has lost no more than the weather takes.
pub proof fn wall_traps_water(
  heights: [Height],
  tides: [Height],
  sink_rate: SinkRate,
  flooded: Hour,
  hours: Hour,
  wall: Int,
  spot: Int,
) {
  require tides.size == hours_in_day and 0 <= wall <= spot < heights.size
  require every i in 0..=spot { heights[i] < tides[flooded] }

  spec water = flood(heights, tides, sink_rate, (flooded + 1 + hours) % 24)
  claim water[spot] >= 4 * heights[wall] - hours * sink_rate
}

// In the first hour that it's stranded, a pool is full to the top of the highest wall between it
// and the sea. In each later one it sinks by the weather's rate, until it's dry.
pub proof fn stranded_pool_sinks_steadily(
  heights: [Height],
  tides: [Height],
  sink_rate: SinkRate,
  hour: Hour,
  wall: Int,
  spot: Int,
) {
  require tides.size == hours_in_day and 0 <= wall <= spot < heights.size
  require every i in 0..=spot { heights[i] <= heights[wall] }
  require tides[hour] <= heights[wall]

  spec now = flood(heights, tides, sink_rate, hour)
  spec earlier = flood(heights, tides, sink_rate, (hour + 23) % 24)
  claim if tides[(hour + 23) % 24] > heights[wall] {
    now[spot] == 4 * heights[wall]
  } else {
    now[spot] == max(4 * heights[spot], earlier[spot] - sink_rate)
  }
}
