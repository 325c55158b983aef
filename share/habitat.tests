import ./board { little_cove }
import ./design { DryHours, Need, Weather }

fn cove_with(rocks: List<Int>) -> List<Habitat> { survey(Board { design: little_cove(), rocks }) }

// The first five spots are covered by both tides, and dry from 21:00 to 05:00. The sixth gets only
// the morning's, and the hollow behind it keeps that water for four more hours.
test "the bare cove is wet and dry for as long as its tides say" {
  bare = cove_with([])
  expect bare.map(it => it.wet_hours()) == [9, 9, 9, 9, 9, 6, 10, 0]
  expect bare.map(it => it.dry_spell) == [9, 9, 9, 9, 9, 18, 14, 24]
  expect little_cove().creatures.map(creature => homes_of(bare, little_cove(), creature).size)
    == [0, 0, 5]
  expect happy_count(bare, little_cove()) == 1
}

// Its dry spells are 9 hours on the first five spots, and then 18, 14 and 24.
test "a creature lives from the dry hours that it needs to those that it can bear, both included" {
  homes = [(DryHours(9), DryHours(14)), (10, 14), (14, 14), (14, 18), (15, 17), (19, 23)].map(
    ((needs, bears)) => {
      snail = Creature { id: 7, name: "Snail", look: :snail, dry_hours: bears, homes_wanted: 1 }
      design = Design { ..little_cove(), needs: [Need { creature_id: 7, dry_hours: needs }] }
      homes_of(cove_with([]), design, snail)
    }
  )

  expect homes == [[0, 1, 2, 3, 4, 6], [6], [6], [5, 6], [], []]
}

// The hollow is one rock deep, and the sea covers it for six hours.
test "a pool lasts for as long as each kind of weather says" {
  hollow_in_each = Weather.all.map(weather => {
    survey(Board { design: Design { ..little_cove(), weather } })[6]
  })

  expect hollow_in_each.map(it => it.wet_hours()) == [24, 6 + 4, 6 + 2, 6 + 1]
}

test "one player's wall can help a neighbor, or harm them" {
  expect homes_by_stretch(cove_with([]), little_cove()) == [4, 1]

  // A wall of 3 shuts out the evening tide, and its pool is too shallow to make up for that.
  expect homes_by_stretch(cove_with([1, 1]), little_cove()) == [1, 0]

  // A wall of 5 keeps the third spot wet until 03:00, and the next two until 23:00.
  expect cove_with([1, 1, 1, 1]).map(it => it.dry_spell) == [9, 18, 2, 6, 6, 14, 10, 24]
  expect homes_by_stretch(cove_with([1, 1, 1, 1]), little_cove()) == [5, 2]
}

test "a wall joins the hollows behind it into one" {
  expect hollows(cove_with([1])).map(hollow => hollow.map(it => it.spot)) == [[2], [6]]
  expect hollows(cove_with([1, 1, 1, 1])).map(hollow => hollow.map(it => it.spot))
    == [[2, 3, 4, 5, 6]]
}

type Level = Height where it <= 12

test "the hollows are the runs of spots behind higher ground, and each one's deepest is the wettest" (
  ground: [Level; 12],
  tides: [Level; 24],
  weather: Weather,
) {
  design = Design {
    ..little_cove(),
    ground: ground.map(level => Height(level)),
    tides: tides.map(level => Height(level)),
    weather,
  }

  var runs = List<List<Int>>()
  for spot in 0..12 {
    if ground[..spot].all(height => height <= ground[spot]) { continue }
    if not runs.any(run => run.has(spot - 1)) { runs.push([]) }
    runs[runs.size - 1].push(spot)
  }

  found = hollows(survey(Board { design }))
  expect found.map(hollow => hollow.map(it => it.spot)) == runs
  for hollow in found {
    deepest = hollow.min_by(it => it.height) else panic("a hollow has a spot")
    expect hollow.all(it => deepest.dry_spell <= it.dry_spell)
  }
}

test "the longest dry spell is the longest run in two days end to end" (day: [Bool; 24]) {
  var run = 0, longest = 0
  for hour in 0..48 {
    run = if day[hour % 24] { 0 } else { run + 1 }
    longest = max(longest, run)
  }

  expect longest_dry_spell(day) == min(longest, 24)
}
