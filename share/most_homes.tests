import random
import sim
import ./board { Board, little_cove }
import ./design { Need, Weather }
import ./samples { Sample }

fn most_for_each_wish(design: Design) -> List<Int> {
  design.stretches()
    .filter_map(stretch => design.wish_of(stretch).map(wish => in_stretch(design, wish.0, stretch)))
}

test "the most for each of Mussel Bay's wishes follows its weather and its stretches" {
  bay = Sample.bay.design()
  expect most_for_each_wish(bay) == [5, 3, 4, 5, 5, 4] and first_impossible(bay) is none
  expect in_stretch(bay, bay.creatures[5], 0) == 0
  expect first_impossible(Design { ..bay, weather: :mild }) == (3, 4)

  five = Design { ..bay, stretch_count: 5 }
  expect most_for_each_wish(five) == [6, 2, 4, 4, 3] and first_impossible(five) == (1, 2)
}

// Tries every way to add rocks on the spots from `first` up to `end`.
fn most_by_trying(
  design: Design,
  stretch: Int,
  creature: Creature,
  rocks: List<Int>,
  first: Int,
  end: Int,
) -> Int {
  homes = habitat.homes_of(habitat.survey(Board { design, rocks }), design, creature)
  var most: Int = homes.count(spot => design.stretch_of(spot) == stretch)
  for spot in first..end {
    more = rocks + [spot]
    if board.rocks_fit(design, more) {
      most = max(most, most_by_trying(design, stretch, creature, more, spot, end))
    }
  }

  most
}

test "B's third blenny takes A's help" {
  bay = Sample.bay.design()
  expect most_by_trying(bay, 1, bay.creatures[0], [], 5, 10) == 2
}

test "the most is what trying every placing finds" (seed: sim.Seed) {
  set_time_limit(2m)
  var rng = random.new(seed)
  (stretch_count, rocks_each) = [(1, 5), (2, 2), (2, 3), (3, 1), (3, 2), (8, 1)][rng.below(6)]
  (low, bears) = (rng.below(9), rng.below(12))
  creature = Creature { name: "Crab", look: :crab, dry_hours: bears, homes_wanted: 1 }
  design = Design {
    ground: List.filled_by(8, _ => Height(low + rng.below(5))),
    tides: List.filled_by(
      24,
      hour => Height(if hour % 12 < 4 { 12 - rng.below(5) } else { rng.below(13) }),
    ),
    weather: Weather.all[rng.below(4)],
    creatures: [copy creature],
    stretch_count,
    rocks_each,
    needs: [Need { creature_id: 0, dry_hours: rng.below(bears + 1) }],
  }

  stretch = rng.below(stretch_count)
  expect in_stretch(design, creature, stretch)
    == most_by_trying(design, stretch, creature, [], 0, 8)
}
