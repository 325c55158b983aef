import ./board { Board }
import ./samples { Sample, winning_rocks }

const bay = Sample.bay.design()

fn habitats_with(rocks: [Int]) -> List<Habitat> { habitat.survey(Board { design: bay, rocks }) }

fn home_counts(rocks: [Int]) -> List<Int> {
  bay.creatures.map(creature => Int(habitat.homes_of(habitats_with(rocks), bay, creature).size))
}

fn standings(rocks: [Int]) -> Text {
  bay.stretches()
    .filter_map(stretch => progress(habitats_with(rocks), bay, stretch))
    .map(wish => "{wish.found}/{wish.wanted}")
    .join(" ")
}

test "with no rocks out, Mussel Bay has three happy creatures and no wish granted" {
  expect home_counts([]) == [3, 8, 13, 12, 9, 4]
  expect habitat.homes_of(habitats_with([]), bay, bay.creatures[4]).map(spot => spot + 1)
    == [12, 17, 18, 19, 20, 21, 23, 25, 29]
  expect standings([]) == "3/4 1/3 1/3 4/5 3/4 3/4"
  expect score(habitats_with([]), bay) == Score { happy: 3, creatures: 6, granted: 0, wishes: 6 }
}

test "the winning rocks make every creature happy, and grant every wish" {
  expect home_counts(winning_rocks) == [5, 10, 10, 10, 9, 5]
  expect granted(habitats_with(winning_rocks), bay) == [0, 1, 2, 3, 4, 5]
  expect score(habitats_with(winning_rocks), bay).is_thriving()
}

test "a shore with every creature happy doesn't thrive while a wish waits, nor the other way round" {
  habitats = habitats_with(winning_rocks.filter(spot => spot != 15))
  expect progress(habitats, bay, 3) == Progress { creature: bay.creatures[3], wanted: 5, found: 4 }
  expect score(habitats, bay) == Score { happy: 6, creatures: 6, granted: 5, wishes: 6 }
  expect not score(habitats, bay).is_thriving()

  var greedy = copy bay
  greedy.creatures[0].homes_wanted = 6
  expect not score(habitats_with(winning_rocks), greedy).is_thriving()
}
