// Who would live where, going by how long each spot stays wet.
import ./board { Board }
import ./design { Creature, Design }
import ./water { Height, Hour, hours_in_day }

// One spot's day. A `dry_spell` of 24 hours means that it's never wet.
pub data Habitat { spot: Int, height: Height, wet_by_hour: List<Bool>, dry_spell: Int }

pub fn survey(board: Board) -> List<Habitat> {
  claim result.size == board.design.ground.size
  claim every spot in 0..result.size {
    identical(result[spot], habitat_at(board.design, board.heights(), spot))
  }

  heights = board.heights()
  List.filled_by(heights.size, spot => habitat_at(board.design, heights, spot))
}

fn habitat_at(design: Design, heights: [Height], spot: Int) -> Habitat {
  require 0 <= spot < heights.size

  wet_by_hour = List.filled_by(hours_in_day, hour => {
    water.is_wet(heights, design.tides, design.weather.sink_rate, Hour(hour), spot)
  })

  Habitat { spot, height: heights[spot], dry_spell: longest_dry_spell(wet_by_hour), wet_by_hour }
}

// The longest wait for water, from any hour of the day.
fn longest_dry_spell(wet_by_hour: [Bool]) -> Int {
  require wet_by_hour.size == hours_in_day
  claim every start in 0..hours_in_day { wait_for_water(wet_by_hour, start) <= result }
  claim any start in 0..hours_in_day { wait_for_water(wet_by_hour, start) == result }

  List.filled_by(hours_in_day, start => wait_for_water(wet_by_hour, start)).max() else never
}

fn wait_for_water(wet_by_hour: [Bool], start: Hour) -> Int {
  require wet_by_hour.size == hours_in_day
  claim 0 <= result <= 24
  claim result == 24 or wet_by_hour[(start + result) % 24]
  claim every wait in 0..result { not wet_by_hour[(start + wait) % 24] }

  for wait in 0..hours_in_day {
    if wet_by_hour[(start + wait) % hours_in_day] { return wait }
  }

  hours_in_day
}

pub fn Habitat.wet_hours(self) -> Int { @wet_by_hour.count(is_wet => is_wet) }

pub fn Habitat.is_too_dry(self, creature: Creature) -> Bool { @dry_spell > creature.dry_hours }

pub fn Habitat.is_too_wet(self, design: Design, creature: Creature) -> Bool {
  @dry_spell < design.need_of(creature)
}

pub fn Habitat.suits(self, design: Design, creature: Creature) -> Bool {
  not @is_too_dry(creature) and not @is_too_wet(design, creature)
}

// A spot's day depends only on its height and its sill, so a shore of two spots can stand for it.
pub fn suits_behind(design: Design, creature: Creature, sill: Height, height: Height) -> Bool {
  habitat_at(design, [sill, height], 1).suits(design, creature)
}

// Who lives here, starting with whoever needs water the most.
pub fn Habitat.residents(self, design: Design) -> List<Creature> {
  claim is_permutation(result, design.creatures.filter(creature => @suits(design, creature)))
  claim every i in 1..result.size { result[i - 1].dry_hours <= result[i].dry_hours }

  design.creatures
    .filter(creature => @suits(design, creature))
    .sorted_by(creature => creature.dry_hours)
}

// At any hour, the water comes back to a creature's home before it has been dry for too long.
pub proof fn nobody_dries_out(
  design: Design,
  heights: [Height],
  spot: Int,
  creature: Creature,
  hour: Hour,
) {
  require 0 <= spot < heights.size

  spec home = habitat_at(design, heights, spot)
  spec wait = wait_for_water(home.wet_by_hour, hour)
  claim if home.suits(design, creature) {
    0 <= wait <= creature.dry_hours
      and water.flood(heights, design.tides, design.weather.sink_rate, (hour + wait) % 24)[spot]
        > 4 * heights[spot]
  }
}

// The spots where a creature lives.
pub fn homes_of(habitats: [Habitat], design: Design, creature: Creature) -> List<Int> {
  habitats.filter(habitat => habitat.suits(design, creature)).map(habitat => habitat.spot)
}

// How many kinds of creature have all the homes that they want.
pub fn happy_count(habitats: [Habitat], design: Design) -> Int {
  design.creatures.count(
    creature => homes_of(habitats, design, creature).size >= creature.homes_wanted
  )
}

// A spot counts once for each kind of creature that lives on it.
pub fn homes_by_stretch(habitats: [Habitat], design: Design) -> List<Int> {
  List.filled_by(design.stretch_count, stretch => {
    habitats
      .filter(habitat => design.stretch_of(habitat.spot) == stretch)
      .sum(habitat => habitat.residents(design).size)
  })
}

// Each hollow is a run of spots that have higher ground between them and the sea.
pub fn hollows(habitats: [Habitat]) -> List<List<Habitat>> {
  var found = List<List<Habitat>>(), sill = 0
  for habitat in habitats {
    if habitat.height >= sill {
      sill = habitat.height
      found.push([])
    } else {
      found[found.size - 1].push(habitat)
    }
  }

  found.filter(hollow => not hollow.is_empty())
}

// ## The rules of the homes
// The picture, the lists, the score and the diary all start from `survey`. These say what they get,
// in terms of the water alone.

// From any hour, the water covers this spot again before the creature has been dry for too long.
// And from some hour, it stays off the spot for as long as the creature needs.
pub spec fn can_live_at(board: Board, spot: Int, creature: Creature) -> Bool {
  opaque

  0 <= spot < board.design.ground.size
    and (every hour in 0..24 {
      any wait in 0..=creature.dry_hours { is_covered(board, spot, (hour + wait) % 24) }
    })
    and any hour in 0..24 {
      every wait in 0..board.design.need_of(creature) {
        not is_covered(board, spot, (hour + wait) % 24)
      }
    }
}

spec fn is_covered(board: Board, spot: Int, hour: Hour) -> Bool {
  require 0 <= spot < board.design.ground.size

  water.flood(board.heights(), board.design.tides, board.design.weather.sink_rate, hour)[spot]
    > 4 * board.heights()[spot]
}

// The picture draws a spot's water only in the hours that the survey calls wet.
pub proof fn survey_follows_the_water(board: Board, spot: Int, hour: Hour) {
  require 0 <= spot < board.design.ground.size

  spec home = survey(board)[spot]
  claim home.spot == spot and home.height == board.heights()[spot]
  claim home.wet_by_hour[hour] == is_covered(board, spot, hour)
}

proof fn suits_whoever_can_live_there(board: Board, spot: Int, creature: Creature) {
  require 0 <= spot < board.design.ground.size
  claim survey(board)[spot].suits(board.design, creature) == can_live_at(board, spot, creature)

  spec wet = survey(board)[spot].wet_by_hour
  prove every hour in 0..24 { wet[hour] == is_covered(board, spot, hour) } by {
    survey_follows_the_water(board, spot, hour)
  }

  prove every hour in 0..24 {
    (wait_for_water(wet, hour) <= creature.dry_hours)
      == any wait in 0..=creature.dry_hours { is_covered(board, spot, (hour + wait) % 24) }
  }

  spec need = board.design.need_of(creature)
  prove every hour in 0..24 {
    (wait_for_water(wet, hour) >= need)
      == every wait in 0..need { not is_covered(board, spot, (hour + wait) % 24) }
  }
}

pub proof fn sill_and_height_decide(board: Board, spot: Int, creature: Creature) {
  require 0 <= spot < board.design.ground.size

  spec heights = board.heights()
  spec sill = water.sill(heights, spot)
  claim can_live_at(board, spot, creature)
    == suits_behind(board.design, creature, sill, heights[spot])

  suits_whoever_can_live_there(board, spot, creature)
  prove water.sill([sill, heights[spot]], 1) == sill
  prove habitat_at(board.design, heights, spot).wet_by_hour
    == habitat_at(board.design, [sill, heights[spot]], 1).wet_by_hour
}

// A spot's residents are all the creatures that can live there, and no others.
pub proof fn residents_are_those_who_can_live_there(board: Board, spot: Int) {
  require 0 <= spot < board.design.ground.size
  claim is_permutation(
    survey(board)[spot].residents(board.design),
    board.design.creatures.filter(creature => can_live_at(board, spot, creature)),
  )

  spec home = survey(board)[spot]
  prove every creature in board.design.creatures {
    home.suits(board.design, creature) == can_live_at(board, spot, creature)
  } by {
    suits_whoever_can_live_there(board, spot, creature)
  }

  filter_same(
    board.design.creatures,
    it => home.suits(board.design, it),
    it => can_live_at(board, spot, it),
  )
}

pub spec fn spots_for(board: Board, creature: Creature) -> [Int] {
  range_list(0, board.design.ground.size).filter(spot => can_live_at(board, spot, creature))
}

// A creature's homes are all the spots where it can live, and no others, each listed once.
pub proof fn homes_are_where_it_can_live(board: Board, creature: Creature) {
  claim homes_of(survey(board), board.design, creature) == spots_for(board, creature)

  spec habitats = survey(board)
  prove every spot in 0..habitats.size {
    habitats[spot].spot == spot
      and habitats[spot].suits(board.design, creature) == can_live_at(board, spot, creature)
  } by {
    suits_whoever_can_live_there(board, spot, creature)
  }

  prove every count in 0..=habitats.size {
    homes_of(habitats[..count], board.design, creature)
      == range_list(0, count).filter(spot => can_live_at(board, spot, creature))
  }
}

pub proof fn score_counts_those_with_enough_homes(board: Board) {
  claim happy_count(survey(board), board.design) == board.design.creatures.count(
    creature => spots_for(board, creature).size >= creature.homes_wanted
  )

  prove every creature in board.design.creatures {
    homes_of(survey(board), board.design, creature) == spots_for(board, creature)
  } by {
    homes_are_where_it_can_live(board, creature)
  }
}

pub spec fn homes_in(board: Board, stretch: Int) -> Int {
  range_list(0, board.design.ground.size)
    .filter(spot => board.design.stretch_of(spot) == stretch)
    .sum(spot => board.design.creatures.count(creature => can_live_at(board, spot, creature)))
}

pub proof fn stretch_counts_its_own_homes(board: Board, stretch: Int) {
  require 0 <= stretch < board.design.stretch_count
  claim homes_by_stretch(survey(board), board.design)[stretch] == homes_in(board, stretch)

  spec habitats = survey(board)
  spec creatures = board.design.creatures
  prove every spot in 0..habitats.size {
    habitats[spot].spot == spot
      and habitats[spot].residents(board.design).size
        == creatures.count(it => can_live_at(board, spot, it))
  } by {
    residents_are_those_who_can_live_there(board, spot)
  }

  prove every count in 0..=habitats.size {
    habitats[..count]
        .filter(it => board.design.stretch_of(it.spot) == stretch)
        .sum(it => it.residents(board.design).size)
      == range_list(0, count)
        .filter(spot => board.design.stretch_of(spot) == stretch)
        .sum(spot => creatures.count(it => can_live_at(board, spot, it)))
  }
}

// The homes that one creature has within one stretch.
pub spec fn homes_within(board: Board, creature: Creature, stretch: Int) -> Int {
  range_list(0, board.design.ground.size)
    .count(spot => board.design.stretch_of(spot) == stretch and can_live_at(board, spot, creature))
}

pub proof fn stretch_has_its_share_of_homes(board: Board, creature: Creature, stretch: Int) {
  spec design = board.design
  claim homes_of(survey(board), design, creature).count(spot => design.stretch_of(spot) == stretch)
    == homes_within(board, creature, stretch)

  spec habitats = survey(board)
  prove every spot in 0..habitats.size {
    habitats[spot].spot == spot
      and habitats[spot].suits(design, creature) == can_live_at(board, spot, creature)
  } by {
    suits_whoever_can_live_there(board, spot, creature)
  }

  prove every count in 0..=habitats.size {
    homes_of(habitats[..count], design, creature).count(spot => design.stretch_of(spot) == stretch)
      == range_list(0, count)
        .count(spot => design.stretch_of(spot) == stretch and can_live_at(board, spot, creature))
  }
}
