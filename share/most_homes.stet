// The most homes that any placing of everyone's rocks can give a creature within one stretch.
//
// There are far too many placings to try. But all that the rocks nearer the sea do to a spot is set
// its sill, and use up some of its stretch's bucket. So this works back from the cliff, and keeps
// the best that can be done from each spot on, for every sill and every number of rocks left.
import ./board { max_pile }
import ./design { Creature, Design, max_level }
import ./habitat
import ./placings
import ./water { Height }

const height_count = max_level + max_pile + 1

pub fn in_stretch(design: Design, creature: Creature, stretch: Int) -> Int {
  claim never panics
  claim result == placings.most(design, creature, stretch)

  suits = List.filled_by(height_count, sill => {
    List.filled_by(sill + 1, height => habitat.suits_behind(design, creature, sill, height))
  })

  var best = List.filled(height_count, List.filled(design.rocks_each + 1, 0))
  for spot in reverse 0..design.ground.size {
    invariant is_best(design, creature, stretch, spot, best)

    best = List.filled_by(height_count, sill => List.filled_by(design.rocks_each + 1, left => {
      best_from(design, creature, stretch, spot, sill, left, suits, best)
    }))
  }

  best[0][design.rocks_each]
}

// `suits` is by a spot's sill and its height. `later` is the next spot's best, by the sill so far
// and the rocks left.
fn best_from(
  design: Design,
  creature: Creature,
  stretch: Int,
  spot: Int,
  sill: Height,
  left: Int,
  suits: [List<Bool>],
  later: [List<Int>],
) -> Int {
  proved require 0 <= spot < design.ground.size and 0 <= left <= design.rocks_each
  proved require is_table_of_suits(design, creature, suits)
  proved require is_best(design, creature, stretch, spot + 1, later)
  claim never panics
  claim result == placings.best(design, creature, stretch, spot, sill, left, min(left, 4))

  counts = design.stretch_of(spot) == stretch
  shares_bucket = design.stretch_of(spot + 1) == design.stretch_of(spot)
  var most = 0
  for pile in 0..min(left, max_pile) + 1 {
    invariant most
      == if pile == 0 {
        0
      } else {
        placings.best(design, creature, stretch, spot, sill, left, pile - 1)
      }

    height = design.ground[spot] + pile
    new_sill = max(sill, height)
    here = if counts and suits[new_sill][height] { 1 } else { 0 }
    most =
      max(most, here + later[new_sill][if shares_bucket { left - pile } else { design.rocks_each }])
  }

  most
}

spec fn is_table_of_suits(design: Design, creature: Creature, suits: [List<Bool>]) -> Bool {
  suits.size == height_count and every sill in 0..height_count {
    suits[sill].size == sill + 1 and every height in 0..=sill {
      suits[sill][height] == habitat.suits_behind(design, creature, sill, height)
    }
  }
}

spec fn is_best(
  design: Design,
  creature: Creature,
  stretch: Int,
  spot: Int,
  best: [List<Int>],
) -> Bool {
  0 <= spot <= design.ground.size and best.size == height_count and every sill in 0..height_count {
    best[sill].size == design.rocks_each + 1 and every left in 0..=design.rocks_each {
      best[sill][left] == placings.best(design, creature, stretch, spot, sill, left, min(left, 4))
    }
  }
}

// The first stretch whose wish no placing grants, and the most that it could get.
pub fn first_impossible(design: Design) -> (Int, Int)? {
  claim never panics
  claim (result is none) == are_all_possible(design)
  claim if result is some((stretch, most)) {
    0 <= stretch < design.stretch_count
      and design.wish_of(stretch) is some((creature, wanted))
      and most == placings.most(design, creature, stretch) < wanted
      and every earlier in 0..stretch { placings.is_possible(design, earlier) }
  }

  for stretch in 0..design.stretch_count {
    invariant every earlier in 0..stretch { placings.is_possible(design, earlier) }

    (creature, wanted) = design.wish_of(stretch) else continue
    most = in_stretch(design, creature, stretch)
    if wanted > most { return (stretch, most) }
  }

  none
}

pub spec fn are_all_possible(design: Design) -> Bool {
  every stretch in 0..design.stretch_count { placings.is_possible(design, stretch) }
}
