// Proves that `most`, which most_homes.stet works out, is the most homes that any placing of rocks
// gives. A `Board` is any placing that the rules allow. Nothing calls this code.
import ./board { Board, Move, rocks_stay_within_limits }
import ./design { Creature, Design }
import ./habitat { homes_within }
import ./water
import ./wishes

pub spec fn most(design: Design, creature: Creature, stretch: Int) -> Int {
  best(design, creature, stretch, 0, 0, design.rocks_each, min(design.rocks_each, 4))
}

pub spec fn is_possible(design: Design, stretch: Int) -> Bool {
  if design.wish_of(stretch) is some((creature, wanted)) {
    wanted <= most(design, creature, stretch)
  } else {
    true
  }
}

// The most homes from this spot on, behind this sill, with `left` rocks in its stretch's bucket and
// up to `pile` of those on this spot.
pub spec fn best(
  design: Design,
  creature: Creature,
  stretch: Int,
  spot: Int,
  sill: Int,
  left: Int,
  pile: Int,
) -> Int {
  require 0 <= spot <= design.ground.size and 0 <= sill <= 16 and 0 <= pile <= min(left, 4)
  decreases (design.ground.size - spot) * 5 + pile
  claim 0 <= result <= design.ground.size - spot

  if spot == design.ground.size { return 0 }
  height = design.ground[spot] + pile
  rest = if shares_bucket(design, spot) { left - pile } else { design.rocks_each }
  with_pile = homes_on(design, creature, stretch, spot, max(sill, height), height)
    + best(design, creature, stretch, spot + 1, max(sill, height), rest, min(rest, 4))
  if pile == 0 {
    with_pile
  } else {
    max(with_pile, best(design, creature, stretch, spot, sill, left, pile - 1))
  }
}

spec fn shares_bucket(design: Design, spot: Int) -> Bool {
  require 0 <= spot < design.ground.size

  design.stretch_of(spot + 1) == design.stretch_of(spot)
}

spec fn homes_on(
  design: Design,
  creature: Creature,
  stretch: Int,
  spot: Int,
  sill: Int,
  height: Int,
) -> Int {
  require 0 <= spot < design.ground.size and 0 <= height <= sill <= 16

  if design.stretch_of(spot) == stretch and habitat.suits_behind(design, creature, sill, height) {
    1
  } else {
    0
  }
}

// ## A walk along one placing, from the sea

spec fn height_at(board: Board, spot: Int) -> Int {
  require 0 <= spot < board.design.ground.size
  claim 0 <= result <= 16

  board.design.ground[spot] + board.pile(spot)
}

spec fn sill_before(board: Board, spot: Int) -> Int {
  require 0 <= spot <= board.design.ground.size
  decreases spot
  claim 0 <= result <= 16

  if spot == 0 {
    0
  } else {
    max(sill_before(board, spot - 1), height_at(board, spot - 1))
  }
}

spec fn homes_before(board: Board, creature: Creature, stretch: Int, spot: Int) -> Int {
  require 0 <= spot <= board.design.ground.size
  decreases spot

  if spot == 0 { return 0 }
  homes_before(board, creature, stretch, spot - 1) + homes_on(
    board.design,
    creature,
    stretch,
    spot - 1,
    sill_before(board, spot),
    height_at(board, spot - 1),
  )
}

spec fn left_at(board: Board, spot: Int) -> Int {
  require 0 <= spot <= board.design.ground.size
  decreases spot

  if spot == 0 or not shares_bucket(board.design, spot - 1) { return board.design.rocks_each }
  left_at(board, spot - 1) - board.pile(spot - 1)
}

// The homes before this spot, and the best that could follow them.
spec fn outlook(board: Board, creature: Creature, stretch: Int, spot: Int) -> Int {
  require 0 <= spot <= board.design.ground.size and left_at(board, spot) >= 0

  left = left_at(board, spot)
  homes_before(board, creature, stretch, spot)
    + best(board.design, creature, stretch, spot, sill_before(board, spot), left, min(left, 4))
}

proof fn sill_is_the_highest(board: Board, spot: Int) {
  require 0 <= spot < board.design.ground.size
  decreases spot
  claim sill_before(board, spot + 1) == water.sill(board.heights(), spot)

  if spot > 0 { sill_is_the_highest(board, spot - 1) }
}

proof fn walk_counts_homes(board: Board, creature: Creature, stretch: Int, spot: Int) {
  require 0 <= spot <= board.design.ground.size
  decreases spot
  claim homes_before(board, creature, stretch, spot) == range_list(0, spot).count(
    it => board.design.stretch_of(it) == stretch and habitat.can_live_at(board, it, creature)
  )

  if spot > 0 {
    walk_counts_homes(board, creature, stretch, spot - 1)
    sill_is_the_highest(board, spot - 1)
    habitat.sill_and_height_decide(board, spot - 1, creature)
  }
}

proof fn stretches_are_in_order(design: Design, first: Int, second: Int) {
  require 0 <= first <= second < design.ground.size
  claim design.stretch_of(first) is some(a) and design.stretch_of(second) is some(b) and a <= b
}

spec fn used_before(design: Design, rocks: [Int], spot: Int) -> Int {
  require 0 <= spot <= design.ground.size

  rocks.count(rock => rock < spot and design.stretch_of(rock) == design.stretch_of(spot))
}

proof fn left_is_what_is_unused(board: Board, spot: Int) {
  require 0 <= spot < board.design.ground.size
  decreases spot
  claim left_at(board, spot)
    == board.design.rocks_each - used_before(board.design, board.rocks, spot)

  spec design = board.design
  if spot > 0 {
    left_is_what_is_unused(board, spot - 1)
    if shares_bucket(design, spot - 1) {
      prove every n in 0..=board.rocks.size {
        used_before(design, board.rocks[..n], spot)
          == used_before(design, board.rocks[..n], spot - 1)
            + board.rocks[..n].count(rock => rock == spot - 1)
      }
    } else {
      prove every rock in board.rocks {
        rock >= spot or design.stretch_of(rock) != design.stretch_of(spot)
      } by {
        if rock < spot {
          stretches_are_in_order(design, rock, spot - 1)
          stretches_are_in_order(design, spot - 1, spot)
        }
      }
    }
  }
}

proof fn pile_fits(board: Board, spot: Int) {
  require 0 <= spot < board.design.ground.size
  claim 0 <= board.pile(spot) <= min(left_at(board, spot), 4)

  spec design = board.design
  left_is_what_is_unused(board, spot)
  if design.stretch_of(spot) is some(own) {
    prove every n in 0..=board.rocks.size {
      used_before(design, board.rocks[..n], spot) + board.rocks[..n].count(rock => rock == spot)
        <= board.rocks[..n].count(rock => design.stretch_of(rock) == own)
    }

    rocks_stay_within_limits(board, spot, own)
  }
}

// ## No placing does better

proof fn more_rocks_are_no_worse(
  design: Design,
  creature: Creature,
  stretch: Int,
  spot: Int,
  sill: Int,
  left: Int,
  few: Int,
  many: Int,
) {
  require 0 <= spot < design.ground.size and 0 <= sill <= 16 and 0 <= few <= many <= min(left, 4)
  decreases many
  claim best(design, creature, stretch, spot, sill, left, few)
    <= best(design, creature, stretch, spot, sill, left, many)

  if few < many {
    more_rocks_are_no_worse(design, creature, stretch, spot, sill, left, few, many - 1)
  }
}

proof fn outlook_never_improves(board: Board, creature: Creature, stretch: Int, spot: Int) {
  require 0 <= spot <= board.design.ground.size
  decreases spot
  claim left_at(board, spot) >= 0
    and outlook(board, creature, stretch, spot) <= most(board.design, creature, stretch)

  if spot > 0 {
    outlook_never_improves(board, creature, stretch, spot - 1)
    pile_fits(board, spot - 1)
    spec left = left_at(board, spot - 1)
    more_rocks_are_no_worse(
      board.design,
      creature,
      stretch,
      spot - 1,
      sill_before(board, spot - 1),
      left,
      board.pile(spot - 1),
      min(left, 4),
    )
  }
}

pub proof fn no_placing_gives_more(board: Board, creature: Creature, stretch: Int) {
  claim homes_within(board, creature, stretch) <= most(board.design, creature, stretch)

  outlook_never_improves(board, creature, stretch, board.design.ground.size)
  walk_counts_homes(board, creature, stretch, board.design.ground.size)
}

// ## Some placing does as well

// Puts rocks on a spot by its player's own moves.
fn piled(board: Board, spot: Int, pile: Int) -> Board {
  proved require 0 <= spot < board.design.ground.size and 0 <= pile <= min(left_at(board, spot), 4)
  proved require board.rocks.size <= 4 * spot and every rock in board.rocks { rock < spot }
  claim never panics
  claim identical(result.design, board.design)
  claim every other: Int {
    result.pile(other) == if other == spot { pile } else { board.pile(other) }
  }

  claim result.rocks.size <= 4 * (spot + 1) and every rock in result.rocks { rock <= spot }

  own = board.design.stretch_of(spot) else never
  proof left_is_what_is_unused(board, spot)
  prove board.in_bucket(own) == left_at(board, spot)
  var built = board
  for count in 0..pile {
    invariant identical(built.design, board.design) and built.rocks.size == board.rocks.size + count
    invariant built.in_bucket(own) == board.in_bucket(own) - count
    invariant every other: Int {
      built.pile(other) == if other == spot { count } else { board.pile(other) }
    }

    built = built.after(own, Move { from: :bucket, to: :spot(spot) }) catch _ { never }
  }

  built
}

proof fn walk_looks_only_back(
  one: Board,
  other: Board,
  creature: Creature,
  stretch: Int,
  spot: Int,
) {
  require identical(one.design, other.design) and 0 <= spot <= one.design.ground.size
  require every earlier in 0..spot { one.pile(earlier) == other.pile(earlier) }
  decreases spot
  claim sill_before(one, spot) == sill_before(other, spot)
  claim left_at(one, spot) == left_at(other, spot)
  claim homes_before(one, creature, stretch, spot) == homes_before(other, creature, stretch, spot)

  if spot > 0 {
    walk_looks_only_back(one, other, creature, stretch, spot - 1)
  }
}

// The fewest rocks on this spot that do as well as any number up to `pile`.
spec fn best_pile(
  design: Design,
  creature: Creature,
  stretch: Int,
  spot: Int,
  sill: Int,
  left: Int,
  pile: Int,
) -> Int {
  require 0 <= spot < design.ground.size and 0 <= sill <= 16 and 0 <= pile <= min(left, 4)
  decreases pile
  claim 0 <= result <= pile
  claim best(design, creature, stretch, spot, sill, left, result)
    == best(design, creature, stretch, spot, sill, left, pile)
  claim result == 0
    or best(design, creature, stretch, spot, sill, left, result - 1)
      < best(design, creature, stretch, spot, sill, left, result)

  if pile == 0
      or best(design, creature, stretch, spot, sill, left, pile - 1)
        < best(design, creature, stretch, spot, sill, left, pile) {
    return pile
  }

  best_pile(design, creature, stretch, spot, sill, left, pile - 1)
}

proof fn outlook_can_be_kept(board: Board, creature: Creature, stretch: Int, spot: Int) {
  require 0 <= spot <= board.design.ground.size and left_at(board, spot) >= 0
  require board.rocks.size <= 4 * spot and every rock in board.rocks { rock < spot }
  decreases board.design.ground.size - spot
  claim any done: Board {
    identical(done.design, board.design)
      and homes_within(done, creature, stretch) == outlook(board, creature, stretch, spot)
  }

  if spot == board.design.ground.size {
    walk_counts_homes(board, creature, stretch, spot)
    prove homes_within(board, creature, stretch) == outlook(board, creature, stretch, spot)
  } else {
    spec left = left_at(board, spot)
    spec pile =
      best_pile(board.design, creature, stretch, spot, sill_before(board, spot), left, min(left, 4))
    spec next = piled(board, spot, pile)
    walk_looks_only_back(board, next, creature, stretch, spot)
    prove left_at(next, spot + 1) >= 0
      and outlook(next, creature, stretch, spot + 1) == outlook(board, creature, stretch, spot)
    outlook_can_be_kept(next, creature, stretch, spot + 1)
  }
}

pub proof fn some_placing_gives_the_most(design: Design, creature: Creature, stretch: Int) {
  claim any board: Board {
    identical(board.design, design)
      and homes_within(board, creature, stretch) == most(design, creature, stretch)
  }

  outlook_can_be_kept(Board { design }, creature, stretch, 0)
}

// ## No child gets an impossible wish, and no keeper is refused a possible one

pub proof fn possible_just_if_some_placing_grants_it(design: Design, stretch: Int) {
  require 0 <= stretch < design.stretch_count and design.wish_of(stretch) is not none
  claim is_possible(design, stretch) == any board: Board {
    identical(board.design, design) and wishes.is_granted(board, stretch)
  }

  if design.wish_of(stretch) is some((creature, _)) {
    some_placing_gives_the_most(design, creature, stretch)
    prove every board: Board {
      homes_within(board, creature, stretch) <= most(board.design, creature, stretch)
    } by {
      no_placing_gives_more(board, creature, stretch)
    }
  }
}
