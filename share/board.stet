// A shore with the players' rocks on it, and how they may move.
import ./design { Design }
import ./water { Height }

pub const max_pile = 4

// `rocks` has the spot of each rock that's out. The rest of a stretch's supply is in its bucket.
pub data Board { design: Design, rocks: List<Int> = [] } where rocks_fit(design, rocks)

pub fn rocks_fit(design: Design, rocks: [Int]) -> Bool {
  rocks.all(spot => {
    design.stretch_of(spot) is some(stretch)
      and count_in(design, rocks, stretch) <= design.rocks_each
      and count_on(rocks, spot) <= max_pile
  })
}

fn count_on(rocks: [Int], spot: Int) -> Int { rocks.count(rock => rock == spot) }

fn count_in(design: Design, rocks: [Int], stretch: Int) -> Int {
  rocks.count(rock => design.stretch_of(rock) == stretch)
}

pub fn Board.pile(self, spot: Int) -> Int { count_on(@rocks, spot) }

pub fn Board.in_bucket(self, stretch: Int) -> Int {
  @design.rocks_each - count_in(@design, @rocks, stretch)
}

// To the water, a rock is just more ground.
pub fn Board.heights(self) -> List<Height> {
  claim result.size == @design.ground.size
  claim every spot in 0..result.size { result[spot] == @design.ground[spot] + @pile(spot) }

  List.filled_by(@design.ground.size, spot => Height(@design.ground[spot] + @pile(spot)))
}

// Whether the rocks can stay where they are under another design.
pub fn Board.survives(self, design: Design) -> Bool {
  design.ground == @design.ground
    and design.stretch_count == @design.stretch_count
    and rocks_fit(design, @rocks)
}

pub fn Board.redesigned(self, design: Design) -> Board {
  // The rocks all go back if the ground or the stretches change, or a stretch has too many out.
  spec must_clear = design.ground != @design.ground
    or design.stretch_count != @design.stretch_count
    or any stretch in 0..@design.stretch_count { @rocks_out(stretch) > design.rocks_each }
  claim identical(result.design, design)
  claim if must_clear { result.rocks.is_empty() } else { result.rocks == @rocks }

  prove every stretch: Int {
    must_clear or count_in(design, @rocks, stretch) == @rocks_out(stretch)
  } by {
    if not must_clear {
      count_same(
        @rocks,
        it => design.stretch_of(it) == stretch,
        it => @design.stretch_of(it) == stretch,
      )
    }
  }

  if @survives(design) { Board { design, rocks: copy @rocks } } else { Board { design } }
}

pub type Place = bucket | spot(Int)
pub data Move { from: Place, to: Place }

pub table Refusal | message: Str {
  outside_stretch | "You can only move rocks in your own stretch."
  same_place      | "That rock is already there."
  empty_bucket    | "Your bucket is empty. Take a rock back first."
  no_rock         | "There's no rock on that spot any more."
  pile_too_high   | "That pile is four rocks high. One more would topple it."
}

// Returns why the player who tends `stretch` can't make this move, or none if they can.
pub fn Board.refusal(self, stretch: Int, move: Move) -> Refusal? {
  claim (result is none) == @is_fair(stretch, move)

  if not @is_within(stretch, move.from) or not @is_within(stretch, move.to) {
    return :outside_stretch
  }

  if move.from == move.to { return :same_place }
  if move.from is :bucket and @in_bucket(stretch) <= 0 { return :empty_bucket }
  if move.from is :spot(spot) and @pile(spot) == 0 { return :no_rock }
  if move.to is :spot(spot) and @pile(spot) >= max_pile { return :pile_too_high }
  none
}

fn Board.is_within(self, stretch: Int, place: Place) -> Bool {
  match place {
    :bucket => true
    :spot(spot) => @design.stretch_of(spot) == stretch
  }
}

pub fn Board.after(self, stretch: Int, move: Move) -> Board fails Refusal {
  claim never panics
  claim succeeds == (@refusal(stretch, move) is none)
  claim if succeeds {
    identical(result.design, @design) and result.differs_by(self, move)
  }

  // One rock leaves `from`, one lands on `to`, and every other pile stays as it was.
  claim if succeeds {
    every spot: Int {
      result.pile(spot) == @pile(spot) - one_if_at(move.from, spot) + one_if_at(move.to, spot)
    }
  }

  // Whatever a player asks for, their neighbors' rocks don't move.
  claim if succeeds {
    every spot: Int {
      @design.stretch_of(spot) == stretch or result.pile(spot) == @pile(spot)
    }
  }

  if @refusal(stretch, move) is some(refusal) { fail refusal }

  var rocks = copy @rocks
  if move.from is :spot(spot) { _ = rocks.remove(rocks.find(spot) else never) }
  if move.to is :spot(spot) { rocks.push(spot) }
  Board { design: copy @design, rocks }
}

// Whether this board's piles are those of an earlier one, with just this move made.
pub fn Board.differs_by(self, earlier: Board, move: Move) -> Bool {
  @rocks != earlier.rocks and @design.spots().all(spot => {
    @pile(spot) == earlier.pile(spot) - one_if_at(move.from, spot) + one_if_at(move.to, spot)
  })
}

fn one_if_at(place: Place, spot: Int) -> Int {
  if place is :spot(at) and at == spot { 1 } else { 0 }
}

// The board as it would be after some moves that aren't saved yet, without any that are refused.
pub fn Board.preview(self, own_stretch: Int?, moves: [Move]) -> Board {
  stretch = own_stretch else return self
  var board = self
  for move in moves {
    board = board.after(stretch, move) catch _ { continue }
  }

  board
}

// ## The rules of the rocks

// The `where` on Board is enough to keep every pile and every stretch within its limit.
pub proof fn rocks_stay_within_limits(board: Board, spot: Int, stretch: Int) {
  claim board.rocks.count(rock => rock == spot) == board.pile(spot) <= 4
  claim board.rocks_out(stretch) <= board.design.rocks_each
  claim board.rocks_out(stretch) + board.in_bucket(stretch) == board.design.rocks_each
}

spec fn Board.rocks_out(self, stretch: Int) -> Int {
  @rocks.count(rock => @design.stretch_of(rock) == stretch)
}

// A move is fair if it takes one of the stretch's own rocks to another place there that has room.
pub spec fn Board.is_fair(self, stretch: Int, move: Move) -> Bool {
  has_rock = match move.from {
    :bucket => @rocks_out(stretch) < @design.rocks_each
    :spot(spot) => @design.stretch_of(spot) == stretch and @rocks.has(spot)
  }

  has_room = match move.to {
    :bucket => true
    :spot(spot) => @design.stretch_of(spot) == stretch and @pile(spot) < 4
  }

  has_rock and has_room and move.from != move.to
}
