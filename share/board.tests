import ./design { Creature }

// A shore that's small enough to work out by hand. Stretch A has the first four spots, and B the
// rest. The tide is at 6 from 06:00 to 11:00, at 3 from 18:00 to 20:00, and otherwise out.
pub fn little_cove() -> Design {
  Design {
    ground: [0, 1, 1, 2, 2, 4, 3, 7],
    tides: [0, 0, 0, 0, 0, 0, 6, 6, 6, 6, 6, 6, 0, 0, 0, 0, 0, 0, 3, 3, 3, 0, 0, 0],
    weather: :mild,
    creatures: [
      Creature { name: "Blenny", look: :fish, dry_hours: 0, homes_wanted: 1 },
      Creature { name: "Crab", look: :crab, dry_hours: 6, homes_wanted: 2 },
      Creature { name: "Limpet", look: :limpet, dry_hours: 9, homes_wanted: 3 },
    ],
    stretch_count: 2,
    rocks_each: 5,
  }
}

pub fn put_on(spot: Int) -> Move { Move { from: :bucket, to: :spot(spot) } }
pub fn take_from(spot: Int) -> Move { Move { from: :spot(spot), to: :bucket } }

test "a rock goes from the bucket to a spot, to another, and back" {
  var board = Board { design: little_cove() }.after(0, put_on(1))
  expect board.heights() == [0, 2, 1, 2, 2, 4, 3, 7]
  expect (board.in_bucket(0), board.in_bucket(1)) == (4, 5)
  board = board.after(0, Move { from: :spot(1), to: :spot(3) })
  expect board.heights() == [0, 1, 1, 3, 2, 4, 3, 7] and board.in_bucket(0) == 4
  expect board.after(0, take_from(3)).in_bucket(0) == 5
}

test "each wrong move has its own reason" {
  board = Board { design: little_cove(), rocks: [1, 1, 1, 1, 3, 4] }
  expect board.refusal(0, put_on(each(-1, 4, 8, Int.max_value()))) == :outside_stretch
  expect board.refusal(0, take_from(4)) == :outside_stretch
  expect board.refusal(0, Move { from: :spot(3), to: :spot(4) }) == :outside_stretch
  expect board.refusal(0, Move { from: :spot(3), to: :spot(3) }) == :same_place
  expect board.refusal(0, put_on(2)) == :empty_bucket
  expect board.refusal(0, take_from(2)) == :no_rock
  expect board.refusal(0, Move { from: :spot(3), to: :spot(1) }) == :pile_too_high
}

test "no board has too many rocks out, a toppling pile or a rock off the shore" {
  expect rocks_fit(little_cove(), [0, 0, 0, 0, 3, 4])
  expect not rocks_fit(little_cove(), [0, 0, 1, 1, 3, 3])
  expect not rocks_fit(little_cove(), [0, 0, 0, 0, 0])
  expect not rocks_fit(little_cove(), [8])
}

test "the stretches cover the shore in order, and differ by at most one spot" {
  for width in 8..=48 {
    for count in 1..=8 {
      design = Design {
        ..little_cove(),
        ground: List.filled(width, Height(0)),
        stretch_count: count,
      }

      stretches = List.filled_by(count, stretch => design.spots_in(stretch))
      expect stretches.flat_map(spots => spots) == design.spots()
      expect stretches.all(spots => width / count <= spots.size <= width.ceil_div(count))
    }
  }
}
