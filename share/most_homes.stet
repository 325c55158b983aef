// The most homes that any placing of everyone's rocks can give a creature within one stretch.
//
// There are far too many placings to try. But all that the rocks nearer the sea do to a spot is set
// its sill, and use up some of its stretch's bucket. So this works back from the cliff, and keeps
// the best that can be done from each spot on, for every sill and every number of rocks left.
import ./board { max_pile }
import ./design { Creature, Design, max_level }
import ./habitat
import ./water { Height }

const height_count = max_level + max_pile + 1

pub fn in_stretch(design: Design, creature: Creature, stretch: Int) -> Int {
  suits = List.filled_by(height_count, sill => {
    List.filled_by(sill + 1, height => habitat.suits_behind(design, creature, sill, height))
  })

  var best = List.filled(height_count, List.filled(design.rocks_each + 1, 0))
  for spot in reverse 0..design.ground.size { best = best_from(design, stretch, spot, suits, best) }

  best[0][design.rocks_each]
}

// `suits` is by a spot's sill and its height. `later` is the next spot's best, and like the result
// it's by the sill so far and the rocks left.
fn best_from(
  design: Design,
  stretch: Int,
  spot: Int,
  suits: [List<Bool>],
  later: [List<Int>],
) -> List<List<Int>> {
  counts = design.stretch_of(spot) == stretch
  shares_bucket = design.stretch_of(spot + 1) == design.stretch_of(spot)
  List.filled_by(height_count, sill => List.filled_by(design.rocks_each + 1, left => {
    var most = 0
    for pile in 0..min(left, max_pile) + 1 {
      height = design.ground[spot] + pile
      new_sill = max(sill, height)
      here = if counts and suits[new_sill][height] { 1 } else { 0 }
      most = max(
        most,
        here + later[new_sill][if shares_bucket { left - pile } else { design.rocks_each }],
      )
    }

    most
  }))
}

// The first stretch whose wish no placing grants, and the most that it could get.
pub fn first_impossible(design: Design) -> (Int, Int)? {
  for stretch in 0..design.stretch_count {
    (creature, wanted) = design.wish_of(stretch) else continue
    most = in_stretch(design, creature, stretch)
    if wanted > most { return (stretch, most) }
  }

  none
}
