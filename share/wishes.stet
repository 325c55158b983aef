// How the stretches' wishes stand, and whether the shore is won.
import ./board { Board }
import ./design { Creature, Design }
import ./habitat { Habitat }

pub data Progress { creature: Creature, wanted: Int, found: Int }

pub fn Progress.is_granted(self) -> Bool { @found >= @wanted }

// Returns none if the stretch has no wish.
pub fn progress(habitats: [Habitat], design: Design, stretch: Int) -> Progress? {
  (creature, wanted) = try design.wish_of(stretch)
  homes = habitat.homes_of(habitats, design, creature)
  Progress { creature, wanted, found: homes.count(spot => design.stretch_of(spot) == stretch) }
}

// The stretches whose wishes are granted.
pub fn granted(habitats: [Habitat], design: Design) -> List<Int> {
  design.stretches()
    .filter(stretch => progress(habitats, design, stretch) is some(wish) and wish.is_granted())
}

pub data Score { happy: Int, creatures: Int, granted: Int, wishes: Int }

pub fn score(habitats: [Habitat], design: Design) -> Score {
  Score {
    happy: habitat.happy_count(habitats, design),
    creatures: design.creatures.size,
    granted: granted(habitats, design).size,
    wishes: design.stretches().count(stretch => design.wish_of(stretch) is not none),
  }
}

pub fn Score.is_thriving(self) -> Bool { @happy == @creatures and @granted == @wishes }

// ## The rules of the wishes

pub spec fn is_granted(board: Board, stretch: Int) -> Bool {
  0 <= stretch < board.design.stretch_count
    and board.design.wish_of(stretch) is some((creature, wanted))
    and habitat.homes_within(board, creature, stretch) >= wanted
}

pub proof fn progress_counts_its_own_homes(board: Board, stretch: Int) {
  spec shown = progress(habitat.survey(board), board.design, stretch)
  claim if board.design.wish_of(stretch) is some((creature, wanted)) {
    shown is some(wish)
      and identical(wish.creature, creature)
      and wish.wanted == wanted
      and wish.found == habitat.homes_within(board, creature, stretch)
  } else {
    shown is none
  }

  if board.design.wish_of(stretch) is some((creature, _)) {
    habitat.stretch_has_its_share_of_homes(board, creature, stretch)
  }
}

pub proof fn grants_those_with_enough_homes(board: Board) {
  claim granted(habitat.survey(board), board.design)
    == board.design.stretches().filter(stretch => is_granted(board, stretch))

  spec habitats = habitat.survey(board)
  prove every stretch in board.design.stretches() {
    (progress(habitats, board.design, stretch) is some(wish) and wish.is_granted())
      == is_granted(board, stretch)
  } by {
    progress_counts_its_own_homes(board, stretch)
  }
}

pub proof fn lists_just_the_granted(board: Board, stretch: Int) {
  claim granted(habitat.survey(board), board.design).has(stretch) == is_granted(board, stretch)

  grants_those_with_enough_homes(board)
  prove if 0 <= stretch < board.design.stretch_count {
    board.design.stretches()[stretch] == stretch
  }
}

pub proof fn thrives_once_all_are_content(board: Board) {
  spec design = board.design
  claim score(habitat.survey(board), design).is_thriving()
    == ((every creature in design.creatures {
      habitat.spots_for(board, creature).size >= creature.homes_wanted
    })
      and every stretch in 0..design.stretch_count {
        design.wish_of(stretch) is none or is_granted(board, stretch)
      })

  habitat.score_counts_those_with_enough_homes(board)
  grants_those_with_enough_homes(board)
}
