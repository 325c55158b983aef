// How the stretches' wishes stand, and whether the shore is won.
import ./design { Creature, Design }
import ./habitat { Habitat }

pub data Progress { creature: Creature, wanted: Int, found: Int }

pub fn Progress.is_granted(self) -> Bool { @found >= @wanted }

// Returns none if the stretch has no wish.
pub fn progress(habitats: [Habitat], design: Design, stretch: Int) -> Progress? {
  (creature, wanted) = try design.wish_of(stretch)
  homes = habitat.homes_of(habitats, design, creature)
  Progress { creature, wanted, found: homes.count(spot => design.stretch_of(spot) == stretch) }
}

// The stretches whose wishes are granted.
pub fn granted(habitats: [Habitat], design: Design) -> List<Int> {
  design.stretches()
    .filter(stretch => progress(habitats, design, stretch) is some(wish) and wish.is_granted())
}

pub data Score { happy: Int, creatures: Int, granted: Int, wishes: Int }

pub fn score(habitats: [Habitat], design: Design) -> Score {
  Score {
    happy: habitat.happy_count(habitats, design),
    creatures: design.creatures.size,
    granted: granted(habitats, design).size,
    wishes: design.stretches().count(stretch => design.wish_of(stretch) is not none),
  }
}

pub fn Score.is_thriving(self) -> Bool { @happy == @creatures and @granted == @wishes }
