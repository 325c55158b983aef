// How close the shore is to giving every creature the homes that it wants.
import icons { Icon }
import ../../share/design { Creature }
import ../../share/habitat { Habitat }
import ./picture { Sprite }

pub view Goals(habitats: [Habitat], creatures: [Creature]) {
  live happy = habitat.happy_count(habitats, creatures)

  <div class="goals" class.thriving={@happy == creatures.size}>
    <p class="score" role="status">{score(@happy, creatures.size)}</p>
    <ul aria-label="Homes found, out of those wanted">
      for i, creature in creatures key i {
        found = habitat.homes_of(habitats, creature).size
        is_met = found >= creature.homes_wanted
        <li class.met={is_met} data-tip="{creature.name}: homes found, out of those wanted">
          <Sprite look={creature.look}/>
          <span class="sr-only">"{creature.name} "</span>
          "{found}/{creature.homes_wanted}"
          if is_met { <Icon name={icons.check}/> }
        </li>
      }
    </ul>
  </div>
}

pub fn score(happy: Int, total: Int) -> Text {
  if happy == total { "The shore is thriving!" } else { "Happy creatures: {happy} of {total}" }
}
