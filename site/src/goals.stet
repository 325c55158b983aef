// How close the shore is to giving every creature the homes that it wants.
import icons { Icon }
import ../../share/design { Design }
import ../../share/habitat { Habitat }
import ./picture { Sprite }

pub view Goals(habitats: [Habitat], shore: Design) {
  live happy = habitat.happy_count(habitats, shore)

  <div class="goals" class.thriving={@happy == shore.creatures.size}>
    <p class="score" role="status">{score(@happy, shore.creatures.size)}</p>
    <ul aria-label="Homes found, out of those wanted">
      for i, creature in shore.creatures key i {
        found = habitat.homes_of(habitats, shore, creature).size
        is_met = found >= creature.homes_wanted
        <li class.met={is_met} data-tip="{creature.name}: homes found, out of those wanted">
          <Sprite look={creature.look}/>
          <span class="sr-only">"{creature.name} "</span>
          "{found}/{creature.homes_wanted}"
          if is_met { <Icon name={icons.check}/> }
        </li>
      }
    </ul>
  </div>
}

pub fn score(happy: Int, total: Int) -> Text {
  if happy == total { "The shore is thriving!" } else { "Happy creatures: {happy} of {total}" }
}
