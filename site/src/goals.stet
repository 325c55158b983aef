// How close the shore is to giving every creature the homes that it wants, and every stretch its wish.
import icons { Icon }
import ../../share/design { Design }
import ../../share/habitat { Habitat }
import ../../share/wishes { Score }
import ./picture { Sprite }

pub view Goals(habitats: [Habitat], shore: Design) {
  live score = wishes.score(habitats, shore)

  <div class="goals" class.thriving={@score.is_thriving()}>
    <p class="score" role="status">
      {headline(@score)}
      if @score.wishes > 0 { " " <span class="granted">{wish_count(@score)}</span> }
    </p>
    <ul aria-label="Homes found, out of those wanted">
      for i, creature in shore.creatures key i {
        found = habitat.homes_of(habitats, shore, creature).size
        is_met = found >= creature.homes_wanted
        <li class.met={is_met} data-tip="{creature.name}: homes found, out of those wanted">
          <Sprite look={creature.look}/>
          <span class="sr-only">"{creature.name} "</span>
          "{found}/{creature.homes_wanted}"
          if is_met { <Icon name={icons.check}/> }
        </li>
      }
    </ul>
  </div>
}

pub fn headline(score: Score) -> Text {
  if score.is_thriving() { "The shore is thriving!" } else { "Happy creatures: {score.happy} of {score.creatures}" }
}

pub fn wish_count(score: Score) -> Text { "Wishes granted: {score.granted} of {score.wishes}" }
