// How close the shore is to giving every creature the homes that it wants, and every stretch its
// wish.
import icons { Icon }
import ../../share/design { Creature, CreatureId, Design }
import ../../share/habitat { Habitat }
import ../../share/wishes { Score }
import ./picture { Sprite }

// `pressed` is the creature that the picture is to draw by itself. It's an id and not a row, so
// that it stays with that creature when the keeper removes another.
pub view Goals(habitats: [Habitat], design: Design, edit pressed: CreatureId?) {
  live score = wishes.score(habitats, design)
  live ids = design.creature_ids()

  <div class="goals" class.thriving={@score.is_thriving()}>
    <p class="score" role="status">
      {headline(@score)}
      if @score.wishes > 0 { " " <span class="granted">{wish_count(@score)}</span> }
    </p>
    <ul aria-label="Homes found, out of those wanted">
      for i, creature in design.creatures key i {
        found = habitat.homes_of(habitats, design, creature).size
        is_met = found >= creature.homes_wanted
        <li class.met={is_met}>
          <button
            type="button"
            class="plain"
            aria-pressed={@pressed == @ids[i]}
            data-tip="{creature.name}: homes found, out of those wanted. Press to see them."
            on.click={@pressed = if @pressed == @ids[i] { none } else { @ids[i] }}
          >
            <Sprite look={creature.look}/>
            <span class="sr-only">"{creature.name} "</span>
            "{found}/{creature.homes_wanted}"
            if is_met { <Icon name={icons.check}/> }
          </button>
        </li>
      }
    </ul>
  </div>
}

// It's none if the keeper has since removed that creature.
pub fn pressed_creature(design: Design, pressed: CreatureId?) -> Creature? {
  design.creatures[try design.creature_ids().find(try pressed)]
}

pub fn headline(score: Score) -> Text {
  if score.is_thriving() {
    "The shore is thriving!"
  } else {
    "Happy creatures: {score.happy} of {score.creatures}"
  }
}

pub fn wish_count(score: Score) -> Text { "Wishes granted: {score.granted} of {score.wishes}" }
