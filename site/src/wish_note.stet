// A stretch's wish, and how close it is to being granted.
import icons { Icon }
import ../../share/design { Design }
import ../../share/habitat { Habitat }
import ../../share/wishes
import ../../share/words
import ./picture { Sprite }

// This draws nothing if the stretch has no wish.
pub view WishNote(habitats: [Habitat], design: Design, stretch: Int, label: Str = "Wish") {
  if wishes.progress(habitats, design, stretch) is some(wish) {
    <p class="wish">
      <Sprite look={wish.creature.look}/>
      <span>"{label}: {words.homes(wish.wanted)} for {wish.creature.name} "</span>
      <span class="badge" class.success={wish.is_granted()}>
        "{wish.found}/{wish.wanted}"
        if wish.is_granted() {
          <Icon name={icons.check}/><span class="sr-only">" granted"</span>
        }
      </span>
    </p>
  }
}
