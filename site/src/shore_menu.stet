// The buttons at the top of a shore's screen.
import icons { Icon }
import router
import widgets/dialog
import widgets/menus { MenuItem }
import ../../src/playing
import ../../src/shores { ShoreView }

pub view ShoreMenu(shore: ShoreView) {
  action leave() {
    skip if running

    detail = "You'll need its code to come back."
    if await dialog.confirm("Leave {shore.name}?", detail, accept: "Leave", is_destructive: true) {
      await Server.playing.leave(shore.id)
      router.push("/")
    }
  }

  <div class="row">
    if shore.code is some(code) { <p class="join-code">"Join code " <b>{code}</b></p> }
    <menus.Menu class="icon" aria-label="More">
      view label() { <Icon name={icons.ellipsis}/> }
      if shore.is_keeper {
        <menus.MenuLink href="/shores/{shore.id}/change">"Change the shore"</menus.MenuLink>
      }
      if shore.own_stretch is not none {
        <MenuItem on.click={await Server.playing.give_up_stretch(shore.id)}>
          "Give up your stretch"
        </MenuItem>
      }
      if not shore.is_keeper { <MenuItem on.click={leave()}>"Leave this shore"</MenuItem> }
    </menus.Menu>
  </div>
}
