// The buttons at the top of a shore's screen.
import icons { Icon }
import router
import widgets/dialog
import widgets/menus { MenuItem, MenuLink }
import ../../src/shores { ShoreView }
import ./presses

pub view ShoreMenu(shore: ShoreView, may_copy: Bool) {
  <div class="row">
    if shore.code is some(code) { <p class="join-code">"Shore code " <b>{code}</b></p> }
    if shore.is_keeper {
      <button on.click={await presses.send(:set_paused(shore.id, not shore.is_paused))}>
        if shore.is_paused { "Resume building" } else { "Pause building" }
      </button>
    }
    <menus.Menu class="icon" aria-label="More">
      view label() { <Icon name={icons.ellipsis}/> }
      if shore.own_stretch is not none {
        <MenuItem on.click={await presses.send(:give_up_stretch(shore.id))}>
          "Give up your stretch"
        </MenuItem>
      }
      if may_copy {
        <MenuItem on.click={await make_copy(shore.id)}>"Make a copy"</MenuItem>
      }
      if shore.is_keeper {
        <MenuLink href="/shores/{shore.id}/change">"Change the shore"</MenuLink>
        <MenuItem on.click={await renew_code(shore.id)}>"Make a new code"</MenuItem>
        <MenuItem on.click={await start_over(shore.id)}>"Put every rock back"</MenuItem>
        <MenuItem on.click={await delete(shore.id, shore.name)}>"Delete this shore"</MenuItem>
      } else {
        <MenuItem on.click={await leave(shore.id, shore.name)}>"Leave this shore"</MenuItem>
      }
    </menus.Menu>
  </div>
}

fn make_copy(id: Text) {
  copy_id = await presses.make_copy(id)
  router.push("/shores/{copy_id}")
}

fn renew_code(id: Text) {
  detail = "The old code stops working. Everyone who is on the shore stays."
  if await dialog.confirm("Make a new code?", detail, accept: "Make the code") {
    await presses.send(:renew_code(id))
  }
}

fn start_over(id: Text) {
  detail = "Everyone's walls come down, and the diary starts again."
  if await dialog.confirm(
    "Put every rock back?",
    detail,
    accept: "Put them back",
    is_destructive: true,
  ) {
    await presses.send(:start_over(id))
  }
}

fn delete(id: Text, name: Text) {
  detail = "It goes for all of its players, and can't be brought back."
  if await dialog.confirm("Delete {name}?", detail, accept: "Delete", is_destructive: true) {
    await presses.send(:delete(id))
    router.push("/")
  }
}

fn leave(id: Text, name: Text) {
  detail = "You'll need its code to come back."
  if await dialog.confirm("Leave {name}?", detail, accept: "Leave", is_destructive: true) {
    await presses.send(:leave(id))
    router.push("/")
  }
}
