// Who tends each stretch, and who is watching.
import icons
import widgets/dialog
import widgets/menus { MenuItem }
import ../../share/habitat
import ../../share/words
import ../../src/shores { Player, ShoreView }
import ./presses
import ./wish_note { WishNote }

pub fn tender_of(shore: ShoreView, stretch: Int) -> Player? {
  shore.players.first_where(player => player.stretch == stretch)
}

// For someone who has no stretch yet.
pub view StretchPicker(shore: ShoreView) {
  live free = shore.board.design.stretches().filter(stretch => tender_of(shore, stretch) is none)
  live habitats = habitat.survey(shore.board)

  <div class="row picker" class.with-wishes={not shore.board.design.wishes.is_empty()}>
    if @free.is_empty() {
      <p>"Every stretch is taken, so you're watching for now."</p>
    } else {
      <p>
        <b>
          if shore.is_keeper { "Want to build too?" } else { "Pick a stretch to start building." }
        </b>
      </p>
    }
    for stretch in @free {
      <div class="choice">
        <button
          class="stretch-{stretch}"
          on.click={await presses.send(:take_stretch(shore.id, stretch))}
        >
          "Tend {words.stretch_letter(stretch)}"
        </button>
        <WishNote habitats={@habitats} design={shore.board.design} stretch={stretch}/>
      </div>
    }
  </div>
}

pub view Crew(shore: ShoreView) {
  live habitats = habitat.survey(shore.board)
  live homes = habitat.homes_by_stretch(@habitats, shore.board.design)

  <ul class="list crew">
    for stretch, count in @homes key stretch {
      tender = tender_of(shore, stretch)
      <li>
        <span class="letter stretch-{stretch}">{words.stretch_letter(stretch)}</span>
        <div>
          <b>{tender?.name else "Free"}</b>
          <small>
            "{words.homes(count)}, {shore.board.in_bucket(stretch).with_noun("rock", "rocks")} left"
          </small>
          <WishNote habitats={@habitats} design={shore.board.design} stretch={stretch}/>
        </div>
        if shore.is_keeper and tender is some(player) and not player.is_keeper {
          <PlayerMenu shore_id={shore.id} player={player} key={player.id}/>
        }
      </li>
    }
    for player in shore.players if player.stretch is none {
      <li>
        <span class="letter"><icons.Icon name={icons.eye}/></span>
        <div><b>{player.name}</b><small>"Watching"</small></div>
        if shore.is_keeper { <PlayerMenu shore_id={shore.id} player={player}/> }
      </li>
    }
  </ul>
}

view PlayerMenu(shore_id: Text, player: Player) {
  <menus.Menu class="ghost icon" aria-label="Manage {player.name}">
    view label() { <icons.Icon name={icons.ellipsis}/> }
    if player.stretch is not none {
      <MenuItem on.click={await presses.send(:free_stretch(shore_id, player.id))}>
        "Free their stretch"
      </MenuItem>
    }
    <MenuItem on.click={await remove(shore_id, player)}>"Remove from this shore"</MenuItem>
  </menus.Menu>
}

fn remove(shore_id: Text, player: Player) {
  detail = "Their rocks stay. The shore gets a new code, so they can't come back with the old one."
  if await dialog.confirm("Remove {player.name}?", detail, accept: "Remove", is_destructive: true) {
    await presses.send(:remove_player(shore_id, player.id))
  }
}
