// The form for making a shore or changing one, and the question that a change may ask.
import calls { Edit }
import drafts
import editing { Draft }
import form_state
import router
import widgets/dialog
import ../../share/board { Board }
import ../../share/loss { Loss }
import ../../share/plan { Plan }
import ../../src/shores { ShoreView }
import ./plan_fields { PlanFields }
import ./presses

// `shore` is the one to change, and is none for a new one. A browser keeps a half-made shore under
// its `draft_key`, so that has to stay the same from one release to the next.
pub view PlanForm(start: Plan, board: Board, draft_key: Text, shore: ShoreView? = none) {
  var draft = Draft.of(start)
  live loses_rocks = shore is some(saved)
    and @draft.value() is some(typed)
    and loss_from(typed, saved) is :rocks_and_diary

  // Stet only forgets a draft by itself if `form` gets all the way to a mutation, and a press may
  // send a copy. So without the reset after a save, the shore would come back as half made.
  <form
    edits={edit @draft}
    key={draft_key}
    on.submit={
      saved_id = if shore is some(saved) {
        await change(saved, form)
      } else {
        // allow(unchecked-edit): This only adds a shore.
        some(await presses.create(form))
      }
      if saved_id is some(id) {
        form.reset()
        router.push("/shores/{id}")
      }
    }
  >
    <drafts.Autosave name="shore"/>
    <PlanFields draft={edit @draft} board={board}/>
    <footer class="save-bar">
      if shore is not none {
        <p class="warning" role="status">
          if @loses_rocks { "Saving this puts everyone's rocks back in their buckets." }
        </p>
      }
      <button
        type="button"
        on.click={
          form.reset()
          if shore is some(saved) { router.push("/shores/{saved.id}") } else { router.push("/") }
        }
      >
        "Cancel"
      </button>
      <button class="primary">"Save shore"</button>
    </footer>
  </form>
}

// Returns the shore's id, or none if the keeper declines.
fn change(shore: ShoreView, edited: Edit<Plan>) -> Text? {
  lost = loss_from(form_state.typed(edited), shore)
  if not await agrees_to(lost) { return none }
  await presses.send(:change(shore.id, lost, edited))
  shore.id
}

fn loss_from(typed: Plan, shore: ShoreView) -> Loss {
  planned = typed.design() else return :no_loss  // The server refuses such a plan.
  loss.of_change(shore.board, shore.diary, planned)
}

fn agrees_to(lost: Loss) -> Bool {
  (title, detail, accept) = match lost {
    :no_loss => return true
    :diary => (
      "Save, and empty the diary?",
      "The diary is emptied, and its entries can't be brought back.",
      "Empty the diary",
    )
    :rocks_and_diary => (
      "Save, and put every rock back?",
      "Everyone's rocks go back in their buckets, and the diary is emptied.",
      "Put them back",
    )
  }

  await dialog.confirm(title, detail, accept: accept, decline: "Keep editing", is_destructive: true)
}
