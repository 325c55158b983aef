// Where a keeper makes a shore, or changes one.
import calls { Edit }
import drafts
import editing { Draft }
import form_state
import router
import widgets/dialog
import ../../share/board { Board }
import ../../share/loss { Loss }
import ../../share/plan { Plan }
import ../../share/samples { Sample }
import ../../src/keeping
import ../../src/shores { ShoreView }
import ./layout { Shell }
import ./plan_fields { PlanFields }
import ./presses

view NewShoreScreen(sample: Sample) at "/new-shore/{sample}" in Shell {
  live start = await Server.keeping.sample_plan(sample)

  // allow(unchecked-edit): A sample never changes, and this form only adds a shore.
  var draft = Draft.of(@start)

  <title>"Make a shore"</title>
  <main class="flow">
    <header>
      <hgroup>
        <h1>"Make a shore"</h1><p>"Use a ready-made shore as it is, or make it your own."</p>
      </hgroup>
      <div class="segmented" role="group" aria-label="Start from">
        for choice in Sample.all {
          <button
            aria-pressed={choice == sample}
            on.click={router.replace("/new-shore/{choice.name}")}
          >
            {choice.title}
          </button>
        }
      </div>
    </header>
    <form
      edits={edit @draft}
      key={sample}
      on.submit={
        id = await presses.create(form)
        form.reset()
        router.push("/shores/{id}")
      }
    >
      <drafts.Autosave name="shore"/>
      <PlanFields draft={edit @draft} board={Board { design: sample.design() }}/>
      <footer class="save-bar">
        <button
          type="button"
          on.click={
            form.reset()
            router.push("/")
          }
        >
          "Cancel"
        </button>
        <button class="primary">"Save shore"</button>
      </footer>
    </form>
  </main>
}

view ChangeShoreScreen(id: Text) at "/shores/{id}/change" in Shell {
  live saved = await Server.keeping.plan_of(id)
  live shore = await Server.shores.one(id)
  var draft = Draft.of(@saved)
  live loses_rocks = @draft.value() is some(typed) and loss_from(typed, @shore) is :rocks_and_diary

  // Returns false if the keeper declines.
  fn save(edited: Edit<Plan>) -> Bool {
    lost = loss_from(form_state.typed(edited), @shore)
    if not await agrees_to(lost) { return false }
    await presses.send(:change(id, lost, edited))
    true
  }

  <title>"Change {@saved.name}"</title>
  <main class="flow">
    <h1>"Change {@saved.name}"</h1>
    <form
      edits={edit @draft}
      key={id}
      on.submit={
        if await save(form) {
          form.reset()
          router.push("/shores/{id}")
        }
      }
    >
      <drafts.Autosave name="shore"/>
      <PlanFields draft={edit @draft} board={@shore.board}/>
      <footer class="save-bar">
        <p class="warning" role="status">
          if @loses_rocks { "Saving this puts everyone's rocks back in their buckets." }
        </p>
        <button
          type="button"
          on.click={
            form.reset()
            router.push("/shores/{id}")
          }
        >
          "Cancel"
        </button>
        <button class="primary">"Save shore"</button>
      </footer>
    </form>
  </main>
}

fn loss_from(typed: Plan, shore: ShoreView) -> Loss {
  planned = typed.design() else return :no_loss  // The server refuses such a plan.
  loss.of_change(shore.board, shore.diary, planned)
}

fn agrees_to(lost: Loss) -> Bool {
  (title, detail, accept) = match lost {
    :no_loss => return true
    :diary => (
      "Save, and empty the diary?",
      "The diary is emptied, and its entries can't be brought back.",
      "Empty the diary",
    )
    :rocks_and_diary => (
      "Save, and put every rock back?",
      "Everyone's rocks go back in their buckets, and the diary is emptied.",
      "Put them back",
    )
  }

  await dialog.confirm(title, detail, accept: accept, decline: "Keep editing", is_destructive: true)
}
