// Where a keeper makes a shore, or changes one.
import calls
import drafts
import editing { Draft }
import router
import ../../share/board { Board }
import ../../share/plan { Plan }
import ../../share/samples { Sample }
import ../../src/keeping
import ../../src/shores
import ./layout { Shell }
import ./plan_fields { PlanFields }

view NewShoreScreen(sample: Sample) at "/new-shore/{sample}" in Shell {
  live start = await Server.keeping.sample_plan(sample)

  // allow(unchecked-edit): A sample never changes, and this form only adds a shore.
  var draft = Draft.of(@start)

  <title>"Make a shore"</title>
  <main class="flow">
    <header>
      <hgroup>
        <h1>"Make a shore"</h1><p>"Use a ready-made shore as it is, or make it your own."</p>
      </hgroup>
      <div class="segmented" role="group" aria-label="Start from">
        for choice in Sample.all {
          <button
            aria-pressed={choice == sample}
            on.click={router.replace("/new-shore/{choice.name}")}
          >
            {choice.title}
          </button>
        }
      </div>
    </header>
    <form
      edits={edit @draft}
      key={sample}
      on.submit={
        id = await Server.keeping.create(form)
        router.push("/shores/{id}")
      }
    >
      <drafts.Autosave name="shore"/>
      <PlanFields draft={edit @draft} board={Board { design: sample.design() }}/>
      <footer class="save-bar">
        <button
          type="button"
          on.click={
            form.reset()
            router.push("/")
          }
        >
          "Cancel"
        </button>
        <button class="primary">"Save shore"</button>
      </footer>
    </form>
  </main>
}

view ChangeShoreScreen(id: Text) at "/shores/{id}/change" in Shell {
  live saved = await Server.keeping.plan_of(id)
  live shore = await Server.shores.one(id)
  var draft = Draft.of(@saved)
  live loses_rocks = @draft.value()?.design() is some(planned)
    and @shore.board.redesigned(planned).rocks != @shore.board.rocks
  live warning = calls.deciding_on(@loses_rocks)

  <title>"Change {@saved.name}"</title>
  <main class="flow">
    <h1>"Change {@saved.name}"</h1>
    <form
      edits={edit @draft}
      key={id}
      on.submit={
        await Server.keeping.change(id, @warning.seen, form)
        router.push("/shores/{id}")
      }
    >
      <drafts.Autosave name="shore"/>
      <PlanFields draft={edit @draft} board={@shore.board}/>
      <footer class="save-bar">
        <p class="warning" role="status">
          if @loses_rocks { "Saving this puts everyone's rocks back in their buckets." }
        </p>
        <button
          type="button"
          on.click={
            form.reset()
            router.push("/shores/{id}")
          }
        >
          "Cancel"
        </button>
        <button class="primary">"Save shore"</button>
      </footer>
    </form>
  </main>
}
