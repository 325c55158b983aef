// Where a keeper makes a shore, or changes one.
import router
import ../../share/board { Board }
import ../../share/samples { Sample }
import ../../src/keeping
import ../../src/shores
import ./layout { Shell }
import ./plan_form { PlanForm }

view NewShoreScreen(sample: Sample) at "/new-shore/{sample}" in Shell {
  live start = await Server.keeping.sample_plan(sample)

  <title>"Make a shore"</title>
  <main class="flow">
    <header>
      <hgroup>
        <h1>"Make a shore"</h1><p>"Use a ready-made shore as it is, or make it your own."</p>
      </hgroup>
      <div class="segmented" role="group" aria-label="Start from">
        for choice in Sample.all {
          <button
            aria-pressed={choice == sample}
            on.click={router.replace("/new-shore/{choice.name}")}
          >
            {choice.title}
          </button>
        }
      </div>
    </header>
    <PlanForm start={@start} board={Board { design: sample.design() }} draft_key="{Int(sample)}"/>
  </main>
}

view ChangeShoreScreen(id: Text) at "/shores/{id}/change" in Shell {
  live saved = await Server.keeping.plan_of(id)
  live shore = await Server.shores.one(id)

  <title>"Change {@saved.name}"</title>
  <main class="flow">
    <h1>"Change {@saved.name}"</h1>
    <PlanForm start={@saved} board={@shore.board} draft_key={id} shore={@shore}/>
  </main>
}
