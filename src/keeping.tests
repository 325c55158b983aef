import random
import sim
import test_tabs { css }
import server/scenarios { becomes_true }
import ../share/board { little_cove }
import ../share/design { CreatureName, Need }
import ./helpers/accounts { new_keeper }
import ./helpers/running { play }
import ./helpers/test_shores { busy_cove, little_plan, make_shore }

with scenarios

test "a change is refused from a player, from a form that's behind, or with no creatures" {
  play(() => {
    cove = busy_cove()
    was = cove.kim.send(Server.keeping.plan_of(cove.id))
    renaming = Server.keeping.change(cove.id, :no_loss, Edit.of(was, Plan { ..was, name: "Mine" }))
    expect cove.ann.send(renaming) fails e and e.kind is :forbidden

    emptying = Server.keeping.change(cove.id, :no_loss, Edit.of(was, Plan { ..was, creatures: [] }))
    expect cove.kim.send(emptying) fails e and e.message == "A shore needs from 1 to 10 creatures."
    cove.redesign(Design { ..little_cove(), weather: :misty })
    expect cove.kim.send(renaming) fails e and e.code == "changed_elsewhere"
  })
}

test "a plan reads back as it was saved, keys and all, however its creatures come and go" (
  seed: sim.Seed,
) {
  play(() => {
    kim = new_keeper("kim")
    id = make_shore(kim, little_plan())
    var rng = random.new(seed), plan = kim.send(Server.keeping.plan_of(id))
    for _ in 0..6 {
      was = copy plan
      var twin = copy plan.creatures[0]
      twin.id = rng.below(1 << 50)
      twin.name = CreatureName.of("Twin {twin.id}") else panic("that's short enough")
      plan.creatures.push(twin)
      rng.shuffle(edit plan.creatures)
      plan.creatures.truncate(1 + rng.below(plan.creatures.size))
      plan.needs = plan.creatures.map(it => Need {
        creature_id: it.id,
        dry_hours: rng.below(it.dry_hours + 1),
      })

      expect kim.send(Server.keeping.change(id, :no_loss, Edit.of(was, plan))) == plan
      expect kim.send(Server.keeping.plan_of(id)) == plan
    }
  })
}

test "a player's screen follows a shore that shrinks past the spot they're looking at"
    with test_tabs {
  play(() => {
    cove = busy_cove()
    cove.redesign(Sample.reef.design())
    tab = cove.bo.open_tab("/shores/{cove.id}")
    tab.click("Look at spot 36")
    expect tab.is_visible("Spot 36, height 12")
    cove.redesign(Design { ..little_cove(), stretch_count: 1 })
    expect becomes_true(
      2s,
      () => tab.is_visible("Every stretch is taken, so you're watching for now."),
    )
    expect tab.count(css(".spot")) == 8 and tab.count(css(".spot-card")) == 0
  })
}
