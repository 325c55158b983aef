// People act at the same time, and their replies and the shore have to be as if they'd taken turns.
import concurrency_check { Call, Timing }
import sim
import tasks
import server/scenarios
import ../../share/board { put_on, take_from }
import ./model { Action, Model, Outcome, Person, RealShore, Step, real_shore }
import ../helpers/running { play }

with scenarios

// Each is a set of calls that touch the same thing. Ann and Bo start with rocks on spots 1 and 5.
const clashes: List<List<(Person, Action)>> = [
  [(:kim, :set_paused(true)), (:ann, :move_rock(put_on(2))), (:bo, :move_rock(take_from(5)))],
  [(:kim, :start_over), (:ann, :move_rock(take_from(1))), (:bo, :move_rock(put_on(5)))],
  [(:kim, :free_stretch(:bo)), (:bo, :move_rock(put_on(6))), (:kim, :take_stretch(1))],
  [(:kim, :remove(:bo)), (:bo, :move_rock(put_on(6))), (:bo, :join), (:cy, :join)],
  [
    (:kim, :redesign(:usual, :four_stretches, :rocks_and_diary)),
    (:bo, :move_rock(put_on(6))),
    (:kim, :take_stretch(3)),
  ],
  [
    (:kim, :redesign(:usual, :one_rock_each, :rocks_and_diary)),
    (:kim, :redesign(:usual, :one_stretch, :rocks_and_diary)),
    (:ann, :move_rock(put_on(2))),
  ],
  [
    (:kim, :redesign(:usual, :wishful, :no_loss)),
    (:ann, :move_rock(put_on(1))),
    (:ann, :redesign(:usual, :wishful, :no_loss)),
  ],
  [(:kim, :redesign(:usual, :one_rock_each, :no_loss)), (:ann, :move_rock(put_on(2)))],
  [
    (:ann, :move_rock(take_from(1))),
    (:bo, :move_rock(take_from(5))),
    (:kim, :redesign(:usual, :one_stretch, :diary)),
    (:bo, :move_rock(put_on(6))),
  ],
  [(:kim, :renew_code), (:bo, :leave), (:bo, :join), (:cy, :join)],
  [(:kim, :set_keeper_disabled(true)), (:cy, :join), (:bo, :leave), (:bo, :join)],
  [(:kim, :delete), (:kim, :remove(:bo)), (:ann, :move_rock(put_on(2))), (:cy, :join)],
  [(:ann, :move_rock(take_from(1))), (:ann, :move_rock(take_from(1))), (:ann, :give_up_stretch)],
  [(:bo, :leave), (:cy, :join), (:cy, :join), (:cy, :take_stretch(1)), (:cy, :leave)],
  [
    (:kim, :make_copy),
    (:kim, :make_copy),
    (:kim, :redesign(:usual, :wishful, :no_loss)),
    (:ann, :move_rock(put_on(2))),
  ],
  [(:cy, :join), (:cy, :make_copy), (:kim, :make_copy), (:kim, :delete)],
]

// Waits for one of the gaps, takes the step, and notes when that began and ended.
fn timed(real: RealShore, step: Step, gaps: [Duration]) -> Call<Step, Outcome> {
  concurrency_check.call(step, Timing { gaps }, it => real.apply(it))
}

fn fits(edit model: Model, call: Call<Step, Outcome>) -> Bool {
  call.result == model.apply(call.request)
}

// Each seed gets its own orders of the tasks.
test "calls that clash end as if they had been made one at a time" (_seed: sim.Seed) {
  set_time_limit(5m)
  steps = clashes[each(0..clashes.size)].map(((person, action)) => Step { person, action })
  play(() => {
    real = real_shore()
    var start = Model {}
    for (person, spot) in [(Person.ann, 1), (:bo, 5)] {
      step = Step { person, action: :move_rock(put_on(spot)) }
      expect real.apply(step) == start.apply(step)
    }

    raced = simulate(only: [], () => tasks.map(steps, it => timed(real, it, [0s, 0s, 1ms, 5ms])))
    witness = if steps.any(it => it.action is :set_keeper_disabled(_)) { Person.ann } else { :kim }
    last_look = timed(real, Step { person: witness, action: :look }, [1s])
    history = concurrency_check.merge([raced, [last_look]])
    expect history.all(call => call.result is not none)
    expect concurrency_check.find_violation(start, history, fits) is none
  })
}
