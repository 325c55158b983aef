// A plain model of one shore, written from NOTES.md. It shares no logic with the server.
import calls { Edit }
import random
import sim
import server/scenarios { TestClient, kill, start }
import ../../share/board { Move, Place, little_cove }
import ../../share/design { Design, StretchCount, Supply }
import ../../share/loss { Loss }
import ../../share/plan { Plan }
import ../keeping
import ../people
import ../playing
import ../rocks
import ../shores { ShoreView }
import ../supervising
import ../helpers/accounts { id_of, new_keeper, signed_in }
import ../helpers/running { play }
import ../helpers/test_shores { busy_cove, code_of }

with scenarios

// They start as in `busy_cove`, and Cy hasn't joined yet. Cy has a keeper's role, as Kim does.
pub type Person = kim | ann | bo | cy

pub table Layout | stretch_count: StretchCount | rocks_each: Supply {
  usual          | 2                           | 5
  one_rock_each  | 2                           | 1
  one_stretch    | 1                           | 5
  four_stretches | 4                           | 5
  wishful        | 2                           | 5  // A wishes for a crab, and B for a limpet, which needs 7 dry hours.
  greedy         | 2                           | 5  // The same, but A wishes for five crabs on its four spots.
}

pub type Action =
  | look
  | join
  | leave
  | take_stretch(Int)
  | give_up_stretch
  | move_rock(Move)
  | set_paused(Bool)
  | start_over
  | free_stretch(Person)
  | remove(Person)
  | renew_code
  | redesign(from: Layout, to: Layout, agreed: Loss)
  | make_copy
  | delete
  | set_keeper_disabled(Bool)  // An admin does this, whoever's step it is.

pub data Step { person: Person, action: Action }

pub data Line { person: Person, move: Move, granted: List<Int>, spoiled: List<Int> }

// What someone on the shore sees of it. `stretches` has an item for each Person.
pub data Sight {
  players: List<Person> = [:ann, :bo],
  stretches: List<Int?> = [none, some(0), some(1), none],
  piles: List<Int> = List.filled(8, 0),
  is_paused: Bool = false,
  diary: List<Line> = [],
}

// A new copy, as its maker finds it.
pub data Copy { name: Text, keeper: Person, design: Design, sight: Sight }

pub type Outcome = done | refused | saw(Sight) | copied(Copy)

pub data Model {
  sight: Sight = Sight {},
  layout: Layout = :usual,
  is_code_known: Bool = true,
  is_deleted: Bool = false,
  is_keeper_disabled: Bool = false,
  copy_makers: List<Person> = [],
}

pub fn Model.apply(edit self, step: Step) -> Outcome {
  Step { person, action } = step
  if action is :set_keeper_disabled(is_disabled) {
    @is_keeper_disabled = is_disabled
    return :done
  }

  is_keeper = person is :kim
  is_on_shore = is_keeper or @sight.players.has(person)
  if @is_deleted or not (is_on_shore or action is :join) { return :refused }
  if @is_keeper_disabled and action is :join { return :refused }

  match action {
    :look => return :saw(@sight)
    :join if @is_code_known => if not is_on_shore { @sight.players.push(person) }
    :leave if not is_keeper => @take_off(person)
    :take_stretch(stretch) if @may_take(person, stretch) => @sight.stretches[Int(person)] = stretch
    :give_up_stretch => @sight.stretches[Int(person)] = none
    :move_rock(move) => return @move_rock(person, move)
    :set_paused(is_paused) if is_keeper => @sight.is_paused = is_paused
    :start_over if is_keeper => @clear()
    :free_stretch(player) if is_keeper => @sight.stretches[Int(player)] = none
    :remove(player) if is_keeper => {
      @take_off(player)
      @is_code_known = false
    }
    :renew_code if is_keeper => @is_code_known = false
    :redesign(from, to, agreed) if is_keeper and from == @layout and to != :greedy =>
      return @redesign(to, agreed)
    :make_copy if person is :kim | :cy => return @make_copy(person)
    :delete if is_keeper => @is_deleted = true
    else => return :refused
  }

  :done
}

fn Model.make_copy(edit self, person: Person) -> Outcome {
  @copy_makers.push(person)
  :copied(Copy {
    name: "Little Cove ({@copy_makers.count(maker => maker == person) + 1})",
    keeper: person,
    design: @layout.plan().design() else panic("it has the little cove's creatures"),
    sight: Sight { players: [], stretches: [none, none, none, none] },
  })
}

fn Model.may_take(self, person: Person, stretch: Int) -> Bool {
  0 <= stretch < @layout.stretch_count
    and @sight.stretches[Int(person)] is none
    and not @sight.stretches.has(some(stretch))
}

fn Model.take_off(edit self, person: Person) {
  @sight.players.retain(player => player != person)
  @sight.stretches[Int(person)] = none
}

fn Model.clear(edit self) {
  @sight.piles.fill(0)
  @sight.diary.clear()
}

fn is_within_supply(piles: [Int], layout: Layout) -> Bool {
  width = 8 / layout.stretch_count
  List
    .filled_by(layout.stretch_count, i => piles[i * width..(i + 1) * width].sum())
    .all(out => out <= layout.rocks_each)
}

fn Model.move_rock(edit self, person: Person, move: Move) -> Outcome {
  own = @sight.stretches[Int(person)] else return :refused
  if @sight.is_paused or move.from == move.to { return :refused }

  var piles = copy @sight.piles
  for (place, change) in [(move.from, -1), (move.to, 1)] {
    :spot(spot) = place else continue
    if spot / (8 / @layout.stretch_count) != own { return :refused }
    piles[spot] += change
  }

  if not (piles.all(pile => 0 <= pile <= 4) and is_within_supply(piles, @layout)) {
    return :refused
  }

  (had, has) = (@granted_by(@sight.piles), @granted_by(piles))
  granted = has.filter(stretch => not had.has(stretch))
  spoiled = had.filter(stretch => not has.has(stretch))
  @sight.piles = piles
  @sight.diary.insert(0, Line { person, move, granted, spoiled })
  @sight.diary.truncate(20)
  :done
}

fn Model.granted_by(self, piles: [Int]) -> List<Int> {
  if @layout != :wishful { return [] }
  spells = List.filled_by(8, spot => dry_spell(piles, spot))
  var granted = List<Int>()
  if spells[..4].any(hours => hours <= 6) { granted.push(0) }
  if spells[4..].any(hours => 7 <= hours <= 9) { granted.push(1) }
  granted
}

// Runs the little cove's tide for three days. Its pools sink a quarter of a rock an hour.
fn dry_spell(piles: [Int], spot: Int) -> Int {
  cove = little_cove()
  heights = List.filled_by(spot + 1, i => cove.ground[i] + piles[i])
  rim = heights.max() else panic("that has the spot itself")
  var quarters = 0, run = 0, longest = 0
  for hour in 0..72 {
    tide = cove.tides[hour % 24]
    quarters = if tide > rim { 4 * tide } else { min(quarters - 1, 4 * rim) }
    run = if quarters > 4 * heights[spot] { 0 } else { run + 1 }
    if hour >= 48 { longest = max(longest, run) }
  }

  min(longest, 24)
}

fn Model.redesign(edit self, layout: Layout, agreed: Loss) -> Outcome {
  if layout.stretch_count != @layout.stretch_count or not is_within_supply(@sight.piles, layout) {
    if @sight.piles.sum() > 0 and agreed != :rocks_and_diary { return :refused }
    if @sight.diary.size > 0 and agreed == :no_loss { return :refused }
    @clear()
  }

  for edit stretch in @sight.stretches {
    if (stretch else 0) >= layout.stretch_count { stretch = none }
  }

  @layout = layout
  :done
}

// The same shore on the real server. `code` is the one that the children were last told.
pub data RealShore {
  id: Text,
  code: Text,
  clients: List<TestClient>,
  user_ids: List<Text>,
  admin: TestClient,
}

pub fn real_shore() -> RealShore {
  cove = busy_cove()
  RealShore {
    id: cove.id,
    code: code_of(cove.kim, cove.id),
    clients: [copy cove.kim, copy cove.ann, copy cove.bo, new_keeper("cy")],
    user_ids: Person.all.map(person => id_of(person.name)),
    admin: signed_in("admin"),
  }
}

// A change that panics or breaks one of `State.rules` doesn't count as a refusal.
pub fn RealShore.apply(self, step: Step) -> Outcome {
  @send(@clients[Int(step.person)], step.action) catch e {
    expect e.kind is :invalid | :forbidden | :not_found or e.code == "changed_elsewhere"
    :refused
  }
}

fn RealShore.send(self, client: TestClient, action: Action) -> Outcome {
  match action {
    :look => return :saw(sight_of(client.send(Server.shores.one(@id))))
    :join => _ = client.send(Server.playing.join(@code))
    :leave => client.send(Server.playing.leave(@id))
    :take_stretch(stretch) => client.send(Server.playing.take_stretch(@id, stretch))
    :give_up_stretch => client.send(Server.playing.give_up_stretch(@id))
    :move_rock(move) => client.send(Server.rocks.move(@id, move))
    :set_paused(is_paused) => client.send(Server.supervising.set_paused(@id, is_paused))
    :start_over => client.send(Server.supervising.start_over(@id))
    :free_stretch(who) => client.send(Server.supervising.free_stretch(@id, @user_ids[Int(who)]))
    :remove(who) => client.send(Server.supervising.remove_player(@id, @user_ids[Int(who)]))
    :renew_code => client.send(Server.supervising.renew_code(@id))
    :redesign(from, to, agreed) =>
      _ = client.send(Server.keeping.change(@id, agreed, Edit.of(from.plan(), to.plan())))
    :make_copy => {
      made = client.send(Server.shores.one(client.send(Server.keeping.make_copy(@id))))
      (keeper, sight) = (named(made.keeper), sight_of(made))
      return :copied(Copy { name: made.name, keeper, design: made.board.design, sight })
    }
    :delete => client.send(Server.supervising.delete(@id))
    :set_keeper_disabled(is_disabled) =>
      @admin.send(Server.people.set_disabled(@user_ids[Int(Person.kim)], is_disabled))
  }

  :done
}

fn Layout.plan(self) -> Plan {
  var plan = Plan("Little Cove", Design {
    ..little_cove(),
    stretch_count: @stretch_count,
    rocks_each: @rocks_each,
  })

  if self is :wishful | :greedy {
    plan.needs[2].dry_hours = 7
    (plan.wishes[0].creature_id, plan.wishes[1].creature_id) = (1, 2)
    if self is :greedy { plan.wishes[0].homes = 5 }
  }

  plan
}

fn sight_of(shown: ShoreView) -> Sight {
  Sight {
    players: shown.players.filter(it => not it.is_keeper).map(it => named(it.name)),
    stretches: Person.all.map(
      person => shown.players.first_where(it => it.name == person.name)?.stretch
    ),
    piles: List.filled_by(8, spot => Int(shown.board.rocks.count(rock => rock == spot))),
    is_paused: shown.is_paused,
    diary: shown.diary.map(entry => Line {
      person: named(entry.player),
      move: entry.move,
      granted: entry.granted,
      spoiled: entry.spoiled,
    }),
  }
}

fn named(name: Str) -> Person {
  Person.from_name(name) else panic("nobody else has an account")
}

// Most steps are ones that have a chance of being accepted, so that a run gets somewhere.
pub fn Model.random_step(self, edit rng: random.Rng) -> Step {
  person = Person.all[rng.below(4)]
  boss = if rng.below(4) == 0 { person } else { Person.kim }
  match rng.below(35) {
    0..=2 => Step { person, action: :join }
    3 => Step { person, action: :leave }
    4..=8 => Step { person, action: :take_stretch(rng.below(@layout.stretch_count + 1)) }
    9 => Step { person, action: :give_up_stretch }
    10..=11 => Step { person: boss, action: :set_paused(rng.below(4) == 0) }
    12 => Step { person: boss, action: :start_over }
    13 => Step { person: boss, action: :free_stretch(Person.all[rng.below(4)]) }
    14 => Step { person: boss, action: :remove(Person.all[rng.below(4)]) }
    15 => Step { person: boss, action: :renew_code }
    16..=17 => Step { person, action: :make_copy }
    18..=20 => {
      layout = Layout.all[rng.below(Layout.all.size)]
      Step { person: boss, action: :redesign(@layout, layout, Loss.all[rng.below(3)]) }
    }
    else => {
      move = Move { from: @random_place(person, edit rng), to: @random_place(person, edit rng) }
      Step { person, action: :move_rock(move) }
    }
  }
}

fn Model.random_place(self, person: Person, edit rng: random.Rng) -> Place {
  first_spot = (@sight.stretches[Int(person)] else 0) * 8 / @layout.stretch_count
  match rng.below(10) {
    0..=3 => :bucket
    4 => :spot(rng.below(9))
    else => :spot(first_spot + rng.below(2))
  }
}

test "the server accepts and saves just what the model does, even across a crash" (seed: sim.Seed) {
  set_time_limit(2m)
  play(() => {
    var rng = random.new(seed), model = Model {}, real = real_shore()
    for turn in 0..80 {
      step = model.random_step(edit rng)
      expect (step, real.apply(step)) == (step, model.apply(step))
      if turn == 50 {
        kill()
        start([])
      }

      // Now and then, the keeper reads the code out again.
      if turn % 10 == 0 {
        real.code = code_of(real.clients[0], real.id)
        model.is_code_known = true
      }

      look = Step { person: Person.all[turn % 4], action: :look }
      expect (step, real.apply(look)) == (step, model.apply(look))
    }

    for person in [Person.ann, :bo, :cy, :kim, :kim] {
      ending = Step { person, action: :delete }
      expect (ending, real.apply(ending)) == (ending, model.apply(ending))
    }
  })
}

test "the diary has the wishes that the model does, as the keeper sets and drops them" (
  seed: sim.Seed,
) {
  set_time_limit(2m)
  play(() => {
    var rng = random.new(seed), model = Model {}
    real = real_shore()
    for turn in 0..40 {
      step = if turn % 8 == 0 {
        layouts = [Layout.wishful, :wishful, :usual, :greedy]
        Step { person: :kim, action: :redesign(model.layout, layouts[rng.below(4)], :no_loss) }
      } else {
        person = [Person.ann, :bo][rng.below(2)]
        move = Move {
          from: model.random_place(person, edit rng),
          to: model.random_place(person, edit rng),
        }

        Step { person, action: :move_rock(move) }
      }

      look = Step { person: :ann, action: :look }
      expect (step, real.apply(step), real.apply(look))
        == (step, model.apply(step), model.apply(look))
    }
  })
}

test "while their keeper is disabled, children can do everything but join" (seed: sim.Seed) {
  set_time_limit(2m)
  play(() => {
    var rng = random.new(seed), model = Model {}
    real = real_shore()
    for _ in 0..40 {
      // Being disabled signs Kim out, so an admin takes her turns.
      var step = model.random_step(edit rng)
      if step.person is :kim { step.action = :set_keeper_disabled(rng.below(3) > 0) }
      expect (step, real.apply(step)) == (step, model.apply(step))
    }

    for person in [Person.ann, :bo, :cy] {
      look = Step { person, action: :look }
      expect real.apply(look) == model.apply(look)
    }
  })
}
