import ./board { little_cove }
import ./samples { Sample }

test "levels read back as they were written" (levels: List<Height>) {
  expect read_levels(write_levels(levels)) == levels
}

test "a sample is unchanged by going through the keeper's form" {
  for sample in Sample.all {
    expect Plan("Cove", sample.design()).design() == sample.design()
  }
}

test "creatures that were saved with no ids are numbered, and keep those numbers" {
  var plan = Plan("Cove", little_cove())
  _ = plan.creatures.remove(0)
  saved = plan.design() else panic("two creatures are left")
  expect Plan("Cove", saved).creatures.map(it => "{it.id} {it.name}") == ["1 Crab", "2 Limpet"]
}

test "a row can be pasted, but has to be whole numbers in range, and of the right length" {
  expect read_levels(" 0,1, 2\t3\n12 ") == [0, 1, 2, 3, 12]
  expect read_ground("0 1 2 3 4 5 6 12") is not none
  expect read_ground("0 1 2 3 4 5 6 {each("", "13", "-1", "1.5", "x", "99999999999999999999")}")
    is none
  expect read_ground("1 ".repeat(48)) is not none and read_ground("1 ".repeat(49)) is none
  expect read_tides("1 ".repeat(24)) is not none
    and read_tides("1 ".repeat(each(0, 23, 25))) is none
}

test "a shore has up to 10 creatures, 8 stretches and 20 rocks in each" {
  expect [0, 1, 8, 9].filter(count => StretchCount.of(count) is not none) == [1, 8]
  expect [0, 1, 20, 21].filter(count => Supply.of(count) is not none) == [1, 20]

  cove = Plan("Cove", Sample.cove.design())
  accepted = [0, 1, 10, 11].filter(count => {
    Plan { ..cove, creatures: List.filled(count, cove.creatures[0]) }.design() is not none
  })

  expect accepted == [1, 10]
}

fn wishes_in(plan: Plan) -> List<Text> {
  design = plan.design() else panic("it has creatures")
  design.wishes.map(wish => {
    (creature, homes) = design.wish_of(wish.stretch) else panic("its creature is there")
    "{wish.stretch}: {homes} {creature.name}"
  })
}

test "a wish follows its creature, and goes for good with that or with its stretch" {
  var plan = Plan("Bay", Sample.bay.design())
  plan.creatures[3].name = "Barnacle"
  blenny = plan.creatures.remove(0)
  plan.creatures.reverse()
  plan.stretch_count = 4
  left: List<Text> = ["0: 4 Shore crab", "2: 3 Anemone", "3: 5 Barnacle"]
  expect wishes_in(plan) == left

  var later = Plan("Bay", plan.design() else panic("it has creatures"))
  later.creatures.push(blenny)
  later.stretch_count = 6
  expect wishes_in(later) == left
}

test "needs and wishes stay with their creatures when those are numbered afresh" {
  var plan = Plan("Bay", Sample.bay.design())
  plan.creatures.reverse()
  plan.creatures.push(Creature { ..plan.creatures[5], name: "Goby" })
  again = Plan("Bay", plan.design() else panic("it has creatures"))
  expect again.creatures.map(it => it.id) == [0, 1, 2, 3, 4, 5, 6]
  expect again.needs.map(it => it.dry_hours) == [9, 6, 4, 2, 0, 0, 0]
  expect wishes_in(again) == wishes_in(plan)
}
