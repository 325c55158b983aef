import random
import sim
import test_tabs { css }
import server/scenarios { TestClient, kill, start }
import ../share/board { put_on, take_from }
import ../share/design { ShoreName }
import ../share/numbering
import ../share/plan { Plan }
import ./account { UserName }
import ./keeping
import ./playing
import ./rocks
import ./shores
import ./supervising
import ./helpers/accounts { id_of, joined, new_keeper }
import ./helpers/running { play, race }
import ./helpers/test_shores {
  code_of, make_shore, names_seen, bay_plan, reef_plan, shore_names, watcher,
}

with scenarios

test "children who share a name are numbered, and keep their numbers" with test_tabs {
  play(() => {
    kim = new_keeper("kim")
    (id, other_id) = (make_shore(kim, reef_plan()), make_shore(kim, reef_plan()))
    (first, second) = (watcher(kim, id, "sam1", name: "Sam"), watcher(kim, id, "sam2", name: "sam"))
    (third, fourth) = (watcher(kim, id, "sam3", name: "Sam"), watcher(kim, id, "kim2", name: "Kim"))
    for person in [copy kim, copy first, copy second, third, fourth] {
      expect names_seen(person, id) == ["Sam", "sam (2)", "Sam (3)", "Kim (2)"]
    }

    second.send(Server.playing.take_stretch(id, 1))
    second.send(Server.rocks.move(id, put_on(7)))
    desk = kim.open_tab("/shores/{id}")
    expect desk.texts(css(".tag"))[1] == "B sam (2)"
    expect desk.texts(css(".crew b")).filter(name => name != "Free")
      == ["sam (2)", "Sam", "Sam (3)", "Kim (2)"]
    desk.click("Manage Sam (3)")
    desk.click("Remove from this shore")
    expect desk.is_visible("Remove Sam (3)?")
    desk.click("Cancel")
    desk.click("Diary")
    expect desk.texts(css(".diary p:first-child")) == ["sam (2) put a rock on spot 8"]
    desk.close()

    _ = second.send(Server.playing.join(code_of(kim, other_id)))
    expect names_seen(kim, other_id) == ["sam"] and second.send(Server.account.me()).name == "sam"

    first.send(Server.playing.leave(id))
    kill()
    start([])
    expect names_seen(kim, id) == ["sam (2)", "Sam (3)", "Kim (2)"]
    for i, name in ["Sam", "Sam", "Sam (3)"] { _ = watcher(kim, id, "late{i}", name: name) }
    expect names_seen(kim, id)[3..] == ["Sam", "Sam (4)", "Sam (3) (2)"]
  })
}

test "a very long number is part of a child's name, but a copy of a shore drops it" with test_tabs {
  play(() => {
    (kim, long) = (new_keeper("kim"), "(1234567890123456789012345)")
    id = make_shore(kim, reef_plan())
    watcher(kim, id, "sam", name: "Sam (12)").send(Server.playing.take_stretch(id, 0))
    watcher(kim, id, "jo", name: "Jo {long}").send(Server.playing.take_stretch(id, 1))
    desk = kim.open_tab("/shores/{id}")
    expect desk.texts(css(".tag .tender"))[..2] == ["A Sam", "B Jo {long}"]
    expect desk.texts(css(".tag .number")) == ["(12)"]

    bay_id = make_shore(kim, Plan { ..bay_plan(), name: "Bay (1234567890123456789012345)" })
    _ = kim.send(Server.keeping.make_copy(bay_id))
    expect shore_names(kim)[0] == "Bay (2)"
  })
}

fn are_alike(first: Str, second: Str) -> Bool {
  unicode.upper(unicode.trim(first)) == unicode.upper(unicode.trim(second))
}

// A plain model, written from NOTES.md.
fn expected_name(own: Str, others: [Text]) -> Text {
  var choices: List<Text> = [own]
  for number in 2..=41 { choices.push("{unicode.trim(own)} ({number})") }
  copy choices.filter(choice => not others.any(other => are_alike(choice, other)))[0]
}

// The last has a Cyrillic letter, and so isn't a Sam.
const clashing: List<UserName> = [
  "Sam",
  "sam",
  " SAM\u{a0}",
  "Sam (2)",
  "sam (3) ",
  "Sam (2) (2)",
  "Kim",
  "Zoë",
  "ZOË",
  "S\u{430}m",
]

test "no two people on a shore go by one name, however they come and go" (seed: sim.Seed) {
  set_time_limit(2m)
  play(() => {
    kim = new_keeper("kim")
    id = make_shore(kim, reef_plan())
    var rng = random.new(seed), expected = Map<Int, Text>()
    accounts = List.filled_by(7, _ => copy clashing[rng.below(clashing.size)])
    children = List.filled_by(7, i => joined("child{i}", name: accounts[i]))
    for _ in 0..20 {
      who = rng.below(7)
      if not expected.has(who) {
        _ = children[who].send(Server.playing.join(code_of(kim, id)))
        expected[who] = expected_name(accounts[who], expected.values() + ["kim"])
      } else {
        match rng.below(3) {
          0 => expect signature(children[who], code_of(kim, id)) == expected.get(who)
          way => {
            if way == 1 {
              children[who].send(Server.playing.leave(id))
            } else {
              kim.send(Server.supervising.remove_player(id, id_of("child{who}")))
            }

            expected.retain((child, _) => child != who)
          }
        }
      }

      shown = kim.send(Server.shores.one(id))
      everyone = shown.players.map(player => player.name) + [shown.keeper]
      expect everyone == expected.values() + ["kim"]
      expect everyone.all(name => everyone.count(other => are_alike(name, other)) == 1)
    }
  })
}

// A player joins again and moves a rock. This returns the name that the diary gives them.
fn signature(child: TestClient, code: Str) -> Text {
  id = child.send(Server.playing.join(code))
  child.send(Server.playing.take_stretch(id, 0))
  for move in [put_on(0), take_from(0)] { child.send(Server.rocks.move(id, move)) }
  child.send(Server.playing.give_up_stretch(id))
  copy child.send(Server.shores.one(id)).diary[0].player
}

test "three Sams join at once, and each gets a different name" (seed: sim.Seed) {
  set_time_limit(2m)
  play(() => {
    kim = new_keeper("kim")
    id = make_shore(kim, reef_plan())
    (code, sams) = (code_of(kim, id), List.filled_by(3, i => joined("sam{i}", name: "Sam")))
    _ = simulate(only: [], () => race(seed, 3, i => sams[i].post_call(Server.playing.join(code))))
    expect names_seen(kim, id) == ["Sam", "Sam (2)", "Sam (3)"]
  })
}

test "any name can be copied again and again" (name: ShoreName, others: List<ShoreName>) {
  var names = others + [name]
  for _ in 0..12 {
    made = numbering.for_copy(name, names)
    expect not names.any(other => unicode.name_key(other) == unicode.name_key(made))
    expect made.ends_with(")") and (is_readable(made) or not is_readable(name))
    names.push(made)
  }
}
