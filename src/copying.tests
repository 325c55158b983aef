// Copying a shore for another team.
import calls { Edit, Seen }
import server/scenarios { TestClient }
import ../share/design { ShoreName }
import ../share/plan { Plan }
import ./account { signed_in }
import ./keeping
import ./main { play }
import ./names { names_seen }
import ./people { id_of, new_keeper }
import ./playing { code_of }
import ./privacy { new_child }
import ./shores { ShoreView }
import ./supervising
import ./wishing { Bay, bay_plan, bay_with }

with scenarios

fn copy_of(keeper: TestClient, id: Str) -> ShoreView {
  keeper.send(Server.shores.one(keeper.send(Server.keeping.make_copy(id))))
}

fn make_bay(keeper: TestClient, name: ShoreName) -> Text {
  keeper.send(Server.keeping.create(Plan { ..bay_plan(), name }))
}

// Starts with the newest.
fn shore_names(person: TestClient) -> List<Text> {
  person.send(Server.shores.mine()).map(shore => shore.name)
}

// Lee is a keeper who has joined Kim's shore.
fn colleague(bay: Bay) -> TestClient {
  lee = new_keeper("lee")
  _ = lee.send(Server.playing.join(code_of(bay.kim, bay.id)))
  lee
}

test "each copy gets the lowest number that's free in its maker's list" {
  play(() => {
    Bay { id, kim, .. } = bay_with([])
    (second, third) = (copy_of(kim, id), copy_of(kim, id))
    expect second.name == "Mussel Bay (2)" and third.name == "Mussel Bay (3)"
    expect copy_of(kim, second.id).name == "Mussel Bay (4)"
    kim.send(Server.supervising.delete(third.id))
    expect copy_of(kim, id).name == "Mussel Bay (3)"
    _ = make_bay(kim, "mussel bay (5)")
    expect copy_of(kim, id).name == "Mussel Bay (6)"
  })
}

test "a copy's name is cut to 40 characters, and keeps a number that isn't in brackets" {
  play(() => {
    kim = new_keeper("kim")
    long = make_bay(kim, "The long and winding shore of Year Three")
    expect copy_of(kim, long).name == "The long and winding shore of Year T (2)"
    expect copy_of(kim, long).name == "The long and winding shore of Year T (3)"
    expect copy_of(kim, make_bay(kim, "Year 4")).name == "Year 4 (2)"
  })
}

test "a keeper copies a colleague's shore, and can change the copy" {
  play(() => {
    bay = bay_with([])
    second = copy_of(bay.kim, bay.id)
    lee = colleague(bay)
    before = bay.kim.send(Server.shores.mine())
    made = copy_of(lee, bay.id)
    expect made.name == "Mussel Bay (2)" and made.is_keeper and made.keeper == "lee"

    was = lee.send(Server.keeping.plan_of(made.id))
    expect was == Plan { ..bay_plan(), name: "Mussel Bay (2)" }
    var plan = copy was
    plan.wishes[0].homes = 5
    expect lee.send(Server.keeping.change(made.id, Seen.of(false), Edit.of(was, plan))) == plan
    expect lee.send(Server.shores.mine()).map(it => it.id) == [copy made.id, copy bay.id]
    expect bay.kim.send(Server.shores.mine()) == before and before.size == 2
    expect bay.kim.send(Server.shores.one(made.id)) fails e and e.kind is :not_found

    // The shores that he has only joined count too.
    lee.send(Server.supervising.delete(made.id))
    _ = lee.send(Server.playing.join(code_of(bay.kim, second.id)))
    expect copy_of(lee, bay.id).name == "Mussel Bay (3)"
  })
}

test "a keeper who is numbered on a shore goes by their own name on its copy" {
  play(() => {
    (bay, namesake) = (bay_with([]), new_child("Kim", "kim2"))
    signed_in("admin").send(Server.people.set_role(id_of("kim2"), :keeper))
    _ = namesake.send(Server.playing.join(code_of(bay.kim, bay.id)))
    expect names_seen(bay.kim, bay.id) == ["ann", "Kim (2)"]
    expect copy_of(namesake, bay.id).keeper == "Kim"
  })
}

test "a player can't make a copy, even of a shore that they still keep" {
  play(() => {
    bay = bay_with([])
    signed_in("admin").send(Server.people.set_role(id_of("kim"), :player))
    for person in [copy bay.ann, signed_in("kim")] {
      expect person.send(Server.keeping.make_copy(bay.id)) fails e
        and e.message == "Only a keeper can make a shore."
      expect shore_names(person) == ["Mussel Bay"]
    }
  })
}

test "a keeper or an admin who isn't on a shore gets the reply of a shore that's gone" {
  play(() => {
    bay = bay_with([])
    removed = colleague(bay)
    bay.kim.send(Server.supervising.remove_player(bay.id, id_of("lee")))
    for outsider in [removed, new_keeper("max"), signed_in("admin")] {
      real = outsider.post_call(Server.keeping.make_copy(bay.id))
      missing = outsider.post_call(Server.keeping.make_copy("nowhere"))
      expect real.status() == 404 and real.body == missing.body
      expect shore_names(outsider).is_empty()
    }
  })
}
