// before_names/data/ is the server's folder as a scene left it at commit 0911822, the last before
// shores had names for their people. Kim keeps two shores there:
// - Long Reef has two creatures named Crab. sam1 and sam2, who are both named Sam, joined in that
//   order, took A and B, and each put out a rock.
// - The other has a line break in its name. sam2 joined it, then Kim, sam and Sam (2), and then
//   sam1.
// Sue, a second admin, has just made a password code for Ann.
import calls { Edit }
import test_tabs { css }
import server/scenarios { anonymous, day, kill, move_clock, start }
import ../../share/board { put_on }
import ../../share/plan { Plan }
import ../keeping
import ../people
import ../playing
import ../reset
import ../rocks
import ../shores
import ../supervising
import ../helpers/accounts { id_of, signed_in }
import ../helpers/page { creature_name, press_copy, shore_name }
import ../helpers/running { play_after_upgrade }
import ../helpers/test_shores { code_of, names_seen }
import ../helpers/texts { unreadable }

with scenarios

const old_data = embed "before_names/data/"
const code_for_ann = "5sqh-782f-jfmd-8f5i"
const has_wrong_name = "This shore can't be copied yet. It has a name that can't be read, or two creatures with the same name. Its keeper can put that right under Change the shore."

fn id_of_shore(name: Str) -> Text {
  kept = signed_in("kim").send(Server.shores.mine())
  copy (kept.first_where(it => it.name == name) else panic("Kim keeps it")).id
}

test "an old shore with two Crabs and two Sams opens and plays" {
  play_after_upgrade(old_data, () => {
    (kim, id) = (signed_in("kim"), id_of_shore("Long Reef"))
    expect names_seen(kim, id) == ["Sam", "Sam (2)"]
    signed_in("sam2").send(Server.rocks.move(id, put_on(7)))
    expect kim.send(Server.shores.one(id)).diary.map(it => it.player) == ["Sam (2)", "Sam", "Sam"]

    old_code = code_of(kim, id)
    kim.send(Server.supervising.set_paused(id, true))
    kim.send(Server.supervising.renew_code(id))
    now = kim.send(Server.shores.one(id))
    expect now.is_paused and now.board.rocks == [0, 6, 7] and code_of(kim, id) != old_code
  })
}

test "an old shore's wrong name has to be put right when its form is next saved" with test_tabs {
  play_after_upgrade(old_data, () => {
    for (name, field, message) in [
      ("Long Reef", creature_name(5), "Another creature is called Crab."),
      ("Limpet\nCove", Text(shore_name), unreadable),
    ] {
      id = id_of_shore(name)
      desk = signed_in("kim").open_tab("/shores/{id}/change")
      desk.click("Save shore")
      expect desk.texts(css("{field} .field-error")) == [message]
      desk.type(css("{field} input"), "Hermit")
      desk.click("Save shore")
      expect desk.address() == "/shores/{id}" and desk.is_visible("Hermit")
    }
  })
}

test "an old shore can't be copied until its wrong name is put right" with test_tabs {
  name = each("Long Reef", "Limpet\nCove")
  play_after_upgrade(old_data, () => {
    (kim, id) = (signed_in("kim"), id_of_shore(name))
    before = kim.send(Server.shores.mine())
    desk = kim.open_tab("/shores/{id}")
    press_copy(desk)
    expect desk.has_text(css("body"), has_wrong_name) and desk.address() == "/shores/{id}"
    expect kim.send(Server.shores.mine()) == before

    was = kim.send(Server.keeping.plan_of(id))
    var plan = Plan { ..was, name: "Gull Bay" }
    if name == "Long Reef" { plan.creatures[5].name = "Hermit" }
    _ = kim.send(Server.keeping.change(id, :no_loss, Edit.of(was, plan)))
    made = kim.send(Server.keeping.make_copy(id))
    expect kim.send(Server.keeping.plan_of(made)) == Plan { ..plan, name: "Gull Bay (2)" }
  })
}

test "an old shore numbers its people in the order that they joined it, and just once" {
  play_after_upgrade(old_data, () => {
    (kim, id) = (signed_in("kim"), id_of_shore("Limpet\nCove"))
    numbered: List<Text> = ["Sam", "Kim (2)", "sam (2)", "Sam (2) (2)", "Sam (3)"]
    expect names_seen(kim, id) == numbered

    signed_in("sam2").send(Server.playing.leave(id))
    kill()
    start([])
    expect names_seen(kim, id) == numbered[1..]
  })
}

test "an old password code lasts its week, whatever becomes of its maker" {
  age = each(day * 7 - 1m, day * 7 + 1m)
  play_after_upgrade(old_data, () => {
    signed_in("admin").send(Server.people.set_disabled(id_of("sue"), true))
    move_clock(age - day * 2)
    reply = anonymous().post_call(Server.reset.set_password(code_for_ann, "another-password"))
    expect reply.status() == if age < day * 7 { 200 } else { 400 }
  })
}
