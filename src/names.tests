import test_tabs { css }
import server/scenarios { TestClient, kill, start }
import ../share/board { put_on }
import ./account { UserName }
import ./main { play }
import ./people { new_keeper }
import ./playing { code_of }
import ./privacy { new_child }
import ./rocks
import ./shores { make_reef }

with scenarios

pub fn child_on(keeper: TestClient, id: Str, name: UserName, username: Str) -> TestClient {
  child = new_child(name, username)
  _ = child.send(Server.playing.join(code_of(keeper, id)))
  child
}

pub fn names_seen(person: TestClient, id: Str) -> List<Text> {
  person.send(Server.shores.one(id)).players.map(player => player.name)
}

test "children who share a name are numbered, and keep their numbers" with test_tabs {
  play(() => {
    kim = new_keeper("kim")
    (id, other_id) = (make_reef(kim), make_reef(kim))
    (first, second) = (child_on(kim, id, "Sam", "sam1"), child_on(kim, id, "sam", "sam2"))
    (third, fourth) = (child_on(kim, id, "Sam", "sam3"), child_on(kim, id, "Kim", "kim2"))
    for person in [copy kim, copy first, copy second, third, fourth] {
      expect names_seen(person, id) == ["Sam", "sam (2)", "Sam (3)", "Kim (2)"]
    }

    second.send(Server.playing.take_stretch(id, 1))
    second.send(Server.rocks.move(id, put_on(7)))
    desk = kim.open_tab("/shores/{id}")
    expect desk.texts(css(".tag"))[1] == "B sam (2)"
    expect desk.texts(css(".crew b")).filter(name => name != "Free")
      == ["sam (2)", "Sam", "Sam (3)", "Kim (2)"]
    desk.click("Manage Sam (3)")
    desk.click("Remove from this shore")
    expect desk.is_visible("Remove Sam (3)?")
    desk.click("Cancel")
    desk.click("Diary")
    expect desk.texts(css(".diary p:first-child")) == ["sam (2) put a rock on spot 8"]
    desk.close()

    _ = second.send(Server.playing.join(code_of(kim, other_id)))
    expect names_seen(kim, other_id) == ["sam"] and second.send(Server.account.me()).name == "sam"

    first.send(Server.playing.leave(id))
    kill()
    start([])
    expect names_seen(kim, id) == ["sam (2)", "Sam (3)", "Kim (2)"]
    for i, name in ["Sam", "Sam", "Sam (3)"] { _ = child_on(kim, id, name, "late{i}") }
    expect names_seen(kim, id)[3..] == ["Sam", "Sam (4)", "Sam (3) (2)"]
  })
}
