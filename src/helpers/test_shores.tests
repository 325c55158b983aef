// The shores in a scene, and what's done to them straight through the server.
import calls { Edit }
import server/scenarios { Reply, TestClient }
import ../../share/board { little_cove, put_on }
import ../../share/design { Design }
import ../../share/loss { Loss }
import ../../share/plan { Plan }
import ../../share/samples { Sample }
import ../keeping
import ../playing
import ../rocks
import ../shores { ShoreView }
import ./accounts { joined, new_keeper }

// This one is small enough to work out by hand.
pub fn little_plan() -> Plan { Plan("Little Cove", little_cove()) }
pub fn limpet_plan() -> Plan { Plan("Limpet Cove", Sample.cove.design()) }
pub fn reef_plan() -> Plan { Plan("Long Reef", Sample.reef.design()) }
pub fn bay_plan() -> Plan { Plan("Mussel Bay", Sample.bay.design()) }

// Returns its id.
pub fn make_shore(keeper: TestClient, plan: Plan) -> Text {
  keeper.send(Server.keeping.create(plan))
}

pub fn code_of(keeper: TestClient, id: Str) -> Text {
  keeper.send(Server.shores.one(id)).code else panic("a keeper sees the code")
}

// Returns a new player, who has joined the shore but has no stretch.
pub fn watcher(keeper: TestClient, id: Str, username: Str, name: Str? = none) -> TestClient {
  player = joined(username, name)
  _ = player.send(Server.playing.join(code_of(keeper, id)))
  player
}

// The child takes stretch B, and puts a rock on spot 8. This returns the reply to joining.
pub fn join_and_build(child: TestClient, keeper: TestClient, id: Str) -> Reply {
  reply = child.post_call(Server.playing.join(code_of(keeper, id)))
  child.send(Server.playing.take_stretch(id, 1))
  child.send(Server.rocks.move(id, put_on(7)))
  reply
}

pub fn names_seen(person: TestClient, id: Str) -> List<Text> {
  person.send(Server.shores.one(id)).players.map(player => player.name)
}

// Starts with the newest.
pub fn shore_names(person: TestClient) -> List<Text> {
  person.send(Server.shores.mine()).map(shore => shore.name)
}

// Tries a plan as a new shore and as a change. If both are refused, this returns the field and the
// message, once it has checked that they're refused alike and that nothing was saved.
pub fn refusal_of(
  keeper: TestClient,
  id: Str,
  plan: Plan,
  agreed: Loss = :no_loss,
) -> (Text, Text)? {
  (was, before) = (keeper.send(Server.keeping.plan_of(id)), keeper.send(Server.shores.mine()))
  made = keeper.post_call(Server.keeping.create(plan))
  changed = keeper.post_call(Server.keeping.change(id, agreed, Edit.of(was, plan)))
  if made.status() == 200 and changed.status() == 200 { return none }

  expect made.status() == 400 and made.body == changed.body
  expect keeper.send(Server.keeping.plan_of(id)) == was
  expect keeper.send(Server.shores.mine()) == before
  (made.text_at("field"), made.text_at("message"))
}

// ## A shore with its people

// Kim keeps it, and Ann and Bo are children.
pub data TestShore { id: Text, kim: TestClient, ann: TestClient, bo: TestClient }

// The little cove, where Ann tends stretch A, by the sea, and Bo tends B.
pub fn busy_cove() -> TestShore { tended_by_both(little_plan()) }

// The same on Limpet Cove, where each stretch has eight spots and three rocks.
pub fn limpet_cove() -> TestShore { tended_by_both(limpet_plan()) }

fn tended_by_both(plan: Plan) -> TestShore {
  kim = new_keeper("kim")
  id = make_shore(kim, plan)
  (ann, bo) = (watcher(kim, id, "ann"), watcher(kim, id, "bo"))
  ann.send(Server.playing.take_stretch(id, 0))
  bo.send(Server.playing.take_stretch(id, 1))
  TestShore { id, kim, ann, bo }
}

// This has needs and wishes. Ann is watching, once she has put out these rocks, and Bo hasn't
// joined.
pub fn mussel_bay(rocks: [Int] = []) -> TestShore {
  kim = new_keeper("kim")
  id = make_shore(kim, bay_plan())
  bay = TestShore { ann: watcher(kim, id, "ann"), bo: joined("bo"), id, kim }
  bay.put_rocks(rocks)
  bay
}

// As its keeper sees it.
pub fn TestShore.now(self) -> ShoreView { @kim.send(Server.shores.one(@id)) }

// Ann has to be watching. She takes each spot's stretch just for that move.
pub fn TestShore.put_rocks(self, spots: [Int]) {
  design = @now().board.design
  for spot in spots {
    stretch = design.stretch_of(spot) else panic("there's no such spot")
    @ann.send(Server.playing.take_stretch(@id, stretch))
    @ann.send(Server.rocks.move(@id, put_on(spot)))
    @ann.send(Server.playing.give_up_stretch(@id))
  }
}

// Kim agrees to lose whatever that would.
pub fn TestShore.redesign(self, design: Design) {
  was = @kim.send(Server.keeping.plan_of(@id))
  edited = Edit.of(was, Plan(was.name, design))
  _ = @kim.send(Server.keeping.change(@id, :rocks_and_diary, edited))
}
