// A keeper is asked before a save that would put rocks back, or empty the diary.
import test_tabs { BrowserTab, css }
import server/scenarios { wait }
import ../../share/board { Move, little_cove, put_on, take_from }
import ../../share/design { Design }
import ../rocks
import ../helpers/page { heights }
import ../helpers/running { play }
import ../helpers/test_shores { TestShore, busy_cove, limpet_cove }

with scenarios, test_tabs

const warning = "Saving this puts everyone's rocks back in their buckets."
const rocks_go = "Everyone's rocks go back in their buckets, and the diary is emptied."
const diary_goes = "The diary is emptied, and its entries can't be brought back."
const screens = [(390, 844), (768, 1024), (1280, 800)]
const new_ground = "0 1 2 2 2 3 3 4 5 6 5 6 6 7 8 12"

fn open_form(cove: TestShore) -> BrowserTab { cove.kim.open_tab("/shores/{cove.id}/change") }

fn question(tab: BrowserTab) -> List<Text> { tab.texts(css("dialog p")) }

fn is_in_sight(tab: BrowserTab, target: Str, width: Int, height: Int) -> Bool {
  box = tab.bounding_box(target)
  0.0 <= box.x <= F64(width) - box.width and 0.0 <= box.y <= F64(height) - box.height
}

fn save(tab: BrowserTab, is_by_enter: Bool) {
  if is_by_enter { tab.press_in("Rocks for each", "enter") } else { tab.click("Save shore") }
}

test "rocks stay through a change, unless their ground, stretch or supply goes" {
  play(() => {
    cove = busy_cove()
    for spot in [1, 2] { cove.ann.send(Server.rocks.move(cove.id, put_on(spot))) }
    cove.redesign(Design { ..little_cove(), weather: :misty, rocks_each: 2 })
    expect cove.now().board.rocks == [1, 2] and cove.now().diary.size == 2

    cove.redesign(
      each(
        Design { ..little_cove(), rocks_each: 1 },
        Design { ..little_cove(), stretch_count: 3 },
        Design { ..little_cove(), ground: [1, 1, 1, 1, 1, 1, 1, 1] },
      )
    )
    expect cove.now().board.rocks.is_empty() and cove.now().diary.is_empty()
    expect cove.now().players.map(player => player.stretch) == [some(0), some(1)]
  })
}

test "a keeper is warned before rocks go back, and a player whose stretch goes is left watching" {
  play(() => {
    cove = busy_cove()
    cove.bo.send(Server.rocks.move(cove.id, put_on(5)))
    tab = open_form(cove)
    expect not tab.is_visible(warning)
    tab.type("Stretches", "1")
    expect tab.is_visible(warning)
    tab.click("Save shore")
    tab.click("Put them back")
    expect tab.texts(css(".crew b")) == ["ann", "bo"]
    expect tab.texts(css(".crew small")) == ["5 homes, 5 rocks left", "Watching"]
  })
}

test "a save that puts rocks back asks first, in sight, on any screen and however it's made" {
  set_time_limit(5m)
  (width, height) = each(screens)
  is_by_enter = each(true, false)
  play(() => {
    cove = limpet_cove()
    for _ in 0..3 { cove.ann.send(Server.rocks.move(cove.id, put_on(3))) }
    cove.bo.send(Server.rocks.move(cove.id, put_on(9)))
    (before, tab) = (cove.now(), open_form(cove))
    tab.resize(width, height)
    tab.type("Rocks for each", "2")
    save(tab, is_by_enter)
    expect cove.now() == before and question(tab) == [rocks_go]
    expect is_in_sight(tab, css("dialog"), width, height)

    tab.click("Keep editing")
    wait(1s)
    expect cove.now() == before and tab.value("Rocks for each") == "2"

    save(tab, is_by_enter)
    tab.click("Put them back")
    now = cove.now()
    expect now.board.design.rocks_each == 2 and now.board.rocks.is_empty() and now.diary.is_empty()
    expect tab.address() == "/shores/{cove.id}"
  })
}

// Ann has put a rock out and taken it back.
fn cove_with_just_a_diary() -> TestShore {
  cove = limpet_cove()
  for move in [put_on(3), take_from(3)] { cove.ann.send(Server.rocks.move(cove.id, move)) }

  cove
}

test "a save that only empties the diary asks first too" {
  play(() => {
    cove = cove_with_just_a_diary()
    (before, tab) = (cove.now(), open_form(cove))
    tab.type(heights, new_ground)
    tab.click("Save shore")
    expect cove.now() == before and question(tab) == [diary_goes]
    tab.click("Keep editing")
    wait(1s)
    expect cove.now() == before and tab.value(heights) == new_ground

    tab.click("Save shore")
    tab.click("Empty the diary")
    expect cove.now().board.design.ground[15] == 12 and cove.now().diary.is_empty()
  })
}

test "agreeing to lose the diary saves nothing if a rock is put out while the question is open" {
  set_time_limit(5m)
  (width, height) = each(screens)
  play(() => {
    cove = cove_with_just_a_diary()
    tab = open_form(cove)
    tab.resize(width, height)
    tab.type(heights, new_ground)
    save(tab, true)
    cove.bo.send(Server.rocks.move(cove.id, put_on(9)))
    before = cove.now()
    wait(5s)
    expect question(tab) == [diary_goes]
    tab.click("Empty the diary")
    expect cove.now() == before and is_in_sight(tab, css(".form-error"), width, height)
    expect not tab.bounding_box(css(".form-error")).overlaps(tab.bounding_box(css("nav")))
    expect tab.texts(css(".form-error"))
      == ["That wasn't saved. Rocks have just moved, so it would now put them all back."]

    wait(1s)
    save(tab, true)
    expect question(tab) == [rocks_go]
  })
}

test "a change that gave no warning is stopped if a late rock means that all would go back" {
  play(() => {
    cove = busy_cove()
    cove.ann.send(Server.rocks.move(cove.id, put_on(1)))
    cove.bo.send(Server.rocks.move(cove.id, put_on(5)))
    tab = open_form(cove)
    tab.type("Rocks for each", "1")
    expect not tab.is_visible(warning)

    tab.set_network(:late_request(2s))
    tab.click("Save shore")
    cove.bo.send(Server.rocks.move(cove.id, put_on(5)))
    wait(10s)
    expect cove.now().board.rocks == [1, 5, 5] and tab.is_visible(warning)

    tab.set_network(:ok)
    tab.click("Save shore")
    tab.click("Put them back")
    expect cove.now().board.rocks.is_empty() and cove.now().board.design.rocks_each == 1
  })
}

test "a warning that a child's move has only just brought up is asked about" {
  play(() => {
    cove = busy_cove()
    tab = open_form(cove)
    tab.type("Stretches", "4")
    cove.ann.send(Server.rocks.move(cove.id, put_on(1)))
    wait(1s)
    tab.click("Save shore")
    expect cove.now().board.rocks == [1] and tab.is_visible(warning)
    wait(1s)
    tab.click("Put them back")
    expect cove.now().board.design.stretch_count == 4
  })
}

test "a save that asked nothing is stopped if the diary gets entries while it's on its way" {
  play(() => {
    cove = limpet_cove()
    ann = cove.ann.open_tab("/shores/{cove.id}")
    ann.click("Diary")
    expect ann.is_visible("Nobody has moved a rock yet.")

    tab = open_form(cove)
    tab.type(heights, "0 1 2 3 4 5 6 7")
    tab.set_network(:late_request(1s))
    tab.click("Save shore")
    expect question(tab) == []
    for move in [put_on(3), take_from(3)] { cove.ann.send(Server.rocks.move(cove.id, move)) }
    wait(5s)
    expect tab.texts(css(".form-error"))
      == ["That wasn't saved. Rocks have just moved, so it would now empty the diary."]
    expect cove.now().board.design.ground.size == 16 and cove.now().diary.size == 2

    tab.set_network(:ok)
    tab.click("Save shore")
    expect tab.is_visible("Save, and empty the diary?")
  })
}

test "a save that loses nothing asks nothing" {
  play(() => {
    cove = limpet_cove()
    tab = open_form(cove)
    tab.type(heights, new_ground)
    tab.click("Save shore")
    expect cove.now().board.design.ground[15] == 12

    for _ in 0..2 { cove.ann.send(Server.rocks.move(cove.id, put_on(3))) }
    tab.visit("/shores/{cove.id}/change")
    tab.type("Rocks for each", "2")
    tab.type("Shore name", "Gull Bay")
    tab.press("enter")
    now = cove.now()
    expect now.name == "Gull Bay" and now.board.design.rocks_each == 2
    expect now.board.rocks == [3, 3] and now.diary.size == 2
  })
}

test "a second Enter doesn't agree to the question, and Escape declines it" {
  play(() => {
    cove = cove_with_just_a_diary()
    (before, tab) = (cove.now(), open_form(cove))
    tab.type("Stretches", "4")
    tab.press("enter")
    wait(1s)
    tab.press(each("enter", "escape"))
    expect cove.now() == before and question(tab) == [] and tab.value("Stretches") == "4"
    tab.reload()
    expect tab.value("Stretches") == "4"
  })
}

table Change | field: Str       | typed: Str {
  name       | "Shore name"     | "Gull Bay"
  supply     | "Rocks for each" | "2"
  stretches  | "Stretches"      | "4"
  ground     | heights          | new_ground
}

type Work = untouched | only_diary | two_rocks | three_rocks

fn do_work(cove: TestShore, work: Work, is_anns: Bool) {
  (child, spot) = if is_anns { (copy cove.ann, 3) } else { (copy cove.bo, 9) }
  moves: List<Move> = match work {
    :untouched => []
    :only_diary => [put_on(spot), take_from(spot)]
    :two_rocks => List.filled(2, put_on(spot))
    :three_rocks => List.filled(3, put_on(spot))
  }

  for move in moves { child.send(Server.rocks.move(cove.id, move)) }
}

// Which of "rocks" and "diary" a change would lose, by NOTES.md.
fn at_stake(change: Change, work: [Work]) -> List<Text> {
  if change is :name or (change is :supply and not work.has(:three_rocks)) { return [] }
  if work.has(:two_rocks) or work.has(:three_rocks) { return ["rocks", "diary"] }
  if work.has(:only_diary) { ["diary"] } else { [] }
}

// Ann works before the keeper saves, and Bo while that save is on its way.
test "a save loses just what the keeper agreed to, and asks only about what it would lose" {
  set_time_limit(10m)
  (change, early, late) = (each(Change.all), each(Work.all), each(Work.all))
  play(() => {
    cove = limpet_cove()
    do_work(cove, early, true)
    tab = open_form(cove)
    tab.type(change.field, change.typed)
    tab.set_network(:late_request(1s), optional: true)
    tab.click("Save shore")
    asked = question(tab).join(" ")
    spoken_of = ["rocks", "diary"].filter(word => asked.contains(word)).map(word => Text(word))
    expect spoken_of == at_stake(change, [early]) and asked.is_empty() == spoken_of.is_empty()

    is_declined = not asked.is_empty() and each(true, false)
    if not asked.is_empty() {
      tab.click(
        css(if is_declined { "dialog button:first-of-type" } else { "dialog button:last-of-type" })
      )
    }

    do_work(cove, late, false)
    before = cove.now()
    wait(5s)
    (now, lost) = (cove.now(), at_stake(change, [early, late]))
    if is_declined or not lost.all(word => spoken_of.has(word)) {
      expect now == before and tab.value(change.field) == change.typed
      expect tab.count(css(".form-error"), showing: "That wasn't saved.") == Int(not is_declined)
    } else {
      expect (now.name, now.board.design) != (before.name, before.board.design)
      expect now.board.rocks == if lost.has("rocks") { [] } else { before.board.rocks }
      expect now.diary == if lost.has("diary") { [] } else { before.diary }
    }
  })
}
