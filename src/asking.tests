// A keeper is asked before a save that would put rocks back, or empty the diary.
import test_tabs { BrowserTab, css }
import server/scenarios { wait }
import ../share/board { put_on, take_from }
import ./keeping { heights }
import ./main { play }
import ./playing { Cove, limpet_cove }
import ./rocks

with scenarios, test_tabs

const rocks_go = "Everyone's rocks go back in their buckets, and the diary is emptied."
const diary_goes = "The diary is emptied, and its entries can't be brought back."
const new_ground = "0 1 2 2 2 3 3 4 5 6 5 6 6 7 8 12"

fn open_form(cove: Cove) -> BrowserTab { cove.kim.open_tab("/shores/{cove.id}/change") }

fn question(tab: BrowserTab) -> List<Text> { tab.texts(css("dialog p")) }

fn save(tab: BrowserTab, is_by_enter: Bool) {
  if is_by_enter { tab.press_in("Rocks for each", "enter") } else { tab.click("Save shore") }
}

test "a save that puts rocks back asks first, in sight, on any screen and however it's made" {
  set_time_limit(5m)
  (width, height) = each((390, 844), (768, 1024), (1280, 800))
  is_by_enter = each(true, false)
  play(() => {
    cove = limpet_cove()
    for _ in 0..3 { cove.ann.send(Server.rocks.move(cove.id, put_on(3))) }
    cove.bo.send(Server.rocks.move(cove.id, put_on(9)))
    (before, tab) = (cove.now(), open_form(cove))
    tab.resize(width, height)
    tab.type("Rocks for each", "2")
    save(tab, is_by_enter)
    expect cove.now() == before and question(tab) == [rocks_go]
    box = tab.bounding_box(css("dialog"))
    expect box.x >= 0.0 and box.x + box.width <= F64(width)
    expect box.y >= 0.0 and box.y + box.height <= F64(height)

    tab.click("Keep editing")
    wait(1s)
    expect cove.now() == before and tab.value("Rocks for each") == "2"

    save(tab, is_by_enter)
    tab.click("Put them back")
    now = cove.now()
    expect now.board.design.rocks_each == 2 and now.board.rocks.is_empty() and now.diary.is_empty()
    expect tab.address() == "/shores/{cove.id}"
  })
}

// Ann has put a rock out and taken it back.
fn cove_with_just_a_diary() -> Cove {
  cove = limpet_cove()
  for move in [put_on(3), take_from(3)] { cove.ann.send(Server.rocks.move(cove.id, move)) }

  cove
}

test "a save that only empties the diary asks first too" {
  play(() => {
    cove = cove_with_just_a_diary()
    (before, tab) = (cove.now(), open_form(cove))
    tab.type(heights, new_ground)
    tab.click("Save shore")
    expect cove.now() == before and question(tab) == [diary_goes]
    tab.click("Keep editing")
    wait(1s)
    expect cove.now() == before and tab.value(heights) == new_ground

    tab.click("Save shore")
    tab.click("Empty the diary")
    expect cove.now().board.design.ground[15] == 12 and cove.now().diary.is_empty()
  })
}
