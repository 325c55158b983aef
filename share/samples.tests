import ./board { Board }
import ./habitat
import ./wishes

// For Mussel Bay. Spots count from 0 here, and from 1 on the page.
pub const winning_rocks: List<Int> = [1, 4, 4, 8, 8, 11, 11, 15, 17, 18, 21, 28]

fn is_thriving(design: Design, rocks: List<Int>) -> Bool {
  wishes.score(habitat.survey(Board { design, rocks }), design).is_thriving()
}

test "every sample needs rocks, and can be made to thrive with those that it has" {
  for sample in Sample.all { expect not is_thriving(sample.design(), []) }
  expect is_thriving(cove, [2, 2, 2, 8, 8, 8])
  expect is_thriving(point, [1, 1, 1, 8, 8, 8, 15, 15, 15])
  expect is_thriving(reef, [2, 2, 2, 7, 7, 7, 19, 19, 19, 24, 24, 24])
  expect is_thriving(bay, winning_rocks)
}

test "only Mussel Bay has needs or wishes" {
  for design in [cove, point, reef] { expect design.needs.is_empty() and design.wishes.is_empty() }
}
