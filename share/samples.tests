import ./board { Board }
import ./habitat

fn is_thriving(shore: Design, rocks: List<Int>) -> Bool {
  habitats = habitat.survey(Board { design: shore, rocks })
  habitat.happy_count(habitats, shore) == shore.creatures.size
}

test "every sample needs rocks, and can be made to thrive with those that it has" {
  for sample in Sample.all { expect not is_thriving(sample.design(), []) }
  expect is_thriving(cove, [2, 2, 2, 8, 8, 8])
  expect is_thriving(point, [1, 1, 1, 8, 8, 8, 15, 15, 15])
  expect is_thriving(reef, [2, 2, 2, 7, 7, 7, 19, 19, 19, 24, 24, 24])
}
