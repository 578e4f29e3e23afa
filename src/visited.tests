import random

test "the table of grades agrees with a Map, as it grows" (seed: u32) {
  var rng = random.new(seed), grades = Grades.new(), model = Map<u64, Int>()
  for _ in 0..3000 {
    (cell, grade) = (u64(rng.below(64)) << rng.below(54), rng.below(31))
    best = model.get(cell) else -1
    expect grades.get(cell) == best and grades.raise(cell, grade) == (grade > best)
    model[cell] = max(best, grade)
  }

  expect grades.slots.size > 1024
}
