// The best grade that has reached each cell. It's a hash table with a cell and its grade in each
// word, which takes under half the memory of a Map.

const grade_bits = 5

pub type Cell = u64 where it < 1 << (64 - grade_bits)
type Grade = Int where 0 <= it < (1 << grade_bits) - 1

// A slot holds its grade plus 1, so an empty one is 0. The number of slots is a power of two.
pub type Grades { slots: List<u64> = List.filled(1024, 0), count: Size = 0 }

pub fn Grades.new() -> Grades { Grades {} }

inline fn Grades.home(self, cell: Cell) -> Size {
  mixed = cell *% 0x9e37_79b9_7f4a_7c15
  Int(((mixed ^ (mixed >> 32)) *% 0x9e37_79b9_7f4a_7c15) >> 24) & (@slots.size - 1)
}

pub inline fn Grades.prefetch(self, cell: Cell) { @slots.prefetch(@home(cell)) }

// Returns the cell's slot, or the empty one where it belongs.
inline fn Grades.find(self, cell: Cell) -> Size {
  var at = @home(cell)
  while @slots[at] != 0 and @slots[at] >> grade_bits != cell { at = (at + 1) & (@slots.size - 1) }
  at
}

inline fn grade_in(slot: u64) -> Int { Int(slot & ((1 << grade_bits) - 1)) - 1 }

// Returns -1 if nothing has reached the cell.
pub inline fn Grades.get(self, cell: Cell) -> Int { grade_in(@slots[@find(cell)]) }

// Returns false, and changes nothing, unless this grade is the best yet in its cell.
pub fn Grades.raise(edit self, cell: Cell, grade: Grade) -> Bool {
  at = @find(cell)
  if grade_in(@slots[at]) >= grade { return false }
  @count += Int(@slots[at] == 0)
  @slots[at] = (cell << grade_bits) | u64(grade + 1)
  if 4 * @count > 3 * @slots.size { @grow() }
  true
}

fn Grades.grow(edit self) {
  for slot in replace(edit @slots, List.filled(2 * @slots.size, 0)) {
    if slot != 0 { @slots[@find(slot >> grade_bits)] = slot }
  }
}
