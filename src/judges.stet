// The second half of the sieve. A judge has some of a layer's cells, and measures exactly just
// those candidates that could still be a cell's best child, or its first.
import ./course { Course, Leg }
import ./farm { Obstacle }
import ./lanes { Driver, Trial }
import ./layers { Layer }
import ./plans { Branch }
import ./ranking { Standing }
import ./rows { lane_count }
import ./screens { Candidate, Child, Screen }
import ./strikes { only_the_first_is_blamed }

// With this few candidates left, it's quicker to measure them all than to go on choosing.
const few = 2 * lane_count

// A position in a judge's candidates, which are in the layer's order. `nobody` is after them all.
type Position = u32
const nobody: Position = (1 << 31) - 1

// Orders children as `on_the_way` does, with a tie going to the earlier one. 0 is below every rank.
type Rank = u64

type Cell {
  best: Rank = 0,             // of the children that are measured, and fit to hold it
  first: Position = nobody,   // of those that are known to be fit
  holder: u32 = 0,            // where the best is in `kept`
  top: Rank = 0,              // of this round's candidates, at their ceilings
  unsure: Position = nobody,  // the earliest of them that could come before `first`
}

// The child that holds a cell, and the first that was fit to.
pub data Holder { branch: Branch, first: Child }

// A child to measure.
type Pick { child: Child, ceiling: F32, position: Position }

// A judge's candidates, and what's known of its cells.
type Ledger {
  candidates: List<Candidate> = [],
  cells: List<Cell> = [],
  first_cell: Size = 0,
  kept: List<Holder> = [],
}

pub type Judge {
  pub readonly struck: List<Obstacle> = [],
  ledger: Ledger = Ledger {},
  open: List<Position> = [],
  picks: List<Pick> = [],
  driver: Driver = Driver.new(),
}

pub fn Judge.new() -> Judge { Judge {} }

inline fn rank(is_clean: Bool, score: F32, position: Position) -> Rank {
  // Adding 0 turns a -0 into 0. With these bits flipped, floats are in the order of their bits.
  bits = (score + 0.0).bits()
  ordered = bits ^ (if bits >> 31 == 1 { 0xffff_ffff } else { 0x8000_0000 })
  (u64(is_clean) << 63) | (u64(ordered) << 31) | u64(nobody - position)
}

inline fn position_of(rank: Rank) -> Position { nobody - u32(rank & u64(nobody)) }

inline fn Ledger.offer(edit self, position: Position) {
  candidate = @candidates[position]
  edit cell = @cells[candidate.cell - @first_cell]
  cell.top = max(cell.top, rank(candidate.is_clean, candidate.score, position))
  cell.first = min(cell.first, if candidate.status is :surely_fit { position } else { nobody })
  cell.unsure = min(cell.unsure, position)
}

// Says whether measuring a candidate could change its cell.
inline fn Ledger.is_open(self, position: Position) -> Bool {
  candidate = @candidates[position]
  cell = @cells[candidate.cell - @first_cell]
  (candidate.status is not :measured)
    & ((rank(candidate.is_clean, candidate.score, position) > cell.best) | (position < cell.first))
}

inline fn Ledger.pick(self, position: Position) -> Pick {
  Pick { child: @candidates[position].child, ceiling: @candidates[position].ceiling, position }
}

// Picks each cell's likeliest best child, and its likeliest first, from those that were offered.
fn Ledger.pick_likeliest(edit self, edit picks: List<Pick>) {
  for i in 0..@cells.size {
    Cell { best, first, top, unsure, .. } = @cells[i]
    if top == 0 { continue }
    if top > best { picks.push(@pick(position_of(top))) }
    if unsure < first and (unsure != position_of(top) or top <= best) { picks.push(@pick(unsure)) }
    (@cells[i].top, @cells[i].unsure) = (0, nobody)
  }
}

inline fn trial_of(layer: Layer, child: Child, ceiling: F32) -> Trial {
  parent = child / lane_count
  Trial {
    from: layer.branches[parent].outset(),
    steering: layer.spread.steering(layer.jitters[parent], child % lane_count),
    ceiling,
  }
}

inline fn Ledger.admit(
  edit self,
  course: Course,
  layer: Layer,
  winner: Standing,
  position: Position,
  leg: Leg,
) {
  proved require layer.is_within_lock(course) and @is_within_lock(course)

  claim @is_within_lock(course)

  edit candidate = @candidates[position]
  candidate.status = :measured
  parent = candidate.child / lane_count
  steering = layer.spread.steering(layer.jitters[parent], candidate.child % lane_count)
  branch = layer.branches[parent].extended(course, steering, leg, parent) else return
  if not layer.ranking.prefers(branch.standing, winner) { return }

  edit cell = @cells[candidate.cell - @first_cell]
  cell.first = min(cell.first, position)
  ranked = rank(branch.standing.is_clean(), layer.on_the_way.score(branch.standing), position)
  if cell.best == 0 {
    cell.holder = u32(@kept.size)
    @kept.push(Holder { branch, first: 0 })
  } else if ranked > cell.best {
    @kept[cell.holder].branch = branch
  }

  cell.best = max(cell.best, ranked)
}

// Measures the picks, and clears them.
fn Judge.measure(edit self, course: Course, layer: Layer, winner: Standing) {
  proved require layer.is_within_lock(course) and @is_within_lock(course)

  claim @is_within_lock(course)

  @driver.drive(course, @picks.map(pick => trial_of(layer, pick.child, pick.ceiling)))
  for n, leg in @driver.legs {
    @ledger.admit(course, layer, winner, @picks[n].position, leg)
  }

  @picks.clear()
}

pub spec fn Judge.bounds_held(self) -> Bool { @driver.bounds_held }

pub spec fn Judge.has_counted(self, course: Course, layer: Layer, children: [Child]) -> Bool {
  if @bounds_held() {
    every obstacle: Obstacle {
      @struck.count_of(obstacle) == children.count(child => layer.fails_on(course, child, obstacle))
    }
  }
}

// Lists the first strikes of these children. A low ceiling saves measuring their clearance.
fn Judge.list_strikes(edit self, course: Course, layer: Layer, children: [Child]) {
  proved require layer.is_within_lock(course)
  proved require every child in children { layer.was_clean(child) }

  claim @has_counted(course, layer, children)

  trials = children.map(child => trial_of(layer, child, -course.deepest_overlap))
  @driver.drive(course, trials)
  @struck.clear()
  for n, leg in @driver.legs {
    invariant @has_counted(course, layer, children[..n])

    prove if @bounds_held() {
      every obstacle: Obstacle {
        layer.fails_on(course, children[n], obstacle)
          == (leg.strike is some(first) and first.obstacle == obstacle)
      }
    }

    if leg.strike is some(strike) { @struck.push(strike.obstacle) }
  }
}

pub spec fn Judge.is_within_lock(self, course: Course) -> Bool { @ledger.is_within_lock(course) }

spec fn Ledger.is_within_lock(self, course: Course) -> Bool {
  every holder in @kept { holder.branch.is_within_lock(course) }
}

// What one judge of a layer is told. Its cells run from `first_cell` up to `end_cell`.
pub data Docket { number: Size, first_cell: Size, end_cell: Size, may_strike: [Child] }

fn Ledger.begin(edit self, screens: [Screen], docket: Docket) {
  @kept.clear()
  @candidates.clear()
  for screen in screens { @candidates.extend(screen.candidates[docket.number]) }
  @first_cell = docket.first_cell
  @cells.clear()
  @cells.grow_by(docket.end_cell - docket.first_cell, Cell {})
}

fn Ledger.note_firsts(edit self) {
  for cell in @cells {
    if cell.best != 0 { @kept[cell.holder].first = @candidates[cell.first].child }
  }
}

// Finds the holders of its cells. Each one's `parent` is a position in the layer's branches.
pub fn Judge.run(
  edit self,
  course: Course,
  layer: Layer,
  winner: Standing,
  screens: [Screen],
  docket: Docket,
) {
  proved require layer.is_within_lock(course)
  proved require every child in docket.may_strike { layer.was_clean(child) }

  claim @is_within_lock(course)
  claim @has_counted(course, layer, docket.may_strike)

  @ledger.begin(screens, docket)
  count = u32(@ledger.candidates.size)
  for position in 0..count { @ledger.offer(position) }
  @ledger.pick_likeliest(edit @picks)
  @measure(course, layer, winner)
  @open.clear()
  for position in 0..count {
    if @ledger.is_open(position) { @open.push(position) }
  }

  while @open.size > few {
    for position in @open { @ledger.offer(position) }
    @ledger.pick_likeliest(edit @picks)
    @measure(course, layer, winner)
    @open.retain(position => @ledger.is_open(position))
  }

  for position in @open { @picks.push(@ledger.pick(position)) }
  @measure(course, layer, winner)
  @ledger.note_firsts()
  @list_strikes(course, layer, docket.may_strike)
}

pub fn Judge.kept(self) -> [Holder] { @ledger.kept }
