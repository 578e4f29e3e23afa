// The first half of the sieve. It drives every child of a layer, but only puts bounds on its
// clearance: from above by measuring a few likely barriers, and from below by the bodies' passages.
part specs/screens

import masks
import ./contacts { clearance, has_gaps, is_touch, same_barriers }
import ./course { Course, Outset, Strike, leg_steps }
import ./farm { Obstacle }
import ./layers { Layer }
import ./motion { Arc, Pose, after_steps, hose_is_long_enough, is_jackknifed, rounded }
import ./passage { Corridor, Passage, Passages, could_arrive, could_fold }
import ./plans { Branch }
import ./ranking { Standing, touch_strain }
import ./rigs { Rig, batch_size, skim_leg }
import ./rows {
  Lane, Lanes, Poses, Row, blank_frames, each_lane, fine_pose_in, greater, has_lane, lane_count,
  lanes_below, lesser, row_of,
}
import ./strikes { blames, hits, is_first_strike, is_touching, must_end, takes_step, touches }
import ./vehicle { Steering, max_bodies }

pub const judge_count = 4

// The least clearance that shows a leg to be clean.
const hair = 1e-6

// A child's number in its layer, which is 16 times its parent's, plus its lane.
pub type Child = u32

// A child is fit to hold a cell if it's worth keeping, and beats the winner.
pub type Status = unsure | surely_fit | measured

// A child that could hold its cell. It does no better than `ceiling`, `score` and `is_clean` say.
pub data Candidate {
  child: Child,
  ceiling: F32,
  score: F32,
  cell: u16,
  is_clean: Bool,
  status: Status,
}

// A barrier that's likely to be the nearest one to a body, by its position in the blocks.
type Witness { body: Size, barrier: Size }

// What a few children say about the whole layer: witnesses for the leg's first and last steps, and
// a corridor for each body. Any would give the same result, but good ones save work.
pub type Scout {
  first: List<Witness> = [],
  last: List<Witness> = [],
  corridors: List<Corridor> = [],
}

pub fn Scout.new() -> Scout { Scout {} }

pub type Screen {
  pub readonly candidates: [List<Candidate>; judge_count],  // for each judge
  pub readonly struck: List<Obstacle> = [],  // by children that were clean till now
  pub readonly may_strike: List<Child> = [],  // such children whose strikes are in doubt
  pub readonly may_reach_goal: Bool = false,  // If some child could, the rest is incomplete.

  // Whether the bounds told the truth about each child. Only tests show that they always do.
  pub readonly bounds_held: ProofOnly<Bool> = proof_only(true),
  pub readonly first_child: ProofOnly<Int> = proof_only(0),
}

// Working space. It holds only rows, so on the stack each lies in one cache line.
type Batch {
  rigs: [Rig; batch_size] = [Rig.new(); batch_size],
  firsts: [Poses; batch_size] = [[blank_frames; max_bodies]; batch_size],
  passages: Passages = [Passage {}; max_bodies],
}

pub fn Screen.new() -> Screen { Screen { candidates: [List<Candidate>(); judge_count] } }

// Puts one of the parent's children in each lane.
inline fn load(edit rig: Rig, course: Course, layer: Layer, parent: Size) {
  proved require layer.is_within_lock(course)

  claim is_loaded(rig, course, layer, parent)

  rig.place_all(layer.branches[parent].pose)
  for k, steering in layer.spread.steerings(layer.jitters[parent]) {
    rig.steer(k, course.arc(steering))
  }
}

// Drives the children of `count` parents, from `first` on.
inline fn Batch.drive(edit self, course: Course, layer: Layer, first: Size, count: Size) {
  require count <= batch_size
  proved require layer.is_within_lock(course)

  claim every i in 0..count {
    are_children(course, layer, first + i, @firsts[i], @rigs[i].lasts)
  }

  for i in 0..count { load(edit @rigs[i], course, layer, first + i) }

  skim_leg(course.vehicle, edit @rigs[..count], edit @firsts)
}

inline fn Batch.trace(edit self, course: Course, i: Size) {
  rig = @rigs[i]
  passage.trace(
    course.vehicle,
    rig,
    @firsts[i],
    rig.lasts,
    rig.swerves,
    F32(leg_steps - 1),
    edit @passages,
  )
}

// The nearest barrier so far in each lane, as its position times `max_bodies`, plus the body.
type Nearest { gap: Row, pair: [u32; lane_count] = [0; lane_count] }

inline fn Nearest.measure(edit self, course: Course, poses: Poses, body: Size, barrier: Size) {
  (outline, segment) = (course.vehicle.bodies[body], course.blocks.barriers[barrier].segment)
  pair = u32(barrier * max_bodies + body)
  for k in 0..lane_count {
    gap = clearance(outline, poses[body], k, segment)
    @pair[k] = if gap < @gap[k] { pair } else { @pair[k] }
    @gap[k] = lesser(gap, @gap[k])
  }
}

inline fn Nearest.list(self, course: Course, edit witnesses: List<Witness>) {
  witnesses.clear()
  var rest = lanes_below(@gap, row_of(course.ample_clearance))
  while rest != 0 {
    pair = @pair[rest.trailing_zeros()]
    rest &= masks.bitmask_x16(k => @pair[k] != pair)
    witnesses.push(Witness { body: pair % max_bodies, barrier: pair / max_bodies })
  }
}

// Drives sixteen children from all over the layer. The witnesses are the barriers nearest to them.
pub simd fn Scout.ride(edit self, course: Course, layer: Layer) {
  proved require layer.is_within_lock(course)

  var batch = Batch {}
  for k in 0..lane_count {
    parent = layer.branches.size * k / lane_count
    batch.rigs[0].place(k, layer.branches[parent].pose)
    batch.rigs[0].steer(
      k,
      course.arc(layer.spread.steering(layer.jitters[parent], k * 7 % lane_count)),
    )
  }

  skim_leg(course.vehicle, edit batch.rigs[..1], edit batch.firsts)
  batch.trace(course, 0)
  ample = row_of(course.ample_clearance)
  @corridors.clear()
  var first = Nearest { gap: ample }, last = Nearest { gap: ample }
  for i, body in course.vehicle.bodies {
    @corridors.push(batch.passages[i].corridor(body, course.blocks, course.ample_clearance))
    batch.passages[i].each_near(body, course.blocks, ample, -course.deepest_overlap, barrier => {
      first.measure(course, batch.firsts[0], i, barrier)
      last.measure(course, batch.rigs[0].lasts, i, barrier)
    })
  }

  first.list(course, edit @first)
  last.list(course, edit @last)
}

inline fn lower_to_witnesses(
  edit ceilings: Row,
  course: Course,
  witnesses: [Witness],
  poses: Poses,
) {
  claim every k in 0..lane_count {
    if ceilings[k] <= 0.0 { (old ceilings)[k] <= 0.0 or has_touch(course, poses, k) }
  }

  for witness in witnesses {
    (body, segment) =
      (course.vehicle.bodies[witness.body], course.blocks.barriers[witness.barrier].segment)
    for k in 0..lane_count {
      gap = clearance(body, poses[witness.body], k, segment)
      ceilings[k] = lesser(ceilings[k], gap)
    }
  }
}

// Returns upper bounds on each lane's clearance, from the leg's first and last poses.
inline fn ceilings_of(course: Course, scout: Scout, firsts: Poses, lasts: Poses) -> Row {
  claim every k in 0..lane_count {
    if result[k] <= 0.0 { has_touch(course, firsts, k) or has_touch(course, lasts, k) }
  }

  var ceilings = row_of(course.ample_clearance)
  lower_to_witnesses(edit ceilings, course, scout.first, firsts)
  lower_to_witnesses(edit ceilings, course, scout.last, lasts)
  ceilings
}

// Returns the lanes that end in the band, and their cells. The other lanes' cells mean nothing.
inline fn cells_of(course: Course, layer: Layer, poses: Poses) -> (Lanes, [i32; lane_count]) {
  last = course.vehicle.bodies.size - 1
  (reach, across) = (F32(layer.cells), F32(2 * layer.cells + 1))
  var furthest = row_of(0.0), cells = [i32(0); lane_count]
  for k in 0..lane_count {
    offsets = layer.offsets(poses[0].lane(k), poses[last].lane(k), layer.guide[last])
    aside = offsets.0.round_half_even()
    drift = offsets.1.round_half_even()
    last_aside = offsets.2.round_half_even()
    furthest[k] = greater(greater(aside.abs(), drift.abs()), last_aside.abs())
    cell = ((aside + reach) * across + (drift + reach)) * across + (last_aside + reach)
    cells[k] = i32(cell.to_int_clamped(0, 65_535))
  }

  (lanes_below(furthest, row_of(reach + 0.5)), cells)
}

// Guesses at a clearance that would be enough for any child of this parent to beat the winner.
// There's no need to look at barriers that are further off than that.
inline fn enough_to_win(course: Course, layer: Layer, parent: Standing, winner: Standing) -> F32 {
  if parent.is_clean() and not winner.is_clean() { return hair }

  ample = course.ample_clearance
  per_metre = layer.ranking.strain_per_metre
  turn = F32(layer.spread.width) / F32(course.vehicle.lock)
  lead =
    0.95 * greater(layer.ranking.score(parent) - layer.ranking.score(winner) - turn * turn, 0.0)

  // The lead has to pay for this leg's strain, and for any room that's lost at the tightest place.
  strain_only = ample * (1.0 - (lead / touch_strain).sqrt().sqrt())
  crowding = 1.0 - (parent.tightest - lead / per_metre) / ample
  spare = greater(lead - touch_strain * (crowding * crowding) * (crowding * crowding), 0.0)
  least = if parent.is_clean() { hair } else { -course.deepest_overlap }
  greater(greater(strain_only, parent.tightest - spare / per_metre), least)
}

// Lower bounds on each lane's clearance, and the range of the obstacles that it could touch.
type Floors {
  gap: Row,
  lowest: [Obstacle; lane_count] = [u32.max_value(); lane_count],
  highest: [Obstacle; lane_count] = [0; lane_count],
}

// A lane that touches something, could touch just one obstacle, and won't stop short, strikes that
// one.
inline fn Floors.is_sure(self, ceilings: Row, folding: Lanes, k: Lane) -> Bool {
  ceilings[k] <= 0.0 and @lowest[k] == @highest[k] and not has_lane(folding, k)
}

// No bound is above its lane's limit.
inline fn floors(course: Course, passages: Passages, corridors: [Corridor], limits: Row) -> Floors {
  var found = Floors { gap: limits }
  for i, body in course.vehicle.bodies {
    if corridors[i].clears(body, passages[i], limits) { continue }
    passages[i].each_near(body, course.blocks, limits, -course.deepest_overlap, position => {
      barrier = course.blocks.barriers[position]
      bounds = passages[i].bounds(body, barrier.segment)
      for k in 0..lane_count {
        found.gap[k] = lesser(found.gap[k], bounds[k])
        could_touch = bounds[k] <= 0.0
        found.lowest[k] = if could_touch {
          min(found.lowest[k], barrier.obstacle)
        } else {
          found.lowest[k]
        }

        found.highest[k] = if could_touch {
          max(found.highest[k], barrier.obstacle)
        } else {
          found.highest[k]
        }
      }
    })
  }

  found
}

// What every screen of a layer is told.
pub data Brief { layer: read Layer, winner: Standing, scout: read Scout, judge_of: [u8] }

// Returns the lanes whose children would beat the winner, if they had these clearances.
inline fn winners_at(
  course: Course,
  brief: Brief,
  parent: Standing,
  gaps: Row,
  turns: Row,
) -> Lanes {
  masks.bitmask_x16(k => {
    (gaps[k] >= -course.deepest_overlap)
      & brief.layer.ranking.prefers(parent.after(course, gaps[k], turns[k]), brief.winner)
  })
}

// How one parent's children would do if their clearances were at their ceilings.
type Prospects {
  turns: Row,  // of the wheels, in tenths of a degree
  scores: Row,
  tightest: Row,
  cells: [i32; lane_count],
  hopeful: Lanes,  // those that end in the band, could beat the winner, and repeat no other
}

inline fn Prospects.of(
  course: Course,
  brief: Brief,
  parent: Size,
  ceilings: Row,
  lasts: Poses,
) -> Prospects {
  layer = brief.layer
  (standing, jitter) = (layer.branches[parent].standing, layer.jitters[parent])
  old_steering = F32(layer.branches[parent].steering)
  var turns = row_of(0.0), scores = row_of(0.0), tightest = row_of(0.0)
  for k in 0..lane_count {
    turns[k] = F32(layer.spread.steering(jitter, k)) - old_steering
  }

  for k in 0..lane_count {
    best = standing.after(course, ceilings[k], turns[k])
    (scores[k], tightest[k]) = (layer.on_the_way.score(best), best.tightest)
  }

  could_win = winners_at(course, brief, standing, ceilings, turns)
  (in_band, cells) = cells_of(course, layer, lasts)
  hopeful = in_band & could_win & ~layer.spread.repeats(jitter)
  Prospects { turns, scores, tightest, cells, hopeful }
}

// Adds each hopeful child to the candidates of the judge who has its cell.
inline fn Prospects.file(
  self,
  brief: Brief,
  parent: Size,
  ceilings: Row,
  fit: Lanes,
  edit candidates: [List<Candidate>; judge_count],
) {
  first_child = u32(parent * lane_count)
  each_lane(@hopeful, k => {
    candidates[brief.judge_of[@cells[k]]].push(Candidate {
      child: first_child + u32(k),
      ceiling: ceilings[k],
      score: @scores[k],
      cell: u16(@cells[k]),
      is_clean: @tightest[k] > 0.0,
      status: if has_lane(fit, k) { :surely_fit } else { :unsure },
    })
  })
}

// Returns how near a barrier has to be to matter in each lane. Unless a child is hopeful, all that
// matters is whether it strikes.
inline fn limits_for(course: Course, brief: Brief, parent: Standing, hopeful: Lanes) -> Row {
  enough = enough_to_win(course, brief.layer, parent, brief.winner)
  least = if parent.is_clean() { hair } else { -course.deepest_overlap }
  var limits = row_of(0.0)
  for k in 0..lane_count {
    limits[k] = if has_lane(hopeful, k) { enough } else { least }
  }

  limits
}

// Lists each child of a clean parent that's sure to strike one obstacle first, and each that's in
// doubt.
inline fn Screen.list_strikes(
  edit self,
  course: Course,
  layer: Layer,
  parent: Size,
  found: Floors,
  ceilings: Row,
  folding: Lanes,
) {
  proved require layer.was_clean(parent * lane_count)
    and @has_sorted(course, layer, parent * lane_count)
  proved require if @bounds_held {
    every k in 0..lane_count {
      is_judged_rightly(course, layer, parent * lane_count + k, found, ceilings, folding)
    }
  }

  claim @has_sorted(course, layer, (parent + 1) * lane_count)

  near = lanes_below(found.gap, row_of(hair))
  for k in 0..lane_count {
    invariant @has_sorted(course, layer, parent * lane_count + k)

    if not has_lane(near, k) { continue }
    if found.is_sure(ceilings, folding, k) {
      @struck.push(found.lowest[k])
    } else {
      @may_strike.push(u32(parent * lane_count + k))
    }
  }
}

// Says whether a child could get to its goal. That's the stop, or an exit if its parent has
// stopped.
inline fn could_reach_goal(course: Course, parent: Branch, passages: Passages) -> Bool {
  if parent.has_stopped { return course.could_end_near(rounded(parent.pose)) }
  could_arrive(course.vehicle, passages, course.farm.collection_point) != 0
}

// Sorts the children of one parent, which the batch has just driven in rig `i`, and traced.
inline fn Screen.sort(
  edit self,
  course: Course,
  brief: Brief,
  batch: Batch,
  i: Size,
  parent: Size,
) {
  proved require i < batch_size
    and are_children(course, brief.layer, parent, batch.firsts[i], batch.rigs[i].lasts)
  proved require @may_reach_goal or @has_sorted(course, brief.layer, parent * lane_count)

  claim @may_reach_goal or @has_sorted(course, brief.layer, (parent + 1) * lane_count)

  layer = brief.layer
  if @may_reach_goal or could_reach_goal(course, layer.branches[parent], batch.passages) {
    @may_reach_goal = true
    return
  }

  ceilings = ceilings_of(course, brief.scout, batch.firsts[i], batch.rigs[i].lasts)
  prove if not layer.was_clean(parent * lane_count) {
    @has_sorted(course, layer, (parent + 1) * lane_count)
  }

  standing = layer.branches[parent].standing
  prospects = Prospects.of(course, brief, parent, ceilings, batch.rigs[i].lasts)
  if prospects.hopeful == 0 and not standing.is_clean() { return }

  limits = limits_for(course, brief, standing, prospects.hopeful)
  found = floors(course, batch.passages, brief.scout.corridors, limits)
  folding = could_fold(course.vehicle, batch.passages)
  fit = ~folding & winners_at(course, brief, standing, found.gap, prospects.turns)
  prospects.file(brief, parent, ceilings, fit, edit @candidates)
  if not standing.is_clean() { return }
  @bounds_held = proof_only(
    @bounds_held and every k in 0..lane_count {
      bounds_hold(course, layer, parent * lane_count + k, batch.passages, found)
    }
  )

  prove every k in 0..lane_count {
    if @bounds_held {
      is_judged_rightly(course, layer, parent * lane_count + k, found, ceilings, folding)
    }
  } by {
    child_is_judged_rightly(
      course,
      layer,
      parent,
      k,
      batch.passages,
      found,
      ceilings,
      batch.firsts[i],
      batch.rigs[i].lasts,
    )
  }

  @list_strikes(course, layer, parent, found, ceilings, folding)
}

// Screens the children of the parents from `from` up to `to`.
pub simd fn Screen.run(edit self, course: Course, brief: Brief, from: Size, to: Size) {
  require from <= to
  proved require brief.layer.is_within_lock(course)

  claim @first_child == from * lane_count
  claim @may_reach_goal or @has_sorted(course, brief.layer, to * lane_count)

  layer = brief.layer
  for edit list in @candidates { list.clear() }
  @struck.clear()
  @may_strike.clear()
  @may_reach_goal = false
  (@first_child, @bounds_held) = (proof_only(from * lane_count), proof_only(true))
  if from == to { return }

  var batch = Batch {}, first = from
  while first < to and not @may_reach_goal {
    invariant first <= to and (@may_reach_goal or @has_sorted(course, layer, first * lane_count))

    count = min(batch_size, to - first)
    batch.drive(course, layer, first, count)
    for i in 0..count {
      batch.trace(course, i)
      @sort(course, brief, batch, i, first + i)
    }

    first += count
  }
}
