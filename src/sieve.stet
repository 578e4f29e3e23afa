// Finds the children that `Layer.grow` would keep, but measures only about one child in ten
// exactly.
//
// Screens share out the parents, and put bounds on each child's clearance. Judges then share out
// the cells, and measure the children whose bounds leave them a chance. How the work is shared
// doesn't change the result.
part specs/sieve

import ./course { Course }
import ./farm { Obstacle }
import ./judges { Docket, Judge }
import ./layers { Layer }
import ./plans { Branch, Tally, Tree, are_within_lock }
import ./ranking { Standing }
import ./rigs { batch_size }
import ./rows { Lanes, lane_count }
import ./screens { Brief, Child, Screen, Scout, judge_count }

const screen_count = 32

// Working space, which lasts from layer to layer.
pub type Sieve {
  screens: List<Screen> = List.filled_by(screen_count, _ => Screen.new()),
  judges: List<Judge> = List.filled_by(judge_count, _ => Judge.new()),
  scout: Scout = Scout.new(),
  first_cells: List<Size> = [],  // for each judge, and then the number of cells
  judge_of: List<u8> = [],       // for each cell
  may_strike: List<Child> = [],
  firsts: List<(Lanes, u16)> = [],
}
  claim @screens.size == screen_count and @judges.size == judge_count

pub fn Sieve.new() -> Sieve { Sieve {} }

// Gives the judges about equal shares of the cells that were held after the last layer.
fn Sieve.share_cells(edit self, cell_count: Size) {
  if @judge_of.size != cell_count {
    @first_cells = List.filled_by(judge_count + 1, i => cell_count * i / judge_count)
    @judge_of = List.filled(cell_count, 0)
  } else {
    total = @judges.sum(judge => judge.kept().size)
    if total == 0 { return }
    shares = copy @first_cells
    var j: Size = 0, before = 0
    for i in 1..judge_count {
      wanted = total * i / judge_count
      while before + @judges[j].kept().size <= wanted {
        before += @judges[j].kept().size
        j += 1
      }

      @first_cells[i] =
        shares[j] + (shares[j + 1] - shares[j]) * (wanted - before) / @judges[j].kept().size
    }
  }

  for i in 0..judge_count { @judge_of[@first_cells[i]..@first_cells[i + 1]].fill(u8(i)) }
}

// Puts the judges' holders in the order that their cells were reached.
fn Sieve.gather(
  edit self,
  course: ProofOnly<Course>,
  layer: Layer,
  first_link: Size,
  edit kept: List<Branch>,
) {
  proved require layer.is_within_lock(course)
    and every judge in @judges { judge.is_within_lock(course) }

  claim are_within_lock(course, kept)

  // For each parent, its children that were first in a cell, and how many such came before them.
  @firsts.clear()
  @firsts.grow_by(layer.branches.size, (0, 0))
  for judge in @judges {
    for holder in judge.kept() {
      @firsts[holder.first / lane_count].0 |= u16(1) << (holder.first % lane_count)
    }
  }

  var count: u16 = 0
  for edit first in @firsts {
    first.1 = count
    count += u16(first.0.count_ones())
  }

  kept.clear()
  kept.grow_to(count, layer.branches[0])
  for judge in @judges {
    for holder in judge.kept() {
      (lanes, before) = @firsts[holder.first / lane_count]
      earlier = lanes & ((u16(1) << (holder.first % lane_count)) - 1)
      kept[before + earlier.count_ones()] = Branch {
        ..holder.branch,
        parent: u32(first_link + holder.branch.parent),
      }
    }
  }
}

// Each screen gets whole batches of parents.
fn first_parent(parent_count: Size, screen: Size) -> Size {
  require screen <= screen_count

  min(parent_count.ceil_div(batch_size) * screen / screen_count * batch_size, parent_count)
}

fn screen_all(edit screens: [Screen], course: Course, brief: Brief) {
  require screens.size == screen_count
  proved require brief.layer.is_within_lock(course)

  claim every i, screen in screens {
    screen.may_reach_goal or has_its_share(screen, course, brief.layer, i)
  }

  count = brief.layer.branches.size
  screens.parallel_each((i, edit screen) => {
    screen.run(course, brief, first_parent(count, i), first_parent(count, i + 1))
  })
}

// Tallies the strikes that the screens are sure of, and lists the children that are in doubt.
fn count_sure(
  screens: [Screen],
  course: Course,
  layer: Layer,
  edit tally: Tally,
  edit may_strike: List<Child>,
) {
  require screens.size == screen_count
  proved require every i, screen in screens { has_its_share(screen, course, layer, i) }

  claim tally.plans == old tally.plans and every child in may_strike { layer.was_clean(child) }
  claim if every screen in screens { screen.bounds_held } {
    are_accounted_for(course, layer, old tally, tally, may_strike, layer.branches.size)
  }

  may_strike.clear()
  for i, screen in screens {
    invariant tally.plans == old tally.plans
      and every child in may_strike { layer.was_clean(child) }
    invariant if every each in screens { each.bounds_held } {
      are_accounted_for(
        course,
        layer,
        old tally,
        tally,
        may_strike,
        first_parent(layer.branches.size, i),
      )
    }

    tally.add_strikes(screen.struck)
    may_strike.extend(screen.may_strike)
  }
}

fn share_of(may_strike: [Child], judge: Size) -> [Child] {
  require judge < judge_count

  may_strike[may_strike.size * judge / judge_count..may_strike.size * (judge + 1) / judge_count]
}

fn judge_all(
  edit judges: [Judge],
  course: Course,
  layer: Layer,
  winner: Standing,
  screens: [Screen],
  first_cells: [Size],
  may_strike: [Child],
) {
  require judges.size == judge_count
  proved require layer.is_within_lock(course)
  proved require every child in may_strike { layer.was_clean(child) }

  claim every judge in judges { judge.is_within_lock(course) }
  claim every i, judge in judges { judge.has_counted(course, layer, share_of(may_strike, i)) }

  judges.parallel_each((i, edit judge) => {
    docket = Docket {
      number: i,
      first_cell: first_cells[i],
      end_cell: first_cells[i + 1],
      may_strike: share_of(may_strike, i),
    }

    judge.run(course, layer, winner, screens, docket)
  })
}

// Tallies the strikes that the judges found among the children that were in doubt.
fn count_doubtful(
  judges: [Judge],
  course: Course,
  layer: Layer,
  may_strike: [Child],
  edit tally: Tally,
) {
  require judges.size == judge_count
  proved require every i, judge in judges {
    judge.has_counted(course, layer, share_of(may_strike, i))
  }

  claim tally.plans == old tally.plans
  claim if every judge in judges { judge.bounds_held() } {
    are_counted(course, layer, old tally, tally, may_strike)
  }

  for i, judge in judges {
    invariant if every each in judges { each.bounds_held() } {
      are_counted(course, layer, old tally, tally, may_strike[..may_strike.size * i / judge_count])
    }

    tally.add_strikes(judge.struck)
  }
}

// Puts the children that `Layer.grow` would keep in `kept`, and tallies them all. The layer's
// branches are to have the links from `first_link` on. It changes neither, and returns false, if a
// child could finish and so change the winner part way through, or if only some could have stopped.
fn Sieve.sift(
  edit self,
  course: Course,
  layer: Layer,
  winner: Standing,
  first_link: Size,
  edit tally: Tally,
  edit kept: List<Branch>,
) -> Bool {
  require not layer.branches.is_empty()
  proved require layer.is_within_lock(course)

  claim if result { are_within_lock(course, kept) }
  claim if not result { identical(tally, old tally) }
  claim if result and @bounds_held() { layer.is_tallied(course, old tally, tally) }

  if layer.branches.any(branch => branch.has_stopped != layer.branches[0].has_stopped) {
    return false
  }

  @share_cells((2 * layer.cells + 1).pow(3))
  @scout.ride(course, layer)
  brief = Brief { layer, winner, scout: @scout, judge_of: @judge_of }
  screen_all(edit @screens, course, brief)
  if @screens.any(screen => screen.may_reach_goal) { return false }

  tally.plans += layer.branches.size * lane_count
  count_sure(@screens, course, layer, edit tally, edit @may_strike)
  judge_all(edit @judges, course, layer, winner, @screens, @first_cells, @may_strike)
  count_doubtful(@judges, course, layer, @may_strike, edit tally)
  @gather(proof_only(course), layer, first_link, edit kept)
  true
}

// Grows the layer both ways, and panics if they differ. Returns whether the sieve could be used.
fn Sieve.cross_check(
  edit self,
  course: Course,
  layer: Layer,
  edit winner: Branch,
  edit tree: Tree,
  edit kept: List<Branch>,
) -> Bool {
  proved require layer.is_within_lock(course)
    and tree.is_for(course)
    and winner.is_within_lock(course)

  claim winner.is_no_worse(old winner)
  claim winner.is_within_lock(course) and are_within_lock(course, kept)
  claim if tree.bounds_held() { layer.is_tallied(course, old tree.tally, tree.tally) }

  var tally = copy tree.tally, sifted = List<Branch>()
  is_sifted = @sift(course, layer, winner.standing, tree.link_count(), edit tally, edit sifted)
  old_winner = winner
  kept = layer.grow(course, edit winner, edit tree)
  if is_sifted and (sifted != kept or tally != tree.tally or winner != old_winner) {
    panic("the sieve disagrees with the plain version")
  }

  is_sifted
}

// Does just what `Layer.grow` does, and puts its result in `kept`.
pub fn Sieve.grow(
  edit self,
  course: Course,
  layer: Layer,
  edit winner: Branch,
  edit tree: Tree,
  edit kept: List<Branch>,
) {
  proved require layer.is_within_lock(course)
    and tree.is_for(course)
    and winner.is_within_lock(course)

  claim winner.is_no_worse(old winner)
  claim winner.is_within_lock(course) and are_within_lock(course, kept)

  // Every child is counted as a plan, and each that fails is counted once, for its first strike.
  claim if @bounds_held() and tree.bounds_held() {
    layer.is_tallied(course, old tree.tally, tree.tally)
  }

  if tree.is_cross_checked {
    _ = @cross_check(course, layer, edit winner, edit tree, edit kept)
  } else if @sift(course, layer, winner.standing, tree.link_count(), edit tree.tally, edit kept) {
    for branch in layer.branches { tree.link(branch) }
  } else {
    kept = layer.grow(course, edit winner, edit tree)
  }
}
