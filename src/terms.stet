// Defines the terms that the claims on `bill` are written in. None of it runs.

part of fieldbill

// The shapes that `bill` sweeps, for its claims to name.
fn shapes_of(job: Job) -> List<swath.Shape> {
  swath.shapes(
    Grid { cell_size: job.cell_size },
    job.track,
    track.moves(job.track, timing_of(job), job.rules),
    job.width,
  )
}

// Whether the patches have each of a field's own cells that isn't worked, once, and no other cell.
spec fn lists_missed(
  missed: [Patch],
  all_fields: [Field],
  index: Int,
  cell_grid: Grid,
  shapes: [swath.Shape],
) -> Bool {
  every row: Int {
    every column: Int {
      is_missed = fields.is_only_in(all_fields, index, cell_grid, row, column)
        and not swath.is_worked(cell_grid, shapes, row, column)
      patches.times_in_patches(missed, row, column) == if is_missed { 1 } else { 0 }
    }
  }
}

// Whether a leg was lowered at both ends, was neither late nor too fast, and came near a cell. A
// move may stray by `min_move` from the fixes that it passes over, and a tip is rounded.
spec fn was_reached(job: Job, leg: Int, row: Int, column: Int) -> Bool {
  opaque
  if leg < 0 or leg >= job.track.size - 1 { return false }
  (from, to) = (job.track[leg], job.track[leg + 1])
  elapsed = timing_of(job).elapsed(job.track, leg)
  reach = job.width + 2 * (job.rules.min_move + 1)
  from.is_lowered
    and to.is_lowered
    and to.time - from.time <= job.rules.max_interval
    and elapsed <= job.rules.max_interval
    and not track.is_faster_than(job.rules.max_work_speed, from, to, elapsed)
    and ground.is_within_reach(
      Grid { cell_size: job.cell_size },
      row,
      column,
      from.position,
      to.position,
      reach,
    )
}

// Whether each cell that a move passes well over is worked.
spec fn is_all_worked(job: Job, move: track.Move, shapes: [swath.Shape]) -> Bool {
  if not (move.from < move.to < job.track.size) { return false }
  cell_grid = Grid { cell_size: job.cell_size }
  (from, to) = (job.track[move.from].position, job.track[move.to].position)
  every row: Int {
    every column: Int {
      if ground.is_well_under(cell_grid, row, column, from, to, job.width) {
        swath.is_worked(cell_grid, shapes, row, column)
      }
    }
  }
}

// Whether each cell that a straight drive across a gap passes well over is marked as along one.
spec fn is_all_along_a_gap(job: Job, gap: Gap, shapes: [swath.Shape]) -> Bool {
  cell_grid = Grid { cell_size: job.cell_size }
  every row: Int {
    every column: Int {
      if ground.is_well_under(
        cell_grid, row, column, gap.from.position, gap.to.position, job.width,
      ) {
        swath.is_along_a_gap(cell_grid, shapes, row, column)
      }
    }
  }
}

// Whether each leg is raised at an end, or is a silence, or is too fast.
spec fn shows_no_work(job: Job) -> Bool {
  every i in 1..job.track.size {
    elapsed = timing_of(job).elapsed(job.track, i - 1)
    not job.track[i - 1].is_lowered
      or not job.track[i].is_lowered
      or job.track[i].time - job.track[i - 1].time > job.rules.max_interval
      or elapsed > job.rules.max_interval
      or track.is_faster_than(job.rules.max_work_speed, job.track[i - 1], job.track[i], elapsed)
  }
}

// Whether all of the track's fixes are less than `min_move` from each other.
spec fn stands_still(job: Job) -> Bool {
  every a in job.track {
    every b in job.track {
      track.squared_length(a, b) < job.rules.min_move * job.rules.min_move
    }
  }
}
