// Joins what's proved of the moves to what's proved of their shapes.

part of fieldbill

proof fn work_was_reached(
  job: Job,
  moves: [track.Move],
  shapes: [swath.Shape],
  row: Int,
  column: Int,
) {
  spec cell_grid = Grid { cell_size: job.cell_size }

  require swath.is_worked(cell_grid, shapes, row, column)
  require every shape in shapes {
    if shape.mark is :work(_) {
      swath.is_from_work(shape, cell_grid, job.track, moves, job.width)
    }
  }

  require every move in moves {
    move.from < move.to < job.track.size and any leg in move.from..move.to {
      move.follows_leg(leg, job.track, job.rules)
        and track.activity_on(leg, job.track, timing_of(job), job.rules) == move.activity
    }
  }

  claim any leg in 0..job.track.size - 1 { was_reached(job, leg, row, column) }

  if shapes.first_where(shape => shape.mark is :work(_) and shape.covers(cell_grid, row, column))
      is some(shape) {
    prove every move in moves {
      every leg in move.from..move.to {
        if move.activity is :work
            and shape.is_near(
              cell_grid,
              job.track[move.from].position,
              job.track[move.to].position,
              job.width + 2,
            )
            and move.follows_leg(leg, job.track, job.rules)
            and track.activity_on(leg, job.track, timing_of(job), job.rules) is :work {
          was_reached(job, leg, row, column)
        }
      }
    } by {
      spec (start, end) = (job.track[leg].position, job.track[leg + 1].position)
      swath.is_near_points_nearby(
        shape,
        cell_grid,
        job.track[move.from].position,
        job.track[move.to].position,
        job.width + 2,
        start,
        end,
        job.rules.min_move,
      )
      swath.covers_only_what_it_reaches(
        shape,
        cell_grid,
        row,
        column,
        start,
        end,
        job.width + 2 * (job.rules.min_move + 1),
      )
    }
  }
}

proof fn swept_work_is_worked(job: Job, move: track.Move, shapes: [swath.Shape]) {
  require move.activity is :work
  require swath.is_swept(move, shapes, Grid { cell_size: job.cell_size }, job.track, job.width)
  claim is_all_worked(job, move, shapes)
}

proof fn swept_gap_is_marked(job: Job, gap: Gap, shapes: [swath.Shape]) {
  require gap.index < job.track.size - 1
  require gap.from == job.track[gap.index], gap.to == job.track[gap.index + 1]

  spec move = track.Move { activity: :gap, from: gap.index, to: gap.index + 1 }

  require swath.is_swept(move, shapes, Grid { cell_size: job.cell_size }, job.track, job.width)

  claim is_all_along_a_gap(job, gap, shapes)
}
