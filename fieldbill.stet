// Turns a shared machine's track into a bill for the ground that it worked in each member's fields.

part src/terms, src/proofs/bill

import ./src/coverage { Cells, Coverage }
import ./src/fields { BadFields, Field, Layout }
import ./src/grid { Grid, Length }
import ./src/ground
import ./src/members { MemberBill, bill_members, charged_to, lists_each_member_once }
import ./src/overlaps { SharedGround }
import ./src/patches { Patch }
import ./src/price { Hectares, Money, Price, TooLarge }
import ./src/return_lists { ReturnList, add_return_lists }
import ./src/spans { cells_in }
import ./src/stamps { Timing }
import ./src/strips { ReturnRules }
import ./src/swath
import ./src/track { Fix, Gap, OutOfOrder, TrackRules }
import ./src/travel { Travel }

// All that a bill depends on. Lengths and positions are in millimetres.
pub data Job {
  fields: List<Field>,
  // The machine's working width.
  width: Length,
  // The fixes, in order of time.
  track: List<Fix>,
  price_per_hectare: Price,
  // The side of one of the grid's cells. It may not be more than the width.
  cell_size: Length = 100,
  rules: TrackRules = TrackRules {},
  // Asks for each field's return list.
  return_list: ReturnRules? = none,
  // Takes fixes that share a time stamp as spread evenly over the time up to the next stamp, or
  // over the log's step if there's none or a silence comes first.
  spread_shared_stamps: Bool = false,
}

pub data FieldBill {
  name: Text,
  member: Text,
  cells: Cells,
  // The cells that it gave up because another field has them too. They're in no other count.
  shared_cells: Int,
  // The exact area of the worked cells.
  worked_area: Hectares,
  // The worked area at the job's price, to the nearest cent.
  charge: Money,
  // All of the missed cells, with the largest patch first.
  missed_patches: List<Patch>,
  // This is none unless the job asks for it.
  return_list: ReturnList? = none,
}

pub data Bill {
  // One for each of the job's fields, in the same order.
  fields: List<FieldBill>,
  // In the order in which their fields first appear.
  members: List<MemberBill>,
  // Each pair of fields that share cells, in order of the first field and then the other.
  shared_ground: List<SharedGround>,
  travel: Travel,
  gaps: List<Gap>,
}

// The cells are wider than the machine, so one pass could be billed for far more than it covered.
pub data GridTooCoarse {}

GridTooCoarse is Shown {
  fn text(self) -> Text { "cell_size is more than the machine's width" }
}

// Works out what was done in each field, and what it costs.
export fn bill(job: Job) -> Bill fails GridTooCoarse | OutOfOrder | BadFields | TooLarge {
  spec cell_grid = Grid { cell_size: job.cell_size }

  // The names in bold are those of README.md's "What's proved", in the same order.

  // **My own field.** Each field has a bill. The cells that are counted for it are those that its
  // boundary and holes give it, and that no other field's do.
  claim if succeeds { result.fields.size == job.fields.size }

  claim if succeeds {
    every index in 0..job.fields.size {
      fields.lays_out(layout_of(job).plots, index, cell_grid, job.fields)
    }
  }

  // **Billed once.** Nobody pays for ground that another field also claims.
  claim if succeeds {
    every plot in layout_of(job).plots { not plot.is_disputed(cell_grid, job.fields) }
  }

  // The count is of the field's own cells, and not of the times they were crossed.
  claim if succeeds {
    every index, billed in result.fields {
      billed.cells.total == fields.cells_in_field(layout_of(job).plots, index)
        and billed.cells.worked
          == coverage.worked_in_field(cell_grid, shapes_of(job), layout_of(job).plots, index)
    }
  }

  // **Shared ground.** A field gives up each cell that another has too, and those are at most a
  // twentieth of it.
  claim if succeeds {
    every index, billed in result.fields {
      alone = job.fields[index].spans(cell_grid)
      billed.shared_cells == fields.shared_in(alone, job.fields, index, cell_grid)
        and billed.cells.total + billed.shared_cells == cells_in(alone)
        and 20 * billed.shared_cells <= cells_in(alone)
    }
  }

  // Each pair of fields that share a cell is listed, with a place that they share, and no other is.
  claim if succeeds {
    fields.lists_pairs(result.shared_ground, cell_grid, job.fields)
  }

  // **Only where it went.** A cell only counts as worked if the lowered machine was seen near it.
  claim if succeeds {
    every row: Int {
      every column: Int {
        if swath.is_worked(cell_grid, shapes_of(job), row, column) {
          any leg in 0..job.track.size - 1 { was_reached(job, leg, row, column) }
        }
      }
    }
  }

  // **Nothing left out.** Each cell that a move of work passes well over counts as worked. The
  // claims on `track.moves` say which legs are in a move.
  claim if succeeds {
    every move in track.moves(job.track, timing_of(job), job.rules) {
      if move.activity is :work { is_all_worked(job, move, shapes_of(job)) }
    }
  }

  // **Adds up.** Worked and missed cells make the total, and the patches make the missed cells.
  claim if succeeds {
    every billed in result.fields {
      billed.cells.add_up()
        and billed.missed_patches.sum(patch => patch.cells) == billed.cells.missed
    }
  }

  // **Findable.** Each missed cell is in exactly one of its field's patches, and no other cell is.
  claim if succeeds {
    every index, billed in result.fields {
      lists_missed(billed.missed_patches, job.fields, index, cell_grid, shapes_of(job))
        and every patch in billed.missed_patches { patch.is_true_to_its_spans(cell_grid) }
    }
  }

  // **Gaps.** They're reported. The claims on `track.gaps` and `gap_reason` say which legs they
  // are.
  claim if succeeds {
    result.gaps == track.gaps(job.track, timing_of(job), job.rules)
  }

  // The cells along a gap are counted as unknown, unless another pass worked them.
  claim if succeeds {
    every gap in result.gaps { is_all_along_a_gap(job, gap, shapes_of(job)) }
  }

  claim if succeeds {
    every index, billed in result.fields {
      billed.cells.unknown
        == coverage.unknown_in_field(cell_grid, shapes_of(job), layout_of(job).plots, index)
    }
  }

  // A track of only silences, jumps and raised driving is free.
  claim if succeeds and shows_no_work(job) {
    every billed in result.fields { billed.charge == 0 }
  }

  // **Shared stamps.** Fixes are taken at their stamps, or are spread evenly if the job asks.
  // `spreading_changes_nothing` covers a log that shares none.
  claim if succeeds {
    timing_of(job).times_each_leg(job.track)
      and if job.spread_shared_stamps {
        step = stamps.step_of(job.track)
        stamps.is_the_step(step, job.track)
          and timing_of(job).spreads(job.track, job.rules.max_interval, step)
      } else {
        timing_of(job).delays.is_empty()
      }
  }

  // Spreading never hides a silence in the log.
  claim if succeeds {
    every leg in 0..job.track.size - 1 {
      if job.track[leg + 1].time - job.track[leg].time > job.rules.max_interval {
        any gap in result.gaps { gap.index == leg and gap.reason is :silence }
      }
    }
  }

  // Nor does a silence lend its time to the fixes before it, so that a wild one could pass for
  // work.
  claim if succeeds {
    timing_of(job).borrows_from_no_silence(job.track, job.rules.max_interval)
  }

  // **A machine that never moves** is free, but only while its fixes stay this close together.
  claim if succeeds and stands_still(job) {
    every billed in result.fields { billed.charge == 0 }
  }

  // **Checkable.** The field's own member is charged for its worked cells, and for nothing else.
  claim if succeeds {
    every index, billed in result.fields {
      billed.name == job.fields[index].name
        and billed.member == job.fields[index].member
        and billed.worked_area.units == billed.cells.worked * job.cell_size * job.cell_size
        and price.is_price_of(billed.charge, billed.worked_area, job.price_per_hectare)
    }
  }

  // Each member who has a field is listed once, with the sum of their charges, and nobody else is.
  claim if succeeds { lists_each_member_once(result.members, result.fields) }
  claim if succeeds {
    every owed in result.members { owed.charge.units == charged_to(owed.member, result.fields) }
  }

  // The members pay for all that was charged, and for no more.
  claim if succeeds {
    result.members.sum(owed => owed.charge.units) == result.fields.sum(one => one.charge.units)
  }

  // **Strips are my own missed ground,** and are just what's **worth going back for.** Each field
  // has a list just if the job asks.
  claim if succeeds {
    every billed in result.fields {
      match (job.return_list, billed.return_list) {
        (some(rules), some(list)) =>
          list.is_right_for(billed.cells, billed.missed_patches, cell_grid, rules)
        (none, none) => true
        else => false
      }
    }
  }

  // **The cost to finish** is the rest of the price with the strips worked too.
  claim if succeeds {
    every billed in result.fields {
      if billed.return_list is some(list) {
        list.is_priced(billed.cells, billed.charge, cell_grid, job.price_per_hectare)
      }
    }
  }

  // A member's is the sum of their fields'.
  claim if succeeds {
    every owed in result.members { owed.is_quoted_for(result.fields) }
  }

  // **Asking is free.** A field's cells and patches come from its coverage, which knows nothing of
  // a return list. `asking_changes_nothing` draws the conclusion.
  claim if succeeds {
    every index, covered in coverage.measure(layout_of(job), shapes_of(job), job.width).fields {
      result.fields[index].cells == covered.cells
        and result.fields[index].missed_patches == covered.missed_patches
    }
  }

  // **Refusals.** The grid, the track and the fields are only refused for a fault that they have.
  claim (fails GridTooCoarse) == (job.cell_size > job.width)
  claim if fails OutOfOrder { index } {
    0 < index < job.track.size and job.track[index].time < job.track[index - 1].time
  }

  claim if fails BadFields(problem) { problem.is_true_of(cell_grid, job.fields) }

  // An overlap is only refused if it's large, and the first field that it's too large for is named.
  claim if fails BadFields.overlap(field, other, _) {
    any first in 0..job.fields.size {
      (first == field or first == other) and every index in 0..=first {
        fields.shares_too_much(job.fields[index].spans(cell_grid), job.fields, index, cell_grid)
          == (index == first)
      }
    }
  }

  if job.cell_size > job.width { fail GridTooCoarse {} }
  track.check_order(job.track)
  layout = layout_of(job)

  timing = timing_of(job)
  moves = track.moves(job.track, timing, job.rules)
  shapes = swath.shapes(layout.grid, job.track, moves, job.width)

  prove every row: Int {
    every column: Int {
      if swath.is_worked(cell_grid, shapes, row, column) {
        any leg in 0..job.track.size - 1 { was_reached(job, leg, row, column) }
      }
    }
  } by {
    work_was_reached(job, moves, shapes, row, column)
  }

  prove every move in moves {
    if move.activity is :work { is_all_worked(job, move, shapes) }
  } by {
    swept_work_is_worked(job, move, shapes)
  }

  // With no leg of work there's no move of work, so no shape of work, and so no worked cell.
  prove if shows_no_work(job) {
    every move in moves { move.activity is not :work }
  }

  prove if shows_no_work(job) or stands_still(job) {
    every shape in shapes { shape.mark is :gap }
  }

  prove if shows_no_work(job) or stands_still(job) {
    every index in 0..job.fields.size {
      coverage.worked_in_field(layout.grid, shapes, layout.plots, index) == 0
    }
  }

  gaps = track.gaps(job.track, timing, job.rules)
  prove every gap in gaps { is_all_along_a_gap(job, gap, shapes) } by {
    swept_gap_is_marked(job, gap, shapes)
  }

  survey = coverage.measure(layout, shapes, job.width)
  var field_bills = List<FieldBill>()
  for index, covered in take survey.fields {
    field_bills.push(bill_field(job, index, covered, layout.shared_cells[index]))
  }

  if job.return_list is some(rules) {
    add_return_lists(edit field_bills, survey.along_gaps, layout.grid, job.price_per_hectare, rules)
  }

  Bill {
    members: bill_members(field_bills),
    fields: field_bills,
    shared_ground: layout.shared_ground,
    travel: travel.measure(layout, job.track, moves),
    gaps,
  }
}

// **Asking is free.** It changes nobody's cells, patches or charge.
pub proof fn asking_changes_nothing(job: Job) {
  spec not_asking = Job { ..job, return_list: none }

  claim if bill(job) returns asked
      and bill(not_asking) returns plain
      and coverage.measure(layout_of(job), shapes_of(job), job.width) returns _
      and coverage.measure(layout_of(not_asking), shapes_of(not_asking), job.width) returns _ {
    every index, billed in asked.fields {
      billed.cells == plain.fields[index].cells
        and billed.shared_cells == plain.fields[index].shared_cells
        and billed.missed_patches == plain.fields[index].missed_patches
        and billed.charge == plain.fields[index].charge
    }
  }
}

// **Shared stamps.** If no two fixes share a stamp, asking to spread them changes nothing.
pub proof fn spreading_changes_nothing(job: Job) {
  require every i in 1..job.track.size { job.track[i - 1].time < job.track[i].time }

  spec not_asking = Job { ..job, spread_shared_stamps: false }

  claim if bill(job) returns asked
      and bill(not_asking) returns plain
      and coverage.measure(layout_of(job), shapes_of(job), job.width) returns _
      and coverage.measure(layout_of(not_asking), shapes_of(not_asking), job.width) returns _ {
    asked.gaps == plain.gaps and every index, billed in asked.fields {
      billed.cells == plain.fields[index].cells
        and billed.missed_patches == plain.fields[index].missed_patches
        and billed.charge == plain.fields[index].charge
    }
  }
}

fn layout_of(job: Job) -> Layout fails BadFields {
  Layout(Grid { cell_size: job.cell_size }, job.fields)
}

fn timing_of(job: Job) -> Timing {
  if job.spread_shared_stamps {
    stamps.spread(job.track, job.rules.max_interval)
  } else {
    Timing {}
  }
}

fn bill_field(job: Job, index: Size, take covered: Coverage, shared_cells: Int) -> FieldBill {
  worked_area = price.area_of(covered.cells.worked, Grid { cell_size: job.cell_size })
  FieldBill {
    name: job.fields[index].name,
    member: job.fields[index].member,
    cells: covered.cells,
    shared_cells,
    worked_area,
    charge: price.charge_for(worked_area, job.price_per_hectare),
    missed_patches: covered.missed_patches,
  }
}
