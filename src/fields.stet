// Lays the members' fields on the grid, so that no cell belongs to two of them.

part proofs/fields

import ./grid { Grid, Point, Position }
import ./outline
import ./overlaps { SharedGround }
import ./spans { Span, are_in_order, cells_in, has_cell }

// A member's field. A boundary or a hole lists its corners in order, either way round.
pub data Field {
  name: Text,
  // Who pays for the work in it.
  member: Text,
  boundary: List<Position>,
  // Ponds, copses and other ground inside the boundary that isn't part of the field.
  holes: List<List<Position>> = [],
}

// Whether a cell's centre is inside the field's boundary, and in none of its holes.
pub spec fn Field.has(self, grid: Grid, row: Int, column: Int) -> Bool {
  outline.is_inside(grid, @boundary, @holes, row, column)
}

// Returns the cells that the field has when it's alone.
pub fn Field.spans(self, grid: Grid) -> List<Span> {
  claim are_in_order(result) and @is_held_by(result, grid)

  outline.spans_inside(grid, @boundary, @holes)
}

spec fn Field.is_held_by(self, spans: [Span], grid: Grid) -> Bool {
  every row: Int {
    every column: Int { has_cell(spans, row, column) == @has(grid, row, column) }
  }
}

pub spec fn Field.is_empty(self, grid: Grid) -> Bool {
  every row: Int {
    every column: Int { not @has(grid, row, column) }
  }
}

// Whether a cell is in the field with this index, and in no other.
pub spec fn is_only_in(fields: [Field], index: Int, grid: Grid, row: Int, column: Int) -> Bool {
  opaque
  0 <= index < fields.size
    and every other, field in fields { field.has(grid, row, column) == (other == index) }
}

// How many of a field's cells, given as its spans, some other field has too.
pub spec fn shared_in(spans: [Span], fields: [Field], index: Int, grid: Grid) -> Int {
  opaque
  spans.sum(
    span => range_list(span.from, span.to)
      .count(column => not is_only_in(fields, index, grid, span.row, column))
  )
}

pub spec fn shares_too_much(spans: [Span], fields: [Field], index: Int, grid: Grid) -> Bool {
  20 * shared_in(spans, fields, index, grid) > cells_in(spans)
}

// Whether two fields, with the earlier first, both have the cell that a point lies in.
spec fn share_cell_at(fields: [Field], field: Size, other: Size, grid: Grid, point: Point) -> Bool {
  (row, column) = (point.y.floor_div(grid.cell_size), point.x.floor_div(grid.cell_size))
  field < other < fields.size
    and fields[field].has(grid, row, column)
    and fields[other].has(grid, row, column)
}

// Whether the pairs are just those of the fields that share a cell, each with a place that they do.
pub spec fn lists_pairs(pairs: [SharedGround], grid: Grid, fields: [Field]) -> Bool {
  opaque
  (every pair in pairs {
    share_cell_at(fields, pair.field, pair.other, grid, pair.place)
  })
    and every j in 0..fields.size {
      every i in 0..j {
        every row: Int {
          every column: Int {
            if fields[i].has(grid, row, column) and fields[j].has(grid, row, column) {
              overlaps.lists_both(pairs, i, j)
            }
          }
        }
      }
    }
}

// Why the fields can't be billed. Each field is given by its index in the job.
pub type BadFields = no_cells(field: Size) | overlap(field: Size, other: Size, near: Point)

BadFields is Shown {
  fn text(self) -> Text {
    match self {
      :no_cells(field) => "fields[{field}] has no cells: is its boundary in millimetres?"
      :overlap(field, other, near) =>
        "fields[{field}] and fields[{other}] overlap near ({near.x}, {near.y})"
    }
  }
}

// Whether what a refusal says about the fields is true.
pub spec fn BadFields.is_true_of(self, grid: Grid, fields: [Field]) -> Bool {
  match self {
    :no_cells(field) => field < fields.size and fields[field].is_empty(grid)
    :overlap(field, other, near) => share_cell_at(fields, field, other, grid, near)
  }
}

// A span that belongs to the field with this index.
pub data Plot { field: Size, span: Span }

// Whether any field but its own has one of a plot's cells.
pub spec fn Plot.is_disputed(self, grid: Grid, fields: [Field]) -> Bool {
  opaque
  any column in @span.from..@span.to {
    any index, field in fields { index != @field and field.has(grid, @span.row, column) }
  }
}

pub spec fn is_in_plots(plots: [Plot], field: Int, row: Int, column: Int) -> Bool {
  any plot in plots { plot.field == field and plot.span.has(row, column) }
}

pub spec fn cells_in_field(plots: [Plot], field: Int) -> Int {
  plots.sum(plot => if plot.field == field { plot.span.to - plot.span.from } else { 0 })
}

// Whether the plots that have a field's index hold all the cells that only it has, and no others.
pub spec fn lays_out(plots: [Plot], index: Int, grid: Grid, fields: [Field]) -> Bool {
  every row: Int {
    every column: Int {
      is_in_plots(plots, index, row, column) == is_only_in(fields, index, grid, row, column)
    }
  }
}

// Whether they hold all the cells that it would have alone, and no others.
spec fn lays_out_alone(plots: [Plot], index: Int, grid: Grid, field: Field) -> Bool {
  every row: Int {
    every column: Int {
      is_in_plots(plots, index, row, column) == field.has(grid, row, column)
    }
  }
}

pub spec fn no_field_overlaps_itself(plots: [Plot]) -> Bool {
  every j in 0..plots.size {
    every i in 0..j {
      plots[i].field != plots[j].field
        or plots[i].span.is_before(plots[j].span)
        or plots[j].span.is_before(plots[i].span)
    }
  }
}

// All the cells that just one field has, from south to north and then from west to east.
pub type Layout {
  pub readonly grid: Grid,
  pub readonly field_count: Size,
  pub readonly plots: List<Plot>,
  // How many cells each field gave up because another has them too.
  pub readonly shared_cells: List<Int>,
  pub readonly shared_ground: List<SharedGround>,
}
  claim every plot in @plots { plot.field < @field_count and plot.span.from < plot.span.to }
  // **Billed once.** No cell is in two plots, whether of one field or of two.
  claim every j in 0..@plots.size {
    every i in 0..j { @plots[i].span.is_before(@plots[j].span) }
  }

// **Billed once,** as a member would put it: ground that's mine isn't also someone else's.
pub proof fn no_cell_is_in_two_plots(layout: Layout, i: Size, j: Size, column: Int) {
  require i < j < layout.plots.size

  spec (a, b) = (layout.plots[i].span, layout.plots[j].span)
  claim not (a.row == b.row and a.from <= column < a.to and b.from <= column < b.to)
}

// A field may give up one in this many of its cells. A larger overlap is a mistake in the job.
const cells_per_shared_cell = 20

pub fn Layout.new(grid: Grid, fields: [Field]) -> Layout fails BadFields {
  claim if succeeds { result.grid == grid and result.field_count == fields.size }

  // **My own field.** A field's plots are the cells that its boundary and holes give it, and that
  // no other field's do.
  claim if succeeds {
    every index, field in fields {
      lays_out(result.plots, index, grid, fields) and not field.is_empty(grid)
    }
  }

  claim if succeeds {
    every plot in result.plots { not plot.is_disputed(grid, fields) }
  }

  // **Shared ground.** It gives up the rest of the cells that it has alone.
  claim if succeeds {
    result.shared_cells.size == fields.size and every index, field in fields {
      result.shared_cells[index] == shared_in(field.spans(grid), fields, index, grid)
        and cells_in_field(result.plots, index) + result.shared_cells[index]
          == cells_in(field.spans(grid))
        and not shares_too_much(field.spans(grid), fields, index, grid)
    }
  }

  claim if succeeds { lists_pairs(result.shared_ground, grid, fields) }

  // Fields are only refused for a fault that they really have.
  claim if fails problem { problem.is_true_of(grid, fields) }
  claim if fails :overlap(field, other, _) {
    any first in 0..fields.size {
      (first == field or first == other) and every index in 0..=first {
        shares_too_much(fields[index].spans(grid), fields, index, grid) == (index == first)
      }
    }
  }

  claimed = plots_alone(grid, fields)
  if overlaps.are_apart(claimed) {
    proof unshared_is_own(claimed, claimed, grid, fields)
    proof the_rest_is_shared(claimed, grid, fields)
    proof pairs_are_the_fields([], claimed, grid, fields)

    // Most jobs share nothing, and needn't pay for copying and counting their plots.
    shared_cells = List.filled(fields.size, 0)
    return Layout {
      grid,
      field_count: fields.size,
      plots: claimed,
      shared_cells,
      shared_ground: [],
    }
  }

  plots = overlaps.unshared(claimed)
  proof unshared_is_own(plots, claimed, grid, fields)
  proof the_rest_is_shared(plots, grid, fields)  // So a subtraction counts the shared cells.

  (alone, kept) = (cells_by_field(claimed, fields.size), cells_by_field(plots, fields.size))
  shared_cells = List.filled_by(fields.size, index => alone[index] - kept[index])
  for index, given_up in shared_cells {
    if given_up > alone[index] / cells_per_shared_cell {
      worst = overlaps.largest_of(index, grid, claimed) else panic("its cells went to some field")
      fail :overlap(worst.field, worst.other, worst.place)
    }
  }

  shared_ground = overlaps.pairs(grid, claimed)
  proof pairs_are_the_fields(shared_ground, claimed, grid, fields)
  Layout { grid, field_count: fields.size, plots, shared_cells, shared_ground }
}

// Returns the plots that each field would have alone, sorted by their first cells.
fn plots_alone(grid: Grid, fields: [Field]) -> List<Plot> fails BadFields {
  claim if succeeds {
    every index, field in fields {
      lays_out_alone(result, index, grid, field) and not field.is_empty(grid)
    }
  }

  claim if succeeds {
    overlaps.are_sorted(result) and every plot in result { plot.field < fields.size }
  }

  claim if succeeds {
    every index, field in fields { cells_in_field(result, index) == cells_in(field.spans(grid)) }
  }

  claim if fails problem { problem is :no_cells(_) and problem.is_true_of(grid, fields) }

  var plots = List<Plot>()
  for index, field in fields {
    spans = field.spans(grid)
    if spans.is_empty() { fail :no_cells(index) }
    prove has_cell(spans, spans[0].row, spans[0].from)
    add_plots(edit plots, index, spans)
  }

  spec unsorted = plots
  plots.sort_by(plot => (plot.span.row, plot.span.from))
  prove every index, field in fields { lays_out_alone(plots, index, grid, field) } by {
    order_is_ignored(unsorted, plots, index, grid, field)
  }

  plots
}

fn cells_by_field(plots: [Plot], field_count: Size) -> List<Int> {
  claim result.size == field_count
    and every field, cells in result { cells == cells_in_field(plots, field) }

  var cells = List.filled(field_count, 0)
  for plot in plots { cells[plot.field] += plot.span.size() }
  cells
}

fn add_plots(edit plots: List<Plot>, field: Size, spans: [Span]) {
  proved require are_in_order(spans), no_field_overlaps_itself(plots)
  proved require every plot in plots { plot.field < field and plot.span.from < plot.span.to }
  claim no_field_overlaps_itself(plots)
  claim every plot in plots { plot.field <= field and plot.span.from < plot.span.to }
  claim every index: Int {
    cells_in_field(plots, index)
      == cells_in_field(old plots, index) + if index == field { cells_in(spans) } else { 0 }
  }

  claim every index in 0..=field {
    every row: Int {
      every column: Int {
        is_in_plots(plots, index, row, column)
          == if index == field {
            has_cell(spans, row, column)
          } else {
            is_in_plots(old plots, index, row, column)
          }
      }
    }
  }

  for span in spans { plots.push(Plot { field, span }) }
}

// Whether the cell that a point lies in belongs to a field.
pub fn Layout.has(self, point: Point) -> Bool {
  claim result == any plot in @plots {
    plot.span.has(point.y.floor_div(@grid.cell_size), point.x.floor_div(@grid.cell_size))
  }

  column = @grid.index_at(point.x)
  cell = Span { row: @grid.index_at(point.y), from: column, to: column + 1 }
  first = @plots.partition_point(plot => plot.span.is_before(cell))
  first < @plots.size and not cell.is_before(@plots[first].span)
}
