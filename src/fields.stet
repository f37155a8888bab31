// Lays the members' fields on the grid, so that no cell belongs to two of them.

import ./grid { Grid, Point, Position, Span }
import ./outline

// A member's field. A boundary or a hole lists its corners in order, either way round.
pub data Field {
  name: Text,
  // Who pays for the work in it.
  member: Text,
  boundary: List<Position>,
  // Ponds, copses and other ground inside the boundary that isn't part of the field.
  holes: List<List<Position>> = [],
}

// Why the fields can't be billed. Each field is given by its index in the job.
pub type BadFields = no_cells(field: Size) | overlap(field: Size, other: Size, near: Point)

BadFields is Shown {
  fn text(self) -> Text {
    match self {
      :no_cells(field) => "fields[{field}] has no cells: is its boundary in millimetres?"
      :overlap(field, other, near) =>
        "fields[{field}] and fields[{other}] overlap near ({near.x}, {near.y})"
    }
  }
}

// A span that belongs to the field with this index.
pub data Plot { field: Size, span: Span }

// All the cells of all the fields, from south to north and then from west to east.
pub type Layout {
  pub readonly grid: Grid,
  pub readonly field_count: Size,
  pub readonly plots: List<Plot>,
}
  claim every plot in @plots { plot.field < @field_count and plot.span.from < plot.span.to }
  // **Billed once.** No cell is in two plots, whether of one field or of two.
  claim every j in 0..@plots.size {
    every i in 0..j { @plots[i].span.is_before(@plots[j].span) }
  }

// **Billed once,** as a member would put it: ground that's mine isn't also someone else's.
pub proof fn no_cell_is_in_two_plots(layout: Layout, i: Size, j: Size, column: Int) {
  require i < j < layout.plots.size

  spec (a, b) = (layout.plots[i].span, layout.plots[j].span)
  claim not (a.row == b.row and a.from <= column < a.to and b.from <= column < b.to)
}

pub fn Layout.new(grid: Grid, fields: [Field]) -> Layout fails BadFields {
  claim if succeeds { result.grid == grid and result.field_count == fields.size }

  var plots = List<Plot>()
  for index, field in fields {
    spans = outline.spans_inside(grid, field.boundary, field.holes)
    if spans.is_empty() { fail :no_cells(index) }
    for span in spans { plots.push(Plot { field: index, span }) }
  }

  plots.sort_by(plot => (plot.span.row, plot.span.from))
  refuse_overlaps(grid, plots)
  Layout { grid, field_count: fields.size, plots }
}

// Whether the cell that a point lies in belongs to a field.
pub fn Layout.has(self, point: Point) -> Bool {
  column = @grid.index_at(point.x)
  cell = Span { row: @grid.index_at(point.y), from: column, to: column + 1 }
  first = @plots.partition_point(plot => plot.span.is_before(cell))
  first < @plots.size and not cell.is_before(@plots[first].span)
}

// Giving a shared cell to either field might charge the wrong member.
fn refuse_overlaps(grid: Grid, sorted: [Plot]) fails BadFields {
  proved require every plot in sorted { plot.span.from < plot.span.to }
  claim if succeeds {
    every j in 0..sorted.size {
      every i in 0..j { sorted[i].span.is_before(sorted[j].span) }
    }
  }

  for index in 1..sorted.size {
    (earlier, plot) = (sorted[index - 1], sorted[index])
    if not earlier.span.is_before(plot.span) {
      fail :overlap(
        min(earlier.field, plot.field),
        max(earlier.field, plot.field),
        grid.corner(plot.span.row, plot.span.from),
      )
    }
  }
}
