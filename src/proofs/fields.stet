// Ties the plots that are kept to the fields' own boundaries.

part of fields

proof fn order_is_ignored(a: [Plot], b: [Plot], index: Int, grid: Grid, field: Field) {
  require is_permutation(a, b), lays_out_alone(a, index, grid, field)
  claim lays_out_alone(b, index, grid, field)
}

proof fn unshared_is_own(kept: [Plot], claimed: [Plot], grid: Grid, fields: [Field]) {
  require overlaps.keeps_unshared(kept, claimed), overlaps.are_in_order(kept)
  require every plot in claimed { plot.field < fields.size }
  require every index, field in fields { lays_out_alone(claimed, index, grid, field) }
  claim every plot in kept {
    plot.field < fields.size and not plot.is_disputed(grid, fields)
  }

  claim every index in 0..fields.size { lays_out(kept, index, grid, fields) }

  prove every plot in kept { is_in_plots(kept, plot.field, plot.span.row, plot.span.from) }
  prove every plot in kept { plot.field < fields.size }
  prove every index in 0..fields.size {
    every row: Int {
      every column: Int {
        is_in_plots(kept, index, row, column) == is_only_in(fields, index, grid, row, column)
      }
    }
  } by {
    one_cell_is_own(kept, claimed, grid, fields, index, row, column)
  }

  prove every plot in kept {
    every column in plot.span.from..plot.span.to {
      is_only_in(fields, plot.field, grid, plot.span.row, column)
    }
  } by {
    prove is_in_plots(kept, plot.field, plot.span.row, column)
  }
}

proof fn one_cell_is_own(
  kept: [Plot],
  claimed: [Plot],
  grid: Grid,
  fields: [Field],
  index: Int,
  row: Int,
  column: Int,
) {
  require overlaps.keeps_unshared(kept, claimed), 0 <= index < fields.size
  require every plot in claimed { plot.field < fields.size }
  require every other, field in fields {
    is_in_plots(claimed, other, row, column) == field.has(grid, row, column)
  }

  claim is_in_plots(kept, index, row, column) == is_only_in(fields, index, grid, row, column)

  prove every plot in claimed {
    if plot.span.has(row, column) { fields[plot.field].has(grid, row, column) }
  }
}
