// Shows that searching each patch by itself comes to the same as searching the whole field.

part of strips

// Whether the groups hold each of a patch's cells that's in a block, once, and no two of them
// touch.
spec fn are_groups_of(groups: [Patch], patch: Patch, grid: Grid, side: Int) -> Bool {
  patches.are_whole(groups)
    and (every group in groups { group.is_true_to_its_spans(grid) })
    and every row: Int {
      every column: Int {
        times_in_patches(groups, row, column)
          == Int(blocks.is_in_block(patch.spans, side, row, column))
      }
    }
}

proof fn is_in_some_patch(all: [Patch], row: Int, column: Int) {
  spec is_held = any patch in all { has_cell(patch.spans, row, column) }
  claim (times_in_patches(all, row, column) > 0) == is_held
  claim has_cell(all.flat_map(patch => patch.spans), row, column) == is_held

  if all.size > 0 { is_in_some_patch(all[..all.size - 1], row, column) }
}

// A patch that has one of a block's cells has any other, since there's a walk between them.
proof fn walk_in_block(
  missed: [Patch],
  index: Size,
  side: Int,
  corner: (Int, Int),
  from: (Int, Int),
  to: (Int, Int),
) {
  require patches.are_whole(missed), index < missed.size
  require blocks.has_block(missed.flat_map(patch => patch.spans), side, corner.0, corner.1)
  require 0 <= from.0 - corner.0 < side, 0 <= from.1 - corner.1 < side
  require 0 <= to.0 - corner.0 < side, 0 <= to.1 - corner.1 < side
  require has_cell(missed[index].spans, from.0, from.1)
  claim has_cell(missed[index].spans, to.0, to.1)
  decreases (to.0 - from.0).abs() + (to.1 - from.1).abs()

  is_in_some_patch(missed, to.0, to.1)
  if to.0 != from.0 {
    walk_in_block(missed, index, side, corner, from, (to.0 - (to.0 - from.0).sign(), to.1))
  } else if to.1 != from.1 {
    walk_in_block(missed, index, side, corner, from, (to.0, to.1 - (to.1 - from.1).sign()))
  }
}

proof fn block_is_in_one_patch(missed: [Patch], index: Size, side: Int, row: Int, column: Int) {
  require patches.are_whole(missed), index < missed.size

  spec (all, spans) = (missed.flat_map(patch => patch.spans), missed[index].spans)
  claim blocks.is_in_block(spans, side, row, column)
    == (is_wide(missed, side, row, column) and has_cell(spans, row, column))

  prove every south in row - side + 1..=row {
    every west in column - side + 1..=column {
      blocks.has_block(spans, side, south, west)
        == (blocks.has_block(all, side, south, west) and has_cell(spans, row, column))
    }
  } by {
    spec is_reached = blocks.has_block(all, side, south, west) and has_cell(spans, row, column)
    prove every y in south..south + side {
      every x in west..west + side {
        if has_cell(spans, y, x) { has_cell(all, y, x) } else { not is_reached }
      }
    } by {
      if is_reached {
        walk_in_block(missed, index, side, (south, west), (row, column), (y, x))
      }
    }
  }
}

proof fn groups_are_the_fields(
  groups: [Patch],
  missed: [Patch],
  index: Size,
  grid: Grid,
  rules: ReturnRules,
) {
  spec side = side_of(grid, rules)

  require patches.are_whole(missed), index < missed.size
  require are_groups_of(groups, missed[index], grid, side)

  claim every group in groups { is_group(group, missed, grid, rules) } by {
    prove every row: Int {
      every column: Int {
        if has_cell(group.spans, row, column) {
          has_cell(missed[index].spans, row, column) and is_wide(missed, side, row, column)
        }
      }
    } by {
      is_in_some_patch(groups, row, column)
      block_is_in_one_patch(missed, index, side, row, column)
    }

    prove every row: Int {
      every column: Int {
        if group.is_beside(row, column) and is_wide(missed, side, row, column) {
          has_cell(group.spans, row, column)
        }
      }
    } by {
      prove missed[index].is_beside(row, column)
      is_in_some_patch(missed, row, column)
    }
  }
}

// Whether the strips have gained one for each of a patch's groups that's large enough, and no
// other.
spec fn gain_large_ones(
  before: [Strip],
  after: [Strip],
  groups: [Patch],
  patch: Size,
  grid: Grid,
  rules: ReturnRules,
) -> Bool {
  (every strip in after {
    before.has(strip)
      or (strip.patch == patch
        and groups.has(strip.ground)
        and not is_too_small(strip.ground, grid, rules))
  })
    and every row: Int {
      every column: Int {
        gained = times_in_strips(after, row, column) - times_in_strips(before, row, column)
        0 <= gained <= times_in_patches(groups, row, column) and every group in groups {
          if has_cell(group.spans, row, column) { gained > 0 or is_too_small(group, grid, rules) }
        }
      }
    }
}

// Whether nothing is left off the list from the patches before `end`.
spec fn account_for(
  strips: [Strip],
  missed: [Patch],
  end: Int,
  grid: Grid,
  rules: ReturnRules,
) -> Bool {
  every index in 0..min(end, missed.size) {
    every row: Int {
      every column: Int {
        if blocks.is_in_block(missed[index].spans, side_of(grid, rules), row, column) {
          times_in_strips(strips, row, column) > 0
            or is_in_small_group(missed, grid, rules, row, column)
        }
      }
    }
  }
}

proof fn one_more_patch(
  before: [Strip],
  after: [Strip],
  groups: [Patch],
  missed: [Patch],
  index: Size,
  grid: Grid,
  rules: ReturnRules,
) {
  require patches.are_whole(missed), index < missed.size
  require are_groups_of(groups, missed[index], grid, side_of(grid, rules))
  require every group in groups { is_group(group, missed, grid, rules) }
  require gain_large_ones(before, after, groups, index, grid, rules)
  require are_taken_from(before, missed[..index]), are_worth_listing(before, missed, grid, rules)
  require account_for(before, missed, index, grid, rules)
  claim are_taken_from(after, missed[..index + 1])
  claim are_worth_listing(after, missed, grid, rules)
  claim account_for(after, missed, index + 1, grid, rules)

  prove every row: Int {
    every column: Int {
      (times_in_patches(groups, row, column) > 0)
          == (any group in groups { has_cell(group.spans, row, column) })
        and times_in_patches(groups, row, column) <= Int(has_cell(missed[index].spans, row, column))
    }
  }
}

proof fn all_patches_are_done(strips: [Strip], missed: [Patch], grid: Grid, rules: ReturnRules) {
  require patches.are_whole(missed), account_for(strips, missed, missed.size, grid, rules)
  claim leave_nothing_off(strips, missed, grid, rules)

  spec side = side_of(grid, rules)
  prove every row: Int {
    every column: Int {
      if is_wide(missed, side, row, column) {
        any patch in missed { blocks.is_in_block(patch.spans, side, row, column) }
      }
    }
  } by {
    if missed.find_where(patch => has_cell(patch.spans, row, column)) is some(index) {
      block_is_in_one_patch(missed, index, side, row, column)
    }
  }
}
