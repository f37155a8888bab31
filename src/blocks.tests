import random
import ./samples { spans_in }

test "no cells hold no block" { expect cells_in_blocks([], each(1, 2, 1_000_000)).is_empty() }

test "a rectangle is kept whole, unless it's too narrow either way" {
  (width, height, side) = (each(1..8), each(1..8), each(1..8))
  spans = List.filled_by(height, row => Span { row: row - 3, from: -2, to: width - 2 })
  expect cells_in_blocks(spans, side) == if side <= min(width, height) { spans } else { [] }
}

test "blocks may overlap, and a narrow arm is left out" {
  expect cells_in_blocks(spans_in([" ##  #", "######", "##"]), 2) == spans_in([" ##", "###", "##"])
}

test "a block can't cross a missing cell or a missing row" {
  expect cells_in_blocks(spans_in(["###", "# #", "###"]), 2).is_empty()
  expect cells_in_blocks(spans_in(["###", "###", "", "###", "###"]), 3).is_empty()
}

test "blocks that meet side by side make one span" {
  spans = spans_in(["  ##", "####", "##"])
  expect cells_in_blocks(spans, 2) == spans
}

test "it agrees with trying a block at every cell" (seed: Int) {
  var rng = random.new(seed)
  side = 1 + rng.below(11)
  var picture = List<Text>.filled(24, "")
  for edit line in picture {
    for _ in 0..24 {
      line.add(if rng.below(side * side + 1) == 0 { " " } else { "#" })
    }
  }

  var kept = List.filled(24, List.filled(24, " "))
  for top in 0..=24 - side {
    for left in 0..=24 - side {
      if picture[top..top + side].any(line => line[left..left + side].has(' ')) { continue }
      for row in top..top + side {
        for column in left..left + side { kept[row][column] = "#" }
      }
    }
  }

  expect cells_in_blocks(spans_in(picture), side) == spans_in(kept.map(line => line.join("")))
}
