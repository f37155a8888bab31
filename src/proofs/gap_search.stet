// What's left of the southern spans still stops short of what's left of the northern ones.

part of gap_search

proof fn halves_join(spans: [Span], middle: Int, south: [Span], north: [Span]) {
  require are_separate(spans), 0 <= middle <= spans.size, are_separate(south), are_separate(north)
  require every row: Int {
    every column: Int {
      if has_cell(south, row, column) { has_cell(spans[..middle], row, column) }
    }
  }

  require every row: Int {
    every column: Int {
      if has_cell(north, row, column) { has_cell(spans[middle..], row, column) }
    }
  }

  claim are_separate(south + north)

  prove every a in south {
    every b in north { a.stops_short_of(b) }
  } by {
    prove has_cell(south, a.row, a.to - 1) and has_cell(north, b.row, b.from)
  }
}
