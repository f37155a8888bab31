// Sets of the grid's cells, kept as lists of spans that go from south to north and then from west
// to east. Their cost goes by a set's outline, and not by its area.

// The cells of one row, from column `from` up to but not including column `to`. The cell in row r
// and column c has its south-west corner at x = c × cell size, y = r × cell size.
pub data Span { row: Int, from: Int, to: Int }

pub fn Span.size(self) -> Int { @to - @from }

pub spec fn Span.has(self, row: Int, column: Int) -> Bool { @row == row and @from <= column < @to }

pub spec fn Span.is_part_of(self, whole: Span) -> Bool {
  @row == whole.row and whole.from <= @from <= @to <= whole.to
}

// Whether all of this span comes before the other, going row by row from the south-west.
pub fn Span.is_before(self, other: Span) -> Bool {
  @row < other.row or (@row == other.row and @to <= other.from)
}

// The columns in `from..to`, of no row in particular.
pub data Columns { from: Int, to: Int }

pub fn Columns.in_row(self, row: Int) -> Span { Span { row, from: @from, to: @to } }

pub spec fn has_cell(spans: [Span], row: Int, column: Int) -> Bool {
  any span in spans { span.has(row, column) }
}

pub spec fn cells_in(spans: [Span]) -> Int { spans.sum(span => span.to - span.from) }

// Whether each span has some cells, and all of them come before those of the spans after it.
pub spec fn are_in_order(spans: [Span]) -> Bool {
  (every span in spans { span.from < span.to }) and every j in 0..spans.size {
    every i in 0..j { spans[i].is_before(spans[j]) }
  }
}

// Whether this span comes before the other, and they aren't side by side.
pub spec fn Span.stops_short_of(self, other: Span) -> Bool {
  @row < other.row or (@row == other.row and @to < other.from)
}

// Whether the spans are in order, and no two of them could be joined into one.
pub spec fn are_separate(spans: [Span]) -> Bool {
  (every span in spans { span.from < span.to }) and every j in 0..spans.size {
    every i in 0..j { spans[i].stops_short_of(spans[j]) }
  }
}

pub spec fn start_by(spans: [Span], row: Int, column: Int) -> Bool {
  every span in spans { span.row < row or (span.row == row and span.from <= column) }
}

pub spec fn end_by(spans: [Span], row: Int, column: Int) -> Bool {
  every span in spans { span.row < row or (span.row == row and span.to <= column) }
}

// Whether a span has been put at the end of a list, either by itself or as more of the last one.
pub spec fn is_appended(before: [Span], after: [Span], span: Span) -> Bool {
  if before.last() is some(last) and last.row == span.row and last.to == span.from {
    after == before[..before.size - 1] + [Span { ..last, to: span.to }]
  } else {
    after == before + [span]
  }
}

// Adds a span that starts no earlier than the others, and joins it to the last if they meet.
pub fn add_span(edit spans: List<Span>, span: Span) {
  proved require span.from < span.to, are_separate(spans), start_by(spans, span.row, span.from)
  claim are_separate(spans) and start_by(spans, span.row, span.from)
  claim every row: Int {
    every column: Int {
      has_cell(spans, row, column) == (has_cell(old spans, row, column) or span.has(row, column))
    }
  }

  claim if end_by(old spans, span.row, span.from) {
    is_appended(old spans, spans, span)
      and end_by(spans, span.row, span.to)
      and cells_in(spans) == cells_in(old spans) + span.to - span.from
  }

  if edit spans.last() is some(last) and last.row == span.row and span.from <= last.to {
    last.to = max(last.to, span.to)
  } else {
    spans.push(span)
  }
}

// Returns the cells that the spans would have if they were all slid north or south into one row.
pub fn slid_into(row: Int, spans: [Span]) -> List<Span> {
  proved require are_separate(spans)
  claim are_separate(result)
  claim every own_row: Int {
    every column: Int {
      if has_cell(spans, own_row, column) { has_cell(result, row, column) }
    }
  }

  var slid = spans.map(span => Span { ..span, row })
  slid.sort_by_int(span => span.from)
  var joined = List<Span>()
  for at, span in slid {
    invariant every column: Int {
      if has_cell(slid[..at], row, column) { has_cell(joined, row, column) }
    }

    add_span(edit joined, span)
  }

  joined
}

// Returns those of the spans' cells that aren't in some others.
pub fn without(spans: [Span], others: [Span]) -> List<Span> {
  proved require are_separate(spans), are_separate(others)
  claim are_separate(result)
  claim every row: Int {
    every column: Int {
      has_cell(result, row, column)
        == (has_cell(spans, row, column) and not has_cell(others, row, column))
    }
  }

  var left = List<Span>()
  for span in spans { add_uncovered(edit left, span, others) }

  left
}

fn add_uncovered(edit left: List<Span>, span: Span, others: [Span]) {
  proved require span.from < span.to, are_separate(others), are_separate(left)
  proved require every one in left { one.stops_short_of(span) }
  claim are_separate(left)
  claim end_by(left, span.row, span.to)
  claim every row: Int {
    every column: Int {
      has_cell(left, row, column)
        == (has_cell(old left, row, column)
          or (span.has(row, column) and not has_cell(others, row, column)))
    }
  }

  var from = span.from
  meeting = span.meeting(others)
  for at, other in meeting {
    invariant from == if at == 0 { span.from } else { meeting[at - 1].to }
    invariant are_separate(left) and every one in left {
      one.stops_short_of(Span { ..span, from }) and (one.row < span.row or one.to <= span.to)
    }

    invariant every row: Int {
      every column: Int {
        has_cell(left, row, column)
          == (has_cell(old left, row, column)
            or (span.has(row, column) and column < from and not has_cell(meeting, row, column)))
      }
    }

    if from < other.from { left.push(Span { ..span, from, to: other.from }) }
    from = other.to
  }

  if from < span.to { left.push(Span { ..span, from }) }
}

// Whether this span, which may be empty, shares a cell with one of some others.
pub fn Span.meets(self, spans: [Span]) -> Bool {
  proved require are_separate(spans)
  claim result == any one in spans { one.row == @row and max(one.from, @from) < min(one.to, @to) }

  first = spans.partition_point(one => one.is_before(self))
  @from < @to and first < spans.size and not @is_before(spans[first])
}

// Returns those of some spans that share a cell with this one.
fn Span.meeting(self, spans: [Span]) -> [Span] {
  proved require @from < @to, are_separate(spans)
  claim are_separate(result)
  claim every one in result { one.row == @row and one.from < @to and @from < one.to }
  claim every column in @from..@to {
    has_cell(result, @row, column) == has_cell(spans, @row, column)
  }

  rest = spans[spans.partition_point(one => one.is_before(self))..]
  rest[..rest.find_where(one => @is_before(one)) else rest.size]
}

// How many of a row's cells in `from..to` some spans have.
pub spec fn count_among(spans: [Span], row: Int, from: Int, to: Int) -> Int {
  range_list(from, to).count(column => has_cell(spans, row, column))
}

pub spec fn cells_in_both(spans: [Span], others: [Span]) -> Int {
  spans.sum(span => count_among(others, span.row, span.from, span.to))
}

// Returns how many of a span's cells are in some others.
pub fn Span.cells_among(self, spans: [Span]) -> Int {
  proved require @from < @to, are_separate(spans)
  claim result == count_among(spans, @row, @from, @to)

  var count = 0
  spec var done = @from
  meeting = @meeting(spans)
  for at, other in meeting {
    invariant done == if at == 0 { @from } else { min(@to, meeting[at - 1].to) }
    invariant count == count_among(spans, @row, @from, done)

    (from, to) = (max(@from, other.from), min(@to, other.to))
    proof counts_on(spans, @row, @from, done, from, to)
    count += to - from
    spec done = to
  }

  proof counts_on(spans, @row, @from, done, @to, @to)
  count
}

// Past `done`, the spans have no cell until `from`, and then all of them up to `to`.
proof fn counts_on(spans: [Span], row: Int, first: Int, done: Int, from: Int, to: Int) {
  require first <= done <= from <= to
  require every column in done..to { has_cell(spans, row, column) == (column >= from) }
  claim count_among(spans, row, first, to) == count_among(spans, row, first, done) + to - from

  range_list_join(first, done, from)
  range_list_join(first, from, to)
}
