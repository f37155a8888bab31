// Builds the tests' inputs. Lengths are in whole metres, or in millimetres where a name ends in
// `_mm`.

import /fieldbill { Job }
import ./fields { Field }
import ./grid { Grid, Point, Position }
import ./spans { Span }
import ./track { Fix }

pub const metre_grid = Grid { cell_size: 1000 }

pub fn at(x: Int, y: Int) -> Position { Point { x: x * 1000, y: y * 1000 } }

pub fn rectangle(west: Int, south: Int, east: Int, north: Int) -> List<Position> {
  [at(west, south), at(east, south), at(east, north), at(west, north)]
}

pub fn polygon_mm(corners: [(Int, Int)]) -> List<Position> {
  corners.map(((x, y)) => Point { x, y })
}

pub fn rectangle_mm(west: Int, south: Int, east: Int, north: Int) -> List<Position> {
  polygon_mm([(west, south), (east, south), (east, north), (west, north)])
}

pub fn field(boundary: [Position], member: Str = "Ann") -> Field {
  Field { name: "Meadow", member, boundary }
}

// The usual job, with a drill that's six metres wide, at 45.00 a hectare.
pub fn six_metre_job(fields: [Field], track: [Fix] = []) -> Job {
  Job { fields, width: 6000, track, price_per_hectare: 45 }
}

pub fn lowered(second: Int, position: Position) -> Fix {
  Fix { time: Moment.from_seconds(second), position, is_lowered: true }
}

pub fn raised(second: Int, position: Position) -> Fix {
  Fix { ..lowered(second, position), is_lowered: false }
}

// Drills 100 m east, with a fix each second and each two metres.
pub fn plain_pass(north_mm: Int) -> List<Fix> {
  List.filled_by(51, second => lowered(second, Point { x: 2000 * second, y: north_mm }))
}

// Lowers the machine at the first point, drives through the others at a fix every five seconds,
// and lifts it at the last.
pub fn drill(edit fixes: List<Fix>, way: [Position]) {
  start = if fixes.last() is some(last) { last.time.seconds() + 5 } else { 0 }
  for index, position in way { fixes.push(lowered(start + 5 * index, position)) }
  fixes.push(Fix { ..fixes[fixes.size - 1], is_lowered: false })
}

// Returns the cells of a picture that has north at the top. Each of its words is one span.
pub fn spans_in(picture: [Text]) -> List<Span> {
  var spans = List<Span>()
  for row, line in picture.reversed() {
    var from = 0
    for word in line.split(' ') {
      if word.size > 0 { spans.push(Span { row, from, to: from + word.size }) }
      from += word.size + 1
    }
  }

  spans
}
