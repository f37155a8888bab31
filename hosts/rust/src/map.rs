//! Draws a bill as SVG: worked ground in green, missed patches in red, the track in grey, and its
//! gaps in blue. A return list's strips are gold, and have their numbers from the statement.

use std::fmt::{self, Display, Formatter};
use stet_fieldbill::{stet, Bill, BillFailure, Job, Patch, Point, Strip};

pub struct Map<'a> {
    job: &'a Job,
    bill: &'a Bill,
    /// The bill for no track, whose missed patches are all of the fields' cells. Drawing those
    /// keeps the library's rules for holes, and for boundaries that cross themselves.
    untouched: Bill,
    frame: Frame,
}

impl<'a> Map<'a> {
    pub fn new(job: &'a Job, bill: &'a Bill) -> Result<Self, stet::Error<BillFailure>> {
        let idle = Job::with_defaults(job.fields.clone(), job.width, vec![], job.price_per_hectare);
        let untouched = crate::bill(&Job { cell_size: job.cell_size, ..idle })?;
        Ok(Map { job, bill, untouched, frame: Frame::around(job) })
    }

    /// Each strip, with its number in its own field's list.
    fn strips(&self) -> impl Iterator<Item = (u32, &Strip)> {
        let lists = self.bill.fields.iter().flat_map(|field| &field.return_list);
        lists.flat_map(|list| (1..).zip(&list.strips))
    }

    fn draw_patches(&self, out: &mut Formatter, bill: &Bill, colour: &str) -> fmt::Result {
        for patch in bill.fields.iter().flat_map(|field| &field.missed_patches) {
            self.fill(out, patch, colour)?;
        }
        Ok(())
    }

    fn draw_strips(&self, out: &mut Formatter) -> fmt::Result {
        for (_, strip) in self.strips() {
            self.fill(out, &strip.ground, "gold")?;
        }
        Ok(())
    }

    fn draw_track(&self, out: &mut Formatter) -> fmt::Result {
        let track: Vec<Point> = self.job.track.iter().map(|fix| fix.position).collect();
        writeln!(out, r#"<path d="{}" fill="none" stroke="dimgray"/>"#, self.frame.path(&track))
    }

    fn draw_gaps(&self, out: &mut Formatter) -> fmt::Result {
        for gap in &self.bill.gaps {
            let line = self.frame.path(&[gap.from.position, gap.to.position]);
            writeln!(out, r#"<path d="{line}" stroke="royalblue" stroke-width="5"/>"#)?;
        }
        Ok(())
    }

    /// A number has a white outline, since it often lies on a gap's line.
    fn draw_numbers(&self, out: &mut Formatter) -> fmt::Result {
        let style = r#"font-family="sans-serif" font-size="16" text-anchor="middle" dy="0.35em""#;
        let outline = r#"stroke="white" stroke-width="3" paint-order="stroke""#;
        for (number, strip) in self.strips() {
            let (x, y) = self.frame.place(middle_of(&strip.ground, self.job.cell_size));
            writeln!(out, r#"<text x="{x:.2}" y="{y:.2}" {style} {outline}>{number}</text>"#)?;
        }
        Ok(())
    }

    /// Draws a rectangle for each of a patch's spans.
    fn fill(&self, out: &mut Formatter, patch: &Patch, colour: &str) -> fmt::Result {
        let size = self.job.cell_size;
        write!(out, r#"<path fill="{colour}" d=""#)?;
        for span in &patch.spans {
            let (low, high) = (span.row, span.row + 1);
            let corners = [(low, span.from), (low, span.to), (high, span.to), (high, span.from)];
            let corners = corners.map(|(row, column)| Point { x: column * size, y: row * size });
            write!(out, "{}Z", self.frame.path(&corners))?;
        }
        writeln!(out, r#""/>"#)
    }
}

impl Display for Map<'_> {
    fn fmt(&self, out: &mut Formatter) -> fmt::Result {
        let size = format!(r#"width="{WIDTH}" height="{}""#, self.frame.height());
        writeln!(out, r#"<svg xmlns="http://www.w3.org/2000/svg" {size}>"#)?;
        writeln!(out, r#"<rect {size} fill="white"/>"#)?;

        // Each layer covers those before it, so the green only shows where nothing was missed.
        self.draw_patches(out, &self.untouched, "darkseagreen")?;
        self.draw_patches(out, self.bill, "tomato")?;
        self.draw_strips(out)?;
        self.draw_track(out)?;
        self.draw_gaps(out)?;
        self.draw_numbers(out)?;
        writeln!(out, "</svg>")
    }
}

/// The picture's width, in pixels.
const WIDTH: f64 = 1000.0;

/// The ground that's shown beyond the fields, in millimetres.
const MARGIN: i64 = 15_000;

/// The ground that the picture shows, in millimetres.
struct Frame {
    west: i64,
    east: i64,
    south: i64,
    north: i64,
}

impl Frame {
    fn around(job: &Job) -> Self {
        let corners = || job.fields.iter().flat_map(|field| &field.boundary);
        Frame {
            west: corners().map(|corner| corner.x).min().unwrap_or(0) - MARGIN,
            east: corners().map(|corner| corner.x).max().unwrap_or(0) + MARGIN,
            south: corners().map(|corner| corner.y).min().unwrap_or(0) - MARGIN,
            north: corners().map(|corner| corner.y).max().unwrap_or(0) + MARGIN,
        }
    }

    fn pixels(&self, length: i64) -> f64 {
        length as f64 * WIDTH / (self.east - self.west) as f64
    }

    fn height(&self) -> f64 {
        self.pixels(self.north - self.south).ceil()
    }

    /// Returns a point's x and y in the picture, where y runs south.
    fn place(&self, point: Point) -> (f64, f64) {
        (self.pixels(point.x - self.west), self.pixels(self.north - point.y))
    }

    /// Returns the SVG path through some points.
    fn path(&self, points: &[Point]) -> String {
        let places = points.iter().map(|&point| self.place(point));
        let places: Vec<_> = places.map(|(x, y)| format!("{x:.2},{y:.2}")).collect();
        format!("M{}", places.join(" L"))
    }
}

/// Returns the middle of a patch's middle span, since the middle of its box may be off it.
fn middle_of(patch: &Patch, cell_size: i64) -> Point {
    let span = &patch.spans[patch.spans.len() / 2];
    Point { x: (span.from + span.to) * cell_size / 2, y: span.row * cell_size + cell_size / 2 }
}
