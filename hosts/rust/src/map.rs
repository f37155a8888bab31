//! Draws a bill as SVG: worked ground in green, missed patches in red, the track in grey, and its
//! gaps in blue. A return list's strips are gold, and have their numbers from the statement.

use std::fmt::{self, Display, Formatter};
use stet_fieldbill::{stet, Bill, BillFailure, Job, Patch, Point};

pub struct Map<'a> {
    job: &'a Job,
    bill: &'a Bill,
    /// The bill for no track, whose missed patches are all of the fields' cells. Drawing those
    /// keeps the library's rules for holes, and for boundaries that cross themselves.
    untouched: Bill,
}

impl<'a> Map<'a> {
    pub fn new(job: &'a Job, bill: &'a Bill) -> Result<Self, stet::Error<BillFailure>> {
        let idle = Job::with_defaults(job.fields.clone(), job.width, vec![], job.price_per_hectare);
        let untouched = crate::bill(&Job { cell_size: job.cell_size, ..idle })?;
        Ok(Map { job, bill, untouched })
    }
}

impl Display for Map<'_> {
    fn fmt(&self, out: &mut Formatter) -> fmt::Result {
        let Map { job, bill, untouched } = self;
        let corners = || job.fields.iter().flat_map(|field| &field.boundary);
        let margin = 15_000;
        let west = corners().map(|corner| corner.x).min().unwrap_or(0) - margin;
        let east = corners().map(|corner| corner.x).max().unwrap_or(0) + margin;
        let south = corners().map(|corner| corner.y).min().unwrap_or(0) - margin;
        let north = corners().map(|corner| corner.y).max().unwrap_or(0) + margin;

        // The picture is 1000 wide, and its y runs south.
        let scale = |length: i64| length as f64 * 1000.0 / (east - west) as f64;
        let path = |points: &[Point]| {
            let place = |p: &Point| format!("{:.2},{:.2}", scale(p.x - west), scale(north - p.y));
            format!("M{}", points.iter().map(place).collect::<Vec<_>>().join(" L"))
        };

        let height = scale(north - south).ceil();
        writeln!(
            out,
            r#"<svg xmlns="http://www.w3.org/2000/svg" width="1000" height="{height}">"#
        )?;
        writeln!(out, r#"<rect width="1000" height="{height}" fill="white"/>"#)?;

        let corner =
            |row: i64, column: i64| Point { x: column * job.cell_size, y: row * job.cell_size };
        let fill = |out: &mut Formatter, patch: &Patch, colour: &str| {
            write!(out, r#"<path fill="{colour}" d=""#)?;
            for span in &patch.spans {
                let (low, high) = (span.row, span.row + 1);
                let sides = [(low, span.from), (low, span.to), (high, span.to), (high, span.from)];
                write!(out, "{}Z", path(&sides.map(|(row, column)| corner(row, column))))?;
            }
            writeln!(out, r#""/>"#)
        };
        for (layer, colour) in [(untouched, "darkseagreen"), (bill, "tomato")] {
            for patch in layer.fields.iter().flat_map(|field| &field.missed_patches) {
                fill(out, patch, colour)?;
            }
        }

        let lists = || bill.fields.iter().flat_map(|field| &field.return_list);
        for strip in lists().flat_map(|list| &list.strips) {
            fill(out, &strip.ground, "gold")?;
        }

        let track: Vec<Point> = job.track.iter().map(|fix| fix.position).collect();
        writeln!(out, r#"<path d="{}" fill="none" stroke="dimgray"/>"#, path(&track))?;
        for gap in &bill.gaps {
            let line = path(&[gap.from.position, gap.to.position]);
            writeln!(out, r#"<path d="{line}" stroke="royalblue" stroke-width="5"/>"#)?;
        }

        // The numbers come last, and have a white outline, since one often lies on a gap's line.
        let style = r#"font-family="sans-serif" font-size="16" text-anchor="middle" dy="0.35em""#;
        let outline = r#"stroke="white" stroke-width="3" paint-order="stroke""#;
        for (number, strip) in lists().flat_map(|list| (1..).zip(&list.strips)) {
            let middle = middle_of(&strip.ground, job.cell_size);
            let (x, y) = (scale(middle.x - west), scale(north - middle.y));
            writeln!(out, r#"<text x="{x:.2}" y="{y:.2}" {style} {outline}>{number}</text>"#)?;
        }

        writeln!(out, "</svg>")
    }
}

/// Returns the middle of a patch's middle span, since the middle of its box may be off it.
fn middle_of(patch: &Patch, cell_size: i64) -> Point {
    let span = &patch.spans[patch.spans.len() / 2];
    Point { x: (span.from + span.to) * cell_size / 2, y: span.row * cell_size + cell_size / 2 }
}
