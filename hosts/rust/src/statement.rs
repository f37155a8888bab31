//! Writes a bill out for the members to read.

use std::fmt::{self, Display, Formatter};
use stet_fieldbill::{Bill, Job, Point};

pub struct Statement<'a>(pub &'a Job, pub &'a Bill);

impl Display for Statement<'_> {
    fn fmt(&self, out: &mut Formatter) -> fmt::Result {
        let Statement(job, bill) = self;
        let area = |cells: i64| cells as f64 * (job.cell_size as f64 / 1000.0).powi(2);
        for field in &bill.fields {
            let cells = &field.cells;
            writeln!(out, "{} ({}), {:.2} m²", field.name, field.member, area(cells.total))?;
            writeln!(
                out,
                "  worked {:.2} m² at {} a hectare: {}",
                area(cells.worked),
                job.price_per_hectare,
                field.charge
            )?;
            writeln!(out, "  overlaps {:.2} m², not charged again", area(cells.repeated))?;
            writeln!(
                out,
                "  missed {:.2} m², of which {:.2} m² unknown",
                area(cells.missed),
                area(cells.unknown)
            )?;
            if let Some(list) = &field.return_list {
                for (number, strip) in (1..).zip(&list.strips) {
                    let ground = &strip.ground;
                    let may_be_drilled = ground.unknown > 0;
                    writeln!(
                        out,
                        "    strip {number}: {:.2} m², {:.3} m from {} to {}{}",
                        area(ground.cells),
                        strip.length as f64 / 1000.0,
                        place(strip.ends.first),
                        place(strip.ends.second),
                        if may_be_drilled { ", look first" } else { "" }
                    )?;
                }
                writeln!(out, "    {:.2} m² of scraps", area(list.scraps))?;
            } else {
                for patch in &field.missed_patches {
                    let (x, y) = (patch.south_west.x / 1000, patch.south_west.y / 1000);
                    writeln!(out, "    {:.2} m² from {x} E, {y} N", area(patch.cells))?;
                }
            }
            if field.shared_cells > 0 {
                let shared = area(field.shared_cells);
                writeln!(out, "  shared {shared:.2} m² more with other fields, not charged")?;
            }
            if let Some(list) = &field.return_list {
                writeln!(out, "  cost to finish {}, not charged", list.cost_to_finish)?;
            }
        }

        for pair in &bill.shared_ground {
            let [first, second] = [pair.field, pair.other].map(|index| {
                let field = &bill.fields[index as usize];
                format!("{} ({})", field.name, field.member)
            });
            let shared = area(pair.cells);
            writeln!(out, "{first} and {second} share {shared:.2} m² from {}", place(pair.place))?;
        }

        writeln!(
            out,
            "Travel: {} m on the road, {} m raised in fields, {} m lowered outside them",
            bill.travel.road / 1000,
            bill.travel.in_fields / 1000,
            bill.travel.lowered_outside / 1000
        )?;
        for gap in &bill.gaps {
            let time =
                gap.to.time.duration_since(gap.from.time).expect("a billed track is in order");
            writeln!(
                out,
                "Gap of {time:?} after fix {} ({:?}), not charged",
                gap.index, gap.reason
            )?;
        }

        for owed in &bill.members {
            writeln!(out, "{} owes {}", owed.member, owed.charge)?;
        }
        for owed in &bill.members {
            if let Some(cost) = owed.cost_to_finish {
                writeln!(out, "Cost to finish for {}: {cost} (a quote, not owed)", owed.member)?;
            }
        }

        Ok(())
    }
}

/// A sliver or a strip may be one cell, so its place is given to the millimetre.
fn place(point: Point) -> String {
    format!("{:.3} E, {:.3} N", point.x as f64 / 1000.0, point.y as f64 / 1000.0)
}
