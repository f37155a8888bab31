//! Writes a bill out for the members to read.

use std::fmt::{self, Display, Formatter};
use stet_fieldbill::{Bill, Cells, FieldBill, Job, Patch, Point, ReturnList};

pub struct Statement<'a>(pub &'a Job, pub &'a Bill);

impl Display for Statement<'_> {
    fn fmt(&self, out: &mut Formatter) -> fmt::Result {
        let Statement(job, bill) = self;
        for field in &bill.fields {
            write_field(out, job, field)?;
        }
        write_shared_ground(out, job, bill)?;
        write_travel(out, bill)?;
        write_gaps(out, bill)?;
        write_members(out, bill)
    }
}

fn write_field(out: &mut Formatter, job: &Job, field: &FieldBill) -> fmt::Result {
    let Cells { total, worked, repeated, missed, unknown } = field.cells;
    let [total, worked, repeated, missed, unknown] =
        [total, worked, repeated, missed, unknown].map(|cells| area(job, cells));
    let price = job.price_per_hectare;
    writeln!(out, "{}, {total:.2} m²", title(field))?;
    writeln!(out, "  worked {worked:.2} m² at {price} a hectare: {}", field.charge)?;
    writeln!(out, "  overlaps {repeated:.2} m², not charged again")?;
    writeln!(out, "  missed {missed:.2} m², of which {unknown:.2} m² unknown")?;
    match &field.return_list {
        Some(list) => write_strips(out, job, list)?,
        None => write_patches(out, job, &field.missed_patches)?,
    }

    if field.shared_cells > 0 {
        let shared = area(job, field.shared_cells);
        writeln!(out, "  shared {shared:.2} m² more with other fields, not charged")?;
    }
    if let Some(list) = &field.return_list {
        writeln!(out, "  cost to finish {}, not charged", list.cost_to_finish)?;
    }
    Ok(())
}

fn write_strips(out: &mut Formatter, job: &Job, list: &ReturnList) -> fmt::Result {
    for (number, strip) in (1..).zip(&list.strips) {
        let may_be_drilled = strip.ground.unknown > 0;
        writeln!(
            out,
            "    strip {number}: {:.2} m², {:.3} m from {} to {}{}",
            area(job, strip.ground.cells),
            metres(strip.length),
            place(strip.ends.first),
            place(strip.ends.second),
            if may_be_drilled { ", look first" } else { "" }
        )?;
    }
    writeln!(out, "    {:.2} m² of scraps", area(job, list.scraps))
}

/// Places each patch by the south-west corner of its box, in whole metres.
fn write_patches(out: &mut Formatter, job: &Job, patches: &[Patch]) -> fmt::Result {
    for patch in patches {
        let (x, y) = (patch.south_west.x / 1000, patch.south_west.y / 1000);
        writeln!(out, "    {:.2} m² from {x} E, {y} N", area(job, patch.cells))?;
    }
    Ok(())
}

fn write_shared_ground(out: &mut Formatter, job: &Job, bill: &Bill) -> fmt::Result {
    for pair in &bill.shared_ground {
        let [first, second] = [pair.field, pair.other].map(|at| title(&bill.fields[at]));
        let shared = area(job, pair.cells);
        writeln!(out, "{first} and {second} share {shared:.2} m² from {}", place(pair.place))?;
    }
    Ok(())
}

fn write_travel(out: &mut Formatter, bill: &Bill) -> fmt::Result {
    writeln!(
        out,
        "Travel: {} m on the road, {} m raised in fields, {} m lowered outside them",
        bill.travel.road / 1000,
        bill.travel.in_fields / 1000,
        bill.travel.lowered_outside / 1000
    )
}

fn write_gaps(out: &mut Formatter, bill: &Bill) -> fmt::Result {
    for gap in &bill.gaps {
        let time = gap.to.time.duration_since(gap.from.time).expect("a billed track is in order");
        writeln!(out, "Gap of {time:?} after fix {} ({:?}), not charged", gap.index, gap.reason)?;
    }
    Ok(())
}

fn write_members(out: &mut Formatter, bill: &Bill) -> fmt::Result {
    for owed in &bill.members {
        writeln!(out, "{} owes {}", owed.member, owed.charge)?;
    }
    for owed in &bill.members {
        if let Some(cost) = owed.cost_to_finish {
            writeln!(out, "Cost to finish for {}: {cost} (a quote, not owed)", owed.member)?;
        }
    }
    Ok(())
}

fn title(field: &FieldBill) -> String {
    format!("{} ({})", field.name, field.member)
}

/// Returns square metres.
fn area(job: &Job, cells: i64) -> f64 {
    cells as f64 * metres(job.cell_size).powi(2)
}

/// A sliver or a strip may be one cell, so its place is given to the millimetre.
fn place(point: Point) -> String {
    format!("{:.3} E, {:.3} N", metres(point.x), metres(point.y))
}

fn metres(millimetres: i64) -> f64 {
    millimetres as f64 / 1000.0
}
