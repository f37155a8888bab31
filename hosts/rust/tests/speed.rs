//! Compares the times of large jobs that should take about as long as each other.

mod common;

use common::{hundred_hectares, timed};
use drill_ring::sample;
use std::sync::{Mutex, MutexGuard, PoisonError};
use std::time::Duration;
use stet_fieldbill::{Bill, Field, Job, Point};

/// Keeps these tests from running at the same time, and so slowing each other down.
fn take_turn() -> MutexGuard<'static, ()> {
    static TURN: Mutex<()> = Mutex::new(());
    TURN.lock().unwrap_or_else(PoisonError::into_inner)
}

/// A job that others are measured against.
struct Yardstick {
    job: Job,
    time: Duration,
}

impl Yardstick {
    fn new(job: Job) -> Self {
        Yardstick { time: timed(&job).1, job }
    }

    /// Bills a job, which may take so many times as long. The machine's load may have changed, so
    /// if it takes longer, both are timed once more.
    fn bill_within(&mut self, times: u32, job: &Job, name: &str) -> Bill {
        let (billed, mut time) = timed(job);
        if time > times * self.time {
            (self.time, time) = (timed(&self.job).1, timed(job).1);
        }

        println!("{name}: {time:?} against {:?}", self.time);
        assert!(time <= times * self.time, "{name} took {time:?} against {:?}", self.time);
        billed
    }
}

/// Moves every 20th fix.
fn with_wild_fixes(job: &Job, mut moved: impl FnMut(Point) -> Point) -> Job {
    let mut job = job.clone();
    for fix in job.track.iter_mut().step_by(20) {
        fix.position = moved(fix.position);
    }
    job
}

fn twenty_metres_north(point: Point) -> Point {
    Point { y: point.y + 20_000, ..point }
}

fn worked_and_unknown(billed: &Bill) -> (i64, i64) {
    let cells = || billed.fields.iter().map(|field| &field.cells);
    (cells().map(|one| one.worked).sum(), cells().map(|one| one.unknown).sum())
}

#[test]
fn a_receiver_that_logs_zeros_does_not_slow_the_bill() {
    let _turn = take_turn();
    let job = hundred_hectares(0.0);
    let zeros = with_wild_fixes(&job, |_| Point { x: 0, y: 0 });
    let billed =
        Yardstick::new(with_wild_fixes(&job, twenty_metres_north)).bill_within(3, &zeros, "zeros");

    assert_eq!(
        (billed.gaps.len(), worked_and_unknown(&billed)),
        (134_167, (89_999_210, 9_987_714))
    );
    assert_eq!(billed.members[0].charge.to_string(), "4049.98");
}

/// All the gaps of one pass then lie over each other, and none covers the next pass.
#[test]
fn wild_fixes_that_are_in_line_with_the_passes_do_not_slow_the_bill() {
    let _turn = take_turn();
    for (degrees, east, north) in [(0.0, 5_000_000_000, 0), (90.0, 0, 5_000_000_000)] {
        let job = hundred_hectares(degrees);
        let wild = with_wild_fixes(&job, |point| Point { x: point.x + east, y: point.y + north });
        Yardstick::new(with_wild_fixes(&job, twenty_metres_north)).bill_within(3, &wild, "in line");
    }
}

/// Adds a thousand fields side by side, each 10 m wide and 1 km from south to north.
fn with_more_fields(job: &Job, west: f64, south: f64) -> Job {
    let mut job = job.clone();
    job.fields.extend((0..1000).map(|index| {
        let (x, north) = (west + 10.0 * f64::from(index), south + 1000.0);
        let corners = [(x, south), (x + 10.0, south), (x + 10.0, north), (x, north)];
        Field::with_defaults(format!("Narrow {index}"), "Ben".into(), sample::ring(&corners))
    }));
    job
}

#[test]
fn unvisited_fields_take_no_longer_due_east_or_west_of_the_work() {
    let _turn = take_turn();
    let job = hundred_hectares(0.0);
    let mut yardstick = Yardstick::new(with_more_fields(&job, 1100.0, 1100.0));
    for (name, west) in [("east", 1100.0), ("west", -10_100.0)] {
        let billed = yardstick.bill_within(2, &with_more_fields(&job, west, 0.0), name);
        assert_eq!(worked_and_unknown(&billed), (100_000_000, 0));
        assert!(billed.fields[16..].iter().all(|field| field.cells.missed == 1_000_000));
        let charges: Vec<_> = billed.members.iter().map(|owed| owed.charge.to_string()).collect();
        assert_eq!(charges, ["4500.00", "0.00"]);
    }
}
