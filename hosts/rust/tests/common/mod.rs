//! What the tests share: random numbers, jobs and a stopwatch.

// Each test file is built by itself, and uses only some of these.
#![allow(dead_code)]

use drill_ring::{bill, sample};
use std::time::{Duration, Instant, SystemTime};
use stet_fieldbill::{Bill, Field, Fix, Job, Money, Point, ReturnRules};

/// Gives the same random numbers on each run.
pub struct Dice(u64);

impl Dice {
    pub fn new() -> Self {
        Dice(1)
    }

    pub fn below(&mut self, limit: u32) -> u32 {
        self.0 = self.0.wrapping_mul(6364136223846793005).wrapping_add(1442695040888963407);
        (self.0 >> 33) as u32 % limit
    }
}

/// Returns the same job, but asking for a return list of strips that are this wide, and 10 m².
pub fn with_return_list(job: &Job, least_width: i64) -> Job {
    Job { return_list: Some(ReturnRules { least_width, least_area: 10 }), ..job.clone() }
}

/// Sixteen fields that make up a square kilometre, drilled straight across in passes of three
/// metres. There are ten fixes a second, each up to two centimetres out.
pub fn hundred_hectares(degrees: f64) -> Job {
    let (sin, cos) = degrees.to_radians().sin_cos();
    let at = |x: f64, y: f64| sample::at(x * cos - y * sin, x * sin + y * cos);
    let fields = (0..16).map(|index| {
        let (x, y) = (f64::from(index % 4) * 250.0, f64::from(index / 4) * 250.0);
        let boundary = vec![at(x, y), at(x + 250.0, y), at(x + 250.0, y + 250.0), at(x, y + 250.0)];
        Field::with_defaults(format!("Field {index}"), "Ann".into(), boundary)
    });

    let mut dice = Dice::new();
    let mut noise = || i64::from(dice.below(41)) - 20;
    let (mut track, mut time) = (Vec::new(), SystemTime::UNIX_EPOCH);
    for pass in 0..334 {
        for step in -8..=4008 {
            let along = f64::from(if pass % 2 == 0 { step } else { 4000 - step }) * 0.25;
            let exact = at(along, 1.5 + 3.0 * f64::from(pass));
            let position = Point { x: exact.x + noise(), y: exact.y + noise() };
            time += Duration::from_millis(if step == -8 { 3000 } else { 100 });
            track.push(Fix { time, position, is_lowered: -8 < step && step < 4008 });
        }
    }

    Job::with_defaults(fields.collect(), 3000, track, Money::from_units(4500))
}

pub fn timed(job: &Job) -> (Bill, Duration) {
    let start = Instant::now();
    (bill(job).unwrap(), start.elapsed())
}
