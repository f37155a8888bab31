//! Stands in for the network's records and the drill's logger. Lengths here are in metres.

use std::time::{Duration, SystemTime};
use stet_fieldbill::{Field, Fix, Job, Money, Point, ReturnRules};

/// Places a point near 52° N on a UTM grid, in the millimetres that the library takes.
pub fn at(east: f64, north: f64) -> Point {
    Point {
        x: 500_000_000 + (east * 1000.0).round() as i64,
        y: 5_800_000_000 + (north * 1000.0).round() as i64,
    }
}

pub fn ring(corners: &[(f64, f64)]) -> Vec<Point> {
    corners.iter().map(|&(east, north)| at(east, north)).collect()
}

/// Drives at up to three metres a second, and logs a fix each second.
pub struct Tractor {
    pub track: Vec<Fix>,
    pub has_signal: bool,
    place: (f64, f64),
    time: SystemTime,
    is_lowered: bool,
}

impl Tractor {
    pub fn new(east: f64, north: f64) -> Self {
        let mut tractor = Tractor {
            track: Vec::new(),
            has_signal: true,
            place: (east, north),
            time: SystemTime::UNIX_EPOCH + Duration::from_secs(1_790_000_000),
            is_lowered: false,
        };
        tractor.log();
        tractor
    }

    pub fn drive_to(&mut self, east: f64, north: f64) {
        let from = self.place;
        let seconds = ((east - from.0).hypot(north - from.1) / 3.0).ceil();
        for second in 1..=seconds as u32 {
            let part = f64::from(second) / seconds;
            self.place = (from.0 + (east - from.0) * part, from.1 + (north - from.1) * part);
            self.log();
        }
    }

    pub fn set_lowered(&mut self, is_lowered: bool) {
        self.is_lowered = is_lowered;
        self.log();
    }

    /// Drives to `from`, and drills from there to `to`.
    pub fn drill(&mut self, from: (f64, f64), to: (f64, f64)) {
        self.drive_to(from.0, from.1);
        self.set_lowered(true);
        self.drive_to(to.0, to.1);
        self.set_lowered(false);
    }

    fn log(&mut self) {
        self.time += Duration::from_secs(1);
        if self.has_signal {
            let position = at(self.place.0, self.place.1);
            self.track.push(Fix { time: self.time, position, is_lowered: self.is_lowered });
        }
    }
}

/// A morning's work with a drill that's six metres wide, at 45.00 a hectare. It asks for a return
/// list.
pub fn morning() -> Job {
    let mut tractor = Tractor::new(-40.0, -10.0);
    tractor.drive_to(0.0, -10.0);

    // Ann's third pass strays by a metre, which leaves a miss on one side and an overlap on the
    // other. The last one is lifted at the pond.
    tractor.drill((0.0, 3.0), (120.0, 3.0));
    tractor.drill((120.0, 9.0), (0.0, 9.0));
    tractor.drill((0.0, 16.0), (120.0, 16.0));
    tractor.drill((120.0, 21.0), (0.0, 21.0));
    tractor.drill((0.0, 27.0), (120.0, 27.0));
    tractor.drill((120.0, 33.0), (20.0, 33.0));

    // On to Ben's, where the logger loses its signal for 30 metres of the first pass.
    tractor.drive_to(130.0, 33.0);
    tractor.drive_to(130.0, -10.0);
    tractor.drive_to(143.0, -10.0);
    tractor.drill((143.0, 0.0), (143.0, 15.0));
    tractor.has_signal = false;
    tractor.drill((143.0, 15.0), (143.0, 45.0));
    tractor.has_signal = true;
    tractor.drill((143.0, 45.0), (143.0, 60.0));
    tractor.drill((149.0, 60.0), (149.0, 0.0));
    tractor.drill((155.0, 0.0), (155.0, 60.0));
    tractor.drill((161.0, 60.0), (161.0, 0.0));

    let meadow = Field {
        name: "Mill Meadow".into(),
        member: "Ann".into(),
        boundary: ring(&[(0.0, 0.0), (120.0, 0.0), (120.0, 36.0), (0.0, 36.0)]),
        holes: vec![ring(&[(0.0, 30.0), (20.0, 30.0), (20.0, 36.0), (0.0, 36.0)])],
    };
    let corner = ring(&[(140.0, 0.0), (170.0, 0.0), (164.0, 60.0), (140.0, 60.0)]);
    let fields = vec![meadow, Field::with_defaults("Long Acre".into(), "Ben".into(), corner)];
    Job {
        return_list: Some(ReturnRules::with_defaults()),
        ..Job::with_defaults(fields, 6000, tractor.track, Money::from_units(4500))
    }
}
