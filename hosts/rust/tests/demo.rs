//! Runs the built caller, and reads its statements.

mod common;

use common::{with_return_list, Dice};
use drill_ring::{bill, sample, statement::Statement};
use std::time::{Duration, SystemTime};
use std::{fs, path::Path, process::Command};
use stet_fieldbill::{Field, Fix, Gap, Job, Money, Patch, Point, ReturnRules};

const STATEMENT: &str = "\
Mill Meadow (Ann), 4200.00 m²
  worked 4080.00 m² at 45.00 a hectare: 18.36
  overlaps 120.00 m², not charged again
  missed 120.00 m², of which 0.00 m² unknown
    strip 1: 120.00 m², 119.903 m from 500000.000 E, 5800012.000 N to 500119.900 E, 5800012.900 N
    0.00 m² of scraps
  cost to finish 0.54, not charged
Long Acre (Ben), 1620.00 m²
  worked 1260.00 m² at 45.00 a hectare: 5.67
  overlaps 0.00 m², not charged again
  missed 360.00 m², of which 180.00 m² unknown
    strip 1: 180.00 m², 30.477 m from 500140.000 E, 5800015.000 N to 500145.900 E, 5800044.900 N, look first
    strip 2: 175.45 m², 50.733 m from 500169.800 E, 5800000.000 N to 500164.000 E, 5800050.400 N
    4.55 m² of scraps
  cost to finish 1.60, not charged
Travel: 154 m on the road, 122 m raised in fields, 0 m lowered outside them
Gap of 13s after fix 344 (Silence), not charged
Ann owes 18.36
Ben owes 5.67
Cost to finish for Ann: 0.54 (a quote, not owed)
Cost to finish for Ben: 1.60 (a quote, not owed)
";

const STATEMENT_WITHOUT_A_LIST: &str = "\
Mill Meadow (Ann), 4200.00 m²
  worked 4080.00 m² at 45.00 a hectare: 18.36
  overlaps 120.00 m², not charged again
  missed 120.00 m², of which 0.00 m² unknown
    120.00 m² from 500000 E, 5800012 N
Long Acre (Ben), 1620.00 m²
  worked 1260.00 m² at 45.00 a hectare: 5.67
  overlaps 0.00 m², not charged again
  missed 360.00 m², of which 180.00 m² unknown
    180.00 m² from 500164 E, 5800000 N
    180.00 m² from 500140 E, 5800015 N
Travel: 154 m on the road, 122 m raised in fields, 0 m lowered outside them
Gap of 13s after fix 344 (Silence), not charged
Ann owes 18.36
Ben owes 5.67
";

#[test]
fn it_prints_the_statement_and_draws_each_patch_and_gap() {
    let file = Path::new(env!("CARGO_TARGET_TMPDIR")).join("map.svg");
    let output = Command::new(env!("CARGO_BIN_EXE_drill_ring")).arg(&file).output().unwrap();
    assert!(output.status.success());
    assert_eq!(String::from_utf8(output.stdout).unwrap(), STATEMENT);

    let map = fs::read_to_string(file).unwrap();
    assert_eq!((map.matches("tomato").count(), map.matches("royalblue").count()), (3, 1));
    assert_eq!(map.matches("gold").count(), 3);
}

#[test]
fn without_a_return_list_it_prints_the_patches() {
    let job = Job { return_list: None, ..sample::morning() };
    assert_eq!(Statement(&job, &bill(&job).unwrap()).to_string(), STATEMENT_WITHOUT_A_LIST);
}

#[test]
fn a_gap_in_a_spread_log_is_timed_by_its_stamps() {
    let mut job = sample::morning();
    assert!(!job.spread_shared_stamps);

    let fix = |north| Fix { position: sample::at(3.0, north), is_lowered: true, ..job.track[0] };
    job.track = vec![fix(0.0), fix(2.0), fix(30.0)];
    job.spread_shared_stamps = true;
    let statement = Statement(&job, &bill(&job).unwrap()).to_string();
    let gaps: Vec<_> = statement.lines().filter(|line| line.starts_with("Gap")).collect();
    assert_eq!(gaps, ["Gap of 0ns after fix 1 (Jump), not charged"]);
}

/// One field and a drill that's six metres wide, with a return list.
fn one_field_job(boundary: &[(f64, f64)], track: Vec<Fix>) -> Job {
    let field = Field::with_defaults("Mill Meadow".into(), "Ann".into(), sample::ring(boundary));
    with_return_list(&Job::with_defaults(vec![field], 6000, track, Money::from_units(4500)), 1000)
}

/// Says which of the statement's strips are marked "look first".
fn marks_in(job: &Job) -> Vec<bool> {
    let statement = Statement(job, &bill(job).unwrap()).to_string();
    let strips = statement.lines().filter(|line| line.starts_with("    strip "));
    strips.map(|line| line.ends_with(", look first")).collect()
}

/// Says which strips are marked when one pass along a field that's six metres wide only has fixes
/// at these eastings.
fn marks(boundary: &[(f64, f64)], eastings: impl Iterator<Item = u64>) -> Vec<bool> {
    let track = eastings.map(|east| Fix {
        time: SystemTime::UNIX_EPOCH + Duration::from_secs(east / 2),
        position: sample::at(east as f64, 3.0),
        is_lowered: true,
    });
    marks_in(&one_field_job(boundary, track.collect()))
}

#[test]
fn a_strip_is_marked_however_little_of_it_is_unknown() {
    let up_to = |east| [(0.0, 0.0), (east, 0.0), (east, 6.0), (0.0, 6.0)];
    let with_gap = |end| (0..=20).step_by(2).chain((40..=end).step_by(2));
    assert_eq!(marks(&up_to(100.0), with_gap(80)), [true, false]);

    // The track ends with the gap, so its twenty metres are joined to the rest of the field.
    assert_eq!(marks(&up_to(1000.0), with_gap(40)), [true]);
}

#[test]
fn a_strip_that_was_drilled_while_the_signal_was_lost_over_a_turn_is_marked() {
    let fix = |second: u32, east: u32, north| Fix {
        time: SystemTime::UNIX_EPOCH + Duration::from_secs(second.into()),
        position: sample::at(east.into(), north),
        is_lowered: true,
    };
    let out = (0..26).map(|index| fix(index, 2 * index, 3.0));
    let back = (0..26).map(|index| fix(85 + index, 50 - 2 * index, 9.0));
    let boundary = [(0.0, 0.0), (100.0, 0.0), (100.0, 12.0), (0.0, 12.0)];
    let mut job = one_field_job(&boundary, out.chain(back).collect());
    let strips = |job: &Job| -> Vec<_> {
        let list = bill(job).unwrap().fields.remove(0).return_list.unwrap();
        list.strips.iter().map(|strip| (strip.ground.cells, strip.ground.unknown)).collect()
    };

    assert_eq!(bill(&job).unwrap().members[0].charge.to_string(), "2.70");
    assert_eq!((strips(&job), marks_in(&job)), (vec![(60_000, 1800)], vec![true]));

    job.track.truncate(26);
    assert_eq!((strips(&job), marks_in(&job)), (vec![(90_000, 0)], vec![false]));
}

/// Whether a straight drive across a gap, made larger all round by so many millimetres, would cover
/// one of some ground's cells.
fn crosses(gap: &Gap, margin: f64, ground: &Patch) -> bool {
    let (from, to) = (gap.from.position, gap.to.position);
    let (east, north) = ((to.x - from.x) as f64, (to.y - from.y) as f64);
    let length = east.hypot(north);
    ground.spans.iter().any(|span| {
        (span.from..span.to).any(|column| {
            let x = (100 * column + 50 - from.x) as f64;
            let y = (100 * span.row + 50 - from.y) as f64;
            let (along, across) =
                ((x * east + y * north) / length, (y * east - x * north) / length);
            -margin < along && along < length + margin && across.abs() < 3000.0 + margin
        })
    })
}

#[test]
fn on_random_drives_just_the_strips_that_a_gap_crosses_are_marked() {
    let mut dice = Dice::new();
    let mut below = |limit| f64::from(dice.below(limit));
    let mut seen = [0, 0];
    for drive in 0..200 {
        let mut tractor = sample::Tractor::new(0.0, 0.0);
        tractor.set_lowered(true);
        for _ in 0..8 {
            tractor.has_signal = below(4) > 0.0;
            tractor.drive_to(below(50) - 5.0, below(40) - 5.0);
        }

        let job =
            one_field_job(&[(0.0, 0.0), (40.0, 0.0), (40.0, 30.0), (0.0, 30.0)], tractor.track);
        let billed = bill(&job).unwrap();
        let strips = &billed.fields[0].return_list.as_ref().unwrap().strips;
        let marks = marks_in(&job);
        assert_eq!(marks.len(), strips.len());
        for (strip, is_marked) in strips.iter().zip(marks) {
            // A cell within 2 mm of a drive's edge may go either way, since the tips are rounded.
            let margin = if is_marked { 2.0 } else { -2.0 };
            let is_crossed = billed.gaps.iter().any(|gap| crosses(gap, margin, &strip.ground));
            assert_eq!(is_marked, is_crossed, "drive {drive}, {} cells", strip.ground.cells);
            seen[usize::from(is_marked)] += 1;
        }
    }

    assert!(seen[0] > 100 && seen[1] > 100, "{seen:?}");
}

#[test]
fn the_statement_gives_each_fields_shared_area_and_each_pair() {
    // Cat's field is drawn 20 cm over the south of Ann's, and takes in one cell of Ben's.
    let corners = [(100.3, -9.0), (140.1, -9.0), (140.1, 0.1), (130.0, 0.2), (100.3, 0.2)];
    let far = [(0.0, 90.0), (10.0, 90.0), (10.0, 100.0), (0.0, 100.0)];
    let mut job = sample::morning();
    job.fields.push(Field::with_defaults("Roadside".into(), "Cat".into(), sample::ring(&corners)));
    job.fields.push(Field::with_defaults("Top Piece".into(), "Cat".into(), sample::ring(&far)));

    let statement = Statement(&job, &bill(&job).unwrap()).to_string();
    let lines = statement.lines().filter(|line| line.contains("share") || line.ends_with("m²"));
    assert_eq!(
        lines.collect::<Vec<_>>(),
        [
            "Mill Meadow (Ann), 4196.06 m²",
            "  shared 3.94 m² more with other fields, not charged",
            "Long Acre (Ben), 1619.99 m²",
            "  shared 0.01 m² more with other fields, not charged",
            "Roadside (Cat), 361.70 m²",
            "  shared 3.95 m² more with other fields, not charged",
            "Top Piece (Cat), 100.00 m²",
            "Mill Meadow (Ann) and Roadside (Cat) share 3.94 m² from 500100.300 E, 5800000.000 N",
            "Long Acre (Ben) and Roadside (Cat) share 0.01 m² from 500140.000 E, 5800000.000 N",
        ]
    );
}

const STATEMENT_WITH_EVERY_PART: &str = "\
Meadow (Ann), 588.00 m²
  worked 187.20 m² at 45.00 a hectare: 0.84
  overlaps 0.00 m², not charged again
  missed 400.80 m², of which 100.80 m² unknown
    strip 1: 400.80 m², 60.100 m from 0.000 E, 0.000 N to 59.900 E, 4.900 N, look first
    0.00 m² of scraps
  shared 12.00 m² more with other fields, not charged
  cost to finish 1.81, not charged
Acre (Ben), 600.00 m²
  worked 39.00 m² at 45.00 a hectare: 0.18
  overlaps 0.00 m², not charged again
  missed 561.00 m², of which 21.00 m² unknown
    strip 1: 561.00 m², 60.558 m from 0.000 E, 11.000 N to 59.900 E, 19.900 N, look first
    0.00 m² of scraps
  shared 12.00 m² more with other fields, not charged
  cost to finish 2.52, not charged
Meadow (Ann) and Acre (Ben) share 12.00 m² from 0.000 E, 9.800 N
Travel: 0 m on the road, 0 m raised in fields, 0 m lowered outside them
Gap of 61s after fix 19 (Silence), not charged
Ann owes 0.84
Ben owes 0.18
Cost to finish for Ann: 1.81 (a quote, not owed)
Cost to finish for Ben: 2.52 (a quote, not owed)
";

#[test]
fn the_statement_has_fields_then_pairs_travel_gaps_and_members() {
    let field = |name: &str, member: &str, south, north| {
        let corners = [(0, south), (60_000, south), (60_000, north), (0, north)];
        Field::with_defaults(
            name.into(),
            member.into(),
            corners.map(|(x, y)| Point { x, y }).into(),
        )
    };
    let fields = vec![field("Meadow", "Ann", 0, 10_000), field("Acre", "Ben", 9800, 20_000)];

    // There's a fix each metre and two to a stamp, but none from 20 to 39 east.
    let track = (0..20).chain(40..=60).map(|east: u32| Fix {
        time: SystemTime::UNIX_EPOCH
            + Duration::from_secs(u64::from(east / 2 + if east < 40 { 0 } else { 50 })),
        position: Point { x: 1000 * i64::from(east), y: 8000 },
        is_lowered: true,
    });
    let job = Job {
        return_list: Some(ReturnRules::with_defaults()),
        spread_shared_stamps: true,
        ..Job::with_defaults(fields, 6000, track.collect(), Money::from_units(4500))
    };
    assert_eq!(Statement(&job, &bill(&job).unwrap()).to_string(), STATEMENT_WITH_EVERY_PART);
}
