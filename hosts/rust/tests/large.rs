//! Runs jobs of a real size, and more, through the built library.

mod common;

use common::{hundred_hectares, timed, with_return_list};
use drill_ring::{bill, sample};
use std::time::{Duration, Instant, SystemTime};
use stet_fieldbill::{stet, Field, Job, Money, Point};

#[test]
fn a_hundred_million_cells_and_over_a_million_fixes() {
    for degrees in [0.0, 37.0, 90.0] {
        let job = hundred_hectares(degrees);
        let start = Instant::now();
        let billed = bill(&job).unwrap();
        println!("at {degrees}°: {:?}, {:?}", start.elapsed(), billed.fields[0].cells);

        assert!(billed.gaps.is_empty());
        for field in &billed.fields {
            // Noise of a centimetre or so on either side of a pass is under 1% of its width.
            let cells = &field.cells;
            assert!((cells.total - 6_250_000).abs() < 100, "{cells:?}");
            assert!(cells.missed < 62_500 && cells.repeated < 62_500, "{cells:?}");
            assert_eq!(cells.worked + cells.missed, cells.total);
            assert_eq!(
                field.missed_patches.iter().map(|patch| patch.cells).sum::<i64>(),
                cells.missed
            );
        }
    }
}

#[test]
fn a_return_list_picks_one_skipped_pass_out_of_all_the_slivers() {
    let mut job = hundred_hectares(37.0);
    let fixes_per_pass = job.track.len() / 334;
    for fix in &mut job.track[40 * fixes_per_pass..41 * fixes_per_pass] {
        fix.is_lowered = false;
    }

    let (plain, time) = timed(&job);
    println!("with no list: {time:?}");
    assert!(plain.fields.iter().all(|field| field.missed_patches.len() > 5000));

    // The pass is 3 m wide, and crosses the first four fields for 250 m each.
    for (least_width, fields_with_a_strip) in [(1000, 4), (24_000, 0)] {
        let (billed, time) = timed(&with_return_list(&job, least_width));
        println!("with a least width of {least_width} mm: {time:?}");
        for (index, field) in billed.fields.iter().enumerate() {
            assert!(field.missed_patches == plain.fields[index].missed_patches);
            let strips = &field.return_list.as_ref().unwrap().strips;
            assert_eq!(strips.len(), usize::from(index < fields_with_a_strip));
            for strip in strips {
                assert!((strip.ground.cells - 75_000).abs() < 750, "{}", strip.ground.cells);
                assert!((strip.length - 250_000).abs() < 500, "{}", strip.length);
            }
        }
    }
}

#[test]
fn a_million_fixes_stamped_in_whole_seconds_are_billed_as_by_their_true_times() {
    let mut job = hundred_hectares(37.0);
    let (exact, time) = timed(&job);
    println!("with true times: {time:?}");

    for fix in &mut job.track {
        let seconds = fix.time.duration_since(SystemTime::UNIX_EPOCH).unwrap().as_secs();
        fix.time = SystemTime::UNIX_EPOCH + Duration::from_secs(seconds);
    }
    let (spread, time) = timed(&Job { spread_shared_stamps: true, ..job });
    println!("with shared stamps spread: {time:?}");
    assert!(spread == exact);
}

/// It has ten billion cells, which would be too many if a list's cost grew with the area.
#[test]
fn a_vast_unvisited_field_is_one_strip_at_any_width() {
    let boundary = sample::ring(&[(0.0, 0.0), (1e4, 0.0), (1e4, 1e4), (0.0, 1e4)]);
    let field = Field::with_defaults("The Moor".into(), "Ann".into(), boundary);
    let job = Job::with_defaults(vec![field], 3000, vec![], Money::from_units(4500));
    for least_width in [1, 1000, 24_000, 1_000_000] {
        let list = bill(&with_return_list(&job, least_width))
            .unwrap()
            .fields
            .remove(0)
            .return_list
            .unwrap();
        let strips: Vec<_> = list.strips.iter().map(|one| (one.ground.cells, one.length)).collect();
        assert_eq!((strips, list.scraps), (vec![(10_000_000_000, 14_141_994)], 0));
        assert_eq!(list.cost_to_finish.to_string(), "450000.00");
    }
}

#[test]
fn four_hundred_fields_that_are_each_drawn_over_their_neighbours() {
    // Each is a hectare, and then ten centimetres more to the east and to the north.
    let fields = (0..400).map(|index| {
        let (x, y) = (f64::from(index % 20) * 100.0, f64::from(index / 20) * 100.0);
        let corners = [(x, y), (x + 100.1, y), (x + 100.1, y + 100.1), (x, y + 100.1)];
        Field::with_defaults(format!("Field {index}"), "Ann".into(), sample::ring(&corners))
    });
    let job = Job::with_defaults(fields.collect(), 3000, vec![], Money::from_units(4500));
    let billed = bill(&job).unwrap();

    // 760 pairs share a side, and 722 just the one cell where four fields meet.
    let pairs_of = |cells| billed.shared_ground.iter().filter(|pair| pair.cells == cells).count();
    assert_eq!((billed.shared_ground.len(), pairs_of(1001), pairs_of(1)), (760 + 722, 760, 722));
    assert!(billed
        .fields
        .iter()
        .all(|field| field.cells.total + field.shared_cells == 1001 * 1001));
    assert_eq!(billed.fields[21].shared_cells, 4000);
}

#[test]
fn a_fix_at_the_maps_origin_is_two_gaps() {
    let mut job = sample::morning();
    let index = job.track.iter().position(|fix| fix.position == sample::at(60.0, 3.0)).unwrap();
    job.track[index].position = Point { x: 0, y: 0 };

    // The legs to and from it were three metres each, with a drill that's six metres wide.
    let billed = bill(&job).unwrap();
    assert_eq!(billed.gaps.len(), 3);
    assert_eq!(billed.fields[0].cells.worked, 408_000 - 3600);
}

#[test]
fn a_corner_at_the_maps_origin_meets_the_memory_limit() {
    let mut job = sample::morning();
    job.fields[0].boundary[0] = Point { x: 0, y: 0 };
    let Err(stet::Error::Call(error)) = bill(&job) else { panic!("it wasn't stopped") };
    assert_eq!(error.kind, stet::ErrorKind::TooLarge);
}
