//! Checks what arrives in Rust. The figures were worked out by hand from the sample's passes.

use drill_ring::{bill, sample};
use stet_fieldbill::{stet, BadFields, BillFailure, Cells, GapReason, Job, Money};

#[test]
fn a_stray_pass_is_an_overlap_and_a_missed_patch() {
    let meadow = &bill(&sample::morning()).unwrap().fields[0];
    let cells =
        Cells { total: 420_000, worked: 408_000, repeated: 12_000, missed: 12_000, unknown: 0 };
    assert_eq!(meadow.cells, cells);
    assert_eq!(meadow.worked_area, "0.408".parse().unwrap());
    assert_eq!(meadow.charge.to_string(), "18.36");

    let [patch] = &meadow.missed_patches[..] else { panic!("{:?}", meadow.missed_patches) };
    assert_eq!(patch.south_west, sample::at(0.0, 12.0));
    assert_eq!(patch.north_east, sample::at(120.0, 13.0));
}

#[test]
fn a_lost_signal_is_unknown_and_free() {
    let billed = bill(&sample::morning()).unwrap();
    let cells =
        Cells { total: 162_000, worked: 126_000, repeated: 0, missed: 36_000, unknown: 18_000 };
    assert_eq!(billed.fields[1].cells, cells);
    assert_eq!(billed.fields[1].charge.to_string(), "5.67");

    let [gap] = &billed.gaps[..] else { panic!("{:?}", billed.gaps) };
    assert_eq!(gap.reason, GapReason::Silence);
    assert_eq!(gap.from.position, sample::at(143.0, 15.0));
    assert_eq!(gap.to.position, sample::at(143.0, 45.0));
}

#[test]
fn a_refusal_arrives_as_its_own_type() {
    let mut job = sample::morning();
    job.fields.push(job.fields[1].clone());
    let failure = bill(&job).unwrap_err().failed().unwrap();
    assert!(matches!(
        failure,
        BillFailure::BadFields(BadFields::Overlap { field: 1, other: 2, .. })
    ));
    assert_eq!(failure.to_string(), "fields[1] and fields[2] overlap near (500140000, 5800000000)");
}

#[test]
fn a_number_outside_its_range_is_rejected() {
    let mistakes: [fn(&mut Job); 8] = [
        |job| job.width = 0,
        |job| job.cell_size = -100,
        |job| job.price_per_hectare = Money::from_units(-1),
        |job| job.track[7].position.x = i64::MAX,
        |job| job.fields[0].holes[0][1].y = i64::MIN,
        |job| job.return_list.as_mut().unwrap().least_width = 0,
        |job| job.return_list.as_mut().unwrap().least_width = 1_000_001,
        |job| job.return_list.as_mut().unwrap().least_area = -1,
    ];
    for make in mistakes {
        let mut job = sample::morning();
        make(&mut job);
        let Err(stet::Error::Call(error)) = bill(&job) else { panic!("it wasn't rejected") };
        assert_eq!(error.kind, stet::ErrorKind::InvalidArgument);
    }
}
