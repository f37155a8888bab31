//! Runs the built caller.

use std::{fs, path::Path, process::Command};

const STATEMENT: &str = "\
Mill Meadow (Ann), 4200.00 m²
  worked 4080.00 m² at 45.00 a hectare: 18.36
  overlaps 120.00 m², not charged again
  missed 120.00 m², of which 0.00 m² unknown
    120.00 m² from 500000 E, 5800012 N
Long Acre (Ben), 1620.00 m²
  worked 1260.00 m² at 45.00 a hectare: 5.67
  overlaps 0.00 m², not charged again
  missed 360.00 m², of which 180.00 m² unknown
    180.00 m² from 500164 E, 5800000 N
    180.00 m² from 500140 E, 5800015 N
Travel: 154 m on the road, 122 m raised in fields, 0 m lowered outside them
Gap of 13s after fix 344 (Silence), not charged
Ann owes 18.36
Ben owes 5.67
";

#[test]
fn it_prints_the_statement_and_draws_each_patch_and_gap() {
    let file = Path::new(env!("CARGO_TARGET_TMPDIR")).join("map.svg");
    let output = Command::new(env!("CARGO_BIN_EXE_drill_ring")).arg(&file).output().unwrap();
    assert!(output.status.success());
    assert_eq!(String::from_utf8(output.stdout).unwrap(), STATEMENT);

    let map = fs::read_to_string(file).unwrap();
    assert_eq!((map.matches("tomato").count(), map.matches("royalblue").count()), (3, 1));
}
