//! A small caller of the library, as a network of farmers who share a drill might write it.

pub mod map;
pub mod sample;
pub mod statement;

use stet_fieldbill::{stet, Bill, BillFailure, Job};

/// Bills a job within 2 GiB, so that a boundary with a mistyped corner, thousands of kilometres
/// north or south, gives an error and doesn't fill the machine's memory.
pub fn bill(job: &Job) -> Result<Bill, stet::Error<BillFailure>> {
    stet::Limits::new().memory(2 << 30).run(|| stet_fieldbill::bill(job))
}

/// Has `cargo test` run README.md's example. Leave this out of your own copy.
#[cfg(doctest)]
#[doc = include_str!("../../../README.md")]
struct Readme;
