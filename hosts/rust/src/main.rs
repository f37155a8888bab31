//! Bills a sample job, and prints its statement.

use drill_ring::{sample, statement::Statement};

fn main() -> Result<(), Box<dyn std::error::Error>> {
    let job = sample::morning();
    let bill = drill_ring::bill(&job)?;
    print!("{}", Statement(&job, &bill));
    Ok(())
}
