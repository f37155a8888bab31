//! Bills a sample job and prints its statement. Given a file's name, it draws the map there.

use drill_ring::{map::Map, sample, statement::Statement};

fn main() -> Result<(), Box<dyn std::error::Error>> {
    let job = sample::morning();
    let bill = drill_ring::bill(&job)?;
    print!("{}", Statement(&job, &bill));
    if let Some(file) = std::env::args_os().nth(1) {
        std::fs::write(file, Map::new(&job, &bill)?.to_string())?;
    }

    Ok(())
}
