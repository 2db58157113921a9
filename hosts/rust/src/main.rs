//! A small caller of the library, which stands in for the lab's design tool.
mod files;

use files::{load, parse_catalog, parse_fasta, Result};
use std::{env, process::ExitCode};
use stet_restriction::digest;

const USAGE: &str = "usage: ringcheck cut CATALOG FASTA ENZYME...";

fn main() -> ExitCode {
    let args: Vec<String> = env::args().skip(1).collect();
    let outcome = match &args[..] {
        [command, catalog, fasta, names @ ..] if command == "cut" => cut(catalog, fasta, names),
        _ => Err(USAGE.into()),
    };
    outcome.unwrap_or_else(|error| {
        eprintln!("{error}");
        ExitCode::from(2)
    })
}

fn cut(catalog: &str, fasta: &str, names: &[String]) -> Result<ExitCode> {
    let found = digest(&load(catalog, parse_catalog)?, &load(fasta, parse_fasta)?, names)?;
    for entry in &found.enzymes {
        if entry.cuts.is_empty() {
            println!("{} doesn't cut", entry.enzyme);
        }
        for cut in &entry.cuts {
            println!("{} cuts at {} (bottom strand {})", entry.enzyme, cut.top, cut.bottom);
        }
    }
    for fragment in &found.fragments {
        println!("{} bp from {}", fragment.length, fragment.start);
    }
    Ok(ExitCode::SUCCESS)
}
