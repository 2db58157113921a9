//! A small caller of the library, which stands in for the lab's design tool.
mod files;

use files::{load, parse_catalog, parse_fasta, Result};
use std::{
    cmp::Reverse,
    collections::HashSet,
    env,
    ffi::{OsStr, OsString},
    io::{self, Write},
    process::ExitCode,
};
use stet_restriction::{best_pair, digest, Fragment, Prediction};

const USAGE: &str = "usage: ringcheck cut CATALOG FASTA ENZYME...
       ringcheck pick CATALOG FASTA FASTA RESOLUTION [SHORTEST_VISIBLE]";

fn main() -> ExitCode {
    let args: Vec<OsString> = env::args_os().skip(1).collect();
    let outcome = match &args[..] {
        [command, catalog, fasta, names @ ..] if command == "cut" => cut(catalog, fasta, names),
        [command, catalog, first, second, resolution] if command == "pick" => {
            pick(catalog, first, second, resolution, resolution)
        }
        [command, catalog, first, second, resolution, shortest] if command == "pick" => {
            pick(catalog, first, second, resolution, shortest)
        }
        _ => Err(USAGE.into()),
    };
    outcome.unwrap_or_else(|error| {
        // If this can't be written either, the exit code still says that something went wrong.
        let _ = writeln!(io::stderr(), "{error}");
        ExitCode::from(2)
    })
}

/// Prints a line, and fails where `println!` would panic, as on a full disk.
fn say(line: &str) -> Result<()> {
    writeln!(io::stdout(), "{line}")
        .map_err(|error| format!("can't write the answer: {error}").into())
}

fn cut(catalog: &OsStr, fasta: &OsStr, names: &[OsString]) -> Result<ExitCode> {
    let names: Option<Vec<String>> =
        names.iter().map(|name| name.to_str().map(String::from)).collect();
    let names = names.ok_or("an enzyme's name has to be UTF-8")?;
    let found = digest(&load(catalog, parse_catalog)?, &load(fasta, parse_fasta)?, &names)?;
    for entry in &found.enzymes {
        if entry.cuts.is_empty() {
            say(&format!("{} doesn't cut", entry.enzyme))?;
        }
        for cut in &entry.cuts {
            say(&format!("{} cuts at {} (bottom strand {})", entry.enzyme, cut.top, cut.bottom))?;
        }
    }
    for fragment in &found.fragments {
        say(&format!("{} bp from {}", fragment.length, fragment.start))?;
    }
    Ok(ExitCode::SUCCESS)
}

/// Reads an argument that's a number of bases. It's the library that refuses one below 1.
fn bases(argument: &OsStr, name: &str) -> Result<i64> {
    let number = argument.to_str().and_then(|text| text.parse().ok());
    number.ok_or_else(|| format!("the {name} has to be a whole number of bases").into())
}

/// Exits with 1 if no pair tells the designs apart.
fn pick(
    catalog: &OsStr,
    first: &OsStr,
    second: &OsStr,
    resolution: &OsStr,
    shortest: &OsStr,
) -> Result<ExitCode> {
    let resolution = bases(resolution, "resolution")?;
    let shortest = bases(shortest, "shortest visible length")?;
    let catalog = load(catalog, parse_catalog)?;
    let designs = (load(first, parse_fasta)?, load(second, parse_fasta)?);
    let Some(choice) = best_pair(&catalog, &designs.0, &designs.1, resolution, shortest)? else {
        say(&format!("no pair tells them apart at {resolution} bp"))?;
        return Ok(ExitCode::from(1));
    };
    say(&format!("{} + {}, with a gap of {} bp", choice.enzymes.0, choice.enzymes.1, choice.gap))?;
    say(&format!("{}: {}", first.to_string_lossy(), bands(&choice.first)))?;
    say(&format!("{}: {}", second.to_string_lossy(), bands(&choice.second)))?;
    if choice.leaves_ring_uncut {
        say("warning: a ring stays uncut, so it won't run as its length suggests")?;
    }
    Ok(ExitCode::SUCCESS)
}

/// Lists the lengths from the longest down, with a star on those that tell the designs apart.
fn bands(prediction: &Prediction) -> String {
    let mut fragments: Vec<&Fragment> = prediction.fragments.iter().collect();
    fragments.sort_by_key(|fragment| Reverse(fragment.length));
    let telling: HashSet<usize> =
        prediction.distinguishable.iter().map(|fragment| fragment.length).collect();
    let star = |length| if telling.contains(&length) { "*" } else { "" };
    let labels: Vec<String> = fragments
        .iter()
        .map(|fragment| format!("{}{}", fragment.length, star(fragment.length)))
        .collect();
    labels.join(" ")
}
