//! A small caller of the library, which stands in for the lab's design tool.
mod args;
mod files;
mod print;

use args::{Command, CutArgs, PickArgs, ScreenArgs};
use files::{load_catalog, load_design};
use std::{
    env,
    error::Error,
    ffi::OsString,
    io::{self, Write},
    process::ExitCode,
};
use stet_restriction::{best_pair, digest, screen, Catalog, Choice, Dna, Verdict};

type Result<T> = std::result::Result<T, Box<dyn Error>>;

const ANSWERED: u8 = 0;
/// No pair tells the designs apart, or no suggestion catches every mistake.
const FELL_SHORT: u8 = 1;
/// The input is bad, or the answer can't be written.
const FAILED: u8 = 2;

fn main() -> ExitCode {
    let args: Vec<OsString> = env::args_os().skip(1).collect();
    ExitCode::from(run(&args).unwrap_or_else(|error| {
        // If this can't be written either, the exit code still says that something went wrong.
        let _ = writeln!(io::stderr(), "{error}");
        FAILED
    }))
}

/// Returns the exit code.
fn run(args: &[OsString]) -> Result<u8> {
    match args::parse(args)? {
        Command::Cut(args) => run_cut(&args),
        Command::Pick(args) => run_pick(&args),
        Command::Screen(args) => run_screen(&args),
    }
}

fn run_cut(args: &CutArgs) -> Result<u8> {
    let catalog = load_catalog(args.catalog)?;
    let design = load_design(args.design)?;
    print::digest(&digest(&catalog, &design, &args.enzymes)?)?;
    Ok(ANSWERED)
}

fn run_pick(args: &PickArgs) -> Result<u8> {
    let catalog = load_catalog(args.catalog)?;
    let (first, second) = (load_design(args.first)?, load_design(args.second)?);
    let shortest = args.shortest.unwrap_or(args.resolution);
    let Some(choice) = best_pair(&catalog, &first, &second, args.resolution, shortest)? else {
        print::no_choice(args)?;
        return Ok(FELL_SHORT);
    };
    print::choice(args, &choice, &idle_enzymes(&catalog, &choice, &first, &second)?)?;
    Ok(ANSWERED)
}

fn run_screen(args: &ScreenArgs) -> Result<u8> {
    let catalog = load_catalog(args.catalog)?;
    let intended = load_design(args.intended)?;
    let mistakes: Vec<Dna> =
        args.mistakes.iter().map(|path| load_design(path)).collect::<Result<_>>()?;
    let mistakes: Vec<&Dna> = mistakes.iter().collect();
    let found = screen(&catalog, &intended, &mistakes, &args.gel, args.count, args.band_limit)?;
    let Some(best) = found.first() else {
        print::no_suggestions(args)?;
        return Ok(FELL_SHORT);
    };
    print::suggestions(args, &found)?;
    Ok(if best.verdicts.iter().all(is_caught) { ANSWERED } else { FELL_SHORT })
}

/// Returns the picked enzymes that cut neither design.
fn idle_enzymes<'a>(
    catalog: &Catalog,
    choice: &'a Choice,
    first: &Dna,
    second: &Dna,
) -> Result<Vec<&'a str>> {
    let mut idle = Vec::new();
    for name in [&choice.enzymes.0, &choice.enzymes.1] {
        if !is_cut_by(catalog, first, name)? && !is_cut_by(catalog, second, name)? {
            idle.push(name.as_str());
        }
    }
    Ok(idle)
}

/// Looks at the cuts, since a ring that's cut once has the same length as one that isn't.
fn is_cut_by(catalog: &Catalog, design: &Dna, enzyme: &str) -> Result<bool> {
    Ok(!digest(catalog, design, &[enzyme.into()])?.enzymes[0].cuts.is_empty())
}

fn is_caught(verdict: &Verdict) -> bool {
    verdict.margin > 0
}
