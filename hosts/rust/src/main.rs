//! A small caller of the library, which stands in for the lab's design tool.
mod args;
mod files;

use args::{Command, CutArgs, PickArgs, ScreenArgs};
use files::{load, parse_catalog, parse_fasta};
use std::{
    cmp::Reverse,
    collections::HashSet,
    env,
    error::Error,
    ffi::OsString,
    io::{self, Write},
    process::ExitCode,
};
use stet_restriction::{best_pair, digest, Catalog, Dna, Fragment, Suggestion};

type Result<T> = std::result::Result<T, Box<dyn Error>>;

const UNCUT_WARNING: &str = "warning: a ring stays uncut, so it won't run as its length suggests";
const BLANK_WARNING: &str = "warning: the intended design may show no band on this gel";

fn main() -> ExitCode {
    let args: Vec<OsString> = env::args_os().skip(1).collect();
    let outcome = args::parse(&args).and_then(|command| match command {
        Command::Cut(args) => cut(&args),
        Command::Pick(args) => pick(&args),
        Command::Screen(args) => screen(&args),
    });
    outcome.unwrap_or_else(|error| {
        // If this can't be written either, the exit code still says that something went wrong.
        let _ = writeln!(io::stderr(), "{error}");
        ExitCode::from(2)
    })
}

/// Prints a line, and fails where `println!` would panic, as on a full disk.
fn say(line: &str) -> Result<()> {
    writeln!(io::stdout(), "{line}")
        .map_err(|error| format!("can't write the answer: {error}").into())
}

fn cut(args: &CutArgs) -> Result<ExitCode> {
    let catalog = load(args.catalog, parse_catalog)?;
    let design = load(args.design, parse_fasta)?;
    let found = digest(&catalog, &design, &args.enzymes)?;
    for entry in &found.enzymes {
        if entry.cuts.is_empty() {
            say(&format!("{} doesn't cut", entry.enzyme))?;
        }
        for cut in &entry.cuts {
            say(&format!("{} cuts at {} (bottom strand {})", entry.enzyme, cut.top, cut.bottom))?;
        }
    }
    for fragment in &found.fragments {
        say(&format!("{} bp from {}", fragment.length, fragment.start))?;
    }
    Ok(ExitCode::SUCCESS)
}

/// Exits with 1 if no pair tells the designs apart.
fn pick(args: &PickArgs) -> Result<ExitCode> {
    let &PickArgs { catalog, first, second, resolution, shortest: given_shortest } = args;
    let shortest = given_shortest.unwrap_or(resolution);
    let catalog = load(catalog, parse_catalog)?;
    let designs = (load(first, parse_fasta)?, load(second, parse_fasta)?);
    let Some(choice) = best_pair(&catalog, &designs.0, &designs.1, resolution, shortest)? else {
        let mut line = format!("no pair tells them apart at {resolution} bp");
        if given_shortest.is_some() {
            line += &format!(", with a shortest visible length of {shortest} bp");
        }
        say(&line)?;
        return Ok(ExitCode::from(1));
    };
    say(&format!("{} + {}, with a gap of {} bp", choice.enzymes.0, choice.enzymes.1, choice.gap))?;
    for (path, design) in [(first, &choice.first), (second, &choice.second)] {
        let lengths = bands(&design.fragments, &design.distinguishable);
        say(&format!("{}: {lengths}", path.to_string_lossy()))?;
    }
    for name in [&choice.enzymes.0, &choice.enzymes.1] {
        if !cuts(&catalog, &designs.0, name)? && !cuts(&catalog, &designs.1, name)? {
            say(&format!("note: {name} cuts neither design"))?;
        }
    }
    if choice.leaves_ring_uncut {
        say(UNCUT_WARNING)?;
    }
    Ok(ExitCode::SUCCESS)
}

/// Looks at the cuts, since a ring that's cut once has the same length as one that isn't.
fn cuts(catalog: &Catalog, design: &Dna, name: &str) -> Result<bool> {
    Ok(!digest(catalog, design, &[name.into()])?.enzymes[0].cuts.is_empty())
}

/// Exits with 1 unless the first suggestion catches every mistake.
fn screen(args: &ScreenArgs) -> Result<ExitCode> {
    let &ScreenArgs { band_limit, catalog, ref gel, count, intended, mistakes: paths } = args;
    let catalog = load(catalog, parse_catalog)?;
    let intended = load(intended, parse_fasta)?;
    let mistakes = paths.iter().map(|path| load(path, parse_fasta)).collect::<Result<Vec<_>>>()?;
    let mistakes: Vec<&Dna> = mistakes.iter().collect();
    let suggestions =
        stet_restriction::screen(&catalog, &intended, &mistakes, gel, count, band_limit)?;
    let Some(best) = suggestions.first() else {
        match band_limit {
            Some(limit) => {
                say(&format!("no digest catches any mistake with a band limit of {limit}"))?
            }
            None => say("no digest catches any mistake")?,
        }
        return Ok(ExitCode::from(1));
    };
    for (index, suggestion) in suggestions.iter().enumerate() {
        say_suggestion(index + 1, suggestion, paths)?;
    }
    Ok(if caught(best) == paths.len() { ExitCode::SUCCESS } else { ExitCode::from(1) })
}

fn caught(suggestion: &Suggestion) -> usize {
    suggestion.verdicts.iter().filter(|verdict| verdict.margin > 0).count()
}

fn say_suggestion(place: usize, suggestion: &Suggestion, paths: &[OsString]) -> Result<()> {
    say(&format!(
        "{place}. {} catches {} of {}, with a margin of {}%",
        suggestion.enzymes.join(" + "),
        caught(suggestion),
        paths.len(),
        suggestion.margin
    ))?;
    for (path, verdict) in paths.iter().zip(&suggestion.verdicts) {
        let margin = match verdict.margin {
            0 => "missed".into(),
            percent => format!("{percent}%"),
        };
        say(&format!(
            "{}, {margin}: {} against {}",
            path.to_string_lossy(),
            bands(&verdict.fragments, &verdict.distinguishable),
            bands(&suggestion.fragments, &verdict.intended_distinguishable)
        ))?;
    }
    if suggestion.leaves_ring_uncut {
        say(UNCUT_WARNING)?;
    }
    if suggestion.leaves_blank_lane {
        say(BLANK_WARNING)?;
    }
    Ok(())
}

/// Lists the lengths from the longest down, with a star on those that tell the designs apart.
fn bands(fragments: &[Fragment], distinguishable: &[Fragment]) -> String {
    let mut fragments: Vec<&Fragment> = fragments.iter().collect();
    fragments.sort_by_key(|fragment| Reverse(fragment.length));
    let telling: HashSet<usize> = distinguishable.iter().map(|fragment| fragment.length).collect();
    let star = |length| if telling.contains(&length) { "*" } else { "" };
    let labels: Vec<String> = fragments
        .iter()
        .map(|fragment| format!("{}{}", fragment.length, star(fragment.length)))
        .collect();
    labels.join(" ")
}
