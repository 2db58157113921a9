//! Writes each command's answer to the standard output.
use crate::{
    args::{PickArgs, ScreenArgs},
    is_caught, Result,
};
use std::{
    cmp::Reverse,
    collections::HashSet,
    ffi::OsString,
    io::{self, Write},
};
use stet_restriction::{Choice, Digest, Fragment, Suggestion};

const UNCUT_WARNING: &str = "warning: a ring stays uncut, so it won't run as its length suggests";
const BLANK_WARNING: &str = "warning: the intended design may show no band on this gel";

pub fn digest(found: &Digest) -> Result<()> {
    for entry in &found.enzymes {
        if entry.cuts.is_empty() {
            say(&format!("{} doesn't cut", entry.enzyme))?;
        }
        for cut in &entry.cuts {
            say(&format!("{} cuts at {} (bottom strand {})", entry.enzyme, cut.top, cut.bottom))?;
        }
    }
    for fragment in &found.fragments {
        say(&format!("{} bp from {}", fragment.length, fragment.start))?;
    }
    Ok(())
}

pub fn choice(args: &PickArgs, choice: &Choice, idle_enzymes: &[&str]) -> Result<()> {
    say(&format!("{} + {}, with a gap of {} bp", choice.enzymes.0, choice.enzymes.1, choice.gap))?;
    for (path, design) in [(args.first, &choice.first), (args.second, &choice.second)] {
        let lengths = starred_lengths(&design.fragments, &design.distinguishable);
        say(&format!("{}: {lengths}", path.to_string_lossy()))?;
    }
    for name in idle_enzymes {
        say(&format!("note: {name} cuts neither design"))?;
    }
    if choice.leaves_ring_uncut {
        say(UNCUT_WARNING)?;
    }
    Ok(())
}

pub fn no_choice(args: &PickArgs) -> Result<()> {
    let mut line = format!("no pair tells them apart at {} bp", args.resolution);
    if let Some(shortest) = args.shortest {
        line += &format!(", with a shortest visible length of {shortest} bp");
    }
    say(&line)
}

pub fn suggestions(args: &ScreenArgs, found: &[Suggestion]) -> Result<()> {
    for (index, each) in found.iter().enumerate() {
        suggestion(index + 1, each, args.mistakes)?;
    }
    Ok(())
}

pub fn no_suggestions(args: &ScreenArgs) -> Result<()> {
    let mut line = String::from("no digest catches any mistake");
    if let Some(limit) = args.band_limit {
        line += &format!(" with a band limit of {limit}");
    }
    say(&line)
}

fn suggestion(place: usize, suggestion: &Suggestion, mistakes: &[OsString]) -> Result<()> {
    say(&format!(
        "{place}. {} catches {} of {}, with a margin of {}%",
        suggestion.enzymes.join(" + "),
        suggestion.verdicts.iter().filter(|verdict| is_caught(verdict)).count(),
        mistakes.len(),
        suggestion.margin
    ))?;
    for (path, verdict) in mistakes.iter().zip(&suggestion.verdicts) {
        let margin =
            if is_caught(verdict) { format!("{}%", verdict.margin) } else { "missed".into() };
        say(&format!(
            "{}, {margin}: {} against {}",
            path.to_string_lossy(),
            starred_lengths(&verdict.fragments, &verdict.distinguishable),
            starred_lengths(&suggestion.fragments, &verdict.intended_distinguishable)
        ))?;
    }
    if suggestion.leaves_ring_uncut {
        say(UNCUT_WARNING)?;
    }
    if suggestion.leaves_blank_lane {
        say(BLANK_WARNING)?;
    }
    Ok(())
}

/// Lists every length, visible or not, from the longest down. Those that tell the designs apart
/// have a star.
fn starred_lengths(fragments: &[Fragment], distinguishable: &[Fragment]) -> String {
    let mut fragments: Vec<&Fragment> = fragments.iter().collect();
    fragments.sort_by_key(|fragment| Reverse(fragment.length));
    let telling: HashSet<usize> = distinguishable.iter().map(|fragment| fragment.length).collect();
    let star = |length| if telling.contains(&length) { "*" } else { "" };
    let labels: Vec<String> = fragments
        .iter()
        .map(|fragment| format!("{}{}", fragment.length, star(fragment.length)))
        .collect();
    labels.join(" ")
}

/// Prints a line, and fails where `println!` would panic, as on a full disk.
fn say(line: &str) -> Result<()> {
    writeln!(io::stdout(), "{line}")
        .map_err(|error| format!("can't write the answer: {error}").into())
}
