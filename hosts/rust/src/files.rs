//! Reads the caller's files. The library itself takes only values.
use crate::Result;
use std::{ffi::OsStr, fs};
use stet_restriction::{Catalog, Definition, Dna, Topology};

pub fn load_catalog(path: &OsStr) -> Result<Catalog> {
    load(path, parse_catalog)
}

pub fn load_design(path: &OsStr) -> Result<Dna> {
    load(path, parse_fasta)
}

/// Reads a file with `parse`, and names the file in any error.
fn load<T>(path: &OsStr, parse: fn(&str) -> Result<T>) -> Result<T> {
    let read = || parse(&plain(&fs::read_to_string(path)?));
    read().map_err(|error| format!("{}: {error}", path.to_string_lossy()).into())
}

/// Ends every line with LF, and drops byte order marks. Joining files can leave one on any line.
fn plain(text: &str) -> String {
    text.replace('\u{feff}', "").replace("\r\n", "\n").replace('\r', "\n")
}

/// Each line has a name, a pattern and two offsets, unless it's blank or begins with #. A file with
/// no enzymes is refused, since it would make any two designs look alike.
fn parse_catalog(text: &str) -> Result<Catalog> {
    let mut definitions = Vec::new();
    for (index, line) in text.lines().map(str::trim).enumerate() {
        if line.is_empty() || line.starts_with('#') {
            continue;
        }
        let problem = || format!("line {} isn't a name, a pattern and two offsets", index + 1);
        definitions.push(parse_definition(line).ok_or_else(problem)?);
    }
    if definitions.is_empty() {
        return Err("the catalog has no enzymes".into());
    }
    Ok(Catalog::new(&definitions)?)
}

fn parse_definition(line: &str) -> Option<Definition> {
    let [name, pattern, top, bottom] = line.split_whitespace().collect::<Vec<_>>()[..] else {
        return None;
    };
    Some(Definition {
        name: name.into(),
        pattern: pattern.into(),
        top_offset: top.parse().ok()?,
        bottom_offset: bottom.parse().ok()?,
    })
}

/// Reads one FASTA record, whose header ends with the word `circular` or `linear`.
fn parse_fasta(text: &str) -> Result<Dna> {
    let (header, body) = text.split_once('\n').unwrap_or((text, ""));
    let header = header.strip_prefix('>').ok_or("the first line has to begin with >")?;
    Ok(Dna::new(&body.split_whitespace().collect::<String>(), parse_topology(header)?)?)
}

/// A header is free text, so only its last two words are read.
fn parse_topology(header: &str) -> Result<Topology> {
    let rule = "the first line has to end with circular or linear";
    let mut words = header.split_whitespace().rev();
    let topology = match words.next() {
        Some("circular") => Topology::Circular,
        Some("linear") => Topology::Linear,
        _ => return Err(rule.into()),
    };
    if matches!(words.next().map(str::to_ascii_lowercase).as_deref(), Some("not" | "non")) {
        return Err(format!("{rule}, and the word before that can't be not or non").into());
    }
    Ok(topology)
}
