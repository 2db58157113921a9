//! Reads the command line. It opens no file, and leaves it to the library to refuse a number that's
//! out of range.
use crate::Result;
use std::ffi::{OsStr, OsString};
use stet_restriction::Gel;

const USAGE: &str = "usage: ringcheck cut CATALOG FASTA ENZYME...
       ringcheck screen [--bands LIMIT] CATALOG RESOLUTION PERCENTAGE SHORTEST LONGEST COUNT
                        INTENDED MISTAKE...
       ringcheck pick CATALOG FASTA FASTA RESOLUTION [SHORTEST_VISIBLE]";

pub enum Command<'a> {
    Cut(CutArgs<'a>),
    Pick(PickArgs<'a>),
    Screen(ScreenArgs<'a>),
}

pub struct CutArgs<'a> {
    pub catalog: &'a OsStr,
    pub design: &'a OsStr,
    pub enzymes: Vec<String>,
}

pub struct PickArgs<'a> {
    pub catalog: &'a OsStr,
    pub first: &'a OsStr,
    pub second: &'a OsStr,
    pub resolution: i64,
    /// The shortest visible length, if it was given.
    pub shortest: Option<i64>,
}

pub struct ScreenArgs<'a> {
    pub band_limit: Option<i64>,
    pub catalog: &'a OsStr,
    pub gel: Gel,
    pub count: i64,
    pub intended: &'a OsStr,
    pub mistakes: &'a [OsString],
}

pub fn parse(args: &[OsString]) -> Result<Command<'_>> {
    let (name, rest) = args.split_first().ok_or(USAGE)?;
    match name.to_str() {
        Some("cut") => parse_cut(rest).map(Command::Cut),
        Some("pick") => parse_pick(rest).map(Command::Pick),
        Some("screen") => parse_screen(rest).map(Command::Screen),
        _ => Err(USAGE.into()),
    }
}

fn parse_cut(args: &[OsString]) -> Result<CutArgs<'_>> {
    let [catalog, design, names @ ..] = args else {
        return Err(USAGE.into());
    };
    let enzymes = names.iter().map(|name| enzyme_name(name)).collect::<Result<_>>()?;
    Ok(CutArgs { catalog, design, enzymes })
}

fn parse_pick(args: &[OsString]) -> Result<PickArgs<'_>> {
    let [catalog, first, second, resolution, shortest @ ..] = args else {
        return Err(USAGE.into());
    };
    if shortest.len() > 1 {
        return Err(USAGE.into());
    }
    Ok(PickArgs {
        catalog,
        first,
        second,
        resolution: bases(resolution, "resolution")?,
        shortest: shortest.first().map(|arg| bases(arg, "shortest visible length")).transpose()?,
    })
}

fn parse_screen(args: &[OsString]) -> Result<ScreenArgs<'_>> {
    let (band_limit, rest) = match args {
        [option] if option == "--bands" => return Err("the band limit is missing".into()),
        [option, limit, rest @ ..] if option == "--bands" => {
            (Some(number(limit, "band limit")?), rest)
        }
        _ => (None, args),
    };
    let [catalog, resolution, percentage, shortest, longest, count, intended, mistakes @ ..] = rest
    else {
        return Err(USAGE.into());
    };
    let gel = Gel {
        resolution: bases(resolution, "resolution")?,
        percentage: number(percentage, "percentage")?,
        shortest: bases(shortest, "shortest visible length")?,
        longest: bases(longest, "longest visible length")?,
    };
    let count = number(count, "count of suggestions")?;
    Ok(ScreenArgs { band_limit, catalog, gel, count, intended, mistakes })
}

fn enzyme_name(arg: &OsStr) -> Result<String> {
    Ok(arg.to_str().ok_or("an enzyme's name has to be UTF-8")?.into())
}

fn number(arg: &OsStr, name: &str) -> Result<i64> {
    let parsed = arg.to_str().and_then(|text| text.parse().ok());
    parsed.ok_or_else(|| format!("the {name} has to be a whole number").into())
}

fn bases(arg: &OsStr, name: &str) -> Result<i64> {
    number(arg, name).map_err(|error| format!("{error} of bases").into())
}
