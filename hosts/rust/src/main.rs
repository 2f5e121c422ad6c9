//! Checks new names against a registry that's listed in a file, such as registry.txt.

use std::error::Error;
use std::io::{self, Write};
use std::process::ExitCode;
use std::time::{Duration, SystemTime, UNIX_EPOCH};
use std::{env, fs};

use stet_lookalike::{
    stet, Change, Disguise, DisguisedCharacter, Index, Padding, Policy, Reason, Recommendation,
    Report, Resemblance, Slip,
};

type Result<T> = std::result::Result<T, Box<dyn Error>>;

const MICROS_PER_DAY: i64 = 24 * 60 * 60 * 1_000_000;

const FILLERS: [&str; 7] = ["js", "node", "py", "python", "rs", "rust", "api"];

fn policy() -> Policy {
    Policy {
        max_distance: 2,
        popular_from: 10_000,
        protection_period: stet::Micros(180 * MICROS_PER_DAY),
        fillers: FILLERS.map(String::from).into(),
    }
}

fn main() -> ExitCode {
    let mut args = Vec::new();
    for arg in env::args_os().skip(1) {
        let Some(text) = arg.to_str() else {
            eprintln!("{arg:?} isn't UTF-8");
            return ExitCode::from(2);
        };
        args.push(text.to_owned());
    }
    let [path, applicant, names @ ..] = &args[..] else {
        eprintln!("usage: check-names REGISTRY_FILE APPLICANT NAME...");
        return ExitCode::from(2);
    };
    match check_names(path, applicant, names) {
        Ok(()) => ExitCode::SUCCESS,
        Err(error) => {
            eprintln!("{error}");
            ExitCode::FAILURE
        }
    }
}

fn check_names(path: &str, applicant: &str, names: &[String]) -> Result<()> {
    let now = SystemTime::now();
    let mut index = Index::new(&policy())?;
    let registry = fs::read_to_string(path).map_err(|error| format!("{path}: {error}"))?;
    for (number, line) in (1..).zip(registry.lines()) {
        load_line(&mut index, line, now).map_err(|error| format!("{path}:{number}: {error}"))?;
    }
    for name in names {
        print_report(name, &index.check(name, applicant, now)?)?;
    }
    Ok(())
}

fn load_line(index: &mut Index, line: &str, now: SystemTime) -> Result<()> {
    match line.split_whitespace().collect::<Vec<_>>()[..] {
        [] => {}
        [first, ..] if first.starts_with('#') => {}
        ["name", name, owner, popularity] => {
            index.register(name, owner, popularity.parse()?, now)?
        }
        ["retired", name, seconds] => index.retire(name, parse_time(seconds)?)?,
        ["closed", owner, seconds] => _ = index.close_account(owner, parse_time(seconds)?)?,
        ["exception", name, other_name] => index.approve_exception(name, other_name)?,
        _ => return Err("expected a name, a retirement, a closing or an exception".into()),
    }
    Ok(())
}

fn parse_time(seconds: &str) -> Result<SystemTime> {
    let at = UNIX_EPOCH.checked_add(Duration::from_secs(seconds.parse()?));
    Ok(at.ok_or("that time is out of range")?)
}

// Names are printed with escapes, since a disguised one would look just like the original.
fn print_report(name: &str, report: &Report) -> io::Result<()> {
    let mut out = io::stdout().lock();
    let advice = match report.recommendation {
        Recommendation::Allow => "allow",
        Recommendation::Review => "review",
        Recommendation::Refuse => "refuse",
    };
    writeln!(out, "{}: {advice}", name.escape_default())?;
    for found in &report.matches {
        let reason = match found.reason {
            Reason::Taken => "taken",
            Reason::ImitatesPopular => "popular",
            Reason::Close => "close",
            Reason::Approved => "approved",
            Reason::OwnName => "yours",
        };
        writeln!(out, "  {} ({reason})", found.listing.name.escape_default())?;
        for line in found.resemblances.iter().flat_map(describe) {
            writeln!(out, "    {line}")?;
        }
    }
    Ok(())
}

fn describe(resemblance: &Resemblance) -> Vec<String> {
    match resemblance {
        Resemblance::SameName => vec!["the same name".into()],
        Resemblance::LooksAlike(substitutions) => substitutions
            .iter()
            .map(|change| {
                let (new, old) = (quoted(&change.newcomer), quoted(&change.registered));
                format!("at {}, {new} looks like {old}", change.at)
            })
            .collect(),
        Resemblance::SameWords(words) => vec![describe_words(words)],
        Resemblance::Mistyped(slips) => slips.iter().map(describe_slip).collect(),
        Resemblance::Disguised(disguise) => describe_disguise(disguise),
        Resemblance::Padded(padding) => describe_padding(padding),
    }
}

fn describe_disguise(disguise: &Disguise) -> Vec<String> {
    let mut lines = match &disguise.change {
        Change::Words(words) => vec![describe_words(words)],
        Change::Slips(slips) => slips.iter().map(describe_slip).collect(),
    };
    for (name, characters) in [
        ("the registered name", &disguise.in_registered),
        ("the new name", &disguise.in_newcomer),
    ] {
        lines.extend(characters.iter().map(|one| describe_character(one, name)));
    }
    lines
}

fn describe_padding(padding: &Padding) -> Vec<String> {
    let mut lines = vec![format!("the same stem: {}", quoted(&padding.stem))];
    lines.extend(padding.slip.iter().map(describe_slip));
    for (name, trimmings) in [
        ("the registered name", &padding.in_registered),
        ("the new name", &padding.in_newcomer),
    ] {
        for (side, fillers) in [("before", &trimmings.before), ("after", &trimmings.after)] {
            if !fillers.is_empty() {
                lines.push(format!("{side} it in {name}: {}", all_quoted(fillers)));
            }
        }
        let characters = &trimmings.disguised;
        lines.extend(characters.iter().map(|one| describe_character(one, name)));
    }
    lines
}

fn describe_character(disguised: &DisguisedCharacter, name: &str) -> String {
    let effect = match disguised.looks_like {
        Some(letter) => format!("looks like {}", quoted(letter)),
        None => "is overlooked".into(),
    };
    let (at, character) = (disguised.at, quoted(disguised.character));
    format!("disguised: at {at} in {name}, {character} {effect}")
}

fn describe_words(words: &[String]) -> String {
    format!("the same words: {}", all_quoted(words))
}

fn describe_slip(slip: &Slip) -> String {
    match slip {
        Slip::Added { at, letter } => format!("at {at}, {} is added", quoted(letter)),
        Slip::Dropped { at, letter } => format!("at {at}, {} is dropped", quoted(letter)),
        Slip::Replaced {
            at,
            registered,
            newcomer,
        } => {
            format!(
                "at {at}, {} replaces {}",
                quoted(newcomer),
                quoted(registered)
            )
        }
        Slip::Swapped { at, first, second } => {
            format!(
                "at {at}, {} and {} are swapped",
                quoted(first),
                quoted(second)
            )
        }
    }
}

fn quoted(text: impl ToString) -> String {
    format!("\"{}\"", text.to_string().escape_default())
}

fn all_quoted(words: &[String]) -> String {
    words.iter().map(quoted).collect::<Vec<_>>().join(" ")
}
