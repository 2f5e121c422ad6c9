//! Times the index on a made-up registry, and on the longest names. It checks what's found, and that
//! a check is far quicker than a scan. Its argument is the number of names. It does all that
//! without fillers, and then with 30, when every name is popular. Last, it times closing accounts.

use std::collections::HashSet;
use std::env;
use std::time::{Duration, Instant, UNIX_EPOCH};

use stet_lookalike::{stet, Index, Policy, Problem, Recommendation};

const CHECKS: u32 = 300;

/// Each distance, and how many times as quick as a scan its typical check has to be. That's about
/// a seventh of what was measured on `LARGE` names.
const SPEEDUPS: [(u8, u32); 3] = [(0, 1000), (1, 80), (2, 5)];

/// With fewer names than this, an index gains too little to judge it by.
const LARGE: usize = 300_000;

/// How many names the account has whose closing must take under a second.
const SPAM_NAMES: usize = 5000;

const FILLERS: &str = "js node nodejs py python rs rust api go lib cli core sdk ts java php ruby \
    dev util utils tool tools pkg package plugin client official lite net app";

struct Generator(u64);

impl Generator {
    fn below(&mut self, limit: usize) -> usize {
        self.0 = self.0.wrapping_mul(6364136223846793005).wrapping_add(1);
        (self.0 >> 33) as usize % limit
    }

    fn letter(&mut self, letters: &str) -> char {
        letters.as_bytes()[self.below(letters.len())].into()
    }

    fn word(&mut self) -> String {
        let kinds = ["bcdfghjklmnpqrstvwxz", "aeiouylrns"];
        let first = self.below(2);
        (first..first + 2 + self.below(7))
            .map(|at| self.letter(kinds[at % 2]))
            .collect()
    }

    /// As in a real registry, some words are far more common than the rest.
    fn name(&mut self, words: &[String]) -> String {
        let parts = (0..1 + self.below(3)).map(|_| {
            let common = words.len() >> self.below(12);
            words[self.below(common)].as_str()
        });
        parts.collect::<Vec<_>>().join("-")
    }

    fn mistype(&mut self, name: &str, slips: u8) -> String {
        let mut typed = name.replace('-', "");
        for _ in 0..slips {
            let at = self.below(typed.len());
            if typed.len() > 1 && self.below(2) == 0 {
                typed.remove(at);
            } else {
                typed.insert(at, self.letter("aeinrst"));
            }
        }
        typed
    }

    fn pad(&mut self, name: &str, fillers: &[&str]) -> String {
        let filler = fillers[self.below(fillers.len())];
        match self.below(2) {
            0 => format!("{filler}-{name}"),
            _ => format!("{name}-{filler}"),
        }
    }
}

fn distinct_names(count: usize, random: &mut Generator) -> Vec<String> {
    let words: Vec<String> = (0..50_000).map(|_| random.word()).collect();
    let mut seen = HashSet::new();
    std::iter::repeat_with(|| random.name(&words))
        .filter(|name| seen.insert(name.replace('-', "")))
        .take(count)
        .collect()
}

fn index_of(names: &[String], max_distance: u8, fillers: &[&str]) -> Index {
    let policy = Policy {
        max_distance,
        popular_from: 1,
        protection_period: stet::Micros(0),
        fillers: fillers.iter().map(|&filler| filler.into()).collect(),
    };
    let mut index = Index::new(&policy).unwrap();
    let popularity = u64::from(!fillers.is_empty());
    for name in names {
        index.register(name, "ann", popularity, UNIX_EPOCH).unwrap();
    }
    index
}

fn expect_found(index: &Index, newcomer: &str, registered: &str) {
    let report = index.check(newcomer, "eve", UNIX_EPOCH).unwrap();
    assert!(report
        .matches
        .iter()
        .any(|found| found.listing.name == registered));
    assert_ne!(report.recommendation, Recommendation::Allow);
}

fn disguised(name: &str) -> String {
    format!(
        "\u{200b}{}\u{ad}",
        name.replace('o', "\u{43e}").replace('l', "1")
    )
}

fn time(work: impl FnOnce()) -> Duration {
    let start = Instant::now();
    work();
    start.elapsed()
}

/// Only fetches each listing, which is less than a check would have to do with it.
fn scan(index: &Index, names: &[String]) {
    for name in names {
        assert!(index.get(name).unwrap().is_some());
    }
}

/// Prints the average, and expects the typical check to be far quicker than a scan.
fn judge(kind: &str, mut checks: Vec<Duration>, limit: Option<Duration>) {
    let each = checks.iter().sum::<Duration>() / CHECKS;
    println!("  {each:.1?} a check of a {kind} name");

    // A ratio holds on a slow machine too, and a median on a busy one.
    checks.sort();
    let typical = checks[checks.len() / 2];
    assert!(
        limit.is_none_or(|limit| typical < limit),
        "a typical check took {typical:.1?}, which is too near a scan"
    );
}

fn try_many_names(names: &[String], fillers: &[&str], random: &mut Generator) {
    for (max_distance, speedup) in SPEEDUPS {
        let start = Instant::now();
        let index = index_of(names, max_distance, fillers);
        let loading = start.elapsed();
        let scanning = time(|| scan(&index, names));
        println!(
            "distance {max_distance}, {} fillers: {loading:.1?} to load, {scanning:.1?} a scan",
            fillers.len()
        );
        let limit = (names.len() >= LARGE).then(|| scanning / speedup);
        let mut checks = Vec::new();
        for _ in 0..CHECKS {
            let name = &names[random.below(names.len())];
            let newcomer = random.mistype(name, max_distance);
            checks.push(time(|| expect_found(&index, &newcomer, name)));
            expect_found(&index, &disguised(&newcomer), name);
        }
        judge("mistyped", checks, limit);
        if fillers.is_empty() {
            continue;
        }

        let mut checks = Vec::new();
        for _ in 0..CHECKS {
            let name = &names[random.below(names.len())];
            let may_slip = max_distance > 0 && name.replace('-', "").len() >= 6;
            let stem = random.mistype(name, may_slip.into());
            let newcomer = random.pad(&stem, fillers);
            checks.push(time(|| expect_found(&index, &newcomer, name)));
            expect_found(&index, &disguised(&newcomer), name);
        }
        judge("padded", checks, limit.map(|limit| 3 * limit));
    }
}

/// The longest newcomer in each group has all the 256 characters that a name may.
fn try_long_names(fillers: &[&str], random: &mut Generator) {
    let start = Instant::now();
    let (left, right) = ("o".repeat(126), "a".repeat(126));
    let name = format!("{left}-{right}");
    let index = index_of(std::slice::from_ref(&name), 2, fillers);
    for newcomer in [
        random.mistype(&name, 2),
        name.replace('o', "0"),
        disguised(&random.mistype(&name, 2)),
        disguised(&format!("{name}xy")),
        disguised(&format!("{right}{left}")),
        disguised(&format!("aa{left}{}", &right[2..])),
        format!("{right}{left}"),
    ] {
        expect_found(&index, &newcomer, &name);
    }
    println!("the longest names: {:.1?}", start.elapsed());
    if fillers.is_empty() {
        return;
    }

    // Each of these ends can be read as fillers in several ways.
    let start = Instant::now();
    let ends = "node-js-node-js";
    let name = format!("{}-{}", &left[..114], &right[..114]);
    let padded = format!("{ends}-{name}-{ends}");
    let index = index_of(std::slice::from_ref(&padded), 2, fillers);
    let stem = random.mistype(&name, 1);
    for newcomer in [
        disguised(&stem),
        format!("@{ends}/{name}-{ends}-js"),
        format!("{ends}/{stem}-{ends}-js"),
    ] {
        expect_found(&index, &newcomer, &padded);
    }
    println!("padded ones: {:.1?}", start.elapsed());
}

/// Each of these would be close to all 676 names, and each match would list its whole tail.
fn try_overlong_names() {
    let pairs = ('a'..='z').flat_map(|a| ('a'..='z').map(move |b| format!("{a}{b}")));
    let index = index_of(&Vec::from_iter(pairs), 2, &[]);
    for tail in ["\u{200b}\u{200b}", "\u{1}\u{1}", "\u{301}\u{323}"] {
        let name = format!("os{}", tail.repeat(100_000));
        let failing = time(|| {
            let outcome = index.check(&name, "eve", UNIX_EPOCH);
            assert!(matches!(
                outcome,
                Err(stet::Error::Failed(Problem::NameTooLong))
            ));
        });
        println!("a name with 200,000 invisible characters: {failing:.1?}");
        assert!(failing < Duration::from_secs(1));
    }
}

/// Closes an account whose names are spread through the registry, and then one with all the rest.
fn try_closing(names: &[String]) {
    let mut index = index_of(names, 1, &[]);
    let gap = (names.len() / SPAM_NAMES).max(1);
    let mut spam = Vec::from_iter(names.iter().step_by(gap).take(SPAM_NAMES).cloned());
    for name in &spam {
        index.transfer(name, "mal").unwrap();
    }
    spam.sort();

    let mut retired = Vec::new();
    let closing = time(|| retired = index.close_account("mal", UNIX_EPOCH).unwrap());
    println!("closing an account of {} names: {closing:.1?}", spam.len());
    assert_eq!(retired, spam);
    assert!(closing < Duration::from_secs(1));

    let closing = time(|| retired = index.close_account("ann", UNIX_EPOCH).unwrap());
    println!("one with all the rest: {closing:.1?}");
    assert_eq!(retired.len(), names.len() - spam.len());
}

fn main() {
    let count = env::args().nth(1).and_then(|arg| arg.parse().ok());
    let mut random = Generator(1);
    let names = distinct_names(count.expect("usage: scale COUNT"), &mut random);
    for fillers in [Vec::new(), FILLERS.split(' ').collect()] {
        try_many_names(&names, &fillers, &mut random);
        try_long_names(&fillers, &mut random);
    }
    try_overlong_names();
    try_closing(&names);
}
