//! Times the index on a made-up registry, and on very long names. It checks what's found, and that
//! a check is far quicker than a scan. Its argument is the number of names.

use std::collections::HashSet;
use std::env;
use std::time::{Duration, Instant, UNIX_EPOCH};

use stet_lookalike::{stet, Index, Policy, Recommendation};

const CHECKS: u32 = 300;

/// Each distance, and how many times as quick as a scan its typical check has to be. That's about
/// a seventh of what was measured on `LARGE` names.
const SPEEDUPS: [(u8, u32); 3] = [(0, 1000), (1, 80), (2, 5)];

/// With fewer names than this, an index gains too little to judge it by.
const LARGE: usize = 300_000;

struct Generator(u64);

impl Generator {
    fn below(&mut self, limit: usize) -> usize {
        self.0 = self.0.wrapping_mul(6364136223846793005).wrapping_add(1);
        (self.0 >> 33) as usize % limit
    }

    fn letter(&mut self, letters: &str) -> char {
        letters.as_bytes()[self.below(letters.len())].into()
    }

    fn word(&mut self) -> String {
        let kinds = ["bcdfghjklmnpqrstvwxz", "aeiouylrns"];
        let first = self.below(2);
        (first..first + 2 + self.below(7))
            .map(|at| self.letter(kinds[at % 2]))
            .collect()
    }

    /// As in a real registry, some words are far more common than the rest.
    fn name(&mut self, words: &[String]) -> String {
        let parts = (0..1 + self.below(3)).map(|_| {
            let common = words.len() >> self.below(12);
            words[self.below(common)].as_str()
        });
        parts.collect::<Vec<_>>().join("-")
    }

    fn mistype(&mut self, name: &str, slips: u8) -> String {
        let mut typed = name.replace('-', "");
        for _ in 0..slips {
            let at = self.below(typed.len());
            if typed.len() > 1 && self.below(2) == 0 {
                typed.remove(at);
            } else {
                typed.insert(at, self.letter("aeinrst"));
            }
        }
        typed
    }
}

fn distinct_names(count: usize, random: &mut Generator) -> Vec<String> {
    let words: Vec<String> = (0..50_000).map(|_| random.word()).collect();
    let mut seen = HashSet::new();
    std::iter::repeat_with(|| random.name(&words))
        .filter(|name| seen.insert(name.replace('-', "")))
        .take(count)
        .collect()
}

fn index_of(names: &[String], max_distance: u8) -> Index {
    let policy = Policy {
        max_distance,
        popular_from: 1,
        protection_period: stet::Micros(0),
        fillers: Vec::new(),
    };
    let mut index = Index::new(&policy).unwrap();
    for name in names {
        index.register(name, "ann", 0, UNIX_EPOCH).unwrap();
    }
    index
}

fn expect_found(index: &Index, newcomer: &str, registered: &str) {
    let report = index.check(newcomer, "eve", UNIX_EPOCH).unwrap();
    assert!(report
        .matches
        .iter()
        .any(|found| found.listing.name == registered));
    assert_ne!(report.recommendation, Recommendation::Allow);
}

fn disguised(name: &str) -> String {
    format!(
        "\u{200b}{}\u{ad}",
        name.replace('o', "\u{43e}").replace('l', "1")
    )
}

fn time(work: impl FnOnce()) -> Duration {
    let start = Instant::now();
    work();
    start.elapsed()
}

/// Only fetches each listing, which is less than a check would have to do with it.
fn scan(index: &Index, names: &[String]) {
    for name in names {
        assert!(index.get(name).unwrap().is_some());
    }
}

fn main() {
    let count = env::args().nth(1).and_then(|arg| arg.parse().ok());
    let mut random = Generator(1);
    let names = distinct_names(count.expect("usage: scale COUNT"), &mut random);
    for (max_distance, speedup) in SPEEDUPS {
        let start = Instant::now();
        let index = index_of(&names, max_distance);
        let loading = start.elapsed();
        let scanning = time(|| scan(&index, &names));
        let mut checks = Vec::new();
        for _ in 0..CHECKS {
            let name = &names[random.below(names.len())];
            let newcomer = random.mistype(name, max_distance);
            checks.push(time(|| expect_found(&index, &newcomer, name)));
            expect_found(&index, &disguised(&newcomer), name);
        }
        let each = checks.iter().sum::<Duration>() / CHECKS;
        println!(
            "distance {max_distance}: {loading:.1?} to load, {each:.1?} a check, {scanning:.1?} a scan"
        );

        // A ratio holds on a slow machine too, and a median on a busy one.
        checks.sort();
        let typical = checks[checks.len() / 2];
        assert!(
            names.len() < LARGE || typical * speedup < scanning,
            "a typical check took {typical:.1?}, which is too near a scan"
        );
    }

    let start = Instant::now();
    let (left, right) = ("o".repeat(100_000), "a".repeat(100_000));
    let name = format!("{left}-{right}");
    let index = index_of(std::slice::from_ref(&name), 2);
    for newcomer in [
        random.mistype(&name, 2),
        name.replace('o', "0"),
        disguised(&random.mistype(&name, 2)),
        disguised(&format!("{right}{left}")),
        disguised(&format!("aa{left}{}", &right[2..])),
        right + &left,
    ] {
        expect_found(&index, &newcomer, &name);
    }
    println!("names of 200,000 letters: {:.1?}", start.elapsed());
}
