//! Times a disguised newcomer beside its plain spelling, among anagrams with a dozen words.

use std::time::{Duration, Instant, UNIX_EPOCH};

use stet_lookalike::{stet, Index, Policy, Recommendation};

/// Returns the first `count` orders of the letters.
fn orders(letters: &str, count: usize) -> Vec<String> {
    if letters.is_empty() {
        return vec![String::new()];
    }
    let starting_with = |first: char| {
        let rests = orders(&letters.replace(first, ""), count);
        rests.into_iter().map(move |rest| format!("{first}{rest}"))
    };
    letters
        .chars()
        .flat_map(starting_with)
        .take(count)
        .collect()
}

fn index_of(start: &str, endings: &[String], max_distance: u8, fillers: &[&str]) -> Index {
    let mut index = Index::new(&Policy {
        max_distance,
        popular_from: 10_000,
        protection_period: stet::Micros(0),
        fillers: fillers.iter().map(|&filler| filler.into()).collect(),
    })
    .unwrap();
    for ending in endings {
        let name = format!("{start}{ending}");
        index.register(&name, "ann", 1_000_000, UNIX_EPOCH).unwrap();
    }
    index
}

fn time_to_allow(index: &Index, name: &str) -> Duration {
    let start = Instant::now();
    let report = index.check(name, "eve", UNIX_EPOCH).unwrap();
    let taken = start.elapsed();
    assert_eq!(report.recommendation, Recommendation::Allow);
    assert!(report.matches.is_empty());
    taken
}

/// A ratio holds on a slow machine too, and the best of several turns on a busy one.
fn expect_no_slower_than_thrice(index: &Index, plain: &str, disguised: &str) {
    let mut best = [Duration::MAX; 2];
    for _ in 0..5 {
        for (time, name) in best.iter_mut().zip([plain, disguised]) {
            *time = time_to_allow(index, name).min(*time);
        }
    }
    let ratio = best[1].as_secs_f64() / best[0].as_secs_f64();
    println!("{ratio:.1} times {:.1?} for {disguised}", best[0]);
    assert!(ratio <= 3.0, "it took {ratio:.1} times as long");
}

#[test]
fn accents_or_lookalikes_at_most_triple_the_time_of_a_check() {
    let start = format!("{}-", "a".repeat(17)).repeat(11);
    let index = index_of(&start, &orders("bcefgjkp", 100), 1, &[]);
    let plain = "a".repeat(187) + "pkjgfecb";
    for letter in ["á", "\u{430}"] {
        expect_no_slower_than_thrice(&index, &plain, &plain.replace('a', letter));
    }
}

/// A letter, and a disguise of it for each way in which a shape is worked out or compared.
const DISGUISES: [(&str, &str); 10] = [
    ("o", "0"),
    ("a", "\u{1ead}"),
    ("a", "a\u{20dd}"),
    ("a", "\u{1d41a}"),
    ("m", "\u{43c}"),
    ("n", "\u{3ae}"),
    ("\u{3b7}", "h"),
    ("æ", "ǽ"),
    ("ж", "ӂ"),
    ("가", "㉮"),
];

#[test]
fn no_kind_of_disguise_more_than_triples_it_whatever_the_words() {
    let word_sizes: [Vec<usize>; 4] = [
        vec![4; 11],
        vec![22; 11],
        (1..=11).collect(),
        (17..=27).collect(),
    ];

    // The second endings differ only in letters that the indexes can't tell apart.
    let endings = [
        (orders("bcefgjkp", 5), "pkjgfecb"),
        (vec!["nnnvvvuu".into(), "nnvnvvuu".into()], "hhhhhhyy"),
    ];
    for (letter, disguise) in DISGUISES {
        for sizes in &word_sizes {
            let count: usize = sizes.iter().sum();
            if count * disguise.chars().count() > 248 {
                continue;
            }
            let start = String::from_iter(sizes.iter().map(|&size| letter.repeat(size) + "-"));
            for (registered, ending) in &endings {
                let index = index_of(&start, registered, 2, &["js", letter]);
                let [plain, disguised] = [letter, disguise].map(|one| one.repeat(count) + ending);
                expect_no_slower_than_thrice(&index, &plain, &disguised);
            }
        }
    }
}
