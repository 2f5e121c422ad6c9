# Lookalike

An index of a registry's package names, which finds those that a newcomer could be mistaken for.
It's a library written in Stet, for a Rust service to call. The service gives it names, owners,
popularity, retirements and exceptions. A check returns the close names with the exact differences,
and recommends allowing, reviewing or refusing the new one.

## Try it

    stet build --lib rust lookalike.stet -o dist/rust
    cd hosts/rust
    cargo run --quiet -- registry.txt eve json-serde fast-yam1-parser preact

That runs the small caller in hosts/rust, which prints:

    json-serde: refuse
      serde_json (popular)
        the same words: "json" "serde"
    fast-yam1-parser: review
      fast-yaml-parser (close)
        at 7, "1" looks like "l"
        at 7, "1" replaces "l"
    preact: allow
      react (approved)
        at 0, "p" is added

## Call it

Build the crate as above, with `release` in place of `build` if it's to ship, and add
`stet_lookalike = { path = "dist/rust" }` to your dependencies.

```rust
use std::time::SystemTime;
use stet_lookalike::{stet, Index, Policy, Recommendation};

fn main() -> Result<(), Box<dyn std::error::Error>> {
    let mut index = Index::new(&Policy {
        max_distance: 1,
        popular_from: 10_000,
        protection_period: stet::Micros(180 * 86_400 * 1_000_000), // 180 days
    })?;
    let now = SystemTime::now();
    index.register("requests", "ann", 750_000, now)?;

    // A check reserves nothing. If threads share the index, hold one lock over both calls.
    let report = index.check("reqeusts", "eve", now)?;
    match report.recommendation {
        Recommendation::Allow => index.register("reqeusts", "eve", 0, now)?,
        advice => println!("{advice:?}: {:?}", report.matches),
    }
    Ok(())
}
```

An `Index` also has `get`, `retire`, `transfer`, `set_popularity`, `approve_exception` and
`withdraw_exception`, which `cargo doc` describes. It saves nothing and reads no clock, so fill it
when the service starts. Which characters a name may have is for the service to decide.

## What it recommends

Names are compared in their canonical form, without case or separators, and positions count that
form's characters from 0. Two names are close in any of these ways:

| Resemblance | Meaning | Example |
|-|-|-|
| `SameName` | The same canonical form | `serde_json`, `SerdeJSON` |
| `LooksAlike` | The same shapes, with any number of similar characters, accents or invisible ones | `modern`, `rn0dem` |
| `SameWords` | The same words in any order | `pyyaml`, `yaml-py` |
| `Mistyped` | At most `max_distance` letters added, dropped, replaced or swapped with a neighbor | `requests`, `reqeusts` |

Each close name gets the first of these reasons that applies, and the gravest decides. With no close
names, the newcomer is allowed. A retired name counts like any other until its period is over.

| Reason | When | Recommendation |
|-|-|-|
| `OwnName` | The applicant owns it | Allow |
| `Taken` | It's the same name | Refuse |
| `Approved` | The two names have an exception | Allow |
| `ImitatesPopular` | It's popular, and looks alike, has the same words or is one slip away | Refuse |
| `Close` | Any other close name | Review |

## Speed

A check looks up the newcomer's appearance and its sorted letters in two hash tables, and walks the
nearby branches of a trie of spellings. These times are for made-up names, from
`cargo run --release --example scale 1000000` in hosts/rust. A check gets slower as the distance
grows, and one near the names' own length makes every name a match.

| Names | Loading | Peak memory | A check at distance 1 | At distance 2 |
|-|-|-|-|-|
| 1 million | 5 s | 0.5 GB | 1.4 ms | 7 ms |
| 4 million | 30 s | 2 GB | 6 ms | 16 ms |

## What's proved

These hold for every call that returns:

- A check lists every live or still protected name that's within the chosen distance, or that has
  the same simplified appearance. It lists no name whose protection has ended.
- Names that differ only in case or separators have one canonical form, and get the same report.
  Case here is Unicode's letter-for-letter folding. That ß is ss, and that other names stay
  different, is only tested.
- Approving or withdrawing an exception changes that pair alone, and no other call changes any.
- A newcomer within the distance of someone else's protected name is never allowed without an
  exception for those two names. If it's the same name, it's refused whatever the exceptions.
- A newcomer is allowed if every name in its report is the applicant's own.
- A retired name is protected until exactly the end of its period. Until then nobody but its owner
  can register it, and afterward anyone can.
- A change to one name leaves the others alone, and one that fails changes nothing.
- The slips that are worked out for two names turn one into the other, and are as few as can be.

Only tested: finding rearranged words, which characters look alike and the list of those that
differ, that a report has only close names and carries the right differences, its order, and the
rest of the table of reasons. The tests compare the index with a full scan, and call it from Rust,
on several threads and with 300,000 names. Positions and arithmetic that the compiler can't prove
safe are checked at run time.
