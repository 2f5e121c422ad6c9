# Lookalike

Lookalike helps a package registry catch a confusing name before it's published, such as `reqeusts`
beside `requests`. It's a library written in Stet, for a Rust service to call.

The service gives it the registry's names, with their owners, popularity, retirements and approved
exceptions. When someone asks for a new name, which is called the *newcomer*, a check finds the
names that it could be mistaken for. It returns them with the exact differences, and recommends
allowing, reviewing or refusing the newcomer. The service keeps the accounts, and makes the final
decision.

Names are compared in their *canonical form*, which has no case or separators. A *slip* is a letter
that's added, dropped, replaced or swapped with its neighbor. A *filler* is a word that says nothing
in your registry, such as `js`, and a *stem* is a name with or without the fillers at its ends. Two
names are *close* in any of these six ways:

| Resemblance | Meaning | Example |
|-|-|-|
| `SameName` | They have the same canonical form. | `serde_json`, `SerdeJSON` |
| `LooksAlike` | They differ only in similar characters, accents or invisible characters. | `modern`, `rn0dem` |
| `SameWords` | They have the same words in any order. | `pyyaml`, `yaml-py` |
| `Mistyped` | They're at most `max_distance` slips apart. | `requests`, `reqeusts` |
| `Disguised` | None of those applies, but a disguise hides slips or rearranged words. | `serde_json`, `js0n-serde` |
| `Padded` | None of those applies, but the newcomer is a popular name's stem with fillers added, dropped or changed. | `requests`, `python-requests` |

## Try it

You need `stet` and `cargo`. From the top of the project, these commands build the crate, and check
five names for the user `eve` against a small sample registry:

    stet build --lib rust lookalike.stet -o dist/rust
    cd hosts/rust
    cargo run --quiet -- registry.txt eve json-serde js0n-serde fast-yam1-parser preact py-reqeusts

The program that they run is the *small caller*, in hosts/rust. It prints:

    json-serde: refuse
      serde_json (popular)
        the same words: "json" "serde"
    js0n-serde: review
      serde_json (close)
        the same words: "json" "serde"
        disguised: at 2 in the new name, "0" looks like "o"
    fast-yam1-parser: review
      fast-yaml-parser (close)
        at 7, "1" looks like "l"
        at 7, "1" replaces "l"
    preact: allow
      react (approved)
        at 0, "p" is added
    py-reqeusts: review
      requests (close)
        the same stem: "requests"
        at 3, "u" and "e" are swapped
        before it in the new name: "py"

Its registry file has `name`, `retired`, `closed` and `exception` lines, which take effect in order.
hosts/rust/registry.txt shows each. Its distance is 2, and its fillers are `js`, `node`, `py`,
`python`, `rs`, `rust` and `api`.

## Call it

Build the crate as above, with `release` in place of `build` if it's to ship, and add
`stet_lookalike = { path = "dist/rust" }` to your dependencies.

```rust
use std::error::Error;
use std::time::SystemTime;
use stet_lookalike::{stet, Index, Policy, Recommendation};

// A check reserves nothing. If threads share the index, hold one lock over this whole call.
fn publish(index: &mut Index, name: &str, user: &str) -> Result<Recommendation, Box<dyn Error>> {
    let own = index.get(name)?.filter(|listing| listing.owner == user);
    if own.as_ref().is_some_and(|listing| listing.retired_at.is_none()) {
        // This is another release of a name that the user has, so it isn't checked or registered.
        return Ok(Recommendation::Allow);
    }

    let now = SystemTime::now();
    let report = index.check(name, user, now)?;
    if report.recommendation == Recommendation::Allow {
        // Registering replaces the popularity, so only a name that's new to the user starts at 0.
        let popularity = own.map_or(0, |listing| listing.popularity);
        index.register(name, user, popularity, now)?;
    }
    Ok(report.recommendation)
}

fn main() -> Result<(), Box<dyn Error>> {
    let mut index = Index::new(&Policy {
        max_distance: 1,
        popular_from: 10_000,
        protection_period: stet::Micros(180 * 86_400 * 1_000_000), // 180 days
        fillers: vec!["py".into(), "python".into()],
    })?;
    index.register("requests", "ann", 750_000, SystemTime::now())?;

    for (name, user) in [("Requests", "ann"), ("reqeusts", "eve"), ("tokio", "eve")] {
        println!("{name}: {:?}", publish(&mut index, name, user)?);
    }
    Ok(())
}
```

It prints:

    Requests: Allow
    reqeusts: Refuse
    tokio: Allow

**A check is for a new name, and not for each release.** An owner can be reviewed or refused for a
name that she already has. If Ann has `react` and Bob has a popular `preact`, Ann's check of `react`
is refused until the two names have an exception.

**Registering a name again replaces its popularity and its spelling.** If a service registers a
popular name again with 0, its slips are then only reviewed, and `python-requests` is allowed beside
`requests`. Use `set_popularity` to keep that number up to date.

## What's proved

Stet's compiler proves these for every call that returns. A *live* name is one with no retirement
date. A *protected* name is a live one, or a retired one whose period isn't over. A newcomer is
*held up* if it's reviewed or refused. The proofs are about a name's canonical form, and not about
how it's typed or displayed.

- A check lists every protected name that's close in any of the six ways, and no other name.
- A newcomer is allowed if and only if each of those names is the applicant's own, or has an
  exception with it. The same name as someone else's is refused whatever the exceptions.
- A newcomer that's within the distance of someone else's protected name is held up, unless that
  pair has an exception. Adding invisible characters or using one-for-one lookalikes doesn't change
  that, and nor does adding, dropping or moving `@`, `/` or `:` in its canonical form.
- The same goes for a stem of someone else's popular protected name, with up to two fillers at each
  end, and with the one slip that a long stem may have. One of the two names must have a filler
  beside the stem.
- Fillers only add matches. A check with them has each match of the same check without them, exactly
  as it is, and refuses just the same names.
- Each match has the reason that [What it recommends](#what-it-recommends) gives it, and the gravest
  decides.
- A match for a different name has each way in which the two are close, with the real differences.
  [What a match reports](#what-a-match-reports) says what that means for each way.
- Names that differ only in case or separators have one canonical form, and as newcomers they get
  the same report. Case here is Unicode's letter-for-letter folding.
- Two ASCII names look alike if and only if their canonical forms are the same once `0` is read as
  `o`; `1`, `i` and `|` as `l`; `5` and `$` as `s`; `d` as `cl`; `m` as `rn`; and `w` as `vv`, and
  control characters are left out.
- Approving or withdrawing an exception changes that pair alone, and no other call changes any.
- A retired name is protected until exactly the end of its period. Until then nobody but its owner
  can register it, and afterward anyone can. Nobody else can register a live name either.
- Closing an account leaves none of its names live. Those that were live get the closing time, and
  are otherwise unchanged. Every other name stays exactly as it was, including any of its own that
  was retired already. It returns just the names that it retired, each once, as they were last
  registered. They're in order of their UTF-8 bytes, which is the order of their code points.
- A check fails if and only if the name breaks one of the four [limits](#limits-on-a-name), and its
  `Problem` is true of the name. Registering such a name fails too, and an index never holds one.
- Making an index gives a `Problem` if and only if nothing is left of one of its fillers.
- A change to one name leaves the others alone. A call that fails changes nothing, and gives the
  right kind of `Problem`.

## What's only tested

The proofs take the code's word for four things, which are only tested:

- **The shape of a character outside ASCII,** and so whether it's invisible. Every character is
  compared with a plain version, and names are disguised with each lookalike and with the characters
  that have no width. The tests' lookalikes include Unicode's confusable letters and digits, as of
  version 16, but they can't show that the table lacks any other.
- **Where a name's words meet.** It's proved that they add up to the name, and that every order of
  them is found. That they're cut in the right places is tested. A name's stems rest on this too,
  and so does joining an accent to its letter across `@`, `/` or `:`. From the 12th word on, the
  rest of a name is one word. A disguise in the registered name can also hide a cut: `text2html` is
  allowed beside an `html2text` that was registered with a wide `２`.
- **The last step to a canonical form,** which makes ß into ss and joins accents to their letters.
  So it's only tested that different names stay different.
- **Which characters are direction controls, and which two would join.** The first are compared with
  Unicode's list. Every character that can be typed in parts is tried with a gap between them.

These are only tested too:

- **That a check doesn't scan.** The tests say exactly which names it compares, and how many of the
  trie's branches it follows. Among 300,000 names, a typical check has to be 80 times as quick as
  fetching them all at distance 1, and 5 times at distance 2. The same goes with 30 fillers and
  every name popular, where a padded newcomer may take three times as long.
- **That a disguise doesn't slow a check down.** Among anagrams with a dozen words, each of ten
  kinds may take at most three times as long as its plain spelling.
- **That an overlong name fails at once.** One of 200,000 characters has to take under a second.
- **That closing is quick.** An account with 5,000 of those 300,000 names has to take under a
  second.
- **That the fillers' order and repeats don't change a report.**
- **A report's order,** that it has no name twice, and that each substitution is as short as can be.
- **The calls from Rust,** including those on several threads. A negative period, or a period or a
  time that's out of range, fails there with a `CallError` and not a `Problem`.

The whole index is also run beside a plain list that's scanned in full, on names with digits,
scopes, inner capitals, accents, invisible characters and several scripts, with fillers and without,
and as accounts are closed.

It isn't proved that a call ends, or that it never panics. Positions and arithmetic that the
compiler can't prove safe are checked at run time.

`stet prove` runs the proofs, and `stet test --scripts` runs the tests. The rest of this page has
the fine points.

## Filling an index

An `Index` also has `retire`, `transfer`, `approve_exception` and `withdraw_exception`, which `cargo
doc` describes. It saves nothing and reads no clock, so fill it when the service starts. Register
each name as its owner wrote it, since its separators and capitals show where its words are. Apart
from the limits below, which characters a name may have is for the service to decide, so see
[what isn't found](#what-isnt-found) too.

Spellings of one name, such as `left-pad` and `leftpad`, are one listing, which any of them reaches.
If the registry has several, merge them before loading, and keep the highest popularity. Otherwise
the last one's popularity replaces the others', or it fails with `Taken` if it has another owner.

## What it recommends

Each close name gets the first of these reasons that applies, and the gravest decides. With no close
names, the newcomer is allowed. A retired name counts like any other until its period is over.

| Reason | When | Recommendation |
|-|-|-|
| `OwnName` | The applicant owns it | Allow |
| `Taken` | It's the same name | Refuse |
| `Approved` | The two names have an exception | Allow |
| `ImitatesPopular` | It's popular, and it's `LooksAlike`, `SameWords` or `Mistyped` by one slip | Refuse |
| `Close` | Any other close name, and so any `Disguised` or `Padded` one, as `rustix` is beside `rustls` | Review |

## What a match reports

Positions count the characters of a name's canonical form, from 0.

To see through a disguise, a check leaves out `@`, `/`, `:`, invisible characters and accents, and
counts single characters that look alike as equal. The letters that are left are the name's *bare*
letters.

A `Disguised` match has the words in their new order, or else the fewest slips. It also has each
name's disguised characters, at their positions in that name, and `@`, `/` and `:` aren't among
them. A slip's position is always one in the registered name's whole canonical form. So `babel-croe`
is reviewed beside `@babel/core`, with a swap at 8.

These are proved of a match for a different name:

- The slips turn the registered name into the newcomer. They run from left to right, each at its
  place, and are as few as can be if no letter is in two and nothing comes between a swapped pair.
- The substitutions are all that differs. Each is at its place, and its two sides look alike.
- The words spell the newcomer, apart from `@`, `/` and `:`. They're all of the registered name's
  words, or its two ends swapped. Where an accent follows one of those marks, this may be true of
  the two names with hyphens in their place.
- A match is `Disguised` only if it's close in no other way. Each of its characters is at its
  place, and is overlooked or looks like the one that it stands for. Once they're seen through,
  its words or its slips account for the rest, as above, apart from `@`, `/` and `:`. It has slips
  only if the words don't apply.
- A match is `Padded` only if it's close in no other way. Its stem is one of the registered
  name's, and its fillers are the policy's. With its slip and its disguised characters, each at
  its place, they account for both names, apart from `@`, `/` and `:`. Where several readings fit,
  it prefers one with no slip, then the longest stem, and then the fewest fillers.

## Fillers

List your registry's fillers in the policy, in any order. With none, no name is `Padded`.

Names and fillers are compared by their bare letters, as in `Disguised`, and lengths count only
those. If a filler has none, `Index::new` fails with `BlankFiller`.

A stem of a registered name is a run of its words with nothing but up to two fillers before it and
up to two after it. So `python-dateutil` has two: `dateutil` and the whole name. A stem has at least
two characters. A run that's itself one or two fillers only counts if it's the whole name.

A newcomer is `Padded` if it's a stem of a popular name with up to two fillers before it and up to
two after it, and at least one of the two names has a filler beside the stem. A stem of six or more
characters may also have one slip, unless the distance is 0. Popularity and spelling count as they
stand at the check. So `dateutil`, `py-dateutil` and `dateutl-js` are reviewed beside a popular
`python-dateutil`, while `dateutil-extras` is allowed.

The match has the stem, any slip, and each name's fillers and disguised characters, with positions
as in `Disguised`. Where several readings fit, it prefers one with no slip, then the longest stem,
and then the fewest fillers.

Honest names meet this way too, which is why fillers never get a name refused. The newcomer's own
separators play no part, so `numpy` is reviewed beside a popular `num`, just as `num-py` is.

## Limits on a name

`check` and `register` fail for these names, whoever asks, and change nothing. If several apply, the
`Problem` is one of them. The other calls take any text.

| Problem | The name |
|-|-|
| `BlankName` | Has nothing but separators |
| `NameTooLong` | Has more than 256 characters in its canonical form, where separators don't count, `ß` is two and `é` is one however it's typed |
| `DirectionControl` | Has U+061C, U+200E, U+200F, one of U+202A to U+202E, or one of U+2066 to U+2069 |
| `SplitLetter` | Has two characters in its canonical form that would join into one, were the invisible characters and accents between them left out |

A zero-width space between the parts of `한` splits it. One before an accent doesn't, and is only a
disguise. Names in Hebrew or Arabic need no direction control, and are accepted.

A name that can't be seen at all isn't blank. A zero-width space alone can be checked and
registered.

Nothing limits a name's separators. A listing keeps them, and each check that compares the name
reads them again, so the service should still limit the size of a request.

## Closing an account

`index.close_account("ann", at)?` retires every live name that `ann` owns at the call, as of the
time `at`. Each then shows that date, keeps its spelling, owner and popularity, and is protected for
the period like any other retired name. Other people's names and all exceptions stay as they are. In
the small caller's file, the line is `closed OWNER SECONDS`.

It returns the names that it retired, for the service to log. Each comes once, spelled as it was
last registered, and they're sorted by Unicode code point. Ids are compared exactly, and one with no
live names gets an empty list.

A name that's retired already keeps its date, even one in the future, and isn't in the list. A
second date would lengthen its protection or cut it short. So closing an account again only retires
the names that it has registered or been given since.

The index keeps no record of the account. The same id can still register names or take one back, so
it's for the service to keep a banned account out.

## What isn't found

- **A slip together with a rearrangement isn't found.** `json-sedre` is allowed beside `serde_json`.
- **Beside another change, one letter that's written as two counts as slips.** So at distance 1,
  `rnomnet` is allowed beside `moment`.
- **A letter with `@`, `/` or `:` between its parts isn't a split letter.** Nor is a vowel whose
  first part has taken an accent, as can happen in Sinhala. Both names are accepted, and beside
  another change the parts count as slips. So `<U+1112>/<U+1161><U+11AB>국아` is allowed beside `한국어`,
  where each `<U+…>` stands for that character.
- **A filler in the middle of a name isn't found, and nor is a third at one end.** `serde-rs-json`
  is allowed beside `serde_json` at distance 1, and `py-node-js-requests` beside `requests`.
- **A filler at the end of a scope counts as one in the middle.** Beside `@babel/core`,
  `@js-babel/core` is reviewed, but `@babeljs/core` is allowed at distance 1.
- **A mistyped filler or a rearranged stem isn't found.** `pyhton-requests` and `json-serde-rs` are
  allowed too.
- **Small letters after a run of capitals take its last capital.** That suits `XMLParser`, but it
  cuts `PDFjs` into `pd` and `fjs`. So `pdf-to-html-parse` is allowed beside `ParseHTMLtoPDF`.
- **Most letters with a stroke, some small capitals, and `3` for `e` count only as slips.** At
  distance 1, `rɇquɇsts` and `r3qu3sts` are allowed beside `requests`, and `ᴇxᴘʀᴇꜱꜱ` beside
  `express`.
- **Most symbols count only as slips too.** The lookalikes are a hand-made table, and Unicode's
  confusables of ASCII letters and digits that are letters or digits themselves. Two characters that
  look like each other but like nothing in ASCII also count as slips.
- **Four letters of Warang Citi pass for one thing only,** though their two cases look like
  different ones. In either case, U+118A4 passes for `z` and not `Y`, U+118A6 for `E` and not `7`,
  U+118B5 for `O` and not `6`, and U+118BC for `y` and not `T`.

## Speed

A check looks up the newcomer's appearance and its sorted letters in two hash tables, and walks the
nearby branches of a trie of spellings. The last two are filed by their bare letters. These times
are for made-up names, from `cargo run --release --example scale 1000000` in hosts/rust. A check
gets slower as the distance grows, and one near the names' own length makes every name a match.

| Names | Loading | Peak memory | A check at distance 1 | At distance 2 |
|-|-|-|-|-|
| 1 million | 7 s | 0.5 GB | 0.5 ms | 7 ms |
| 4 million | 40 s | 2 GB | 1.2 ms | 13 ms |

With fillers, the trie also has each name without those at its ends, and a check walks it once more
for each way to take them off the newcomer. With 30 fillers and a million popular names, loading
takes about a tenth longer and no more memory. At distance 1, a check takes as long as ever if the
newcomer has no filler, about 1.5 times as long with one, and 4 times with two at each end. If every
registered name has a filler, loading and those checks take up to twice as long again.

Closing an account looks at every name. Among a million, it takes about 30 ms for an account with
5,000 of them, and 1.4 s for one with nearly all.

Two kinds of registry are much slower:

- **Names in a script with thousands of letters are slow to load and to check.** The trie tries
  every start of up to `max_distance + 1` letters, and here nearly every name has its own. Among
  300,000 random Chinese names, a check takes up to 0.1 s, which is about half as long as a scan.
  Loading a million of them takes 30 to 70 s.
- **Many anagrams with a dozen short words each are slow to check.** A check of those letters
  searches each one's word orders. With 10,000 such names, which someone would have to register on
  purpose, it takes several seconds. A newcomer with accents or lookalikes takes about as long as
  its plain spelling.

## The small caller's limits

If the index rejects a name or a line, the small caller prints the problem and exits with 1. It says
which line, if the problem is in its file.

It can't tell that its file was cut short. A last line that's cut to `closed ann 17994` dates the
closing in 1970, and so frees her names at once.

It reads a file whose lines end in CR alone as one line. If that starts with a comment, nothing is
loaded, and every name is allowed.
