# Reviews

## 2027-01-08, at 1fb7a59

Unless a case says otherwise, the distance is 1, the fillers are the small caller's, the registered
name is popular, and someone else asks. `<U+200B>` stands for that character.

### What was tried

All through the Rust crate. These found nothing beyond what's listed below or in NOTES.md:

- About 40,000 checks beside a new model, written in Python, at distances 0 to 3. They were mixed
  with registrations, retirements, closings, transfers and exceptions. Every recommendation, reason,
  kind of match, order and list of closed names agreed. So did checks on 16 threads at once.
- Each character of Unicode 14 below U+20000 in its other cases and normal forms, each accent and
  control character inside a slip, a rearrangement and a padded name, and the 1,400 letters and
  digits that ICU 72 confuses with ASCII ones.
- The period's edges, a period of 0, dates before 1970 and 17,000 years away, and times out of range.
- A million names, where closing 5,000 took 50 ms. Also 300,000 Chinese names, 65,536 names that all
  look alike, a name with 200,000 accents, and a distance of 255.
- The small caller, on CR LF, a byte order mark, bad times, names such as `closed`, and a cut file.

### Bugs

Both need names with characters outside ASCII.

**1. An accented newcomer can make one check take two minutes.**

- Input: with no fillers, register 10,000 names of 63 characters. Each is `aaaa-` 11 times, and then
  one of the first 10,000 orders of `bcefgjkp`. Check `á` 44 times followed by `pkjgfecb`.
- Right answer: allowed, in "several seconds". That's the cost that README.md gives, and the owner
  accepted, for 10,000 anagrams with a dozen short words. With `a` for `á`, it takes 10 s.
- What it did: allowed, after 123 s, and 153 s in another run. README.md has the service hold a lock
  over the check, so everyone else would wait. A check of `requests` stays quick.
- Fewer names will do if they're longer. With 100 of 206 characters (17 `a`s to a word), the check
  took 4 s. With one name of 18,000 `a`s to a word, it took 38 s, and 0.4 s without the accents.
  The worst that README.md gives for a pair of that length is 2 s.

**2. A disguise can still get a rearrangement or a slip allowed.** This one is minor.

| Registered | Newcomer | The disguise |
|-|-|-|
| `html<U+FF12>text` | `text2html` | A wide `2` |
| `FastXMLP<U+200B>arser` | `xml-fast-parser` | A space with no width |
| `fast<U+2212>yaml<U+2212>parser` | `yaml-fast-parser` | Minus signs for hyphens |
| `한국어` | `<U+1112><U+200B><U+1161><U+11AB>국아` | A space with no width, inside `한` |

- Right answer: at least a review. By rule 8 in NOTES.md, a slip or a rearrangement is never allowed
  because of invisible characters or one-for-one lookalikes "in either name". Without its disguise,
  each pair is refused.
- What it did: allowed each with no matches, at distance 2 as well.
- The ticket for disguises said that words are cut as before. So for the first three, the owner may
  prefer to narrow rule 8.

### For the owner to decide

Each of these was seen, and could hurt a user, though it may be deliberate.

Gaps that the documents didn't name:

- **A name can be written backward.** `<U+202E>stseuqer` is allowed beside `requests`, at distance 2
  too. That invisible character reverses the rest, so a browser would show exactly `requests`.
- **A slip gets through if the scope marks are dropped too.** Beside `@babel/core`, `babel-core` and
  `@babel/croe` are refused, and `babel-croe-js` is reviewed. But `babel-croe` is allowed, at distance
  2 too. That follows the ticket for fillers, though README.md's list of what's proved ruled it out.
- **Most letters with a stroke or a hook count only as slips,** as do letters that look like a hyphen
  or a dot. `cølørama` is refused beside `colorama`, but `rɇquɇsts` is allowed beside `requests`, and
  `fast<U+2CBB>yaml<U+2CBB>parser` beside `fast-yaml-parser`.
- **The small caller can't tell that its file was cut inside a number.** A last line that's cut to
  `closed ann 17994` frees her names at once.

Gaps that they do name:

- **Closing leaves a future retirement as it is,** which is the open question in NOTES.md. A name
  that's due to retire on day 5,000, and whose owner is closed on day 10, isn't in the list to log,
  and is still `Taken` on day 1,000. By the ticket, it would be free on day 190.
- **A closed account can take its names back.** The check allows it as `OwnName`.
- **An exception outlives its holder.** Once the period of a closed account's `preact` is over, a
  stranger is allowed that name beside `react`, as `Approved`.
- **Registering again replaces the popularity.** README.md's sample registers what's allowed with 0.
  If the owner of `requests` sends `Requests` that way, `python-requests` is then allowed for anyone.
- **Two kinds of change together get through:** `json-sedre` and `json-serde-rs` beside `serde_json`,
  `rnomnet` and `rnoment-js` beside `moment`, and `pyhton-requests` beside `requests`. So do
  `serde-rs-json` and `py-node-js-requests`.
- **Digits use up the 12 words.** `k8s-i18n-a11y-e2e-l10n` is allowed beside `k8s-i18n-a11y-l10n-e2e`.
- **Some lookalikes count only as slips:** `p⍺nd⍺s` is allowed beside `pandas`, `µµid` beside `uuid`,
  `力夕口グ` beside `カタログ`, and `r<U+0345>e<U+0345>quests` beside `requests`.

## 2027-01-08, at 8a24098

A second review of the same code, which looked where the first didn't. The same defaults apply. The
first review's bugs are still open, and aren't repeated.

### What was tried

All through the Rust crate, and mostly as `stet release` builds it. These found nothing beyond
what's listed below:

- 90,000 checks in 3,000 small registries, at distances 0 to 3, on names and fillers drawn from
  marks, controls, ligatures and other characters that decompose. None panicked. Whole reports were
  the same from `build` and `release`, and with the names and fillers given in reverse order.
  `canonical_name` left each canonical form as it was.
- Two million rounds of changing a name and an exception, and calls from 25,000 short-lived threads
  with small stacks. Memory didn't grow. A check that's stopped by a memory limit leaves the index
  usable.
- 200,000 accents in the wrong order, 200,000 ligatures, 1,000 fillers, and long names of η that
  make the search for swapped ends slow. The last took 2.3 s at worst, about what README.md says.
- README.md's two samples, and the small caller on a pipe, a folder, a time in milliseconds, a blank
  newcomer, and lines in odd orders.

### Bug

**A short newcomer with many invisible characters takes gigabytes to check, in an ordinary registry.**

- Input: at distance 2, which is the small caller's, register the 676 names from `aa` to `zz`. They
  needn't be popular. Check `os` followed by 200,000 of `<U+200B>`, which is 600 KB.
- Right answer: a review, in a second or two and without endangering the service. NOTES.md says that
  a name may be any length, and the worst that README.md gives for this length is 2 s. This is neither
  of its two slow kinds of registry. `os` alone takes 1 ms, and with 200,000 `x`s it takes 4 ms.
- What it did: gave the review after 22 s, with a peak of **5.9 GB**, where the index takes 4 MB. The
  accent U+0301 does the same. ASCII's U+0001 takes 5 s, and as much memory.
- The cost grows with both the newcomer's length and the number of matches. Among the million names of
  the `scale` example, which take 0.4 GB, `os` with 100,000 took 30 s and 6.9 GB. At distance 1, with
  200,000, it took 5 s and 1 GB.
- Anyone who may ask for a name can do this, with no need to register one first. README.md has the
  service hold a lock over the check, and running out of memory would end its process.
- README.md promises that each `Disguised` match has every disguised character, so the owner may have
  to choose between that and names of any length. A service is safe if it limits length (with 214
  characters, that check among a million took 0.1 s) or uses `Limits::memory`. README.md advises
  neither.

### For the owner to decide

Each of these was seen, and could hurt a user, though it may be deliberate.

- **The first review's Hangul case isn't only Hangul's.** Bengali and Tamil have vowels that split in
  two as well. Beside `কোমল`, `কোমর` is refused, but `ক<U+09C7><U+200B><U+09BE>মর` is allowed, at
  distance 2 too. That's against rule 8 in the same way, and README.md names only Hangul.
- **A filler at the end of a scope counts as one in the middle.** Beside `@babel/core`,
  `@js-babel/core` is reviewed, but `@babel-js/core` and `@babeljs/core` are allowed.
  `@babel-node/core` is allowed at distance 2 too. That's a natural way to imitate a scope.
- **Some small capitals, and digits such as `3` for `e`, count only as slips.** `ᴇxᴘʀᴇꜱꜱ` is allowed
  beside `express`, at distance 2 too, and `r3qu3sts` beside `requests`.
- **A name that can't be seen at all isn't blank.** `<U+200B>` alone is allowed.
- **An owner can be refused a name that she already holds.** If `react` and `preact` are both popular
  and have no exception, each owner's check of her own name is refused. A stranger can also get her
  reviewed: `yaml-fast-parser` is allowed beside `fastyamlparser`, and once it's registered, the older
  name's owner is reviewed for it. This matters if the service checks each new release.
- **Small letters after a run of capitals take its last capital.** `pdf-py` is reviewed beside
  `PDF.js`, but allowed beside `PDFjs`. `pdf-to-html-parse` is allowed beside `ParseHTMLtoPDF`.
- **Chinese names are slow to load too.** A million random ones took 68 s, and a million of the `scale`
  example's took 5 s. README.md gives only the cost of checking them.
- **The small caller reads a file whose lines end in CR alone as one line.** If it starts with a
  comment, as registry.txt does, nothing is loaded, and every name is allowed with no warning.
