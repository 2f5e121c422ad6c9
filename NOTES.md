# Notes

## Rules that must always hold
1. Every indexed name within the chosen edit distance of a newcomer is found, until its protection
   has ended.
2. Names that differ only in case or separators are the same name. Respelling a newcomer that way
   never changes the answer.
3. An exception covers only its own pair.
4. A retired name stays protected for the set period, and no longer.
5. Nobody is given a name that's protected for someone else, unless the service transfers it.
6. A newcomer that's close to someone else's name is never allowed without an exception, and one
   that's close to nobody else's, or has an exception for each such name, is always allowed.
7. The differences that a match reports are real, and are all that differs. For a `Padded` match,
   those are its stem, fillers, slip and disguised characters.
8. Unless the two names have an exception, a slip or a rearrangement of someone else's protected
   name is never allowed because of invisible characters, accents or one-for-one lookalikes in
   either name. Nor is a slip allowed because `@`, `/` or `:` was added, dropped or moved. This is
   about canonical forms, and not what's typed or displayed. It's also about the words as they're
   cut, and a disguise in a registered name may hide where they meet.
9. A stem of someone else's popular protected name, with fillers added, dropped or changed, is never
   allowed unless the two names have an exception, however it's disguised.
10. Disguises and fillers only add matches, and never get a name refused. A name that's close in one
    of the other four ways is reported just for those, and every match that's found without fillers
    stays exactly as it is with them.
11. Closing an account leaves none of its names live, and changes nobody else's name and no
    exception. It leaves a name that's already retired with its own date, even one in the future,
    and doesn't return it.
12. A name that's too long, has a direction control or has a split letter is never allowed or
    registered, in any spelling, and the failure changes nothing.

## Other rules
- An exception is a pair of names, in either order. It holds for whoever asks, even after a name
  changes hands or its protection ends, until the service withdraws it.
- A name has one owner, which may be a team's id. An empty id is an owner like any other.
- `register` follows the service's decision, whatever a check recommended. To give someone a name
  that's protected for another, transfer it first. A retired name keeps its date when it's
  transferred, and is live again once its owner registers it.
- Retiring a name twice fails. A retirement that's dated in the future protects the name until then,
  and for the period after it.
- A name whose protection has ended stays in memory, where `get` shows it, until it's registered
  again.
- An index's policy is fixed. To change it, fill a new index.
- Separators are `-`, `_`, `.`, white space, and Unicode's other dashes and connectors.
- A split letter's second part is a visible character, but its first may be a mark that's overlooked
  on its own, as in some Kannada and Balinese vowels. What splits it is anything that a disguise
  overlooks, including a sign such as `·` that passes for a separator.
- Case follows Unicode's default rules, so Turkish ı and İ only look like i, and aren't the same.
- A Greek iota subscript is a letter if it's typed on its own. So α, a subscript and then an acute
  is the same name as `ΑΊ`, and only looks like `ᾴ`. The spacing iota subscript ͺ is overlooked like
  an accent, though Unicode lists it under i.
- The Greek η passes for n or h, ν for v or n, and υ for u or y, in either case. μ only passes for
  m, and the long ſ only for s.
- Numerals above U+FFFF, such as Old Italic's one and ten, count as digits that can be lookalikes.
- A registered name's words are divided by separators, `@`, `/`, `:`, capitals and the edges of
  numbers, as it was last registered. So `yaml-fast-parser` is close to `fast-yaml-parser` but not
  to `fastyamlparser`, and respelling `react` as `r-e-a-c-t` makes `trace` close to it.
- A name's two ends can be swapped at any cut that leaves each with at least two characters.
- Numbers count toward a name's 12 words, so `k8s-i18n-a11y-l10n-e2e` isn't found with its last two
  parts swapped. A filler that comes after the 12th word can't be dropped.
- An accent belongs to the word before it, however it was typed, and even after a separator, `@`,
  `/` or `:`. After one of those three, it may also be read as a character of its own when a name's
  two ends are swapped.
- Words are compared in canonical form. So an order in which two words fuse into a new character, as
  lone Hangul jamo can, doesn't count as the same words.
- `@babel/core` and `babel-core` are different names that have the same words. So are `@` and `::`,
  which have none.
- Behind a disguise, a character that looks like `@`, `/` or `:` is left out of words and slips as
  those are, and is reported as overlooked. It doesn't start a word.
- A `Disguised` match doesn't always have the fewest disguised characters. Beside `fill`, a
  disguised `fll` has the last `l` dropped, and an `l` that looks like `i`.
- A stem starts and ends at the edge of a word, but the fillers beside it needn't. So `opencv` is a
  stem of `nodejs-opencv` with the fillers `node` and `js`, and `n0de`, which is three words, is one
  filler.
- "The fewest fillers" counts those of both names together.
- A `Padded` match gives a filler's bare letters, so `Node.JS` is `nodejs`. Of fillers that look
  alike, it gives the one that the name has exactly, if there is one.
- A letter that's added at the end of a stem has the position of the next bare letter, or of the
  name's end.
