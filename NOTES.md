# Notes

## Open questions
- **Does the registry already hold names that differ only in case or separators?** Here `foo-bar`
  and `foobar` are one name with one owner, so registering the second for someone else fails with
  `Taken`. The service has to settle such pairs when it loads them.
- **Is an exception meant for one applicant?** The spec speaks only of a pair, so it's a pair of
  names, in either order. It holds for whoever asks, even after a name changes hands, until the
  service withdraws it.
- **Is a retired name protected from its own last owner?** Here it isn't: they may take it back.
- **Should two kinds of change at once count as close?** Here each kind is looked for on its own.
  So `js0n-serde`, which both rearranges and disguises `serde_json`, isn't found. A similar
  character beside a slip counts as more slips.

## Rules that must always hold
1. Every indexed name within the chosen edit distance of a newcomer is found, until its protection
   has ended.
2. Names that differ only in case or separators are the same name. Respelling a newcomer that way
   never changes the answer.
3. An exception covers only its own pair.
4. A retired name stays protected for the set period, and no longer.
5. Nobody is given a name that's protected for someone else, unless the service transfers it.
6. A newcomer that's close to someone else's name is never allowed without an exception, and one
   that's close to nobody else's, or has an exception for each such name, is always allowed.
7. The differences that are reported are the real ones.

## Other rules
- Separators are `-`, `_`, `.`, white space, and Unicode's other dashes and connectors. A name with
  nothing else is blank, and can't be registered or checked. A name may be any length.
- Case follows Unicode's default rules, so Turkish ı and İ only look like i, and aren't the same.
- No letter takes part in two slips, so `ca` is three slips from `abc`.
- Similar characters come from a hand-made table of Latin, Cyrillic, Greek and Armenian letters,
  and not from Unicode's full list. `i`, `l` and `1` are alike, because of the capital I. Where a
  Greek letter's two cases look like different letters, only one counts: η is n, ν is v, υ is u and
  μ is m.
- A registered name's words are divided by separators, `@`, `/`, `:`, capitals and the edges of
  numbers, as it was last registered. Any name also matches with its two ends swapped, if each has
  at least two characters.
- An accent belongs to the word before it, however it was typed, and even after a separator.
- Words are compared in canonical form. So an order in which two words fuse into a new character, as
  lone Hangul jamo can, doesn't count as the same words.
- From a name's 12th word on, the rest moves as one word, so that no name can make checks hang.
- `@babel/core` and `babel-core` are different names that have the same words. So are `@` and `::`,
  which have none.
- A name has one owner, which may be a team's id.
- `register` follows the service's decision, whatever a check recommended. It only refuses a blank
  name, or one that's protected for someone else. To overrule that, transfer the name first.
- Retiring a name twice fails. A retirement that's dated in the future protects the name until then,
  and for the period after it.
- A name whose protection has ended stays in memory, where `get` shows it, until it's registered
  again.
- An index's policy is fixed. To change it, fill a new index.
