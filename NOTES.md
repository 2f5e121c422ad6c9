# Notes

## Open questions
- **Does the registry already hold names that differ only in case or separators?** Here `foo-bar`
  and `foobar` are one name with one owner, so registering the second for someone else fails with
  `Taken`. The service has to settle such pairs when it loads them.
- **Is an exception meant for one applicant?** The spec speaks only of a pair, so it's a pair of
  names, in either order. It holds for whoever asks, even after a name changes hands, until the
  service withdraws it.
- **Is a retired name protected from its own last owner?** Here it isn't: they may take it back.

## Rules that must always hold
1. Every indexed name within the chosen edit distance of a newcomer is found.
2. Names that differ only in case or separators are the same name. Respelling a newcomer that way
   never changes the answer.
3. An exception covers only its own pair.
4. A retired name stays protected for the set period, and no longer.
5. Nobody is given a name that's protected for someone else, unless the service transfers it.
6. A newcomer that's close to someone else's name is never allowed without an exception, and one
   that's close to nobody else's is always allowed.
7. The differences that are reported are the real ones.
