// Finds a registered name's stem in a newcomer, with fillers added, dropped or changed.

part proofs/padding

import ./appearance { bare, bare_letters, skeleton, stand_ins }
import ./disguise {
  DisguisedCharacter, among_bare, disguised_characters, explain, is_at_a_bare_place, placed,
}
import ./distance { distance_by, edit_distance, prefix_distance }
import ./fillers { Fillers, Span, listed_fillers_make_up, middles_are_cores }
import ./likeness { Likeness }
import ./names { NameKey, text_of }
import ./slips { Mistyping, Slip, find_mistyping, with_slips }
import ./words { as_keys, as_texts, joined, words_to_find }

// All that differs between two names that share a stem.
pub data Padding {
  // As the registered name has it, without its overlooked characters.
  stem: Text,
  // Its position is one in the whole registered name, and counts overlooked characters too.
  slip: Slip?,
  in_registered: Trimmings,
  in_newcomer: Trimmings,
}

// What one name has besides the stem.
pub data Trimmings {
  // The fillers on each side, from left to right, in the form in which they're compared.
  before: List<Text>,
  after: List<Text>,
  // Each is overlooked, or stands for a character of the stem or of a filler.
  disguised: List<DisguisedCharacter>,
}

// The newcomer is one of the registered name's stems, with fillers added, dropped or changed.
pub spec fn share_a_stem(
  fillers: Fillers,
  registered: [Char],
  spelling: Str,
  newcomer: [Char],
  max_distance: Int,
) -> Bool {
  opaque
  any stem: Span {
    any middle: Span {
      is_reading(fillers, registered, spelling, stem, newcomer, middle, max_distance)
    }
  }
}

// The newcomer has fillers around `middle`, which passes for `stem`.
pub spec fn is_reading(
  fillers: Fillers,
  registered: [Char],
  spelling: Str,
  stem: Span,
  newcomer: [Char],
  middle: Span,
  max_distance: Int,
) -> Bool {
  fillers.is_stem(words_to_find(registered, spelling, :by_shape), stem)
    and fillers.surround(bare(newcomer), middle)
    and passes_for(bare(registered), stem, bare(newcomer), middle, max_distance)
}

spec fn passes_for(
  old_letters: [Char],
  stem: Span,
  new_letters: [Char],
  middle: Span,
  max_distance: Int,
) -> Bool {
  if stem.end > old_letters.size or middle.end > new_letters.size { return false }
  has_a_filler = stem.start > 0
    or stem.end < old_letters.size
    or middle.start > 0
    or middle.end < new_letters.size
  slips = distance_by(stem.within(old_letters), middle.within(new_letters), :by_shape)
  has_a_filler and (slips == 0 or (slips == 1 and stem.end - stem.start >= 6 and max_distance > 0))
}

// It shows all that differs in one reading, and no other reading is to be preferred.
pub spec fn Padding.is_real(
  self,
  fillers: Fillers,
  registered: [Char],
  spelling: Str,
  newcomer: [Char],
  max_distance: Int,
) -> Bool {
  opaque
  any stem: Span {
    any middle: Span {
      is_reading(fillers, registered, spelling, stem, newcomer, middle, max_distance)
        and @shows(fillers, registered, stem, newcomer, middle)
        and is_preferred(fillers, registered, spelling, stem, newcomer, middle, max_distance)
    }
  }
}

spec fn is_preferred(
  fillers: Fillers,
  registered: [Char],
  spelling: Str,
  stem: Span,
  newcomer: [Char],
  middle: Span,
  max_distance: Int,
) -> Bool {
  every other_stem: Span {
    every other_middle: Span {
      if is_reading(
        fillers, registered, spelling, other_stem, newcomer, other_middle, max_distance,
      ) {
        standing(fillers, bare(registered), stem, bare(newcomer), middle)
          <= standing(fillers, bare(registered), other_stem, bare(newcomer), other_middle)
      }
    }
  }
}

// No slip comes first, then the longest stem, and then the fewest fillers.
spec fn standing(
  fillers: Fillers,
  old_letters: [Char],
  stem: Span,
  new_letters: [Char],
  middle: Span,
) -> (Int, Int, Int) {
  (
    distance_by(stem.within(old_letters), middle.within(new_letters), :by_shape),
    stem.start - stem.end,
    fillers.fewest_in(stem.before(old_letters))
      + fillers.fewest_in(stem.after(old_letters))
      + fillers.fewest_in(middle.before(new_letters))
      + fillers.fewest_in(middle.after(new_letters)),
  )
}

spec fn Padding.shows(
  self,
  fillers: Fillers,
  registered: [Char],
  stem: Span,
  newcomer: [Char],
  middle: Span,
) -> Bool {
  opaque
  letters = stem.within(bare(registered))
  @stem.chars.remaining() == letters
    and Int(@slip is not none) == distance_by(letters, middle.within(bare(newcomer)), :by_shape)
    and as_typed(letters, stem.start, @slip, registered) is some(typed)
    and @in_registered.show(fillers, registered, stem, letters)
    and @in_newcomer.show(fillers, newcomer, middle, typed)
}

// What the slip makes of a stem that starts at `start`, or none unless it's at its place in the
// key.
spec fn as_typed(stem: [Char], start: Size, slip: Slip?, key: [Char]) -> [Char]? {
  made = slip else return stem
  at = among_bare([made], key)[0].position() - start
  if at >= 0 and is_at_a_bare_place(made, key) {
    with_slips(stem, [made.moved_to(at)])
  } else {
    none
  }
}

// Once its disguises are seen through, the key is these fillers around `middle`.
spec fn Trimmings.show(self, fillers: Fillers, key: [Char], span: Span, middle: [Char]) -> Bool {
  (before, after) = (as_keys(@before), as_keys(@after))
  fillers.is_spelling(before, span.before(bare(key)))
    and fillers.is_spelling(after, span.after(bare(key)))
    and explain(@disguised, key, joined(before) + middle + joined(after))
}

// How an imitator makes a name, before disguising it: by typing a stem, with fillers around it.
pub data Imitation { stem: Span, before: List<NameKey>, typed: List<Char>, after: List<NameKey> }

pub spec fn Imitation.letters(self) -> [Char] { joined(@before) + @typed + joined(@after) }

pub spec fn Imitation.is_of(
  self,
  fillers: Fillers,
  registered: [Char],
  spelling: Str,
  max_distance: Int,
) -> Bool {
  stem = @stem.within(bare(registered))
  fillers.is_stem(words_to_find(registered, spelling, :by_shape), @stem)
    and @before.size <= 2
    and @after.size <= 2
    and @before.all(word => fillers.words.has(word))
    and @after.all(word => fillers.words.has(word))
    and (stem.size < bare(registered).size or @typed.size < @letters().size)
    and edit_distance(stem, @typed) <= if stem.size >= 6 and max_distance > 0 { 1 } else { 0 }
}

// A shorter stem is one slip from too many honest words.
const min_size_for_a_slip = 6

pub fn slips_allowed(stem_size: Size, max_distance: u8) -> u8 {
  if stem_size >= min_size_for_a_slip { min(max_distance, 1) } else { 0 }
}

// A name's bare letters, cut into a middle and the fewest fillers on each side of it.
type Cut { before: List<NameKey>, middle: Span, after: List<NameKey> }

fn Cut.at(middle: Span, letters: [Char], fillers: Fillers) -> Cut {
  proved require fillers.surround(letters, middle)
  claim result.middle == middle and result.is_of(letters, fillers)

  Cut {
    before: fillers.spell(letters[..middle.start]) else panic("a span has fillers before it"),
    middle,
    after: fillers.spell(letters[middle.end..]) else panic("a span has fillers after it"),
  }
}

fn Cut.filler_count(self) -> Int { @before.size + @after.size }

// One way to read the newcomer's middle as a stem.
type Reading { registered: Cut, newcomer: Cut, mistyping: Mistyping }

// The least is preferred.
fn Reading.rank(self) -> (Int, Int, Int) {
  filler_count = @registered.filler_count() + @newcomer.filler_count()
  (@mistyping.slips.size, -@registered.middle.size(), filler_count)
}

// Returns the preferred reading, if there is any. `spelling` is the registered name as it was
// written.
pub fn find_padding(
  fillers: Fillers,
  registered: [Char],
  spelling: Str,
  newcomer: [Char],
  max_distance: u8,
) -> Padding? {
  claim (result is not none) == share_a_stem(fillers, registered, spelling, newcomer, max_distance)
  claim if result is some(found) {
    found.is_real(fillers, registered, spelling, newcomer, max_distance)
  }

  if fillers.words.is_empty() { return none }
  best = try best_reading(fillers, registered, spelling, newcomer, max_distance)
  best.padding(fillers, registered, newcomer)
}

fn best_reading(
  fillers: Fillers,
  registered: [Char],
  spelling: Str,
  newcomer: [Char],
  max_distance: u8,
) -> Reading? {
  claim (result is not none) == share_a_stem(fillers, registered, spelling, newcomer, max_distance)
  claim if result is some(best) {
    (stem, middle) = (best.registered.middle, best.newcomer.middle)
    best.is_of(bare(registered), bare(newcomer), fillers)
      and is_reading(fillers, registered, spelling, stem, newcomer, middle, max_distance)
      and is_preferred(fillers, registered, spelling, stem, newcomer, middle, max_distance)
  }

  (old_letters, new_letters) = (bare_letters(registered), bare_letters(newcomer))
  stems = fillers.stems(words_to_find(registered, spelling, :by_shape))
  middles = fillers.spans(new_letters)
  var best: Reading? = none
  for i, stem in stems {
    invariant if best is some(found) {
      found.is_of(old_letters, new_letters, fillers)
        and is_reading(
          fillers, registered, spelling, found.registered.middle, newcomer, found.newcomer.middle,
          max_distance,
        )
    }

    invariant every tried in stems[..i] {
      is_best_for(best, fillers, old_letters, tried, new_letters, middles, max_distance)
    }

    for j, middle in middles {
      invariant if best is some(found) {
        found.is_of(old_letters, new_letters, fillers)
          and is_reading(
            fillers, registered, spelling, found.registered.middle, newcomer, found.newcomer.middle,
            max_distance,
          )
      }

      invariant every tried in stems[..i] {
        is_best_for(best, fillers, old_letters, tried, new_letters, middles, max_distance)
      }

      invariant is_best_for(
        best,
        fillers,
        old_letters,
        stem,
        new_letters,
        middles[..j],
        max_distance,
      )

      reading = read_as(fillers, old_letters, stem, new_letters, middle, max_distance) else continue
      if best is some(earlier) and earlier.rank() <= reading.rank() { continue }
      best = reading
    }
  }

  best
}

fn read_as(
  fillers: Fillers,
  old_letters: [Char],
  stem: Span,
  new_letters: [Char],
  middle: Span,
  max_distance: u8,
) -> Reading? {
  proved require fillers.surround(old_letters, stem) and fillers.surround(new_letters, middle)
  claim (result is not none) == passes_for(old_letters, stem, new_letters, middle, max_distance)
  claim if result is some(found) {
    found.registered.middle == stem
      and found.newcomer.middle == middle
      and found.is_of(old_letters, new_letters, fillers)
  }

  if stem.size() == old_letters.size and middle.size() == new_letters.size { return none }
  limit = slips_allowed(stem.size(), max_distance)
  if (stem.size() - middle.size()).abs() > limit { return none }
  mistyping = try find_mistyping(
    old_letters[stem.start..stem.end],
    new_letters[middle.start..middle.end],
    limit,
    :by_shape,
  )

  Reading {
    registered: Cut.at(stem, old_letters, fillers),
    newcomer: Cut.at(middle, new_letters, fillers),
    mistyping,
  }
}

fn Reading.padding(self, fillers: Fillers, registered: [Char], newcomer: [Char]) -> Padding {
  proved require @is_of(bare(registered), bare(newcomer), fillers)
  claim result.shows(fillers, registered, @registered.middle, newcomer, @newcomer.middle)

  (span, letters) = (@registered.middle, bare_letters(registered))
  stem = letters[span.start..span.end]
  slips = @mistyping.slips.map(slip => slip.moved_to(span.start + slip.position()))
  Padding {
    stem: text_of(stem),
    slip: placed(slips, registered).first(),
    in_registered: @registered.trimmings(fillers, registered, stem),
    in_newcomer: @newcomer.trimmings(fillers, newcomer, @mistyping.typed),
  }
}

// `middle` has what each of the middle's letters stands for.
fn Cut.trimmings(self, fillers: Fillers, key: [Char], middle: [Char]) -> Trimmings {
  proved require @is_of(bare(key), fillers)
  proved require Likeness.by_shape.equates_all(middle, @middle.within(bare(key)))
  claim result.show(fillers, key, @middle, middle)

  letters = @before.flat_map(word => word) + middle + @after.flat_map(word => word)
  Trimmings {
    before: as_texts(@before),
    after: as_texts(@after),
    disguised: disguised_characters(key, letters),
  }
}
