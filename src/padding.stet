// Finds a registered name's stem in a newcomer, with fillers added, dropped or changed. The part
// of the newcomer that passes for the stem is called its middle.

part proofs/padding

import ./appearance { bare, bare_letters, skeleton, stand_ins }
import ./disguise {
  DisguisedCharacter, among_bare, disguised_characters, explain, is_at_a_bare_place, placed,
}
import ./distance { distance_by, edit_distance, prefix_distance }
import ./fillers { Fillers, Span, listed_fillers_make_up, surrounded_runs_are_cores }
import ./likeness { Likeness }
import ./names { NameKey, text_of }
import ./pairing { Pairing }
import ./slips { Mistyping, Slip, find_mistyping, with_slips }
import ./words { as_keys, as_texts, joined, words_to_find }

// All that differs between two names that share a stem.
pub data Padding {
  // As the registered name has it, without its overlooked characters.
  stem: Text,
  // Its position is one in the whole registered name, and counts overlooked characters too.
  slip: Slip?,
  in_registered: Trimmings,
  in_newcomer: Trimmings,
}

// What one name has besides the stem.
pub data Trimmings {
  // The fillers on each side, from left to right, in the form in which they're compared.
  before: List<Text>,
  after: List<Text>,
  // Each is overlooked, or stands for a character of the stem or of a filler.
  disguised: List<DisguisedCharacter>,
}

// The newcomer is one of the registered name's stems, with fillers added, dropped or changed.
pub spec fn share_a_stem(pairing: Pairing) -> Bool {
  opaque
  any stem: Span {
    any middle: Span { is_reading(pairing, stem, middle) }
  }
}

// The newcomer has fillers around `middle`, which passes for `stem`.
spec fn is_reading(pairing: Pairing, stem: Span, middle: Span) -> Bool {
  pairing.fillers.is_stem(words_to_find(pairing.registered, pairing.spelling, :by_shape), stem)
    and pairing.fillers.surround(bare(pairing.newcomer), middle)
    and passes_for(pairing, stem, middle)
}

spec fn passes_for(pairing: Pairing, stem: Span, middle: Span) -> Bool {
  (old_letters, new_letters) = (bare(pairing.registered), bare(pairing.newcomer))
  if stem.end > old_letters.size or middle.end > new_letters.size { return false }
  has_a_filler = stem.start > 0
    or stem.end < old_letters.size
    or middle.start > 0
    or middle.end < new_letters.size
  slips = distance_by(stem.within(old_letters), middle.within(new_letters), :by_shape)
  has_a_filler
    and (slips == 0 or (slips == 1 and stem.end - stem.start >= 6 and pairing.max_distance > 0))
}

// It shows all that differs in one reading, and no other reading is to be preferred.
pub spec fn Padding.is_real(self, pairing: Pairing) -> Bool {
  opaque
  any stem: Span {
    any middle: Span {
      is_reading(pairing, stem, middle)
        and @shows(pairing, stem, middle)
        and is_preferred(pairing, stem, middle)
    }
  }
}

spec fn is_preferred(pairing: Pairing, stem: Span, middle: Span) -> Bool {
  every other_stem: Span {
    every other_middle: Span {
      if is_reading(pairing, other_stem, other_middle) {
        standing(pairing, stem, middle) <= standing(pairing, other_stem, other_middle)
      }
    }
  }
}

// No slip comes first, then the longest stem, and then the fewest fillers.
spec fn standing(pairing: Pairing, stem: Span, middle: Span) -> (Int, Int, Int) {
  (old_letters, new_letters) = (bare(pairing.registered), bare(pairing.newcomer))
  (
    distance_by(stem.within(old_letters), middle.within(new_letters), :by_shape),
    stem.start - stem.end,
    pairing.fillers.fewest_in(stem.before(old_letters))
      + pairing.fillers.fewest_in(stem.after(old_letters))
      + pairing.fillers.fewest_in(middle.before(new_letters))
      + pairing.fillers.fewest_in(middle.after(new_letters)),
  )
}

spec fn Padding.shows(self, pairing: Pairing, stem: Span, middle: Span) -> Bool {
  opaque
  letters = stem.within(bare(pairing.registered))
  @stem.chars.remaining() == letters
    and Int(@slip is not none)
      == distance_by(letters, middle.within(bare(pairing.newcomer)), :by_shape)
    and as_typed(letters, stem.start, @slip, pairing.registered) is some(typed)
    and @in_registered.show(pairing.fillers, pairing.registered, stem, letters)
    and @in_newcomer.show(pairing.fillers, pairing.newcomer, middle, typed)
}

// What the slip makes of a stem that starts at `start`, or none unless it's at its place in the
// key.
spec fn as_typed(stem: [Char], start: Size, slip: Slip?, key: [Char]) -> [Char]? {
  made = slip else return stem
  at = among_bare([made], key)[0].position() - start
  if at >= 0 and is_at_a_bare_place(made, key) {
    with_slips(stem, [made.moved_to(at)])
  } else {
    none
  }
}

// Once its disguises are seen through, the key is these fillers around `inside`.
spec fn Trimmings.show(self, fillers: Fillers, key: [Char], span: Span, inside: [Char]) -> Bool {
  (before, after) = (as_keys(@before), as_keys(@after))
  fillers.is_spelling(before, span.before(bare(key)))
    and fillers.is_spelling(after, span.after(bare(key)))
    and explain(@disguised, key, joined(before) + inside + joined(after))
}

// How an imitator makes a name, before disguising it: by typing a stem, with fillers around it.
pub data Imitation { stem: Span, before: List<NameKey>, typed: List<Char>, after: List<NameKey> }

pub spec fn Imitation.letters(self) -> [Char] { joined(@before) + @typed + joined(@after) }

pub spec fn Imitation.is_of(self, pairing: Pairing) -> Bool {
  Pairing { registered, spelling, max_distance, fillers, .. } = pairing
  stem = @stem.within(bare(registered))
  fillers.is_stem(words_to_find(registered, spelling, :by_shape), @stem)
    and @before.size <= 2
    and @after.size <= 2
    and @before.all(word => fillers.words.has(word))
    and @after.all(word => fillers.words.has(word))
    and (stem.size < bare(registered).size or @typed.size < @letters().size)
    and edit_distance(stem, @typed) <= if stem.size >= 6 and max_distance > 0 { 1 } else { 0 }
}

// A shorter stem is one slip from too many honest words.
const min_size_for_a_slip = 6

pub fn slips_allowed(stem_size: Size, max_distance: u8) -> u8 {
  if stem_size >= min_size_for_a_slip { min(max_distance, 1) } else { 0 }
}

// Returns the preferred reading, if there is any.
pub fn find_padding(pairing: Pairing) -> Padding? {
  claim (result is not none) == share_a_stem(pairing)
  claim if result is some(found) { found.is_real(pairing) }

  if pairing.fillers.words.is_empty() { return none }
  readings = readings_of(pairing)
  best = try readings.min_by(reading => reading.rank())
  proof the_least_is_preferred(best, readings, pairing)
  best.padding(pairing)
}

// One way to read the newcomer's middle as a stem.
type Reading { stem: Cut, middle: Cut, mistyping: Mistyping }

// The least is preferred.
fn Reading.rank(self) -> (Int, Int, Int) {
  (@mistyping.slips.size, -@stem.span.size(), @stem.filler_count() + @middle.filler_count())
}

fn readings_of(pairing: Pairing) -> List<Reading> {
  claim are_the_readings(result, pairing)

  (old_letters, new_letters) = (bare_letters(pairing.registered), bare_letters(pairing.newcomer))
  stems = pairing.fillers.stems(words_to_find(pairing.registered, pairing.spelling, :by_shape))
  middles = pairing.fillers.spans(new_letters)
  pairs = every_pair(stems, middles)
  readings =
    pairs.filter_map(((stem, middle)) => read_as(pairing, old_letters, stem, new_letters, middle))
  prove every pair in pairs {
    if is_reading(pairing, pair.0, pair.1) { has_reading(readings, pair.0, pair.1) }
  }

  readings
}

fn every_pair(stems: [Span], middles: [Span]) -> List<(Span, Span)> {
  claim every stem: Span {
    every middle: Span {
      result.has((stem, middle)) == (stems.has(stem) and middles.has(middle))
    }
  }

  stems.flat_map(stem => middles.map(middle => (stem, middle)))
}

fn read_as(
  pairing: Pairing,
  old_letters: [Char],
  stem: Span,
  new_letters: [Char],
  middle: Span,
) -> Reading? {
  proved require old_letters == bare(pairing.registered) and new_letters == bare(pairing.newcomer)
  proved require pairing.fillers.is_stem(
    words_to_find(pairing.registered, pairing.spelling, :by_shape),
    stem,
  )
  proved require pairing.fillers.surround(new_letters, middle)
  claim (result is not none) == is_reading(pairing, stem, middle)
  claim if result is some(found) {
    found.stem.span == stem and found.middle.span == middle and found.is_of(pairing)
  }

  if stem.size() == old_letters.size and middle.size() == new_letters.size { return none }
  limit = slips_allowed(stem.size(), pairing.max_distance)
  if (stem.size() - middle.size()).abs() > limit { return none }
  mistyping = try find_mistyping(
    old_letters[stem.start..stem.end],
    new_letters[middle.start..middle.end],
    limit,
    :by_shape,
  )

  Reading {
    stem: Cut.at(stem, old_letters, pairing.fillers),
    middle: Cut.at(middle, new_letters, pairing.fillers),
    mistyping,
  }
}

fn Reading.padding(self, pairing: Pairing) -> Padding {
  proved require @is_of(pairing)
  claim result.shows(pairing, @stem.span, @middle.span)

  (span, letters) = (@stem.span, bare_letters(pairing.registered))
  stem = letters[span.start..span.end]
  slips = @mistyping.slips.map(slip => slip.moved_to(span.start + slip.position()))
  Padding {
    stem: text_of(stem),
    slip: placed(slips, pairing.registered).first(),
    in_registered: @stem.trimmings(pairing.fillers, pairing.registered, stem),
    in_newcomer: @middle.trimmings(pairing.fillers, pairing.newcomer, @mistyping.typed),
  }
}

// A name's bare letters, cut into a span and the fewest fillers on each side of it.
type Cut { before: List<NameKey>, span: Span, after: List<NameKey> }

fn Cut.at(span: Span, letters: [Char], fillers: Fillers) -> Cut {
  proved require fillers.surround(letters, span)
  claim result.span == span and result.is_of(letters, fillers)

  Cut {
    before: fillers.spell(letters[..span.start]) else panic("a span has fillers before it"),
    span,
    after: fillers.spell(letters[span.end..]) else panic("a span has fillers after it"),
  }
}

fn Cut.filler_count(self) -> Int { @before.size + @after.size }

// `inside` has what each of the span's letters stands for.
fn Cut.trimmings(self, fillers: Fillers, key: [Char], inside: [Char]) -> Trimmings {
  proved require @is_of(bare(key), fillers)
  proved require Likeness.by_shape.equates_all(inside, @span.within(bare(key)))
  claim result.show(fillers, key, @span, inside)

  letters = @before.flat_map(word => word) + inside + @after.flat_map(word => word)
  Trimmings {
    before: as_texts(@before),
    after: as_texts(@after),
    disguised: disguised_characters(key, letters),
  }
}
