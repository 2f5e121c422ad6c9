// Finds a registered name's stem in a newcomer, with fillers added, dropped or changed.

import ./disguise { DisguisedCharacter, disguised_characters, placed }
import ./fillers { Fillers, Span }
import ./names { NameKey, text_of }
import ./slips { Mistyping, Slip, find_mistyping }
import ./words { bare_letters, words_to_find }

// All that differs between two names that share a stem.
pub data Padding {
  // As the registered name has it, without its overlooked characters.
  stem: Text,
  // Its position is one in the whole registered name, and counts overlooked characters too.
  slip: Slip?,
  in_registered: Trimmings,
  in_newcomer: Trimmings,
}

// What one name has besides the stem.
pub data Trimmings {
  // The fillers on each side, from left to right, in the form in which they're compared.
  before: List<Text>,
  after: List<Text>,
  // Each is overlooked, or stands for a character of the stem or of a filler.
  disguised: List<DisguisedCharacter>,
}

// A shorter stem is one slip from too many honest words.
const min_size_for_a_slip = 6

pub fn slips_allowed(stem_size: Size, max_distance: u8) -> u8 {
  if stem_size >= min_size_for_a_slip { min(max_distance, 1) } else { 0 }
}

// A name's compared letters, cut into a middle and the fewest fillers on each side of it.
type Cut { before: List<NameKey>, middle: Span, after: List<NameKey> }

fn Cut.at(middle: Span, letters: [Char], fillers: Fillers) -> Cut {
  Cut {
    before: fillers.spell(letters[..middle.start]) else panic("a span has fillers before it"),
    middle,
    after: fillers.spell(letters[middle.end..]) else panic("a span has fillers after it"),
  }
}

fn Cut.filler_count(self) -> Int { @before.size + @after.size }

// One way to read the newcomer's middle as a stem.
type Reading { registered: Cut, newcomer: Cut, mistyping: Mistyping }

// The least is preferred.
fn Reading.rank(self) -> (Int, Int, Int) {
  filler_count = @registered.filler_count() + @newcomer.filler_count()
  (@mistyping.slips.size, -@registered.middle.size(), filler_count)
}

// Returns the preferred reading, if there is any. `spelling` is the registered name as it was
// written.
pub fn find_padding(
  fillers: Fillers,
  registered: [Char],
  spelling: Str,
  newcomer: [Char],
  max_distance: u8,
) -> Padding? {
  if fillers.words.is_empty() { return none }
  (old_letters, new_letters) = (bare_letters(registered), bare_letters(newcomer))
  stems = fillers.stems(words_to_find(registered, spelling, :by_shape))
  middles = fillers.spans(new_letters)
  readings = stems.flat_map(
    stem => middles.filter_map(
      middle => read_as(fillers, old_letters, stem, new_letters, middle, max_distance)
    )
  )

  best = try readings.min_by(reading => reading.rank())
  span = best.registered.middle
  stem = old_letters[span.start..span.end]
  slips = best.mistyping.slips.map(slip => slip.moved_to(span.start + slip.position()))
  Padding {
    stem: text_of(stem),
    slip: placed(slips, registered, :words).first(),
    in_registered: best.registered.trimmings(registered, stem),
    in_newcomer: best.newcomer.trimmings(newcomer, best.mistyping.typed),
  }
}

fn read_as(
  fillers: Fillers,
  old_letters: [Char],
  stem: Span,
  new_letters: [Char],
  middle: Span,
  max_distance: u8,
) -> Reading? {
  if stem.size() == old_letters.size and middle.size() == new_letters.size { return none }
  limit = slips_allowed(stem.size(), max_distance)
  if (stem.size() - middle.size()).abs() > limit { return none }
  mistyping = try find_mistyping(
    old_letters[stem.start..stem.end],
    new_letters[middle.start..middle.end],
    limit,
    :by_shape,
  )

  Reading {
    registered: Cut.at(stem, old_letters, fillers),
    newcomer: Cut.at(middle, new_letters, fillers),
    mistyping,
  }
}

// `middle` has what each of the middle's letters stands for.
fn Cut.trimmings(self, key: [Char], middle: [Char]) -> Trimmings {
  letters = @before.flat_map(word => word) + middle + @after.flat_map(word => word)
  Trimmings {
    before: @before.map(word => text_of(word)),
    after: @after.map(word => text_of(word)),
    disguised: disguised_characters(key, :words, letters),
  }
}
