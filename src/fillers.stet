// The words that say nothing, such as `js` and `py`, and where a name has them.

import ./appearance { skeleton_of }
import ./likeness { Likeness }
import ./names { NameKey, key_of }
import ./words { bare_letters, without_scope_marks }

// The words are sorted, so that their order in the policy can't show in a report.
pub type Fillers { pub readonly words: List<NameKey>, skeletons: List<NameKey> }

// What's compared of a filler.
pub fn filler_letters(filler: Str) -> NameKey { bare_letters(key_of(filler)) }

pub fn Fillers.of(fillers: [Text]) -> Fillers {
  words = Set.of(fillers.map(filler => filler_letters(filler))).keys().sorted()
  Fillers { words, skeletons: words.map(word => skeleton_of(word)) }
}

// A run of a name's compared letters.
pub data Span { start: Size, end: Size } where start <= end

pub fn Span.size(self) -> Size { @end - @start }

// Returns the fewest fillers that the letters are made of, or none unless two or fewer will do.
pub fn Fillers.spell(self, letters: [Char]) -> List<NameKey>? {
  if letters.is_empty() { return [] }
  if @find(letters) is some(only) { return [only] }
  for word in @words {
    if Likeness.by_shape.starts_with(letters, word)
        and @find(letters[..word.size]) is some(first)
        and @find(letters[word.size..]) is some(second) {
      return [first, second]
    }
  }

  none
}

fn Fillers.find(self, letters: [Char]) -> NameKey? {
  // If two fillers look alike, one mustn't be reported as a disguise of the other.
  @words.first_where(word => word == letters) else @words.first_where(
    word => word.size == letters.size and Likeness.by_shape.starts_with(letters, word)
  )
}

// Returns each run of the letters that has nothing but up to two fillers on either side.
pub fn Fillers.spans(self, letters: [Char]) -> List<Span> { spans_by(@words, letters, :by_shape) }

fn spans_by(fillers: [NameKey], letters: [Char], likeness: Likeness) -> List<Span> {
  var spans = List<Span>()
  ends = ends_by(fillers, letters, likeness)
  for start in starts_by(fillers, letters, likeness) {
    for end in ends {
      if start <= end { spans.push(Span { start, end }) }
    }
  }

  spans
}

// Returns the positions that have nothing but up to two fillers before them.
fn starts_by(fillers: [NameKey], letters: [Char], likeness: Likeness) -> List<Size> {
  var starts: List<Size> = [0]
  for first in fillers {
    if not likeness.starts_with(letters, first) { continue }
    starts.push_unique(first.size)
    for second in fillers {
      if likeness.starts_with(letters[first.size..], second) {
        starts.push_unique(first.size + second.size)
      }
    }
  }

  starts
}

// Returns the positions that have nothing but up to two fillers after them.
fn ends_by(fillers: [NameKey], letters: [Char], likeness: Likeness) -> List<Size> {
  var ends: List<Size> = [letters.size]
  for last in fillers {
    if not likeness.ends_with(letters, last) { continue }
    end = letters.size - last.size
    ends.push_unique(end)
    for previous in fillers {
      if likeness.ends_with(letters[..end], previous) { ends.push_unique(end - previous.size) }
    }
  }

  ends
}

pub const min_stem_size = 2

// Returns where a registered name's stems are among its words' letters.
pub fn Fillers.stems(self, words: [NameKey]) -> List<Span> {
  letters = words.flat_map(word => word)
  @spans(letters).filter(span => {
    span.size() >= min_stem_size
      and is_at_an_edge(words, span.start)
      and is_at_an_edge(words, span.end)
      and (span.size() == letters.size or @spell(letters[span.start..span.end]) is none)
  })
}

fn is_at_an_edge(words: [NameKey], at: Size) -> Bool {
  any count in 0..=words.size { words[..count].sum(word => word.size) == at }
}

// Returns what may be left of a name's skeleton without its fillers, other than the skeleton
// itself. These include the skeleton of each stem that the name could have, however it's spelled.
pub fn Fillers.cores(self, skeleton: [Char]) -> List<List<Char>> {
  if @words.is_empty() { return [] }
  letters = without_scope_marks(skeleton)
  spans_by(@skeletons, letters, :exact)
    .filter(span => min_stem_size <= span.size() < skeleton.size)
    .map(span => copy letters[span.start..span.end])
}
