// The words that say nothing, such as `js` and `py`, and where a name has them.

part proofs/fillers

import ./appearance { bare, bare_letters, skeleton, skeleton_of, stand_in, stand_ins }
import ./likeness { Likeness }
import ./names { NameKey, key_of }
import ./words { joined }

// The words are sorted, so that their order in the policy can't show in a report.
pub type Fillers { pub readonly words: List<NameKey>, skeletons: List<NameKey> }
  claim every word in @words { @skeletons.has(stand_ins(word)) }

// Returns a filler's bare letters.
pub fn filler_letters(filler: Str) -> NameKey {
  claim result == bare(key_of(filler))

  bare_letters(key_of(filler))
}

pub fn Fillers.of(fillers: [Text]) -> Fillers {
  claim result.are_those_of(fillers)

  words = Set.of(fillers.map(filler => filler_letters(filler))).keys().sorted()
  Fillers { words, skeletons: words.map(word => skeleton_of(word)) }
}

pub spec fn Fillers.are_those_of(self, fillers: [Text]) -> Bool {
  (every filler in fillers { @words.has(bare(key_of(filler))) }) and every word in @words {
    any filler in fillers { word == bare(key_of(filler)) }
  }
}

// The letters are nothing but up to two fillers.
pub spec fn Fillers.make_up(self, letters: [Char]) -> Bool {
  are_fillers(@words, letters, :by_shape)
}

// How few fillers will do, for letters that they make up.
pub spec fn Fillers.fewest_in(self, letters: [Char]) -> Int {
  if letters.size == 0 { 0 } else if is_filler(@words, letters, :by_shape) { 1 } else { 2 }
}

spec fn are_fillers(fillers: [NameKey], letters: [Char], likeness: Likeness) -> Bool {
  letters.size == 0 or is_filler(fillers, letters, likeness) or any cut in 0..=letters.size {
    is_filler(fillers, letters[..cut], likeness) and is_filler(fillers, letters[cut..], likeness)
  }
}

spec fn is_filler(fillers: [NameKey], letters: [Char], likeness: Likeness) -> Bool {
  any filler in fillers { likeness.equates_all(filler, letters) }
}

// A run of a name's bare letters.
pub data Span { start: Size, end: Size } where start <= end

pub fn Span.size(self) -> Size { @end - @start }

pub spec fn Span.before(self, letters: [Char]) -> [Char] { letters[..min(@start, letters.size)] }

pub spec fn Span.within(self, letters: [Char]) -> [Char] {
  letters[min(@start, letters.size)..min(@end, letters.size)]
}

pub spec fn Span.after(self, letters: [Char]) -> [Char] { letters[min(@end, letters.size)..] }

// The span has nothing but up to two fillers before it, and up to two after it.
pub spec fn Fillers.surround(self, letters: [Char], span: Span) -> Bool {
  is_surrounded(@words, letters, span, :by_shape)
}

spec fn is_surrounded(fillers: [NameKey], letters: [Char], span: Span, likeness: Likeness) -> Bool {
  span.end <= letters.size
    and are_fillers(fillers, letters[..span.start], likeness)
    and are_fillers(fillers, letters[span.end..], likeness)
}

// These are the fewest fillers that the letters are made of.
pub spec fn Fillers.is_spelling(self, words: [NameKey], letters: [Char]) -> Bool {
  words.size == @fewest_in(letters)
    and words.all(word => @words.has(word))
    and Likeness.by_shape.equates_all(joined(words), letters)
}

// Returns the fewest fillers that the letters are made of, or none unless two or fewer will do.
pub fn Fillers.spell(self, letters: [Char]) -> List<NameKey>? {
  claim (result is not none) == @make_up(letters)
  claim if result is some(words) { @is_spelling(words, letters) }

  if letters.is_empty() { return [] }
  if @find(letters) is some(only) { return [only] }
  for word in @words {
    if Likeness.by_shape.starts_with(letters, word)
        and @find(letters[..word.size]) is some(first)
        and @find(letters[word.size..]) is some(second) {
      return [first, second]
    }
  }

  none
}

fn Fillers.find(self, letters: [Char]) -> NameKey? {
  claim (result is not none) == is_filler(@words, letters, :by_shape)
  claim if result is some(word) {
    @words.has(word) and Likeness.by_shape.equates_all(word, letters)
  }

  // If two fillers look alike, one mustn't be reported as a disguise of the other.
  @words.first_where(word => word == letters) else @words.first_where(
    word => word.size == letters.size and Likeness.by_shape.starts_with(letters, word)
  )
}

// Returns each run of the letters that has nothing but up to two fillers on either side.
pub fn Fillers.spans(self, letters: [Char]) -> List<Span> {
  claim every span: Span { result.has(span) == @surround(letters, span) }

  spans_by(@words, letters, :by_shape)
}

fn spans_by(fillers: [NameKey], letters: [Char], likeness: Likeness) -> List<Span> {
  claim every span: Span {
    result.has(span) == is_surrounded(fillers, letters, span, likeness)
  }

  var spans = List<Span>()
  (starts, ends) = (starts_by(fillers, letters, likeness), ends_by(fillers, letters, likeness))
  for i, start in starts {
    invariant every span: Span {
      spans.has(span) == (starts[..i].has(span.start) and ends.has(span.end))
    }

    for j, end in ends {
      invariant every span: Span {
        spans.has(span)
          == ((starts[..i].has(span.start) and ends.has(span.end))
            or (span.start == start and ends[..j].has(span.end)))
      }

      if start <= end { spans.push(Span { start, end }) }
    }
  }

  spans
}

// Returns the positions that have nothing but up to two fillers before them.
fn starts_by(fillers: [NameKey], letters: [Char], likeness: Likeness) -> List<Size> {
  claim every at: Size {
    result.has(at) == (at <= letters.size and are_fillers(fillers, letters[..at], likeness))
  }

  var starts: List<Size> = [0]
  for i, first in fillers {
    invariant starts.has(0)
      and every done in fillers[..i] { has_starts(starts, done, fillers, letters, likeness) }

    if not likeness.starts_with(letters, first) { continue }
    starts.push_unique(first.size)
    for second in fillers {
      if likeness.starts_with(letters[first.size..], second) {
        starts.push_unique(first.size + second.size)
      }
    }
  }

  starts
}

// Returns the positions that have nothing but up to two fillers after them.
fn ends_by(fillers: [NameKey], letters: [Char], likeness: Likeness) -> List<Size> {
  claim every at: Size {
    result.has(at) == (at <= letters.size and are_fillers(fillers, letters[at..], likeness))
  }

  var ends: List<Size> = [letters.size]
  for i, last in fillers {
    invariant ends.has(letters.size)
      and every done in fillers[..i] { has_ends(ends, done, fillers, letters, likeness) }

    if not likeness.ends_with(letters, last) { continue }
    end = letters.size - last.size
    ends.push_unique(end)
    for j, previous in fillers {
      invariant every at in ends {
        at <= letters.size and are_fillers(fillers, letters[at..], likeness)
      }

      invariant has_ends(ends, last, fillers[..j], letters, likeness)

      if likeness.ends_with(letters[..end], previous) { ends.push_unique(end - previous.size) }
    }
  }

  ends
}

const min_stem_size = 2

// The span is a stem of the name that has these words.
pub spec fn Fillers.is_stem(self, words: [NameKey], span: Span) -> Bool {
  letters = joined(words)
  is_whole = span.start == 0 and span.end == letters.size
  @surround(letters, span)
    and is_between_words(words, span.start)
    and is_between_words(words, span.end)
    and span.end - span.start >= 2
    and (is_whole or not @make_up(letters[span.start..span.end]))
}

spec fn is_between_words(words: [NameKey], at: Int) -> Bool {
  any count in 0..=words.size { joined(words[..count]).size == at }
}

// Returns where a registered name's stems are among its words' letters.
pub fn Fillers.stems(self, words: [NameKey]) -> List<Span> {
  claim every span: Span { result.has(span) == @is_stem(words, span) }

  letters = words.flat_map(word => word)
  @spans(letters).filter(span => {
    span.size() >= min_stem_size
      and is_at_an_edge(words, span.start)
      and is_at_an_edge(words, span.end)
      and (span.size() == letters.size or @spell(letters[span.start..span.end]) is none)
  })
}

fn is_at_an_edge(words: [NameKey], at: Size) -> Bool {
  claim result == is_between_words(words, at)

  any count in 0..=words.size { words[..count].sum(word => word.size) == at }
}

// Returns what may be left of a name's skeleton without its fillers, other than the skeleton
// itself. These include the skeleton of each stem that the name could have, however it's spelled.
pub fn Fillers.cores(self, whole: [Char]) -> List<List<Char>> {
  claim every core: List<Char> {
    if @is_core(core, whole) { core == whole or result.has(core) }
  }

  if @words.is_empty() { return [] }
  spans_by(@skeletons, whole, :exact)
    .filter(span => min_stem_size <= span.size() < whole.size)
    .map(span => copy whole[span.start..span.end])
}

pub spec fn Fillers.is_core(self, core: [Char], whole: [Char]) -> Bool {
  opaque
  @words.size > 0 and core.size >= 2 and any span: Span {
    is_surrounded(@skeletons, whole, span, :exact) and core == whole[span.start..span.end]
  }
}

// Whatever fillers surround in a name, they surround in its skeleton.
pub proof fn surrounded_runs_are_cores(fillers: Fillers, key: [Char], span: Span) {
  require fillers.words.size > 0, fillers.surround(bare(key), span), span.end - span.start >= 2
  claim fillers.is_core(stand_ins(bare(key)[span.start..span.end]), skeleton(key))

  letters = bare(key)
  skeletons_are_fillers(fillers, letters[..span.start])
  skeletons_are_fillers(fillers, letters[span.end..])

  // Each side's skeleton is that side of the whole one.
  prove stand_ins(letters)[..span.start] == stand_ins(letters[..span.start])
  prove stand_ins(letters)[span.end..] == stand_ins(letters[span.end..])
}
