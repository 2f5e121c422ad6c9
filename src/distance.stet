// Edit distance, worked out one letter of a name at a time, so that names which start alike can
// share the work.

import ./appearance { Glyph }
import ./likeness { Likeness, Prepared }

// The fewest slips that turn `a` into `b`. A slip adds, drops or replaces a letter, or swaps two
// neighbors, and no letter is in two slips. This is known as optimal string alignment.
pub spec fn edit_distance(a: [Char], b: [Char]) -> Int { distance_by(a, b, :exact) }

pub spec fn distance_by(a: [Char], b: [Char], likeness: Likeness) -> Int {
  prefix_distance(a, a.size, b, b.size, likeness)
}

// The distance between the first `i` letters of `a` and the first `j` of `b`.
pub spec fn prefix_distance(a: [Char], i: Int, b: [Char], j: Int, likeness: Likeness) -> Int {
  require 0 <= i <= a.size, 0 <= j <= b.size
  claim result >= i - j and result >= j - i
  decreases i + j

  if i == 0 or j == 0 { return i + j }
  dropped = prefix_distance(a, i - 1, b, j, likeness) + 1
  added = prefix_distance(a, i, b, j - 1, likeness) + 1
  is_kept = likeness.equates(a[i - 1], b[j - 1])
  paired = prefix_distance(a, i - 1, b, j - 1, likeness) + if is_kept { 0 } else { 1 }
  best = min(paired, min(dropped, added))
  is_swap = i >= 2
    and j >= 2
    and likeness.equates(a[i - 1], b[j - 2])
    and likeness.equates(a[i - 2], b[j - 1])
  if is_swap { min(best, prefix_distance(a, i - 2, b, j - 2, likeness) + 1) } else { best }
}

// The distances from some letters to each prefix of a target. Only the prefixes whose length is
// within the limit of theirs are kept, so a row's size doesn't grow with the names.
type Row { first: Size, cells: List<Size> }

// Any distance over the limit is given as `limit + 1`.
fn Row.at(self, column: Int, limit: u8) -> Size {
  if @first <= column < @first + @cells.size { @cells[column - @first] } else { Int(limit) + 1 }
}

spec fn Row.is_right(
  self,
  letters: [Char],
  count: Int,
  target: [Char],
  limit: u8,
  likeness: Likeness,
) -> Bool {
  0 <= count <= letters.size and every column in 0..=target.size {
    @at(column, limit) == min(prefix_distance(letters, count, target, column, likeness), limit + 1)
  }
}

// A comparison of `target` with the letters that have been read so far.
pub type Comparison {
  pub readonly target: Frozen<Prepared>,
  pub readonly limit: u8,
  pub readonly likeness: Likeness,
  pub readonly letters: ProofOnly<List<Char>>,
  count: Size,
  row: Row,
  last_letter: Char?,
  previous_row: Row,
}
  claim @count == @letters.size and @last_letter == @letters.last()
  claim @row.is_right(@letters, @count, @target.letters, @limit, @likeness)
  claim @count == 0
    or @previous_row.is_right(@letters, @count - 1, @target.letters, @limit, @likeness)

pub fn Comparison.new(target: [Char], limit: u8, likeness: Likeness = :exact) -> Comparison {
  claim result.target.letters == target and result.limit == limit and result.letters.size == 0
  claim result.likeness == likeness

  Comparison {
    target: Frozen.of(likeness.prepare(target)),
    limit,
    likeness,
    letters: proof_only([]),
    count: 0,
    row: Row {
      first: 0,
      cells: List.filled_by(min(target.size, limit) + 1, column => Size(column)),
    },
    last_letter: none,
    previous_row: Row { first: 0, cells: [] },
  }
}

// Returns the comparison after one more letter.
pub fn Comparison.after(self, letter: Char) -> Comparison {
  claim result.target.letters == @target.letters
    and result.limit == @limit
    and result.likeness == @likeness
  claim result.letters == @letters + [letter]

  proof later_letters_are_ignored(@letters, @letters + [letter], @target.letters, @likeness)
  Comparison {
    target: @target,
    limit: @limit,
    likeness: @likeness,
    letters: proof_only(@letters + [letter]),
    count: @count + 1,
    row: @next_row(letter),
    last_letter: letter,
    previous_row: @row,
  }
}

fn Comparison.next_row(self, letter: Char) -> Row {
  claim result.is_right(@letters + [letter], @count + 1, @target.letters, @limit, @likeness)

  count = @count + 1
  (first, end) = (max(count - @limit, 0), min(count + @limit, @target.letters.size) + 1)
  (glyph, previous) = (@likeness.glyph(letter), @last_letter.map(last => @likeness.glyph(last)))
  var row = Row { first, cells: [] }
  row.cells.reserve(max(end - first, 0))
  for column in first..end {
    invariant row.first == first and row.cells.size == column - first
    invariant every done in 0..min(column, @target.letters.size + 1) {
      row.at(done, @limit) == min(
        prefix_distance(@letters + [letter], count, @target.letters, done, @likeness),
        @limit + 1,
      )
    }

    row.cells.push(@next_cell(glyph, previous, column, row.at(column - 1, @limit)))
  }

  row
}

// `previous` is the last letter's glyph, and `left` is the new row's cell in the column before.
fn Comparison.next_cell(self, glyph: Glyph, previous: Glyph?, column: Size, left: Size) -> Size {
  spec letter = glyph.letter

  proved require previous?.letter == @last_letter
  require column <= @target.letters.size
  proved require column == 0
    or left == min(
      prefix_distance(@letters + [letter], @count + 1, @target.letters, column - 1, @likeness),
      @limit + 1,
    )
  claim result == min(
    prefix_distance(@letters + [letter], @count + 1, @target.letters, column, @likeness),
    @limit + 1,
  )

  proof later_letters_are_ignored(@letters, @letters + [letter], @target.letters, @likeness)
  too_far = Int(@limit) + 1
  if column == 0 { return min(@count + 1, too_far) }
  glyphs = @target.glyphs
  paired =
    @row.at(column - 1, @limit) + Int(not @likeness.is_glyph_match(glyph, glyphs[column - 1]))
  var best = min(paired, min(@row.at(column, @limit), left) + 1)
  if column >= 2
      and @likeness.is_glyph_match(glyph, glyphs[column - 2])
      and previous is some(last)
      and @likeness.is_glyph_match(last, glyphs[column - 1]) {
    best = min(best, @previous_row.at(column - 2, @limit) + 1)
  }

  min(best, too_far)
}

// Returns the distance from the letters so far to the target's first `size` letters, unless that's
// over the limit.
pub fn Comparison.distance_to_prefix(self, size: Size) -> Size? {
  require size <= @target.letters.size
  spec exact = prefix_distance(@letters, @letters.size, @target.letters, size, @likeness)
  claim (result is none) == (exact > @limit)
  claim if result is some(distance) { distance == exact }

  distance = @row.at(size, @limit)
  if distance <= @limit { distance } else { none }
}

pub fn Comparison.is_close(self) -> Bool {
  claim result == (distance_by(@letters, @target.letters, @likeness) <= @limit)

  @distance_to_prefix(@target.letters.size) is not none
}

// Returns true if nothing that starts with these letters can be within the limit.
pub fn Comparison.is_hopeless(self) -> Bool {
  claim every name: List<Char> {
    if result and @letters.is_prefix_of(name) {
      distance_by(name, @target.letters, @likeness) > @limit
    }
  } by {
    later_letters_are_ignored(@letters, name, @target.letters, @likeness)
    far_stays_far(name, @count, name.size, @target.letters, @target.letters.size, @limit, @likeness)
  }

  @row.cells.all(distance => distance > @limit)
}

// Returns the only letters that can come next without making the comparison hopeless, or none if
// there's a slip to spare, so that any can.
pub fn Comparison.next_letters(self) -> [Char]? {
  proved require @likeness is :exact
  claim every name: List<Char> {
    if result is some(wanted)
        and @letters.is_prefix_of(name)
        and name.size > @letters.size
        and not wanted.has(name[@letters.size]) {
      distance_by(name, @target.letters, :exact) > @limit
    }
  } by {
    later_letters_are_ignored(@letters, name, @target.letters, :exact)

    // Any other letter costs a slip everywhere.
    next_row_is_far(name, @count, @target.letters, @limit)
    far_stays_far(
      name,
      @count + 1,
      name.size,
      @target.letters,
      @target.letters.size,
      @limit,
      :exact,
    )
  }

  if @row.cells.any(distance => distance < @limit) { return none }
  end = min(@count + @limit + 1, @target.letters.size)
  @target.letters[(@count - @limit).clamp(0, end)..end]
}

pub proof fn later_letters_are_ignored(
  start: [Char],
  whole: [Char],
  target: [Char],
  likeness: Likeness,
) {
  require start.is_prefix_of(whole)
  claim every i in 0..=start.size {
    every j in 0..=target.size {
      prefix_distance(start, i, target, j, likeness)
        == prefix_distance(whole, i, target, j, likeness)
    }
  }
}

// Once a whole row is over the limit, so is every later one. A swap can't jump over that row,
// since replacing the first of its letters would have reached the row as cheaply.
proof fn far_stays_far(
  name: [Char],
  far: Int,
  i: Int,
  target: [Char],
  j: Int,
  limit: Int,
  likeness: Likeness,
) {
  require 0 <= far <= i <= name.size, 0 <= j <= target.size
  require every column in 0..=target.size {
    prefix_distance(name, far, target, column, likeness) > limit
  }

  claim prefix_distance(name, i, target, j, likeness) > limit
  decreases i + j

  if i > far and j > 0 {
    far_stays_far(name, far, i - 1, target, j, limit, likeness)
    far_stays_far(name, far, i, target, j - 1, limit, likeness)
    far_stays_far(name, far, i - 1, target, j - 1, limit, likeness)
  }
}

// With no slip to spare, the next letter has to be one of the target's that are near its place.
proof fn next_row_is_far(name: [Char], count: Int, target: [Char], limit: Int) {
  require 0 <= count < name.size, limit >= 0
  require every column in 0..=target.size {
    prefix_distance(name, count, target, column, :exact) >= limit
  }

  require every at in 0..target.size {
    if count - limit <= at <= count + limit { target[at] != name[count] }
  }

  claim every column in 0..=target.size {
    prefix_distance(name, count + 1, target, column, :exact) > limit
  }
}

pub proof fn no_distance_to_itself(key: [Char]) {
  claim edit_distance(key, key) == 0

  prove every size in 0..=key.size { prefix_distance(key, size, key, size, :exact) == 0 }
}

pub proof fn only_itself_at_no_distance(a: [Char], b: [Char]) {
  claim if edit_distance(a, b) == 0 { a == b }

  prove every size in 0..=min(a.size, b.size) {
    if prefix_distance(a, size, b, size, :exact) == 0 { a[..size] == b[..size] }
  }
}
