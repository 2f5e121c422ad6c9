// The terms and lemmas which show that no shared stem is missed, and that the best is reported.

part of padding

spec fn Cut.is_of(self, letters: [Char], fillers: Fillers) -> Bool {
  fillers.surround(letters, @middle)
    and fillers.is_spelling(@before, @middle.before(letters))
    and fillers.is_spelling(@after, @middle.after(letters))
}

spec fn Reading.is_of(self, old_letters: [Char], new_letters: [Char], fillers: Fillers) -> Bool {
  (stem, middle) = (@registered.middle.within(old_letters), @newcomer.middle.within(new_letters))
  @registered.is_of(old_letters, fillers)
    and @newcomer.is_of(new_letters, fillers)
    and @mistyping.slips.size == distance_by(stem, middle, :by_shape)
    and @mistyping.slips.size <= 1
    and with_slips(stem, @mistyping.slips) == @mistyping.typed
    and Likeness.by_shape.equates_all(@mistyping.typed, middle)
}

// No reading of this stem in one of these middles is to be preferred to `best`.
spec fn is_best_for(
  best: Reading?,
  fillers: Fillers,
  old_letters: [Char],
  stem: Span,
  new_letters: [Char],
  middles: [Span],
  max_distance: Int,
) -> Bool {
  every middle in middles {
    if passes_for(old_letters, stem, new_letters, middle, max_distance) {
      best is some(found)
        and standing(
          fillers, old_letters, found.registered.middle, new_letters, found.newcomer.middle,
        ) <= standing(fillers, old_letters, stem, new_letters, middle)
    }
  }
}

pub proof fn nothing_is_padded_without_fillers(
  fillers: Fillers,
  registered: [Char],
  spelling: Str,
  newcomer: [Char],
  max_distance: Int,
) {
  claim if fillers.words.size == 0 {
    not share_a_stem(fillers, registered, spelling, newcomer, max_distance)
  }
}

// One skeleton has a core that a search near one of the other's cores will find.
pub spec fn have_near_cores(
  fillers: Fillers,
  registered: [Char],
  newcomer: [Char],
  max_distance: Int,
) -> Bool {
  any filed: List<Char> {
    any core: List<Char> {
      fillers.is_core(filed, registered)
        and fillers.is_core(core, newcomer)
        and edit_distance(filed, core) <= if core.size >= 5 { min(max_distance, 1) } else { 0 }
    }
  }
}

pub proof fn a_shared_stem_has_near_cores(
  fillers: Fillers,
  registered: [Char],
  spelling: Str,
  newcomer: [Char],
  max_distance: u8,
) {
  require registered.size <= 1 << 48, newcomer.size <= 1 << 48
  claim if share_a_stem(fillers, registered, spelling, newcomer, max_distance) {
    have_near_cores(fillers, skeleton(registered), skeleton(newcomer), max_distance)
  }

  nothing_is_padded_without_fillers(fillers, registered, spelling, newcomer, max_distance)
  prove every stem: Span {
    every middle: Span {
      if fillers.words.size > 0
          and is_reading(fillers, registered, spelling, stem, newcomer, middle, max_distance) {
        have_near_cores(fillers, skeleton(registered), skeleton(newcomer), max_distance)
      }
    }
  } by {
    (old_letters, new_letters) =
      (bare(registered)[stem.start..stem.end], bare(newcomer)[middle.start..middle.end])
    middles_are_cores(fillers, registered, stem)
    middles_are_cores(fillers, newcomer, middle)
    disguise.stand_ins_are_no_further(old_letters, old_letters.size, new_letters, new_letters.size)
  }
}

// However `plain` is disguised letter for letter, it gets no further from the stem.
proof fn lookalikes_add_no_slips(stem: [Char], i: Int, plain: [Char], j: Int, disguised: [Char]) {
  require 0 <= i <= stem.size, 0 <= j <= plain.size, Likeness.by_shape.equates_all(plain, disguised)
  claim prefix_distance(stem, i, disguised, j, :by_shape)
    <= prefix_distance(stem, i, plain, j, :exact)
  decreases i + j

  if i > 0 and j > 0 {
    lookalikes_add_no_slips(stem, i - 1, plain, j, disguised)
    lookalikes_add_no_slips(stem, i, plain, j - 1, disguised)
    lookalikes_add_no_slips(stem, i - 1, plain, j - 1, disguised)
  }

  if i > 1 and j > 1 {
    lookalikes_add_no_slips(stem, i - 2, plain, j - 2, disguised)
  }
}

pub proof fn imitations_share_a_stem(
  imitation: Imitation,
  fillers: Fillers,
  registered: [Char],
  spelling: Str,
  newcomer: [Char],
  max_distance: Int,
) {
  require imitation.is_of(fillers, registered, spelling, max_distance), newcomer.size <= 1 << 48
  require Likeness.by_shape.equates_all(imitation.letters(), bare(newcomer))
  claim share_a_stem(fillers, registered, spelling, newcomer, max_distance)

  (letters, start) = (bare(newcomer), joined(imitation.before).size)
  middle = Span { start, end: start + imitation.typed.size }
  stem = imitation.stem.within(bare(registered))
  listed_fillers_make_up(fillers, imitation.before, letters[..start])
  listed_fillers_make_up(fillers, imitation.after, letters[middle.end..])
  lookalikes_add_no_slips(
    stem,
    stem.size,
    imitation.typed,
    imitation.typed.size,
    middle.within(letters),
  )
}
