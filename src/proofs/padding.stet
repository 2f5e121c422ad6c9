// The terms and lemmas which show that no shared stem is missed, and that the best is reported.

part of padding

spec fn Cut.is_of(self, letters: [Char], fillers: Fillers) -> Bool {
  fillers.surround(letters, @span)
    and fillers.is_spelling(@before, @span.before(letters))
    and fillers.is_spelling(@after, @span.after(letters))
}

spec fn Reading.is_of(self, pairing: Pairing) -> Bool {
  opaque
  (old_letters, new_letters) = (bare(pairing.registered), bare(pairing.newcomer))
  (stem, middle) = (@stem.span.within(old_letters), @middle.span.within(new_letters))
  @stem.is_of(old_letters, pairing.fillers)
    and @middle.is_of(new_letters, pairing.fillers)
    and @mistyping.slips.size == distance_by(stem, middle, :by_shape)
    and @mistyping.slips.size <= 1
    and with_slips(stem, @mistyping.slips) == @mistyping.typed
    and Likeness.by_shape.equates_all(@mistyping.typed, middle)
}

spec fn has_reading(readings: [Reading], stem: Span, middle: Span) -> Bool {
  any found in readings { found.stem.span == stem and found.middle.span == middle }
}

// Each of them is real, and none is missing.
spec fn are_the_readings(readings: [Reading], pairing: Pairing) -> Bool {
  (every found in readings {
    found.is_of(pairing) and is_reading(pairing, found.stem.span, found.middle.span)
  })
    and every stem: Span {
      every middle: Span {
        if is_reading(pairing, stem, middle) { has_reading(readings, stem, middle) }
      }
    }
}

proof fn the_least_is_preferred(best: Reading, readings: [Reading], pairing: Pairing) {
  require are_the_readings(readings, pairing), readings.has(best)
  require every other in readings { best.rank() <= other.rank() }
  claim is_preferred(pairing, best.stem.span, best.middle.span)

  prove every found in readings {
    found.rank() == standing(pairing, found.stem.span, found.middle.span)
  }
}

pub proof fn nothing_is_padded_without_fillers(pairing: Pairing) {
  claim if pairing.fillers.words.size == 0 { not share_a_stem(pairing) }
}

// One skeleton has a core that a search near one of the other's cores will find.
pub spec fn have_near_cores(
  fillers: Fillers,
  registered: [Char],
  newcomer: [Char],
  max_distance: Int,
) -> Bool {
  any filed: List<Char> {
    any core: List<Char> {
      fillers.is_core(filed, registered)
        and fillers.is_core(core, newcomer)
        and edit_distance(filed, core) <= if core.size >= 5 { min(max_distance, 1) } else { 0 }
    }
  }
}

pub proof fn a_shared_stem_has_near_cores(pairing: Pairing) {
  spec (fillers, registered, newcomer) = (pairing.fillers, pairing.registered, pairing.newcomer)
  claim if share_a_stem(pairing) {
    have_near_cores(fillers, skeleton(registered), skeleton(newcomer), pairing.max_distance)
  }

  nothing_is_padded_without_fillers(pairing)
  prove every stem: Span {
    every middle: Span {
      if fillers.words.size > 0 and is_reading(pairing, stem, middle) {
        have_near_cores(fillers, skeleton(registered), skeleton(newcomer), pairing.max_distance)
      }
    }
  } by {
    (old_letters, new_letters) =
      (bare(registered)[stem.start..stem.end], bare(newcomer)[middle.start..middle.end])
    surrounded_runs_are_cores(fillers, registered, stem)
    surrounded_runs_are_cores(fillers, newcomer, middle)
    disguise.stand_ins_are_no_further(old_letters, old_letters.size, new_letters, new_letters.size)
  }
}

// However `plain` is disguised letter for letter, it gets no further from the stem.
proof fn lookalikes_add_no_slips(stem: [Char], i: Int, plain: [Char], j: Int, disguised: [Char]) {
  require 0 <= i <= stem.size, 0 <= j <= plain.size, Likeness.by_shape.equates_all(plain, disguised)
  claim prefix_distance(stem, i, disguised, j, :by_shape)
    <= prefix_distance(stem, i, plain, j, :exact)
  decreases i + j

  if i > 0 and j > 0 {
    lookalikes_add_no_slips(stem, i - 1, plain, j, disguised)
    lookalikes_add_no_slips(stem, i, plain, j - 1, disguised)
    lookalikes_add_no_slips(stem, i - 1, plain, j - 1, disguised)
  }

  if i > 1 and j > 1 {
    lookalikes_add_no_slips(stem, i - 2, plain, j - 2, disguised)
  }
}

pub proof fn imitations_share_a_stem(imitation: Imitation, pairing: Pairing) {
  require imitation.is_of(pairing)
  require Likeness.by_shape.equates_all(imitation.letters(), bare(pairing.newcomer))
  claim share_a_stem(pairing)

  (letters, start) = (bare(pairing.newcomer), joined(imitation.before).size)
  middle = Span { start, end: start + imitation.typed.size }
  stem = imitation.stem.within(bare(pairing.registered))
  listed_fillers_make_up(pairing.fillers, imitation.before, letters[..start])
  listed_fillers_make_up(pairing.fillers, imitation.after, letters[middle.end..])
  lookalikes_add_no_slips(
    stem,
    stem.size,
    imitation.typed,
    imitation.typed.size,
    middle.within(letters),
  )
}
