// Finds hot spells and dry spells, and how long it had been since a longer one.
import ./calendar { Span }
import ./series { Reading, Series }

// What each day of a spell has to read.
pub type Threshold = at_least(Int) | under(Int)

fn Threshold.is_met_by(self, reading: Reading?) -> Bool {
  // A missing day never counts as dry, or as hot.
  claim if reading is none { not result }

  value = reading else return false
  match self {
    :at_least(limit) => value >= limit
    :under(limit) => value < limit
  }
}

// The claims' own account of a hot or a dry day. It shares nothing with `is_met_by`, on purpose.
pub spec fn qualifies(series: Series, threshold: Threshold, day: Int) -> Bool {
  match (threshold, series.on(day)) {
    (:at_least(limit), some(reading)) => reading >= limit
    (:under(limit), some(reading)) => reading < limit
    (_, none) => false
  }
}

// Each of the span's days qualifies, and neither of the days beside it does.
pub spec fn is_whole_run(series: Series, threshold: Threshold, span: Span) -> Bool {
  (every day in span.first..=span.last { qualifies(series, threshold, day) })
    and not qualifies(series, threshold, span.first - 1)
    and not qualifies(series, threshold, span.last + 1)
}

// They're oldest first, and none is there twice.
pub spec fn are_in_order(spells: [Span]) -> Bool {
  every later in 0..spells.size {
    every earlier in 0..later { spells[earlier].last < spells[later].first }
  }
}

// Returns every unbroken run of days that meet the threshold, however short, oldest first.
pub fn find_spells(series: Series, threshold: Threshold) -> List<Span> {
  claim every spell in result { is_whole_run(series, threshold, spell) }
  claim every span: Span {
    if is_whole_run(series, threshold, span) { result.has(span) }
  }

  // There's a day between any two spells, so none has been cut in two.
  claim every later in 0..result.size {
    every earlier in 0..later { result[earlier].last + 1 < result[later].first }
  }

  // A missing day never extends a spell.
  claim every spell in result {
    every day in spell.first..=spell.last { series.on(day) is not none }
  }

  var spells = List<Span>()
  for day in series.first..series.first + series.readings.size {
    // The day before a spell doesn't qualify. Nor does the day after it, once that's been seen.
    invariant every spell in spells {
      spell.last < day and not qualifies(series, threshold, spell.first - 1)
    }

    invariant every spell in spells {
      spell.last == day - 1 or not qualifies(series, threshold, spell.last + 1)
    }

    // A spell has only days that qualify.
    invariant every spell in spells {
      every seen in spell.first..=spell.last { qualifies(series, threshold, seen) }
    }

    // The latest spell is still open just if yesterday qualified.
    invariant qualifies(series, threshold, day - 1) == (spells.last()?.last == day - 1)

    if not threshold.is_met_by(series.on(day)) { continue }
    if spells.last() is some(latest) and latest.last == day - 1 {
      spells[spells.size - 1].last = day
    } else {
      spells.push(Span { first: day, last: day })
    }
  }

  spells
}

// Returns the last of the spells that ended before this one began, and lasted longer. One of the
// same length is a tie, and doesn't count.
pub fn last_longer(spells: [Span], spell: Span) -> Span? {
  claim if result is some(found) {
    spells.has(found) and found.last < spell.first and found.days() > spell.days()
  }

  claim every other in spells {
    if other.last < spell.first and other.days() > spell.days() {
      result is some(found) and other.last <= found.last
    }
  }

  spells
    .filter(other => other.last < spell.first and other.days() > spell.days())
    .max_by(other => other.last)
}

// Returns the last spell of the same length, if there's been one since the last that was longer.
pub fn last_tie(spells: [Span], spell: Span) -> Span? {
  claim if result is some(tie) {
    spells.has(tie) and tie.last < spell.first and tie.days() == spell.days()
  }

  // A tie is the latest spell that was as long, and one goes unsaid only if a longer one came
  // after.
  claim every other in spells {
    if are_in_order(spells) and other.last < spell.first and other.days() >= spell.days() {
      match result {
        some(tie) => other.last <= tie.last
        none => any longer in spells {
          other.last <= longer.last < spell.first and longer.days() > spell.days()
        }
      }
    }
  }

  rival = try spells.last_where(other => other.last < spell.first and other.days() >= spell.days())
  if rival.days() == spell.days() { rival } else { none }
}

// With no reading on the day before or after, nobody knows when a spell really began or ended.
pub fn may_be_longer(series: Series, spell: Span) -> Bool {
  claim if result {
    any day in spell.first - 1..=spell.last + 1 { series.on(day) is none }
  }

  series.on(spell.first - 1) is none or series.on(spell.last + 1) is none
}

// A length that's given without "at least" is right, whatever the weather was on the missing days.
pub proof fn no_gap_hides_an_exact_length(
  known: Series,
  actual: Series,
  threshold: Threshold,
  spell: Span,
) {
  require every day: Int { known.on(day) is none or known.on(day) == actual.on(day) }
  require is_whole_run(known, threshold, spell)
  claim may_be_longer(known, spell) or is_whole_run(actual, threshold, spell)
}
