// Finds hot spells and dry spells, and how long it had been since a longer one.
import ./calendar { Span }
import ./series { Reading, Series }

// What each day of a spell has to read.
pub type Threshold = at_least(Int) | under(Int)

fn Threshold.is_met_by(self, reading: Reading?) -> Bool {
  claim if reading is none { not result }

  value = reading else return false
  match self {
    :at_least(limit) => value >= limit
    :under(limit) => value < limit
  }
}

// Returns every unbroken run of days that meet the threshold, however short, oldest first.
pub fn find_spells(series: Series, threshold: Threshold) -> List<Span> {
  claim every spell in result {
    every day in spell.first..=spell.last { threshold.is_met_by(series.on(day)) }
  }

  claim every day in series.first..series.first + series.readings.size {
    if threshold.is_met_by(series.on(day)) { result.any(spell => spell.has(day)) }
  }

  // There's a day between any two spells, so none has been cut in two.
  claim every later in 0..result.size {
    every earlier in 0..later { result[earlier].last + 1 < result[later].first }
  }

  // A missing day never extends a spell.
  claim every spell in result {
    every day in spell.first..=spell.last { series.on(day) is not none }
  }

  var spells = List<Span>()
  for day in series.first..series.first + series.readings.size {
    if not threshold.is_met_by(series.on(day)) { continue }
    if spells.last() is some(latest) and latest.last == day - 1 {
      spells[spells.size - 1].last = day
    } else {
      spells.push(Span { first: day, last: day })
    }
  }

  spells
}

// Returns the last of the spells that ended before this one began, and lasted longer. One of the
// same length is a tie, and doesn't count.
pub fn last_longer(spells: [Span], spell: Span) -> Span? {
  claim if result is some(found) {
    spells.has(found) and found.last < spell.first and found.days() > spell.days()
  }

  claim every other in spells {
    if other.last < spell.first and other.days() > spell.days() {
      result is some(found) and other.last <= found.last
    }
  }

  spells
    .filter(other => other.last < spell.first and other.days() > spell.days())
    .max_by(other => other.last)
}

// Returns the last spell of the same length, if there's been one since the last that was longer.
pub fn last_tie(spells: [Span], spell: Span) -> Span? {
  rival = try spells.last_where(other => other.last < spell.first and other.days() >= spell.days())
  if rival.days() == spell.days() { rival } else { none }
}

// With no reading on the day before or after, nobody knows when a spell really began or ended.
pub fn may_be_longer(series: Series, spell: Span) -> Bool {
  series.on(spell.first - 1) is none or series.on(spell.last + 1) is none
}
