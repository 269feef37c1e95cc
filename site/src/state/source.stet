// Which station's readings the page shows.
import storage
import ../pasting/pasted { Pasted }
import ../rules/calendar { Span, day_on, month_around }
import ../rules/invent { invent }
import ../rules/units { Units }
import ./saved { SavedStation, Settings }

// The last July of this century is worth a headline.
pub const first_seed = 2

live settings = storage.slot("settings", Settings { seed: first_seed })
live stored = storage.slot<SavedStation?>("pasted", none, on.outside_change: note_replacement())

// How often the pasted readings have been replaced, as opposed to added to.
var replacements = 0

var before_addition: SavedStation? = none
pub live can_undo = @before_addition is not none

pub live seed = @settings.value.seed
pub live invented_units = @settings.value.units
pub live pasted_name = @stored.value.map(readings => copy readings.name)
pub live shows_pasted = @settings.value.shows_pasted and @pasted_name is not none

// It's none while an invented century is shown.
pub live shown_readings: Pasted? = if @shows_pasted { @stored.value?.load() } else { none }

pub live station = if @shown_readings is some(readings) {
  readings.station()
} else {
  invent(@seed, @invented_units)
}

pub type Identity = pasted(replacements: Int) | invented(seed: Int, units: Units)

// It changes when another station is shown, but not when this one gets more readings.
pub live identity: Identity = if @shows_pasted {
  :pasted(@replacements)
} else {
  :invented(@seed, @invented_units)
}

// Real readings open on their latest month, and an invented century on its last July.
pub live opening_dates = if @shows_pasted {
  Span.between(max(month_around(@station.span.last).first, @station.span.first), @station.span.last)
} else {
  month_around(day_on(@station.last_year(), 7, 1) else panic("every year has a July"))
}

pub fn show_pasted(shows_pasted: Bool) { @settings.change(it => it.shows_pasted = shows_pasted) }

// Undoing an earlier addition would now erase newer readings.
fn note_replacement() {
  @replacements += 1
  @before_addition = none
}

pub fn use_readings(readings: Pasted) {
  is_same = @stored.value is some(kept) and kept.load().is_same_station(readings)
  if not is_same { note_replacement() }
  @stored.set(SavedStation(readings))
  show_pasted(true)
}

// Returns whether they were added.
pub fn add_readings(joined: Pasted) -> Bool {
  before = copy @stored.value
  if not amend(SavedStation(joined)) { return false }
  @before_addition = before
  true
}

pub fn undo_addition() {
  if @before_addition.take() is some(before) { _ = amend(before) }
}

// Returns false, and saves nothing, if another tab has just changed the readings.
fn amend(readings: SavedStation) -> Bool {
  seen = @stored.value
  @stored.change(it => {
    if it != seen { return false }
    it = copy readings
    true
  })
}

pub fn forget_readings() {
  note_replacement()
  @stored.set(none)
}

pub fn invent_another() { @settings.change(it => it.seed += 1) }

pub fn set_invented_units(units: Units) { @settings.change(it => it.units = units) }
