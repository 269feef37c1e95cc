// Which station's readings the page shows.
import storage
import ../rules/calendar { Span, day_on, month_around }
import ../rules/invent { invent }
import ../rules/units { Units }
import ./saved { Pasted, Settings }

// The last July of this century is worth a headline.
pub const first_seed = 2

live settings = storage.slot("settings", Settings { seed: first_seed })
live pasted = storage.slot<Pasted?>("pasted", none, on.outside_change: note_replacement())

// How often the pasted readings have been replaced, as opposed to added to.
var replacements = 0

var before_addition: Pasted? = none
pub live can_undo = @before_addition is not none

pub live seed = @settings.value.seed
pub live invented_units = @settings.value.units
pub live pasted_name = @pasted.value.map(readings => copy readings.name)
pub live shows_pasted = @settings.value.shows_pasted and @pasted_name is not none

// It's none while an invented century is shown.
pub live shown_readings: Pasted? = if @shows_pasted { @pasted.value } else { none }

pub live station = if @shown_readings is some(readings) {
  readings.station()
} else {
  invent(@seed, @invented_units)
}

pub type Identity = pasted(replacements: Int) | invented(seed: Int, units: Units)

// It changes when another station is shown, but not when this one gets more readings.
pub live identity: Identity = if @shows_pasted {
  :pasted(@replacements)
} else {
  :invented(@seed, @invented_units)
}

// Real readings open on their latest month, and an invented century on its last July.
pub live opening_dates = if @shows_pasted {
  Span.between(max(month_around(@station.span.last).first, @station.span.first), @station.span.last)
} else {
  month_around(day_on(@station.last_year(), 7, 1) else panic("every year has a July"))
}

pub fn show_pasted(shows_pasted: Bool) { @settings.change(it => it.shows_pasted = shows_pasted) }

// Undoing an earlier addition would now erase newer readings.
fn note_replacement() {
  @replacements += 1
  @before_addition = none
}

pub fn use_readings(readings: Pasted) {
  // The same readings are no replacement, whatever they were written in.
  kept = @pasted.value.map(it => Pasted { ..it, was_last_in_tenths: readings.was_last_in_tenths })
  if kept != readings { note_replacement() }
  @pasted.set(copy readings)
  show_pasted(true)
}

// Returns whether they were added.
pub fn add_readings(joined: Pasted) -> Bool {
  before = copy @pasted.value
  if not amend(joined) { return false }
  @before_addition = before
  true
}

pub fn undo_addition() {
  if @before_addition.take() is some(before) { _ = amend(before) }
}

// Returns false, and saves nothing, if another tab has just changed the readings.
fn amend(readings: Pasted) -> Bool {
  seen = @pasted.value
  @pasted.change(it => {
    if it != seen { return false }
    it = copy readings
    true
  })
}

pub fn forget_readings() {
  note_replacement()
  @pasted.set(none)
}

pub fn invent_another() { @settings.change(it => it.seed += 1) }

pub fn set_invented_units(units: Units) { @settings.change(it => it.units = units) }
