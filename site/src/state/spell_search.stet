// The station's hot and dry spells.
import ../rules/calendar { Span }
import ../rules/spell_kinds { SpellKind, spells_at, usual_hot_degrees }
import ./source

pub type Degrees = Int where -150 <= it <= 150, "Give a whole number of degrees."

var chosen_degrees: Degrees? = none

live usual_degrees = usual_hot_degrees(source.station) else 30
pub live hot_degrees: Degrees = @chosen_degrees else @usual_degrees

live hot = spells_at(source.station, :hot, :at_least(@hot_degrees * 10))
live dry = spells_at(source.station, :dry, :under(source.station.units.wet_day))

// A threshold that was chosen in Celsius would be absurd in Fahrenheit, or in another climate.
task forget_threshold {
  restart on source.identity

  @chosen_degrees = none
}

pub fn spells(kind: SpellKind) -> List<Span> {
  if kind == :hot { @hot } else { @dry }
}

pub fn set_hot_degrees(degrees: Degrees) { @chosen_degrees = degrees }
