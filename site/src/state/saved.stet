// What's kept in the browser between visits.
import json { Json }
import ../pasting/cells { Notation }
import ../pasting/labels { Label }
import ../pasting/pasted { Pasted }
import ../rules/series { Reading }
import ../rules/station { Temperature, Weather }
import ../rules/units { Units }

// `units` are the invented station's. A pasted one has its own.
pub data Settings { shows_pasted: Bool = false, seed: Int = 0, units: Units = :metric }
pub Settings is Json

// This is how a pasted station is written. Each day is a high, a low and the rain, since without
// field names a century is about half a megabyte. The notation takes two fields because the
// earliest saves have only the units.
pub type SavedStation {
  pub readonly name: Text,
  units: Units,
  first: Int where -100_000 <= it <= 100_000,
  days: List<(Temperature?, Temperature?, Reading?)> where not it.is_empty(),
  labels: List<Label> = [],
  was_last_in_tenths: Bool = false,
}

pub SavedStation is Json

pub fn SavedStation.new(kept: Pasted) -> SavedStation {
  SavedStation {
    name: kept.name,
    units: kept.notation.units,
    first: kept.first,
    days: kept.days.map(day => (day.high, day.low, day.rain)),
    labels: kept.labels,
    was_last_in_tenths: kept.notation == :tenths,
  }
}

pub fn SavedStation.load(self) -> Pasted {
  claim result.notation.units == @units

  notation: Notation = if @units == :us {
    :us
  } else if @was_last_in_tenths {
    :tenths
  } else {
    :metric
  }

  days = @days.map(((high, low, rain)) => Weather { high, low, rain })
  Pasted { name: @name, notation, first: @first, days, labels: @labels }
}

// Together these say that a station comes back from its saved text just as it was.
pub proof fn what_is_saved_is_loaded(kept: Pasted) { claim SavedStation(kept).load() == kept }

pub proof fn what_is_written_is_read(saved: SavedStation) {
  claim json.try_decode<SavedStation>(json.encode(saved)) == saved
}
