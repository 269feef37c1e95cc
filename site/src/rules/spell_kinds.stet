// What counts as a hot spell or a dry one at a station.
import ./calendar { Span }
import ./normals { nth_lowest }
import ./spells { Threshold, are_in_order, find_spells, is_whole_run }
import ./station { Measure, Station }

pub table SpellKind | measure: Measure | fewest_days: Int {
  hot               | :high            | 3
  dry               | :rain            | 7
}

pub fn spells_at(station: Station, kind: SpellKind, threshold: Threshold) -> List<Span> {
  // The spells are just the whole runs of 3 or more highs, or of 7 or more readings of rain.
  spec series = if kind == :hot { station.highs } else { station.rain }
  spec shortest = if kind == :hot { 3 } else { 7 }
  claim every span: Span {
    result.has(span) == (is_whole_run(series, threshold, span) and span.days() >= shortest)
  }

  claim are_in_order(result)
  claim every spell in result {
    every day in spell.first..=spell.last { station.series(kind.measure).on(day) is not none }
  }

  find_spells(station.series(kind.measure), threshold)
    .filter(spell => spell.days() >= kind.fewest_days)
}

// What's hot depends on the place. This is the first whole degree that under one day in twenty
// reaches.
pub fn usual_hot_degrees(station: Station) -> Int? {
  highs = station.highs.readings.filter_map(high => high)
  (try nth_lowest(highs, highs.size * 19 / 20)).floor_div(10) + 1
}
