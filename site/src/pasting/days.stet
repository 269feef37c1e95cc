// Makes the days from a table's rows. That each has just what its usable rows say is proved. The
// problems that are reported are only tested.
import ../rules/calendar { Day }
import ../rules/station { Weather }
import ../rules/units { Quantity }
import ./cells { read_cell }
import ./columns { cell_at }
import ./flags { objection }
import ./header { Row }
import ./layout { Layout }

pub data Problem { line: Int, message: Text }

type Reader { layout: Layout, days: Map<Day, Weather> = Map(), problems: List<Problem> = [] }

spec fn reading_of(layout: Layout, row: Row, column: Int?, quantity: Quantity) -> Int? {
  if objection(layout.flags, row.cells, column) is not none { return none }
  cell = read_cell(cell_at(row.cells, column).trim(), quantity, layout.notation)
  if cell is :reading(reading) { reading } else { none }
}

// Whether this is just what the row says. A low above its high discredits both.
spec fn says(layout: Layout, row: Row, weather: Weather) -> Bool {
  high = reading_of(layout, row, layout.columns.high, :temperature)
  low = reading_of(layout, row, layout.columns.low, :temperature)
  weather.rain == reading_of(layout, row, layout.columns.rain, :rain)
    and if high is some(top) and low is some(bottom) and bottom > top {
      weather.high is none and weather.low is none
    } else {
      weather.high == high and weather.low == low
    }
}

// A day has the weather that all of its rows give. With no rows, or two that differ, it has none.
pub spec fn settles(layout: Layout, rows: [Row], day: Day, weather: Weather) -> Bool {
  (weather == Weather {} or agree(layout, rows, day, weather)) and every other: Weather {
    if agree(layout, rows, day, other) { other == weather }
  }
}

spec fn agree(layout: Layout, rows: [Row], day: Day, weather: Weather) -> Bool {
  (any row in rows { layout.day_of(row) == day }) and every row in rows {
    if layout.day_of(row) == day { says(layout, row, weather) }
  }
}

pub fn read_days(rows: [Row], layout: Layout) -> (Map<Day, Weather>, List<Problem>) {
  claim every day: Day {
    settles(layout, rows, day, result.0.get(day) else Weather {})
  }

  var reader = Reader { layout }
  for at, row in rows {
    invariant every day: Day {
      reader.days.has(day) == any seen in rows[..at] { layout.day_of(seen) == day }
    }

    invariant every day, weather in reader.days {
      every seen in rows[..at] {
        if layout.day_of(seen) == day { weather == Weather {} or says(layout, seen, weather) }
      }
    }

    invariant every day, weather in reader.days {
      every other: Weather {
        if agree(layout, rows[..at], day, other) { other == weather }
      }
    }

    reader.add(row)
  }

  (reader.days, reader.problems)
}

fn Reader.report(edit self, row: Row, message: Str) {
  @problems.push(Problem { line: row.line, message })
}

fn Reader.add(edit self, row: Row) {
  claim @layout == old @layout
  claim every other: Day {
    if @layout.day_of(row) != other { @days.get(other) == (old @days).get(other) }
  }

  claim if @layout.day_of(row) is some(own) {
    @days.get(own) is some(kept)
      and (kept == Weather {}
        or (says(@layout, row, kept) and ((old @days).get(own) else kept) == kept))
      and every said: Weather {
        if says(@layout, row, said) and ((old @days).get(own) else said) == said { kept == said }
      }
  }

  day = match @layout.judge(row) {
    :usable(own) => own
    :unusable(reason) => return @report(row, reason)
  }

  weather = @weather_in(row)
  if @days.get(day) is some(earlier) and earlier != weather {
    @report(row, "It disagrees with another line for the same date, so neither is used.")
    @days[day] = Weather {}
  } else {
    @days[day] = weather
  }
}

fn Reader.weather_in(edit self, row: Row) -> Weather {
  claim says(@layout, row, result) and @layout == old @layout and identical(@days, old @days)

  high = @reading_in(row, @layout.columns.high, :temperature)
  low = @reading_in(row, @layout.columns.low, :temperature)
  rain = @reading_in(row, @layout.columns.rain, :rain)
  if high is some(top) and low is some(bottom) and top < bottom {
    @report(row, "Its low is above its high.")
    return Weather { rain }
  }

  Weather { high, low, rain }
}

fn Reader.reading_in(edit self, row: Row, column: Int?, quantity: Quantity) -> Int? {
  cell = cell_at(row.cells, column).trim()
  match read_cell(cell, quantity, @layout.notation) {
    :reading(_) if objection(@layout.flags, row.cells, column) is some(ending) =>
      @report(row, "{cell.first_bytes(20)} {ending}")
    :reading(reading) => return reading
    :blank => {}
    :unreadable => @report(row, "“{cell.first_bytes(20)}” isn’t a number.")
    :impossible => @report(row, "{cell.first_bytes(20)} isn’t possible in these units.")
    :likely_mark => @report(row, "{cell.first_bytes(20)} is probably a mark for a missing reading.")
  }

  none
}

// Returns every day from the first that has a reading to the last, with the gaps left empty.
pub fn in_order(days: Map<Day, Weather>) -> (Day, List<Weather>)? {
  claim every day: Day {
    placed = if result is some((start, list)) {
      list.get(day - start) else Weather {}
    } else {
      Weather {}
    }

    placed == (days.get(day) else Weather {})
  }

  measured = days.keys().filter(day => days[day] != Weather {})
  (first, last) = (try measured.min(), try measured.max())
  (first, List.filled_by(last - first + 1, offset => days.get(first + offset) else Weather {}))
}
