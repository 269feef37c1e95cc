// The scales and the labels along a chart's edges.
import time { Date }
import ../rules/calendar { Day, Span, date_of, month_around }
import ../words/phrases { day_and_month, short_month }

const pixels_for_label = 64.0

// Maps readings from `low` to `high` onto the pixels from `bottom` up to `top`.
pub data Scale { low: Int, high: Int, step: Int, top: F64, bottom: F64 }

// Returns a scale that holds all the values, and ends on round numbers.
pub fn Scale.fitting(values: [Int], most_steps: Int, top: F64, bottom: F64) -> Scale {
  (lowest, highest) = (values.min() else 0, values.max() else 0)
  step = round_step((highest - lowest).ceil_div(most_steps))
  low = lowest.floor_div(step) * step
  Scale { low, high: max(highest.ceil_div(step) * step, low + step), step, top, bottom }
}

// Returns the first of 5, 10, 20, 50, 100 and so on that's large enough.
fn round_step(least: Int) -> Int {
  var size = 1
  loop {
    if [5, 10, 20].first_where(step => step * size >= least) is some(step) { return step * size }
    size *= 10
  }
}

pub fn Scale.y(self, value: F64) -> F64 {
  @bottom - (@bottom - @top) * (value - F64(@low)) / F64(@high - @low)
}

pub fn Scale.ticks(self) -> List<Int> {
  List.filled_by((@high - @low) / @step + 1, i => @low + i * @step)
}

pub data DateTick { key day: Day, label: Text }

pub fn date_ticks(shown: Span, width: F64) -> List<DateTick> {
  days_apart = F64(shown.days()) * pixels_for_label / width
  if [1, 2, 5, 10].first_where(days => F64(days) >= days_apart) is some(days) {
    return day_ticks(shown, days)
  }

  months =
    [1, 2, 3, 6, 12, 24, 60, 120, 240, 600].first_where(count => F64(count) * 30.4 >= days_apart)
  month_ticks(shown, months else 1200)
}

fn day_ticks(shown: Span, days_apart: Int) -> List<DateTick> {
  var ticks = List<DateTick>()
  for day in shown.first..=shown.last {
    // A label late in the month would run into the next month's first.
    has_room = F64(month_around(day).last + 1 - day) >= 0.8 * F64(days_apart)
    if (date_of(day).day - 1) % days_apart == 0 and has_room {
      ticks.push(DateTick { day, label: day_and_month(date_of(day)) })
    }
  }

  ticks
}

fn month_ticks(shown: Span, months_apart: Int) -> List<DateTick> {
  date_of(shown.first)
    .year_month()
    .through(date_of(shown.last).year_month())
    .filter(month => (month.year * 12 + month.month - 1) % months_apart == 0)
    .map(month => DateTick {
      day: month.first_day().day_number(),
      label: month_label(month.first_day()),
    })
    .filter(tick => shown.has(tick.day))
}

fn month_label(date: Date) -> Text {
  if date.month == 1 { "{date.year}" } else { short_month(date) }
}
