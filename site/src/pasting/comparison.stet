// How a table's readings compare with the kept ones, which is shown before they're added.
import ../rules/calendar { Day }
import ../rules/station { Measure }
import ./joining { join, would_cross }
import ./pasted { Pasted }
import ./sheet { Sheet }

const most_differences_listed = 5

pub data Counts { key measure: Measure, new: Int = 0, same: Int = 0, different: Int = 0 }
pub data Difference { day: Day, measure: Measure, kept: Int, offered: Int }

// `crossed` has the dates whose low would be above their high.
pub data Comparison { counts: List<Counts>, earliest: List<Difference>, crossed: List<Day> }

pub fn compare(kept: Pasted, sheet: Sheet, prefers_new: Bool) -> Comparison {
  var counts = [Measure.high, :low, :rain].map(measure => Counts { measure })
  var earliest = List<Difference>(), crossed = List<Day>()
  for at, weather in sheet.days {
    day = sheet.first + at
    before = kept.on(day)
    after = join(before, weather, prefers_new)
    if would_cross(before, weather, prefers_new) { crossed.push(day) }
    for edit count in counts {
      measure = count.measure
      offered = weather.reading(measure) else continue
      match before.reading(measure) {
        none => if after.reading(measure) is not none { count.new += 1 }
        some(reading) if reading == offered => count.same += 1
        some(reading) => {
          count.different += 1
          if earliest.size < most_differences_listed {
            earliest.push(Difference { day, measure, kept: reading, offered })
          }
        }
      }
    }
  }

  Comparison { counts, earliest, crossed }
}
