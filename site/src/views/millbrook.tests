// A small station for the page tests, whose answers can be worked out by hand. It runs from 2020 to
// 10 June 2025. Every day has a high of 20, a low of 10 and 2 mm of rain, apart from those below.
import test_tabs { BrowserTab }
import ../pasting/sample_tables { daily_table }
import ../rules/examples { dates }
import ./page_steps { open_with }

// The days that are on the chart when the readings have just been pasted.
pub const first_view = dates("2024-12-21", "2025-06-20")

const exceptions: List<(Text, Text, Text)> = [
  ("2020-06-01", "2020-06-05", "32,10,2"),  // A hot spell of five days.
  ("2020-08-01", "2020-08-20", "20,10,0"),  // A dry spell of twenty.
  ("2021-06-01", "2021-06-10", "18,8,3"),
  ("2022-06-04", "2022-06-05", ",,"),
  ("2023-06-01", "2023-06-01", ",,"),
  ("2023-06-02", "2023-06-04", "32,22,2"),  // A hot spell of three, just after a gap.
  ("2024-08-01", "2024-08-12", "20,10,0"),  // These would be a dry spell of 25, but for the gap.
  ("2024-08-13", "2024-08-13", "20,10,"),
  ("2024-08-14", "2024-08-25", "20,10,0"),
  ("2025-05-27", "2025-05-31", "20,10,0.9"),  // A dry spell of 14 days begins.
  ("2025-06-01", "2025-06-01", "32,10,0"),    // A hot spell of four days begins.
  ("2025-06-02", "2025-06-04", "36,10,0"),
  ("2025-06-05", "2025-06-09", "24,10,0"),
  ("2025-06-10", "2025-06-10", "20,10,12"),
]

fn readings() -> Text {
  daily_table("date,high,low,rain", dates("2020-01-01", "2025-06-10"), date => {
    day = date.day_number()
    exception = exceptions.first_where(((first, last, _)) => dates(first, last).has(day))
    "{date},{if exception is some((_, _, cells)) { cells } else { "20,10,2" }}"
  })
}

pub fn open_millbrook() -> BrowserTab { open_with(readings(), name: "Millbrook") }
