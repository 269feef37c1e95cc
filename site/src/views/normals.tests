// The normal for a run of dates, wherever the page gives it.
import test_tabs { BrowserTab, css, open_tab }
import ../pasting/sample_tables { daily_table }
import ../rules/examples { dates }
import ./drawings { x_of }
import ./page_steps { open_with, select_dates }

with test_tabs

fn first_sentence(tab: BrowserTab, from: Str, to: Str) -> Text {
  select_dates(tab, from, to)
  tab.texts(css(".details"))[0].cut_text(". ").0
}

test "a month in which it has never rained is normal when it's dry" {
  set_time_limit(120s)
  tab = open_with(daily_table("date,rain", dates("1997-01-01", "2026-12-31"), date => {
    "{date},{if 6 <= date.month <= 9 { 20 } else { 0 }}"
  }))

  for (from, to, comparison) in [
    ("2026-05-31", "2026-05-31", "0.0 mm, which is 9.3 mm below"),
    ("2026-05-30", "2026-05-31", "0.0 mm, the same as"),
    ("2026-06-01", "2026-06-30", "600.0 mm, the same as"),
    ("2026-05-01", "2026-05-31", "0.0 mm, the same as"),
  ] {
    expect first_sentence(tab, from, to)
      == "The total rainfall was {comparison} the 1997–2026 normal"
  }

  // The dashed line is at the foot of the years' bars.
  expect tab.attribute(css("line.normal"), "y1")?.to_float() == 270.0

  tab.click("Decade")
  for (date, line) in [
    ("2026-05-15", "Rain 0.0 mm normal 0.0"),
    ("2026-06-15", "Rain 600.0 mm normal 600.0"),
  ] {
    tab.point_at(css(".chart"), x_of(tab, dates("2017-01-01", "2026-12-31"), date), 100.0)
    expect tab.texts(css(".readout dl"))[0].ends_with(line)
  }
}

test "a warm July's normal leaves out June and August" {
  text = daily_table("date,high,low", dates("2024-01-01", "2026-12-31"), date => {
    low = if date.month != 7 { 10 } else if date.year == 2026 { 23 } else { 20 }
    "{date},{low + 10},{low}"
  })

  expect first_sentence(open_with(text), "2026-07-01", "2026-07-31")
    == "The mean temperature was 28.0 °C, which is 2.0 °C above the 2024–2026 normal"
}

test "each date is averaged over the years in which it has a reading" {
  tab = open_with("date,rain\n2024-07-01,3\n2024-07-02,6\n2025-07-02,0\n2026-07-01,9\n2026-07-02,3")
  expect first_sentence(tab, "2026-07-01", "2026-07-02")
    == "The total rainfall was 12.0 mm, which is 3.0 mm above the 2024–2026 normal"
}

test "the small print says how a run's normal differs from a day's" {
  tab = open_tab("/")
  tab.click("How the figures are worked out")
  expect tab.has_text(
    css("footer"),
    "A single day’s normal is the average of all the readings within a week",
  )
  expect tab.has_text(
    css("footer"),
    "For two days or more, such as a month or a year, each date’s own",
  )
}
