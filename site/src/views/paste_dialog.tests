import test_tabs { css, open_tab, role }
import ../pasting/sample_tables { daily_table }
import ../rules/examples { dates }
import ./drawings { x_of }
import ./page_steps { open_with, paste, rank_by, select_dates }

with test_tabs

test "the preview shows up the wrong units" {
  tab = open_tab("/")
  paste(tab, "DATE,PRCP,TMAX\n2026-07-01,0.25,85\n2026-07-03,T,55")
  expect tab.texts(css(".problems li")) == ["Line 2: 85 isn’t possible in these units."]
  tab.type("Written in", "°F and inches")
  expect tab.count(css(".problems")) == 0
  expect tab.texts(css(".preview li")) == [
    "Daytime highs: 55.0 to 85.0 °F, from “TMAX”, with 1 missing",
    "Night lows: no column found",
    "Rain: 0.00 to 0.25 in, from “PRCP”, with 1 missing",
  ]
  tab.click("Use these readings")
  rank_by(tab, "Rain")
  expect tab.texts(css(".headline")) == ["1–3 Jul 2026 can’t be ranked"]
  expect tab.texts(css(".details"))
    == ["Readings are missing for 1 of its 3 days. At least 0.25 in fell."]
}

test "the preview counts every problem, and lists the first five" {
  tab = open_tab("/")
  paste(tab, daily_table("date,rain", dates("2026-07-01", "2026-07-08"), date => {
    "{date},{if date.day == 1 { "2" } else { "x" }}"
  }))

  expect tab.texts(css(".problems strong"))
    == ["7 problems found. What’s doubtful counts as missing."]
  expect tab.texts(css(".problems li"))
    == [3, 4, 5, 6, 7].map(line => "Line {line}: “x” isn’t a number.")
}

test "text that isn't readings is refused, and is still there after Escape" {
  tab = open_tab("/")
  paste(tab, "Dear editor")
  expect tab.has_text(role(:alert), "The columns aren’t clear.")
    and tab.is_disabled("Use these readings")
  tab.press("escape")
  tab.click("Paste readings")
  expect tab.value("Readings") == "Dear editor"
}

test "a file can be dropped in" {
  tab = open_tab("/")
  tab.click("Paste readings")
  tab.add_file("gauge.csv", "text/csv", "\u{feff}2026-07-01,20,10,3".bytes)
  tab.drop_files(css(".drop-zone"), ["gauge.csv"])
  tab.click("Use these readings")
  expect tab.texts(css(".headline")) == ["1 Jul 2026 has no other year to be ranked against"]
}

test "of two files that are dropped together, one isn't lost in silence" {
  tab = open_tab("/")
  tab.click("Paste readings")
  tab.add_file("2025.csv", "text/csv", "2025-07-01,20,10,3".bytes)
  tab.add_file("2026.csv", "text/csv", "2026-07-01,20,10,3".bytes)
  tab.drop_files(css(".drop-zone"), ["2025.csv", "2026.csv"])
  expect tab.is_visible("Give one file at a time. To join tables, paste one below the other.")
}

test "a drop is taken whole, or else leaves the box as it was and says why" {
  tab = open_tab("/")
  paste(tab, "typed")
  for count in [each(1..=3), each(1..=2)] {
    before = tab.value("Readings")
    names = List.filled_by(count, at => "file {at + 1} of {count}")
    for name in names { tab.add_file(name, "text/csv", name.bytes) }
    tab.drop_files(css(".drop-zone"), names)
    if tab.count(css(".drop-zone [role=alert]")) > 0 {
      expect count > 1 and tab.value("Readings") == before
    } else {
      expect names.all(name => tab.value("Readings").contains(name))
    }
  }
}

test "a long paste joins the header that was typed, and stays out of the box" {
  tab = open_tab("/")
  paste(tab, "date,rain\n")
  tab.paste("Readings", "2026-07-01,3\n".repeat(8000))
  expect tab.is_visible("8,001 lines are loaded.") and tab.is_enabled("Use these readings")
  tab.click("Clear")
  expect tab.value("Readings") == ""
}

test "after a reload, each reading is under its own date, and each doubtful one is missing" {
  tab = open_with(
    """
      PRCP,TMIN,DATE,SNOW,TMAX
      0.25,61,2025-06-10,9,85
      T,-3.5,2025-06-01,9,0
      M,60,2025-06-02,9,-9999
      lots,59,2025-06-03,9,850
      1.04,90,2025-06-04,9,70
      0,58,2025-06-05,9,80
      0.5,58,2025-06-05,9,80
      SNOW,TMIN,DATE,PRCP,TMAX
      0,57,2025-06-07,2,81
      """,
    notation: :us,
  )
  tab.reload()

  var seen = List<Text>()
  for date in ["01", "02", "03", "04", "05", "06", "07", "10"] {
    tab.point_at(
      css(".chart"),
      x_of(tab, dates("2025-03-07", "2025-09-04"), "2025-06-{date}"),
      100.0,
    )
    seen.push(tab.texts(css(".readout strong, .readout dd:not(.muted)")).join(", "))
  }

  expect seen == [
    "1 Jun 2025, 0.0 °F, −3.5 °F, 0.00 in",
    "2 Jun 2025, missing, 60.0 °F, missing",
    "3 Jun 2025, missing, 59.0 °F, missing",
    "4 Jun 2025, missing, missing, 1.04 in",
    "5 Jun 2025, missing, missing, missing",
    "6 Jun 2025, missing, missing, missing",
    "7 Jun 2025, missing, missing, missing",
    "10 Jun 2025, 85.0 °F, 61.0 °F, 0.25 in",
  ]
}

test "a valley and a peak are refused by name, and the kept station is untouched" {
  tab = open_with("2024-07-01,20,10,3")
  paste(tab, "STATION,DATE,TMAX,TMIN\nVALLEY,2025-07-01,35,20\nPEAK,2026-07-01,15,5")
  expect tab.is_disabled("Use these readings")
  expect tab.texts(css(".paste .alert")) == [
    "This table has more than one station, starting with “VALLEY” and “PEAK”. Keep one station’s lines, or remove the “STATION” column if it’s one station that moved.",
  ]
  tab.reload()
  expect tab.texts(css(".headline")) == ["1 Jul 2024 has no other year to be ranked against"]
}

test "one station loads, in any case, under the page's own names for its columns" {
  tab = open_tab("/")
  paste(tab, """
    Station,Date,Daytime highs,Night lows,Station pressure
    Ames,2026-07-01,35,20,1010
    ,2026-07-02,30,18,1002
    AMES,2026-07-03,25,15,1005
    """)
  expect tab.count(css(".problems")) == 0 and tab.is_enabled("Use these readings")
  expect tab.texts(css(".preview li")) == [
    "Daytime highs: 25.0 to 35.0 °C, from “Daytime highs”, with 0 missing",
    "Night lows: 15.0 to 20.0 °C, from “Night lows”, with 0 missing",
    "Rain: no column found",
  ]
}

test "two days' rain isn't ranked as one day's, and breaks no record" {
  tab = open_tab("/")
  paste(tab, """
    Year,Month,Day,Rainfall amount (millimetres),Period over which rainfall was measured (days)
    2025,7,3,20,1
    2026,7,1,0,
    2026,7,2,,
    2026,7,3,30,2
    2026,7,4,5,1
    """)
  expect tab.texts(css(".problems li")) == ["Line 5: 30 isn’t marked as one day’s reading."]
  expect tab.texts(css(".preview li"))[2]
    == "Rain: 0.0 to 20.0 mm, from “Rainfall amount (millimetres)”, with 364 missing"
  tab.click("Use these readings")
  select_dates(tab, "2026-07-03", "2026-07-03")
  expect tab.texts(css(".measures [aria-selected=true] .name")) == ["Rain"]
  expect tab.texts(css(".headline")) == ["3 Jul 2026 can’t be ranked"]
  expect tab.texts(css(".tally")) == ["0 broken and 0 tied, 3 Jul 2026"]
}

test "a week's total beside the day's rain isn't added up" {
  tab = open_tab("/")
  paste(tab, "date,7-day high,High,6-hour rain\n2026-07-01,30,20,4")
  expect tab.texts(css(".preview li")) == [
    "Daytime highs: 20.0 to 20.0 °C, from “High”, with 0 missing",
    "Night lows: no column found",
    "Rain: no column found",
  ]
  tab.type("Readings", "date,Rain,7-day precip\n2026-07-01,6,6\n2026-07-02,0,6\n2026-07-03,0,6")
  tab.click("Use these readings")
  expect tab.has_text(css(".details"), "The total rainfall was 6.0 mm")
  expect tab.is_visible(
    "By 3 Jul 2026 it had been dry for 2 days, since 6.0 mm fell on 1 Jul 2026."
  )
}
