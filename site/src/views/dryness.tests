// The line above the dry spells' story.
import test_tabs { BrowserTab, css, open_tab }
import ../pasting/sample_tables { daily_table }
import ../rules/calendar { Day, Span }
import ../rules/examples { dates, day }
import ../rules/station { Measure }
import ./drawings { x_of }
import ./millbrook { first_view, open_millbrook }
import ./page_steps { add_table, offer, open_with, rank_by, select_dates }

with test_tabs

const twelve_days = "By 12 Jul 2026 it had been dry for 12 days, since 5.0 mm fell on 30 Jun 2026."

fn line(tab: BrowserTab) -> Text { tab.texts(css(".dry .dryness")).join("\n") }

fn line_for(tab: BrowserTab, from: Str, to: Str) -> Text {
  select_dates(tab, from, to)
  expect tab.value("From") == from and tab.value("To") == to
  line(tab)
}

fn one_wet_day(record: Span, wet: Day, rain: Int) -> Text {
  daily_table("date,rain", record, date => {
    "{date},{if date.day_number() == wet { rain } else { 0 }}"
  })
}

fn open_dry_july() -> BrowserTab {
  open_with(one_wet_day(dates("2026-06-30", "2026-07-12"), day("2026-06-30"), 5))
}

test "the line is about the last selected date, and looks back beyond the selection" {
  tab = open_dry_july()
  expect tab.value("From") == "2026-07-01" and line(tab) == twelve_days
  expect line_for(tab, "2026-07-10", "2026-07-12") == twelve_days
  expect tab.texts(css(".dry .spell-story strong"))
    == ["At least 12 dry days in a row, 1–12 Jul 2026"]
  expect line_for(tab, "2026-07-01", "2026-07-01")
    == "By 1 Jul 2026 it had been dry for 1 day, since 5.0 mm fell on 30 Jun 2026."
  expect line_for(tab, "2026-06-30", "2026-06-30") == "30 Jun 2026 was wet, with 5.0 mm."
}

test "a day is wet once it's rounded, and the line needs no dry spell" {
  tab = open_with(
    "date,rain\n2026-07-01,1\n2026-07-02,0.9\n2026-07-03,T\n2026-07-04,0\n2026-07-05,0.96"
  )
  expect line_for(tab, "2026-07-01", "2026-07-05") == "5 Jul 2026 was wet, with 1.0 mm."
  expect line_for(tab, "2026-07-01", "2026-07-04")
    == "By 4 Jul 2026 it had been dry for 3 days, since 1.0 mm fell on 1 Jul 2026."
  expect tab.texts(css(".dry .spell-story strong")) == ["No dry spell was recorded in these dates"]
}

test "the line is in the station's units, counts a leap day and ignores the measure" {
  tab = open_with(
    "date,high,low,rain\n2024-02-27,50,30,0.04\n2024-02-28,51,31,0.03\n2024-02-29,52,32,0\n2024-03-01,53,33,0",
    notation: :us,
  )
  expect tab.value("From") == "2024-03-01"
  for measure in Measure.all {
    rank_by(tab, measure.label)
    expect line(tab)
      == "By 1 Mar 2024 it had been dry for 3 days, since 0.04 in fell on 27 Feb 2024."
  }
}

test "with only a later wet day, the line counts from the record's first date" {
  tab = open_with(one_wet_day(dates("2026-07-01", "2026-07-05"), day("2026-07-05"), 8))
  expect line_for(tab, "2026-07-02", "2026-07-04")
    == "By 4 Jul 2026 it had been dry for at least 4 days, since the readings began on 1 Jul 2026."
}

test "the line follows an addition, and its undoing" {
  tab = open_dry_july()
  add_table(tab, "date,rain\n2026-07-13,0\n2026-07-14,0")
  fourteen_days = "By 14 Jul 2026 it had been dry for 14 days, since 5.0 mm fell on 30 Jun 2026."
  expect line(tab) == fourteen_days
  offer(tab, "date,rain\n2026-07-10,3")
  tab.click("Use the new readings where they differ")
  tab.click("Add these readings")
  expect line(tab) == "By 14 Jul 2026 it had been dry for 4 days, since 3.0 mm fell on 10 Jul 2026."
  tab.click("Undo the addition")
  expect line(tab) == fourteen_days
}

test "a skipped date isn't counted as dry until it's filled in" {
  tab = open_dry_july()
  add_table(tab, "date,rain\n2026-07-14,0")
  expect line(tab)
    == "By 14 Jul 2026 it had been dry for at least 1 day, since a missing reading on 13 Jul 2026. The last recorded wet day was 30 Jun 2026, with 5.0 mm."
  expect line_for(tab, "2026-07-01", "2026-07-13")
    == "There’s no rain reading for 13 Jul 2026. The last recorded wet day was 30 Jun 2026, with 5.0 mm."
  add_table(tab, "date,rain\n2026-07-13,0")
  expect line(tab)
    == "By 13 Jul 2026 it had been dry for 13 days, since 5.0 mm fell on 30 Jun 2026."
}

test "the line follows a brush as it's drawn, and goes back if it's dropped" {
  tab = open_millbrook()
  tab.point_at(css(".chart"), x_of(tab, first_view, "2025-05-20"), 100.0)
  tab.pointer_down()
  tab.point_at(css(".chart"), x_of(tab, first_view, "2025-06-02"), 100.0)
  expect line(tab) == "By 2 Jun 2025 it had been dry for 7 days, since 2.0 mm fell on 26 May 2025."
  tab.press("escape")
  expect line(tab) == "10 Jun 2025 was wet, with 12.0 mm."
}

test "the line looks back over 120 years, and fits 320 pixels" {
  set_time_limit(120s)
  tab = open_with(one_wet_day(dates("1906-01-01", "2025-12-31"), day("1950-07-10"), 12))
  expect line(tab)
    == "By 31 Dec 2025 it had been dry for 27,568 days, since 12.0 mm fell on 10 Jul 1950."
  expect line_for(tab, "1950-06-01", "1950-06-30")
    == "By 30 Jun 1950 it had been dry for at least 16,252 days, since the readings began on 1 Jan 1906."
  tab.resize(320, 740)
  box = tab.bounding_box(css(".dryness"))
  expect box.x >= 0.0 and box.x + box.width <= 320.0
  expect not tab.overflows_horizontally(css(".dryness"))
}

test "an invented century has the line too, and it isn't copied" {
  tab = open_tab("/")
  expect line(tab).contains("31 Jul 2026")
  tab.click("Copy this")
  (headline, details) = (tab.texts(css(".headline"))[0], tab.texts(css(".details"))[0])
  expect tab.copied() == "Kestrel Ridge (invented): {headline}. {details}"
}

test "the line is above the story, which stays level with the hot spells' story" {
  tab = open_tab("/")
  tab.resize(1280, 900)
  (box, story) = (tab.bounding_box(css(".dryness")), tab.bounding_box(css(".dry .spell-story")))
  expect box.y + box.height <= story.y and story.y == tab.bounding_box(css(".hot .spell-story")).y
}
