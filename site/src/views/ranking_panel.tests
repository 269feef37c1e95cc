import test_tabs { BrowserTab, css, open_tab }
import ../pasting/sample_tables { daily_table }
import ../rules/examples { dates }
import ./millbrook { open_millbrook }
import ./page_steps { open_with, rank_by, select_dates }

with test_tabs

const rows = ".ranking tbody tr:has(button)"

test "every year is in the table or in the list of those left out" {
  tab = open_millbrook()
  expect tab.texts(css(rows)) == [
    "tied 1st 2023 19.0 1 day",
    "tied 1st 2025 19.0",
    "3rd 2020 18.0",
    "4th 2024 15.0",
    "5th 2021 13.0",
  ]
  expect tab.texts(css(".left-out li")) == ["2022 2 days missing"]
  expect tab.texts(css("p.rule"))
    == ["A year is left out if it lacks more than 1 of these 10 days."]

  tab.type("Missing days allowed", "None")
  expect tab.texts(css(".left-out li")) == ["2022 2 days missing", "2023 1 day missing"]
  expect tab.texts(css(".headline")) == ["1–10 Jun 2025 was the warmest of 4 years"]
}

test "a dry run of dates is listed driest first, and a year in the table can be visited" {
  tab = open_millbrook()
  rank_by(tab, "Rain")
  expect tab.texts(css(rows))
    == ["1st 2025 12.0", "tied 2nd 2020 20.0", "tied 2nd 2024 20.0", "4th 2021 30.0"]

  // The scale gives 30 mm its 240 pixels.
  heights = [1, 2, 3, 4].map(
    nth => tab.attribute(css(".year-bar:nth-of-type({nth}) .bar"), "height")?.to_float()
  )
  expect heights == [160.0, 240.0, 160.0, 96.0]
  expect tab.count(css(".year-bar.dry.selected")) == 1

  tab.click(css(".ranking button", text: "2021"))
  expect tab.texts(css(".headline")) == ["1–10 Jun 2021 was the wettest of 4 years"]
}

test "the allowance is told for the years in which a leap day changes it" {
  tab = open_millbrook()
  select_dates(tab, "2024-02-20", "2024-02-29")
  expect tab.has_text(
    css("p.rule"),
    "more than 1 of these 10 days. When these dates have 9 days, it may lack none.",
  )
  select_dates(tab, "2023-02-21", "2023-03-01")
  expect tab.has_text(
    css("p.rule"),
    "if any day is missing. When these dates have 10 days, it may lack 1.",
  )
}

test "the limit at the ends of the readings is told for a run of years" {
  tab = open_millbrook()
  tab.type("From", "2023-06-11")
  expect tab.texts(css("p.rule")) == [
    "A year is left out if it lacks more than 20 of these 731 days. It’s also left out if it reaches more than 10 days beyond the readings.",
  ]
}

test "with twice as many allowed, a run may reach 20 days beyond the readings, but not 21" {
  record = dates("2021-01-01", "2025-12-31")
  tab = open_with(daily_table("date,high,low", record, date => "{date},20,10"))
  select_dates(tab, "2022-01-01", "2023-01-20")
  tab.type("Missing days allowed", "Twice as many")
  expect tab.texts(css(".headline"))[0].ends_with("of 5 overlapping periods")
  expect tab.texts(css("p.rule")) == [
    "A year is left out if it lacks more than 40 of these 385 days. It’s also left out if it reaches more than 20 days beyond the readings.",
  ]

  tab.type("To", "2023-01-21")
  expect tab.texts(css(".headline"))[0].ends_with("of 4 overlapping periods")
  expect tab.texts(css(".left-out li")).has("2025–2026 21 days missing")
}

const selected_row = ".ranking tr:has(.current)"

// The header stays at the top of the table, so a row can be hidden behind it.
fn can_see_selected_row(tab: BrowserTab) -> Bool {
  if tab.count(css(selected_row)) == 0 { return false }
  row = tab.bounding_box(css(selected_row))
  (header, box) = (tab.bounding_boxes(css(".ranking th"))[0], tab.bounding_box(css("#years-table")))
  row.y > header.y + header.height - 1.0 and row.y + row.height < box.y + box.height + 1.0
}

test "the selected year's row comes into view, and the page stays where it is" {
  set_time_limit(120s)
  tab = open_tab("/")
  tab.resize(each(1280, 360), 900)
  select_dates(tab, "1950-07-01", "1950-07-31")
  expect tab.texts(css(selected_row)).join("").starts_with("tied 38th 1950 ")
  expect can_see_selected_row(tab) and tab.bounding_box(css("#top")).y == 0.0
  for measure in ["Rain", "Night lows", "Daytime highs"] {
    rank_by(tab, measure)
    expect can_see_selected_row(tab)
    tab.press(">")
    expect can_see_selected_row(tab) and tab.bounding_box(css("#top")).y == 0.0
  }
}

test "the table can be scrolled and sorted, and still follows the dates" {
  set_time_limit(120s)
  tab = open_tab("/")
  tab.click(css(".ranking th button", showing: "Year"))
  tab.scroll_by(css("#years-table"), 0.0, 1000.0)
  expect not can_see_selected_row(tab)
  top = tab.bounding_box(css("#top")).y
  for _ in 0..12 {
    tab.press("<")
    expect can_see_selected_row(tab) and tab.bounding_box(css("#top")).y == top
  }
}
