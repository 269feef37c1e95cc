import test_tabs { BrowserTab, css, open_tab }
import ../pasting/sample_tables { daily_table }
import ../rules/examples { dates }
import ./drawings { x_of }
import ./millbrook { first_view, open_millbrook }
import ./page_steps { open_with }

with test_tabs

fn point_at(tab: BrowserTab, date: Str) {
  tab.point_at(css(".chart"), x_of(tab, first_view, date), 100.0)
}

fn selected(tab: BrowserTab) -> Text { tab.texts(css(".selection-label")).join("") }

test "a station that ends on 6 January opens with that day near the right-hand edge" {
  tab = open_with(daily_table("", dates("2020-01-01", "2026-01-06"), date => "{date},20,10,2"))
  for _ in 0..2 {
    expect selected(tab) == "1–6 Jan 2026"
    expect tab.name_of(css(".chart")).ends_with("19 Jul 2025 – 16 Jan 2026")
    tab.reload()
  }
}

test "a brush ranks its dates as it's drawn, backward too" {
  tab = open_millbrook()
  point_at(tab, "2025-06-04")
  tab.pointer_down()
  point_at(tab, "2025-06-02")

  // The means are 21, 13, none, 27, 15 and 23.
  expect tab.texts(css(".headline")) == ["2–4 Jun 2025 was the 2nd warmest of 5 years"]
  tab.pointer_up()
  point_at(tab, "2025-04-20")
  expect selected(tab) == "2–4 Jun 2025"
  expect tab.has_text(css(".details"), "These dates were last warmer in 2023, at 27.0 °C.")
}

test "a brush that's interrupted leaves the selection as it was" {
  tab = open_millbrook()
  point_at(tab, "2025-04-01")
  tab.pointer_down()
  point_at(tab, "2025-04-09")
  tab.press("escape")
  point_at(tab, "2025-04-12")
  tab.pointer_up()
  expect selected(tab) == "1–10 Jun 2025"

  tab.finger_down(css(".chart"), 100.0, 100.0)
  tab.finger_move(css(".chart"), 300.0, 100.0)
  expect selected(tab) != "1–10 Jun 2025"
  tab.cancel_touch()
  expect selected(tab) == "1–10 Jun 2025"
}

test "a brush stops at the last reading, and a click beyond it does nothing" {
  tab = open_millbrook()
  point_at(tab, "2025-06-08")
  tab.pointer_down()
  point_at(tab, "2025-06-23")
  tab.pointer_up()
  point_at(tab, "2025-06-16")
  tab.pointer_down()
  tab.pointer_up()
  expect selected(tab) == "8–10 Jun 2025"
}

test "a pinch zooms and a drag with Shift pans, and neither selects" {
  tab = open_millbrook()
  tab.key_down("shift")
  point_at(tab, "2025-04-01")
  tab.pointer_down()
  point_at(tab, "2025-05-01")
  tab.pointer_up()
  tab.key_up("shift")
  expect tab.name_of(css(".chart")).contains("Nov 2024 – ")

  tab.finger_down(css(".chart"), 500.0, 100.0)
  tab.finger_down(css(".chart"), 550.0, 100.0, finger: 2)
  tab.finger_move(css(".chart"), 1100.0, 100.0, finger: 2)
  tab.finger_move(css(".chart"), 100.0, 100.0)
  tab.finger_up(finger: 2)
  tab.finger_up()
  expect tab.is_disabled("Zoom in") and tab.has_text(css(".headline"), "1–10 Jun 2025")
}

test "a double click on a year selects it, and shows its days" {
  tab = open_tab("/")
  tab.click("All")
  tab.point_at(css(".chart"), x_of(tab, dates("1927-01-01", "2026-12-31"), "1976-07-01"), 100.0)
  tab.double_click(css(".chart"))
  expect selected(tab) == "1976" and tab.name_of(css(".chart")).contains("by day")
}

test "pointing at a day gives its readings beside its normals" {
  tab = open_millbrook()
  point_at(tab, "2025-06-20")
  expect tab.texts(css(".readout dl"))
    == ["High missing normal 20.0 Low missing normal 10.0 Rain missing normal 2.0"]
  point_at(tab, "2025-06-10")
  expect tab.texts(css(".readout dd:not(.muted)")) == ["20.0 °C", "10.0 °C", "12.0 mm"]
}

test "a plain wheel moves the chart only if it's turned sideways" {
  tab = open_millbrook()
  tab.scroll_by(css(".chart"), -tab.bounding_box(css(".chart")).width, 0.0)
  expect tab.name_of(css(".chart")).ends_with("22 Jun – 20 Dec 2024")
  tab.scroll_by(css(".chart"), 0.0, -100.0)
  expect tab.name_of(css(".chart")).ends_with("22 Jun – 20 Dec 2024")
}
