import test_tabs { css, open_blank_tab, open_tab }
import ../rules/examples { dates }
import ./drawings { boxes_at, degrees_at, rain_at, x_of }
import ./millbrook { open_millbrook }

with test_tabs

test "zooming goes from years to months to days, and comes back to the selection" {
  tab = open_tab("/")
  tab.click("All")
  expect tab.name_of(css(".chart")) == "Temperature and rain by year, 1927–2026"
  expect tab.is_disabled("Zoom out") and tab.count(css(".stripes i")) == 100
  tab.click("Decade")
  expect tab.name_of(css(".chart")) == "Temperature and rain by month, 31 Dec 2016 – 31 Dec 2026"
  tab.click("Month")
  expect tab.name_of(css(".chart")) == "Temperature and rain by day, 29 Jun – 2 Aug 2026"
  tab.click("Zoom in")
  tab.click("Zoom in")
  expect tab.is_disabled("Zoom in")
}

test "a month's bars are its average low and high, and its total of rain" {
  tab = open_millbrook()
  tab.click("All")
  april = x_of(tab, dates("2020-01-01", "2025-12-31"), "2022-04-15")
  expect boxes_at(tab, ".bars.shade-4", april)
      .map(box => (degrees_at(tab, box.1), degrees_at(tab, box.0)))
    == [(10.0, 20.0)]
  expect boxes_at(tab, "path.rain", april).map(box => rain_at(tab, box.0)) == [60.0]
}

test "the stripes move the chart while they're pressed, and an unfinished year is hatched" {
  tab = open_millbrook()
  expect tab.count(css(".stripes .hatched")) == 1
    and tab.count(css(".stripes .hatched:nth-of-type(6)")) == 1
  width = tab.bounding_box(css(".stripes")).width
  tab.point_at(css(".stripes"), width / 2.0, 10.0)
  tab.pointer_down()
  expect tab.name_of(css(".chart")).ends_with("2 Oct 2022 – 1 Apr 2023")
  tab.point_at(css(".stripes"), -20.0, 10.0)
  tab.pointer_up()
  tab.point_at(css(".stripes"), width / 2.0, 10.0)
  expect tab.name_of(css(".chart")).ends_with("January–June 2020")
}

test "typed dates are ranked only once they make sense" {
  tab = open_millbrook()
  tab.type("To", "2021-06-10")
  expect tab.texts(css(".complaint")) == ["The first date is after the second."]
  tab.type("From", "0202-06-01")
  expect tab.texts(css(".complaint")) == ["Fill in both dates."]
  tab.type("From", "2019-06-01")
  expect tab.texts(css(".complaint")) == ["The readings run from 1 Jan 2020 to 10 Jun 2025."]
  expect tab.has_text(css(".headline"), "1–10 Jun 2025")
  tab.type("From", "2021-06-01")
  expect tab.texts(css(".headline")) == ["1–10 Jun 2021 was the coldest of 5 years"]
  expect tab.texts(css(".selection-label")) == ["1–10 Jun 2021"]
}

test "buttons and keys step through the months, and stop at the end of the record" {
  tab = open_millbrook()
  expect tab.is_disabled("Select the dates after")
  tab.click("Select the dates before")
  tab.click("Whole month")
  tab.press(",")
  tab.press("<")
  expect tab.value("From") == "2024-04-01" and tab.value("To") == "2024-04-30"
  tab.click("Latest month")
  expect tab.texts(css(".selection-label")) == ["1–10 Jun 2025"]
}

test "an arrow key pans the chart, unless it's choosing a tab" {
  tab = open_tab("/")
  before = tab.name_of(css(".chart"))
  tab.press_in(css("[role=tab]", showing: "Temperature"), "left")
  expect tab.has_text(css(".details"), "rainfall") and tab.name_of(css(".chart")) == before
  tab.press_in("Zoom in", "left")
  expect tab.name_of(css(".chart")) != before
}

test "every control is on a screen of 320 pixels, with a mouse or a finger" {
  tab = open_blank_tab()
  if each(false, true) { tab.add_touch_screen() }
  tab.resize(320, 740)
  tab.visit("/")
  expect not tab.overflows_horizontally(css("html"))
  for label in ["Select the dates after", "Latest month", "Zoom in"] {
    box = tab.bounding_box(label)
    expect box.width >= 24.0 and box.x + box.width <= 320.0
  }
}
