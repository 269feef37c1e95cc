import test_tabs { css }
import ./drawings { corners_at, x_of }
import ./millbrook { first_view, open_millbrook }

with test_tabs

test "a day that equals a record is a tie in the table, on the chart and under the pointer" {
  tab = open_millbrook()
  (tied, broken) = (x_of(tab, first_view, "2025-06-01"), x_of(tab, first_view, "2025-06-02"))
  expect corners_at(tab, ".marks.tied", tied).size == 2
    and corners_at(tab, ".marks.broken", tied).is_empty()
  expect corners_at(tab, ".marks.broken", broken).size == 1

  tab.point_at(css(".chart"), tied, 100.0)
  expect tab.texts(css(".readout p"))
    == ["Warmest day for the date, tied with 2020", "Warmest night for the date, tied with 2020"]
  tab.type("To", "2025-06-02")
  expect tab.texts(css(".tally")) == ["1 broken and 2 tied, 1–2 Jun 2025"]
  expect tab.texts(css(".records tbody tr", showing: "Jun")) == [
    "1 Jun 2025 Warmest day Tied 32.0 °C 32.0 °C in 2020",
    "1 Jun 2025 Warmest night Tied 10.0 °C 10.0 °C in 2020",
    "2 Jun 2025 Warmest day Broken 36.0 °C 32.0 °C in 2020",
  ]
}

test "the first year has no records, however hot it was" {
  tab = open_millbrook()
  tab.click("1–5 Jun 2020")
  expect tab.texts(css(".tally")) == ["0 broken and 0 tied, 1–5 Jun 2020"]
  expect tab.is_visible("No day broke or tied a record.")
}
