import test_tabs { css, open_tab }
import ./page_steps { select_dates, use_table }

with test_tabs

test "the normal follows the years that are chosen for it" {
  // Each 1 July has a mean of 15, until the last ten have 19.
  var text = "1960-12-31,5,0,0\n2001-01-01,5,0,0"
  for year in 1961..=2000 {
    text.add("\n{year}-07-01,{if year > 1990 { 28 } else { 20 }},10,0")
  }

  tab = open_tab("/")
  tab.type("Normal is", "1991–2020")
  use_table(tab, text)
  select_dates(tab, "2000-07-01", "2000-07-01")
  expect tab.has_text(css(".details"), "19.0 °C, which is 3.0 °C above the 1960–2001 normal.")
  tab.type("Normal is", "1961–1990")
  expect tab.has_text(css(".details"), "19.0 °C, which is 4.0 °C above the 1961–1990 normal.")
}
