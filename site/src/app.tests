import test_tabs { css, open_tab }
import ./pasting/sample_tables { daily_table }
import ./rules/examples { dates }
import ./views/page_steps { open_with, rank_by, select_dates }

with test_tabs

test "the page opens on the last July of an invented century" {
  tab = open_tab("/")
  expect tab.has_text(css(".headline"), "July 2026")
  expect tab.name_of(css(".chart")).ends_with("16 Apr – 15 Oct 2026")
  tab.click("Copy this")
  expect (tab.copied() else "").contains("(invented): July 2026")
}

test "the example in README.md gets the answer that's shown there" {
  tab = open_with("""
    date,high,low,rain
    2023-07-01,24,14,0
    2024-07-01,31,19,0
    2025-07-01,26,,4.5
    2026-07-01,29,17,2
    """)
  expect tab.texts(css(".rarity, .headline, .details")) == [
    "Not enough readings to say",
    "1 Jul 2026 was the 2nd warmest of 3 years",
    "The mean temperature was 23.0 °C, which is 0.7 °C above the 2023–2026 normal. Among the ranked years, these dates were last warmer in 2024, at 25.0 °C. Missing days keep 2025 out of the ranking.",
  ]
}

test "the page fits a phone" {
  tab = open_tab("/")
  tab.resize(360, 740)
  expect not tab.overflows_horizontally(css("html"))
}

test "a long answer doesn't push the chart down" {
  tab = open_tab("/")
  top = tab.bounding_box(css(".chart")).y
  rank_by(tab, "Daytime highs")
  select_dates(tab, "1969-11-21", "1970-02-21")
  expect tab.bounding_box(css(".chart")).y == top
}

// Each year is a tenth of a degree warmer than the one before.
fn long_download() -> Text {
  daily_table("STATION,NAME,DATE,PRCP,TMAX,TMIN", dates("1869-01-01", "2026-12-31"), date => {
    rain = date.day_number().floor_mod(40)
    "US0001,\"LONG PARK, NY US\",{date},{rain},{date.year - 1800},{date.year - 1900}"
  })
}

test "158 years can be opened, kept and brushed" {
  set_time_limit(120s)
  tab = open_tab("/")
  tab.click("Paste readings")
  tab.type("Written in", "Tenths of °C and of millimeters (raw GHCN)")
  tab.add_file("long.csv", "text/csv", long_download().bytes)
  tab.drop_files(css(".drop-zone"), ["long.csv"])
  tab.click("Use these readings")
  tab.reload()
  expect tab.texts(css(".headline")) == ["December 2026 was the warmest of 158 years"]
  expect tab.has_text(css(".details"), "was 17.6 °C")
  tab.click("All")
  tab.point_at(css(".chart"), 1.0, 100.0)
  tab.pointer_down()
  tab.point_at(css(".chart"), tab.bounding_box(css(".chart")).width * 99.5 / 158.0, 100.0)
  tab.pointer_up()
  expect tab.has_text(css(".selection-label"), "1869–1968")
}

test "no random use breaks the page" {
  set_time_limit(120s)
  open_tab("/").run_random_steps(40)
}
