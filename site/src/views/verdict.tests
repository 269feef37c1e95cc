import test_tabs { css }
import ./millbrook { open_millbrook }
import ./page_steps { open_with, rank_by, select_dates }

with test_tabs

// For 1 to 10 June, the means are 18, 13, none, 19, 15 and 19, and the highs 26, 18, none, 24, 20
// and 28. The lows are 10 but for 8 in 2021 and 14 in 2023. The rain is 20, 30, none, none, 20
// and 12.
test "pasted readings open on the month so far, ranked four ways" {
  tab = open_millbrook()
  expect tab.texts(css(".measures [role=tab]")) == [
    "Temperature 19.0 °C tied warmest of 5",
    "Daytime highs 28.0 °C warmest of 5",
    "Night lows 10.0 °C tied 2nd warmest of 5",
    "Rain 12.0 mm driest of 4",
  ]
  expect tab.texts(css(".headline")) == ["1–10 Jun 2025 tied for the warmest of 5 years"]
  expect tab.has_text(css(".details"), "That ties with 2023.")

  rank_by(tab, "Rain")
  tab.click("Copy this")
  copied = tab.copied() else ""
  expect copied.starts_with(
    "Millbrook: 1–10 Jun 2025 was the driest of 4 years. The total rainfall was 12.0 mm"
  )
  expect copied.ends_with("Missing days keep 2022 and 2023 out of the ranking.")
}

test "an answer with a gap of its own says so, on the page and when it's copied" {
  var text = "date,high,low"
  for (year, high) in [(2024, 20), (2025, 22), (2026, 24)] {
    for day in 1..=31 {
      text.add(
        "\n{year}-07-{day},{high},{if year == 2026 and 10 <= day <= 12 { "" } else { "10" }}"
      )
    }
  }

  tab = open_with(text)
  headline = "July 2026 was the warmest of 3 years"
  details = "The mean temperature was 17.0 °C, which is 1.0 °C above the 2024–2026 normal. Readings are missing for 3 of its 31 days. No earlier year in the ranking was warmer."
  expect tab.texts(css(".headline, .details")) == [headline, details]
  tab.click("Copy this")
  expect tab.copied() == "My station: {headline}. {details}"

  rank_by(tab, "Daytime highs")
  expect tab.texts(css(".details")) == [
    "The average high was 24.0 °C, which is 2.0 °C above the 2024–2026 normal. No earlier year in the ranking was warmer.",
  ]
}

test "two years of temperatures aren't called a century's normal" {
  tab = open_with("1927-07-01,,,3\n2025-07-01,20,10,3\n2026-07-01,22,12,3")
  expect tab.has_text(css(".details"), "1.0 °C above the 2025–2026 normal.")
}

test "each normal is named by the years of its own readings, within the chosen ones" {
  tab = open_with("""
    1990-07-01,,,3
    1992-07-01,20,,3
    1995-07-01,20,10,3
    2010-07-01,20,10,3
    2015-07-01,,10,
    2026-07-01,20,10,3
    """)
  for (measure, whole, standard) in [
    ("Temperature", "1995–2026", "1995–2010"),
    ("Daytime highs", "1992–2026", "1992–2010"),
    ("Night lows", "1995–2026", "1995–2015"),
    ("Rain", "1990–2026", "1992–2010"),
  ] {
    rank_by(tab, measure)
    tab.type("Normal is", "1991–2020")
    expect tab.has_text(css(".details"), "the {standard} normal")
    tab.type("Normal is", "1990–2026")
    expect tab.has_text(css(".details"), "the {whole} normal")
  }
}

// Each 1 July until 2026 has a high that's a degree above the one before.
fn rising_highs(first_year: Int) -> Text {
  var text = "date,high"
  for year in first_year..=2026 { text.add("\n{year}-07-01,{year - 2000}") }
  text
}

test "of twenty years, the warmest is very unusual, the next unusual and the third not" {
  tab = open_with(rising_highs(2007))
  rank_by(tab, "Daytime highs")
  for (year, badge) in [(2026, "Very unusual"), (2025, "Unusual"), (2024, "Not unusual")] {
    select_dates(tab, "{year}-07-01", "{year}-07-01")
    expect tab.texts(css(".headline"))[0].starts_with("1 Jul {year} had the")
    expect tab.texts(css(".rarity")) == [badge]
  }
}

test "nine years aren't enough to say how unusual the warmest is" {
  tab = open_with(rising_highs(2018))
  rank_by(tab, "Daytime highs")
  expect tab.texts(css(".headline")) == ["1 Jul 2026 had the warmest highs of 9 years"]
  expect tab.texts(css(".rarity")) == ["Not enough readings to say"]
}
