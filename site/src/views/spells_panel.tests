import test_tabs { BrowserTab, css, open_tab }
import ../pasting/cells { Notation }
import ./drawings { boxes_at, x_of }
import ./millbrook { first_view, open_millbrook }
import ./page_steps { choose_threshold, open_with, use_table }

with test_tabs

test "a hot spell is told with the last longer one, and follows the threshold" {
  tab = open_millbrook()
  expect tab.value("Lowest hot high") == "21"
  expect tab.texts(css(".hot .spell-story > *")) == [
    "9 hot days in a row, 1–9 Jun 2025",
    "No longer one had been recorded since the readings began, on 1 Jan 2020. Readings are missing for 3 days in between.",
  ]
  choose_threshold(tab, "32")
  expect tab.texts(css(".hot .spell-story > *")) == [
    "4 hot days in a row, 1–4 Jun 2025",
    "The last longer one ended 4 years earlier, on 5 Jun 2020, after 5 days. Readings are missing for 3 days in between.",
  ]
  expect tab.texts(css(".hot tbody tr:has(button)")) == [
    "1st 1–5 Jun 2020 5 days none",
    "2nd 1–4 Jun 2025 4 days 2020",
    "3rd 2–4 Jun 2023 at least 3 days 2020",
  ]
  expect ["2025-05-31", "2025-06-04", "2025-06-05"].map(
    date => boxes_at(tab, ".spells.hot", x_of(tab, first_view, date)).size
  ) == [0, 1, 0]
}

test "a missing day cuts a dry spell in two, and the halves tie" {
  tab = open_millbrook()
  expect tab.texts(css(".dry tbody tr:has(button)")) == [
    "1st 1–20 Aug 2020 20 days none",
    "2nd 27 May – 9 Jun 2025 14 days 2020",
    "tied 3rd 1–12 Aug 2024 at least 12 days 2020",
    "tied 3rd 14–25 Aug 2024 at least 12 days 2020",
  ]
  tab.click("14–25 Aug 2024")
  expect tab.has_text(css(".dry .spell-story"), "At least 12 dry days in a row, 14–25 Aug 2024")
  expect tab.has_text(css(".dry .spell-story"), "It ties with 1–12 Aug 2024.")
  expect tab.has_text(
    css(".hot .spell-story"),
    "The last one ended 14 months earlier, on 4 Jun 2023",
  )
  tab.click("Only dry spells in these dates")
  expect tab.texts(css(".dry tbody tr:has(button)"))
    == ["tied 3rd 14–25 Aug 2024 at least 12 days 2020"]
}

test "a threshold in Celsius isn't kept for Fahrenheit" {
  tab = open_tab("/")
  tab.type("Lowest hot high", "31")
  tab.click("°F")
  expect (tab.value("Lowest hot high").to_int() else 0) > 75
}

test "a desert's threshold isn't kept for the next station that has no name" {
  tab = open_with("1999-07-01,40,20,0")
  choose_threshold(tab, "45")
  use_table(tab, "1999-07-01,5,1,0")
  expect tab.value("Lowest hot high") == "6"
}

type Step = select_dates | paste_in_other_tab | show_invented | forget

test "a threshold lasts just as long as the readings that it was chosen for" {
  tab = open_with("1999-07-01,40,20,0")
  choose_threshold(tab, "45")
  step = each(Step.all)
  match step {
    :select_dates => tab.click("Whole year")
    :paste_in_other_tab => _ = open_with("1999-07-01,40,1,9")
    :show_invented => tab.type("Station", "Kestrel Ridge (invented)")
    :forget => {
      tab.click("Forget")
      tab.click("Forget them")
    }
  }

  expect (tab.value("Lowest hot high") == "45") == (step == :select_dates)
}

test "a day is dry just under 1 mm or 0.04 in, and wet at that" {
  (notation, dry, wet) = each((Notation.metric, "0.9", "1"), (Notation.us, "0.03", "0.04"))
  var text = "date,rain\n2026-07-01,{wet}\n2026-07-09,{wet}"
  for day in 2..=8 { text.add("\n2026-07-0{day},{dry}") }
  tab = open_with(text, notation: notation)
  expect tab.texts(css(".dry .spell-story strong")) == ["7 dry days in a row, 2–8 Jul 2026"]
}
