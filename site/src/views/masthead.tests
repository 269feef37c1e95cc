import test_tabs { css, open_tab }
import ./millbrook { open_millbrook, paste }

with test_tabs

test "pasted readings outlast a reload and a visit to an invented town, until they're forgotten" {
  tab = open_millbrook()
  tab.reload()
  expect tab.has_text(css(".headline"), "1–10 Jun 2025")
  tab.type("Station", town(source.first_seed))
  expect tab.has_text(css(".headline"), "July 2026")
  tab.type("Station", "Millbrook")
  tab.click("Forget")
  tab.click("Cancel")
  expect tab.has_text(css(".headline"), "1–10 Jun 2025")
  tab.click("Forget")
  tab.click("Forget them")
  expect tab.texts(css(".station")) == [town(source.first_seed)]
  expect not (tab.stored(:local, "pasted") else "").contains("Millbrook")
}

test "readings can be explored even if there's no room to save them" {
  tab = open_tab("/")
  tab.set_storage_full(true)
  paste(tab, "1999-07-01,20,10,3")
  tab.click("Use these readings")
  expect tab.has_text(css(".headline"), "1 Jul 1999")
}

test "an invented century can be read in Fahrenheit, or replaced" {
  tab = open_tab("/")
  tab.click("°F")
  before = tab.texts(css(".details"))
  expect before[0].contains("°F")
  tab.click("Invent another")
  expect tab.texts(css(".station")) == [town(source.first_seed + 1)]
    and tab.texts(css(".details")) != before
}

test "a station with only a rain gauge opens on its rain" {
  tab = open_tab("/")
  paste(tab, "date,rain\n2025-07-01,3\n2026-07-01,9")
  tab.click("Use these readings")
  expect tab.texts(css(".headline")) == ["1 Jul 2026 was the wettest of 2 years"]
}

test "if another tab replaces the readings, a selection that they don't cover is dropped" {
  tab = open_millbrook()
  tab.click("Whole year")
  other = open_tab("/")
  paste(other, "1950-07-01,20,10,3")
  other.click("Use these readings")
  expect tab.has_text(css(".headline"), "1 Jul 1950") and tab.value("From") == "1950-07-01"
}
