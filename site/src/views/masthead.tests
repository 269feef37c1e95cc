import test_tabs { css, open_tab }
import ../pasting/cells { DateOrder }
import ./millbrook { open_millbrook }
import ./page_steps { add_table, offer, open_with, paste, use_table }

with test_tabs

test "pasted readings outlast a reload and a visit to an invented town, until they're forgotten" {
  tab = open_millbrook()
  tab.reload()
  expect tab.has_text(css(".headline"), "1–10 Jun 2025")
  tab.type("Station", town(source.first_seed))
  expect tab.has_text(css(".headline"), "July 2026")
  tab.type("Station", "Millbrook")
  tab.click("Forget")
  tab.click("Cancel")
  expect tab.has_text(css(".headline"), "1–10 Jun 2025")
  tab.click("Forget")
  tab.click("Forget them")
  expect tab.texts(css(".station")) == [town(source.first_seed)]
  expect not (tab.stored(:local, "pasted") else "").contains("Millbrook")
}

test "readings can be explored even if there's no room to save them" {
  tab = open_tab("/")
  tab.set_storage_full(true)
  use_table(tab, "1999-07-01,20,10,3")
  expect tab.has_text(css(".headline"), "1 Jul 1999")
}

test "an invented century can be read in Fahrenheit, or replaced" {
  tab = open_tab("/")
  tab.click("°F")
  before = tab.texts(css(".details"))
  expect before[0].contains("°F")
  tab.click("Invent another")
  expect tab.texts(css(".station")) == [town(source.first_seed + 1)]
    and tab.texts(css(".details")) != before
}

test "a station with only a rain gauge opens on its rain" {
  tab = open_with("date,rain\n2025-07-01,3\n2026-07-01,9")
  expect tab.texts(css(".headline")) == ["1 Jul 2026 was the wettest of 2 years"]
}

test "if another tab replaces the readings, a selection that they don't cover is dropped" {
  tab = open_millbrook()
  tab.click("Whole year")
  _ = open_with("1950-07-01,20,10,3")
  expect tab.has_text(css(".headline"), "1 Jul 1950") and tab.value("From") == "1950-07-01"
}

test "a joined station is downloaded under its name, and can be pasted back" {
  tab = open_tab("/")
  expect not tab.is_visible("Download readings")
  use_table(
    tab,
    "Station,date,high,low,rain\n\"Ames, IA\",2026-01-01,30,-4.5,T",
    notation: :us,
    name: "Ames",
  )
  offer(tab, "date,high,low,rain\n1/3/2026,41,,0.25")
  expect tab.value("Written in") == "us" and tab.is_disabled("Add these readings")
  tab.click(DateOrder.month_first.label)
  tab.click("Add these readings")
  tab.click("Download readings")
  file = tab.downloads()[0]
  expect file.name == "Ames.csv" and file.text() == """
    \u{feff}Station,Date,High (°F),Low (°F),Rain (in)
    "Ames, IA",2026-01-01,30.0,-4.5,0.00
    "Ames, IA",2026-01-02,,,
    "Ames, IA",2026-01-03,41.0,,0.25

    """

  paste(tab, file.text(), notation: :us)
  expect tab.count(css(".problems")) == 0
  tab.click("Use these readings")
  tab.click("Download readings")
  expect tab.downloads()[1].text() == file.text()
}

test "a download begins with a byte-order mark, and is the same station when it's opened again" {
  tab = open_with("Station,date,high,low,rain\nNorth,2026-07-01,20,10,0")
  tab.click("Download readings")
  body = tab.downloads()[0].body
  expect body[..3] == [0xEF, 0xBB, 0xBF]
  expect body[3..].utf8()
    == "Station,Date,High (°C),Low (°C),Rain (mm)\nNorth,2026-07-01,20.0,10.0,0.0\n"

  other = open_tab("/", browser: "another")
  other.click("Paste readings")
  other.add_file("north.csv", "text/csv", body)
  other.drop_files(css(".drop-zone"), ["north.csv"])
  expect other.count(css(".preview")) == 1 and other.count(css(".problems")) == 0
  other.click("Use these readings")
  other.click("Download readings")
  expect other.downloads().last()?.body == body
  offer(other, "Station,date,high\nSouth,2026-07-02,21")
  expect other.is_disabled("Add these readings")
  expect other.texts(css(".paste .alert")) == [
    "This table is from another station. Its “Station” column says “South”, but the kept readings are from “North”.",
  ]
}

test "the station's buttons and the dialog for adding fit 320 pixels" {
  tab = open_tab("/")
  tab.resize(320, 740)
  use_table(tab, "Station,date,high\nNorth,2026-01-03,20", name: "W".repeat(60))
  add_table(tab, "date,rain\n2026-01-03,0")
  expect tab.is_visible("Undo the addition") and not tab.overflows_horizontally(css("html"))

  tab.click("Add readings")
  for text in ["date,high,low\n1/3/2026,26,22", "Station,date,high\n{"S".repeat(60)},1/3/2026,1"] {
    tab.type("Readings", text)
    tab.click(DateOrder.month_first.label)
    box = tab.bounding_box(css(".paste"))
    expect box.x >= 0.0 and box.x + box.width <= 320.0
    expect not tab.overflows_horizontally(css(".paste"))
  }
}
