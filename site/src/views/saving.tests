// The text that the browser keeps for a pasted station.
import test_tabs { css }
import ./page_steps { add_table, offer, open_saved, open_with }

with test_tabs

const north = `{"name":"Old","units":"metric","first":20635,"days":[[200,100,3]],"labels":[{"column":"Station","station":"North"}],"was_last_in_tenths":true}`

test "a saved station opens with its readings, its notation, its station column and its name" {
  tab = open_saved(north)
  expect tab.value("From") == "2026-07-01" and tab.value("To") == "2026-07-01"
  expect tab.texts(css(".measures [role=tab]")) == [
    "Temperature 15.0 °C the only year",
    "Daytime highs 20.0 °C the only year",
    "Night lows 10.0 °C the only year",
    "Rain 0.3 mm the only year",
  ]

  offer(tab, "Station,date,rain\nSouth,2026-07-02,1")
  expect tab.value("Written in") == "tenths" and tab.is_disabled("Add these readings")
  expect tab.has_text(css(".paste .alert"), "the kept readings are from “North”")
  tab.click("Cancel")
  tab.click("Paste readings")
  expect tab.is_visible("These will replace Old.")
}

test "a paste, an addition and its undoing are saved as just this text" {
  tab = open_with(
    "Station,date,high,low,rain\nNorth,2026-07-01,200,100,3",
    notation: :tenths,
    name: "Old",
  )
  expect tab.stored(:local, "pasted") == north
  add_table(tab, "date,rain\n2026-07-02,1", notation: :metric)
  expect tab.stored(:local, "pasted")
    == `{"name":"Old","units":"metric","first":20635,"days":[[200,100,3],[null,null,10]],"labels":[{"column":"Station","station":"North"}],"was_last_in_tenths":false}`
  tab.click("Undo the addition")
  expect tab.stored(:local, "pasted") == north
}
