// What "Written in" offers, and what it starts at in Add readings.
import test_tabs { BrowserTab, css, open_tab }
import ../pasting/cells { Notation }
import ./page_steps { add_table, offer, open_saved, open_with, use_table }

with test_tabs

fn starting_choice(tab: BrowserTab) -> Text {
  tab.click("Add readings")
  choice = tab.value("Written in")
  tab.click("Cancel")
  choice
}

test "it offers three notations" {
  tab = open_tab("/")
  tab.click("Paste readings")
  expect tab.texts(css(".paste option"))
    == ["°C and millimeters", "°F and inches", "Tenths of °C and of millimeters (raw GHCN)"]
}

test "a station in tenths is added to in tenths, until an addition is in millimeters" {
  tab = open_with("DATE,PRCP\n2026-06-30,50\n2026-07-01,0", notation: :tenths)
  tab.reload()
  expect starting_choice(tab) == "tenths"
  add_table(tab, "DATE,PRCP\n2026-07-02,3")
  expect tab.is_visible(
    "By 2 Jul 2026 it had been dry for 2 days, since 5.0 mm fell on 30 Jun 2026."
  )

  add_table(tab, "DATE,PRCP\n2026-07-03,4", notation: :metric)
  expect tab.is_visible("3 Jul 2026 was wet, with 4.0 mm.")
  expect starting_choice(tab) == "metric"
  tab.click("Undo the addition")
  expect starting_choice(tab) == "tenths"
}

test "it starts at what the latest table that was taken, and not undone, was written in" {
  set_time_limit(120s)
  (earlier, later) = (each(Notation.all), each(Notation.all))
  first = "date,rain\n2026-07-01,5"
  tab = open_with(first, notation: earlier)
  expect starting_choice(tab) == earlier.name

  offer(tab, "date,rain\n2026-07-02,3", notation: later)
  tab.click("Cancel")
  expect starting_choice(tab) == earlier.name

  if later.units == earlier.units {
    add_table(tab, "date,rain\n2026-07-02,3", notation: later)
    expect starting_choice(tab) == later.name
    add_table(tab, "date,rain\n2026-07-03,3", notation: earlier)
    expect starting_choice(tab) == earlier.name
    tab.click("Undo the addition")
    tab.reload()
    expect starting_choice(tab) == later.name
  }

  use_table(tab, first, notation: later)
  expect starting_choice(tab) == later.name
}

test "a station that was saved before this was kept starts at its units" {
  units = each("metric", "us")
  tab = open_saved(
    `{"name":"Old","units":"UNITS","first":20635,"days":[[200,null,null]]}`.replace("UNITS", units)
  )
  expect starting_choice(tab) == units
}

test "the same readings in another notation leave an addition to be undone" {
  tab = open_with("date,rain\n2026-07-01,50", notation: :tenths)
  add_table(tab, "date,rain\n2026-07-02,3")
  use_table(tab, "date,rain\n2026-07-01,5\n2026-07-02,0.3", notation: :metric)
  expect tab.is_visible("Undo the addition")
}
