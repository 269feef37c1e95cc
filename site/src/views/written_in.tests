// What "Written in" starts at, in Add readings.
import test_tabs { BrowserTab, open_tab }
import ../pasting/cells { Notation }
import ./millbrook { add_table, offer, paste }

with test_tabs

fn paste_in(tab: BrowserTab, notation: Notation, text: Str) {
  paste(tab, text)
  tab.type("Written in", notation.label)
  tab.click("Use these readings")
}

fn open_in(notation: Notation, text: Str) -> BrowserTab {
  tab = open_tab("/")
  paste_in(tab, notation, text)
  tab
}

fn add_in(tab: BrowserTab, notation: Notation, text: Str) {
  offer(tab, text)
  tab.type("Written in", notation.label)
  tab.click("Add these readings")
}

fn starting_choice(tab: BrowserTab) -> Text {
  tab.click("Add readings")
  choice = tab.value("Written in")
  tab.click("Cancel")
  choice
}

test "a station in tenths is added to in tenths, until an addition is in millimeters" {
  tab = open_in(:tenths, "DATE,PRCP\n2026-06-30,50\n2026-07-01,0")
  tab.reload()
  expect starting_choice(tab) == "tenths"
  add_table(tab, "DATE,PRCP\n2026-07-02,3")
  expect tab.is_visible(
    "By 2 Jul 2026 it had been dry for 2 days, since 5.0 mm fell on 30 Jun 2026."
  )

  add_in(tab, :metric, "DATE,PRCP\n2026-07-03,4")
  expect tab.is_visible("3 Jul 2026 was wet, with 4.0 mm.")
  expect starting_choice(tab) == "metric"
  tab.click("Undo the addition")
  expect starting_choice(tab) == "tenths"
}

test "it starts at what the latest table that was taken, and not undone, was written in" {
  set_time_limit(120s)
  (earlier, later) = (each(Notation.all), each(Notation.all))
  first = "date,rain\n2026-07-01,5"
  tab = open_in(earlier, first)
  expect starting_choice(tab) == earlier.name

  offer(tab, "date,rain\n2026-07-02,3")
  tab.type("Written in", later.label)
  tab.click("Cancel")
  expect starting_choice(tab) == earlier.name

  if later.units == earlier.units {
    add_in(tab, later, "date,rain\n2026-07-02,3")
    expect starting_choice(tab) == later.name
    add_in(tab, earlier, "date,rain\n2026-07-03,3")
    expect starting_choice(tab) == earlier.name
    tab.click("Undo the addition")
    tab.reload()
    expect starting_choice(tab) == later.name
  }

  paste_in(tab, later, first)
  expect starting_choice(tab) == later.name
}

test "a station that was saved before this was kept starts at its units" {
  units = each("metric", "us")
  tab = open_tab("/")
  tab.store(
    :local,
    "pasted",
    `{"name":"Old","units":"UNITS","first":20635,"days":[[200,null,null]]}`.replace("UNITS", units),
  )
  tab.store(:local, "settings", `{"shows_pasted":true,"seed":2,"units":"metric"}`)
  tab.reload()
  expect starting_choice(tab) == units
}

test "the same readings in another notation leave an addition to be undone" {
  tab = open_in(:tenths, "date,rain\n2026-07-01,50")
  add_table(tab, "date,rain\n2026-07-02,3")
  paste_in(tab, :metric, "date,rain\n2026-07-01,5\n2026-07-02,0.3")
  expect tab.is_visible("Undo the addition")
}
