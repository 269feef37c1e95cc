// What "Written in" starts at, in Add readings.
import test_tabs { BrowserTab, css, open_tab }
import ../pasting/cells { Notation }
import ./millbrook { add_table, offer, paste }

with test_tabs

fn open_in(notation: Notation, text: Str) -> BrowserTab {
  tab = open_tab("/")
  paste(tab, text)
  tab.type("Written in", notation.label)
  tab.click("Use these readings")
  tab
}

fn starting_choice(tab: BrowserTab) -> Text {
  tab.click("Add readings")
  choice = tab.value("Written in")
  tab.click("Cancel")
  choice
}

test "a station in tenths is added to in tenths, until an addition is in millimeters" {
  tab = open_in(:tenths, "DATE,PRCP\n2026-06-30,50\n2026-07-01,0")
  tab.reload()
  expect starting_choice(tab) == "tenths"
  add_table(tab, "DATE,PRCP\n2026-07-02,3")
  expect tab.is_visible(
    "By 2 Jul 2026 it had been dry for 2 days, since 5.0 mm fell on 30 Jun 2026."
  )

  offer(tab, "DATE,PRCP\n2026-07-03,4")
  tab.type("Written in", Notation.metric.label)
  tab.click("Add these readings")
  expect tab.is_visible("3 Jul 2026 was wet, with 4.0 mm.")
  expect starting_choice(tab) == "metric"
  tab.click("Undo the addition")
  expect starting_choice(tab) == "tenths"
}
