// The steps that page tests share. A step leaves alone any field that it isn't given.
import test_tabs { BrowserTab, css, open_tab }
import ../pasting/cells { Notation }

// Pastes a table into Paste readings, and stops at its preview.
pub fn paste(tab: BrowserTab, text: Str, notation: Notation? = none, name: Str? = none) {
  tab.click("Paste readings")
  tab.paste("Readings", text)
  choose_notation(tab, notation)
  if name is some(typed) { tab.type("Station name", typed) }
}

pub fn use_table(tab: BrowserTab, text: Str, notation: Notation? = none, name: Str? = none) {
  paste(tab, text, notation: notation, name: name)
  tab.click("Use these readings")
}

// Opens a new tab, and uses this table in it.
pub fn open_with(text: Str, notation: Notation? = none, name: Str? = none) -> BrowserTab {
  tab = open_tab("/")
  use_table(tab, text, notation: notation, name: name)
  tab
}

// Opens a new tab on a station that the browser has saved as this JSON.
pub fn open_saved(station: Str) -> BrowserTab {
  tab = open_tab("/")
  tab.store(:local, "pasted", station)
  tab.store(:local, "settings", `{"shows_pasted":true,"seed":2,"units":"metric"}`)
  tab.reload()
  tab
}

// Types a table into Add readings, and stops at its preview.
pub fn offer(tab: BrowserTab, text: Str, notation: Notation? = none) {
  tab.click("Add readings")
  tab.type("Readings", text)
  choose_notation(tab, notation)
}

pub fn add_table(tab: BrowserTab, text: Str, notation: Notation? = none) {
  offer(tab, text, notation: notation)
  tab.click("Add these readings")
}

fn choose_notation(tab: BrowserTab, notation: Notation?) {
  if notation is some(chosen) { tab.type("Written in", chosen.label) }
}

pub fn select_dates(tab: BrowserTab, from: Str, to: Str) {
  tab.type("From", from)
  tab.type("To", to)
}

pub fn rank_by(tab: BrowserTab, measure: Str) { tab.click(css("[role=tab]", showing: measure)) }

pub fn choose_threshold(tab: BrowserTab, degrees: Str) {
  tab.type("Lowest hot high", degrees)
  tab.press("enter")
}
