// A paste that's too long for the box, which the page has to put in place itself.
import random
import test_tabs { BrowserTab, css, open_tab }
import ../pasting/sample_tables { daily_table }
import ../rules/calendar { Span }
import ../rules/examples { dates }
import ./page_steps { open_with }

with test_tabs

fn rain_table(record: Span, rain: Str, line_end: Str) -> Text {
  daily_table("date,rain", record, date => "{date},{rain}").replace("\n", line_end) + line_end
}

fn long_table() -> Text { rain_table(dates("2000-01-01", "2025-12-31"), "0", "\n") }

fn open_dialog(is_addition: Bool) -> BrowserTab {
  tab = if is_addition { open_with("date,rain\n2000-01-01,0") } else { open_tab("/") }
  tab.click(if is_addition { "Add readings" } else { "Paste readings" })
  tab
}

fn open_file(tab: BrowserTab, text: Str) {
  tab.add_file("gauge.csv", "text/csv", text.bytes)
  tab.drop_files(css(".drop-zone"), ["gauge.csv"])
}

test "a long paste over all of a file leaves none of its lines" {
  set_time_limit(120s)
  (is_addition, line_end) = (each(false, true), each("\r\n", "\n"))
  tab = open_dialog(is_addition)
  open_file(tab, rain_table(dates("2026-01-01", "2026-01-27"), "5", line_end))
  tab.press_in("Readings", "ctrl+a")
  tab.paste("Readings", long_table())
  tab.click(if is_addition { "Add these readings" } else { "Use these readings" })
  expect tab.texts(css(".dryness")) == [
    "By 31 Dec 2025 it had been dry for at least 9,497 days, since the readings began on 1 Jan 2000.",
  ]
}

test "a long paste below a file is read with it" {
  set_time_limit(120s)
  (is_addition, line_end) = (each(false, true), each("\r\n", "\n"))
  tab = open_dialog(is_addition)
  open_file(tab, rain_table(dates("2026-01-01", "2026-01-31"), "12.5", line_end))
  tab.press_in("Readings", "ctrl+end")
  tab.paste("Readings", long_table())
  expect tab.texts(css(".preview strong")) == ["From 1 Jan 2000 to 31 Jan 2026"]
  expect tab.texts(css(".preview li"))[2] == "Rain: 0.0 to 12.5 mm, from “rain”, with 0 missing"
}

fn ended(edit rng: random.Rng, lines: [Text], line_ends: [Text]) -> Text {
  lines.map(line => "{line}{line_ends[rng.below(line_ends.size)]}").join("")
}

test "a paste of any length replaces just the selected lines, whatever the line ends" {
  set_time_limit(120s)
  every_end: List<Text> = ["\n", "\r\n", "\r"]
  kind = each(0..4)
  file_ends: List<Text> = if kind < 3 { [every_end[kind]] } else { every_end }
  var rng = random.new(kind)
  tab = open_dialog(false)
  for pasted_end in every_end {
    // Accents and a byte-order mark are counted differently in bytes and in characters.
    mark = ["", "\u{feff}"][rng.below(2)]
    days = List.filled_by(9, at => "2026-01-0{at + 1},é☂🌧,{at + 1}")
    file = ended(edit rng, ["{mark}date,note,rain"] + days, file_ends)
    from = rng.below(10)
    selected = rng.below(10 - from)
    for padding in ["", " ".repeat(100_000)] {
      open_file(tab, file)
      tab.press_in("Readings", "ctrl+home")
      for _ in 0..=from { tab.press("down") }
      for _ in 0..selected { tab.press("shift+down") }
      tab.paste(
        "Readings",
        ended(edit rng, ["2025-12-31,{padding},0", "2026-01-10,,10"], [pasted_end]),
      )
      expect tab.texts(css(".preview strong")) == ["From 31 Dec 2025 to 10 Jan 2026"]
      expect tab.texts(css(".preview li"))[2]
        == "Rain: 0.0 to 10.0 mm, from “rain”, with {selected} missing"
      expect tab.count(css(".problems")) == 0
      if not padding.is_empty() { expect tab.is_visible("{12 - selected} lines are loaded.") }
      tab.click("Clear")
    }
  }
}
