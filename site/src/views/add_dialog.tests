import test_tabs { BrowserTab, css, open_tab }
import ../pasting/sample_tables { daily_table }
import ../rules/examples { dates }
import ../rules/ranking { Tolerance }
import ./millbrook { open_millbrook }
import ./page_steps {
  add_table, choose_threshold, offer, open_saved, open_with, rank_by, select_dates, use_table,
}

with test_tabs

const tick = "Use the new readings where they differ"

const warning =
  "The page can’t tell whether this is the same station, since it has no station column to compare."

// Returns the counts of the highs, the lows and the rain.
fn counts(tab: BrowserTab) -> List<Text> {
  tab.texts(css(".joined li")).map(line => "{line.cut_text(": ").1 else ""}")
}

fn counted(new: Int, same: Int, different: Int) -> Text {
  "{new} new, {same} the same, {different} different"
}

// Returns the selected dates' high, low and rain.
fn figures(tab: BrowserTab) -> List<Text> { tab.texts(css(".measures .figure"))[1..] }

test "a gap is filled and the record lengthened, and the same table can't be added again" {
  var text = "date,rain\n2026-06-30,5"
  for date in [1, 2, 3, 4, 5, 7, 8, 9, 10] { text.add("\n2026-07-{date.zero_pad(2)},0") }
  tab = open_with(text)
  expect tab.count(css(".dry .link")) == 0

  week = "date,rain\n2026-07-06,0\n2026-07-07,\n2026-07-11,4\n2026-07-14,0"
  offer(tab, week)
  expect tab.texts(css(".preview strong")) == ["From 6 Jul 2026 to 14 Jul 2026"]
  expect tab.texts(css(".joined strong")) == ["The record will span 30 Jun 2026 to 14 Jul 2026"]
  expect tab.texts(css(".joined li")) == [
    "Daytime highs: 0 new, 0 the same, 0 different",
    "Night lows: 0 new, 0 the same, 0 different",
    "Rain: 3 new, 0 the same, 0 different",
  ]
  expect not tab.is_visible("No reading would change.")
  tab.click("Add these readings")
  for _ in 0..2 {
    rank_by(tab, "Rain")
    expect tab.texts(css(".headline")) == ["1–14 Jul 2026 can’t be ranked"]
    expect tab.texts(css(".details"))
      == ["Readings are missing for 2 of its 14 days. At least 4.0 mm fell."]
    expect tab.texts(css(".dry .spell-story strong")) == ["10 dry days in a row, 1–10 Jul 2026"]
    expect tab.count(css(".dry .link")) == 1
    tab.reload()
  }

  offer(tab, week)
  expect counts(tab)[2] == counted(0, 3, 0)
  expect tab.is_visible("No reading would change.") and tab.is_disabled("Add these readings")
}

test "files of highs, lows and rain are joined, but not one in other units" {
  tab = open_with("date,high\n2025-07-01,30\n2026-07-01,28")
  add_table(tab, "date,low\n2024-07-01,9\n2025-07-01,10\n2026-07-01,16")
  add_table(tab, "date,prcp\n2025-07-01,0\n2026-07-01,125", notation: :tenths)
  rank_by(tab, "Temperature")
  expect tab.texts(css(".headline")) == ["1 Jul 2026 was the warmest of 2 years"]
  expect tab.has_text(css(".details"), "was 22.0 °C")
    and tab.has_text(css(".details"), "keep 2024 out")
  rank_by(tab, "Rain")
  expect tab.texts(css(".headline")) == ["1 Jul 2026 was the wettest of 2 years"]
  expect figures(tab) == ["28.0 °C", "16.0 °C", "12.5 mm"]

  tab.click("Add readings")
  expect tab.value("Written in") == "tenths"
  tab.type("Written in", "°F and inches")
  for text in ["date,high\n2026-07-02,50", "date,high (°C)\n2026-07-02,20"] {
    tab.type("Readings", text)
    expect tab.is_disabled("Add these readings")
    expect tab.texts(css(".paste .alert")) == [
      "This station’s readings are in °C and mm. Others can’t be added, since nothing is converted.",
    ]
  }
}

test "where readings differ, the kept one stands unless the box is ticked" {
  tab = open_with("date,high,low,rain\n2025-07-01,30,15,2\n2026-07-01,31,16,4")
  offer(tab, "date,high,low,rain\n2026-07-01,30,16.04,M\n2026-07-02,25,14,0")
  is_ticked = each(false, true)
  if is_ticked { tab.click(tick) }
  expect counts(tab) == [counted(1, 0, 1), counted(1, 1, 0), counted(1, 0, 0)]
  expect tab.texts(css(".differences li"))
    == ["1 Jul 2026, Daytime highs: kept as 31.0 °C, offered as 30.0 °C"]
  expect tab.is_visible("1 difference. The kept readings stand.") == not is_ticked
  tab.click("Add these readings")

  tab.type("To", "2026-07-01")
  rank_by(tab, "Daytime highs")
  (place, records) = if is_ticked {
    ("tied for", "2 broken and 2 tied")
  } else {
    ("had", "3 broken and 0 tied")
  }

  expect tab.texts(css(".headline")) == ["1 Jul 2026 {place} the warmest highs of 2 years"]
  expect tab.texts(css(".tally")) == ["{records}, 1 Jul 2026"] and figures(tab)[2] == "4.0 mm"
  tab.click("Add readings")
  expect not tab.is_checked(tick) and tab.value("Readings") == ""
}

test "a table that only differs can be added once it's ticked, and Escape drops the tick" {
  tab = open_with("date,high\n2026-07-01,20")
  offer(tab, "date,high\n2026-07-01,21")
  expect tab.is_visible("No reading would change.") and tab.is_disabled("Add these readings")
  tab.click(tick)
  expect tab.is_enabled("Add these readings")
  tab.press("escape")
  tab.click("Add readings")
  expect not tab.is_checked(tick) and tab.value("Readings") == "date,high\n2026-07-01,21"
}

test "a date whose low would be above its high is reported, and the preview follows the tick" {
  tab = open_with("date,high,low,rain\n2026-07-01,20,,")
  offer(tab, "date,high,low,rain\n2026-07-01,26,22,3")
  expect tab.texts(css(".crossed"))
    == ["The low would be above the high on 1 Jul 2026, so those temperatures stay as they were."]
  expect counts(tab) == [counted(0, 0, 1), counted(0, 0, 0), counted(1, 0, 0)]
  if each(false, true) {
    tab.click(tick)
    expect tab.count(css(".crossed")) == 0 and counts(tab)[1] == counted(1, 0, 0)
    tab.click("Add these readings")
    expect figures(tab) == ["26.0 °C", "22.0 °C", "3.0 mm"]
  } else {
    tab.click("Add these readings")
    expect figures(tab) == ["20.0 °C", "–", "3.0 mm"]
  }
}

expect dates_text([0, 1, 2, 3, 4, 5, 6])
  == "1 Jan 1970, 2 Jan 1970, 3 Jan 1970, 4 Jan 1970, 5 Jan 1970 and 2 later dates"

test "a station is remembered over an addition that doesn't name it, and a reload" {
  tab = open_with("STATION_ID,date,high\nA1,2026-07-01,20")
  offer(tab, "date,high\n2026-07-02,21")
  expect tab.is_visible(warning)
  tab.click("Add these readings")
  tab.reload()
  offer(tab, "Station ID,date,high\nB2,2026-07-03,5")
  expect tab.is_disabled("Add these readings")
  expect tab.texts(css(".paste .alert")) == [
    "This table is from another station. Its “Station ID” column says “B2”, but the kept readings are from “A1”.",
  ]
  tab.type("Readings", "Station ID,date,high\na1,2026-07-03,5")
  expect tab.is_enabled("Add these readings") and not tab.is_visible(warning)
  tab.type("Readings", "Station,Station ID,date,high\nB2,,2026-07-03,5")
  expect tab.is_enabled("Add these readings") and tab.is_visible(warning)
}

test "a station that was saved without its columns learns one, and forgets it on undoing" {
  tab = open_saved(`{"name":"Old","units":"metric","first":20635,"days":[[200,null,null]]}`)
  expect tab.has_text(css(".headline"), "1 Jul 2026") and figures(tab) == ["20.0 °C", "–", "–"]
  offer(tab, "Station,date,high\nNorth,2026-07-02,21")
  expect tab.is_visible(warning)
  tab.click("Add these readings")

  south = "Station,date,high\nSouth,2026-07-03,22"
  offer(tab, south)
  expect tab.has_text(css(".paste .alert"), "says “South”, but the kept readings are from “North”")
  expect tab.is_disabled("Add these readings")
  tab.click("Cancel")
  tab.click("Undo the addition")
  offer(tab, south)
  expect tab.is_enabled("Add these readings") and tab.is_visible(warning)
}

test "undoing brings back a reading that was replaced, and the record's end" {
  tab = open_with("date,high,low,rain\n2025-07-01,30,15,2\n2026-07-01,31,16,4")
  choose_threshold(tab, "24")
  offer(tab, "date,high,low,rain\n2026-07-01,30,16.04,M\n2026-07-02,25,14,0")
  tab.click(tick)
  tab.click("Add these readings")
  tab.click("Undo the addition")
  expect tab.value("Lowest hot high") == "24" and tab.is_focused("Add readings")
  for _ in 0..2 {
    expect tab.value("To") == "2026-07-01" and tab.is_disabled("Select the dates after")
    expect figures(tab) == ["31.0 °C", "16.0 °C", "4.0 mm"]
    tab.reload()
  }
}

test "dates that go with an undone addition give way to the latest month, on the chart too" {
  tab = open_millbrook()
  chart = tab.name_of(css(".chart"))
  add_table(tab, "date,rain\n2025-12-02,1")
  tab.click("Month")
  tab.click("Undo the addition")
  expect tab.has_text(css(".headline"), "1–10 Jun 2025") and tab.name_of(css(".chart")) == chart
}

test "only the latest addition is undone" {
  tab = open_with("date,high\n2026-07-01,20")
  add_table(tab, "date,low\n2026-07-01,10")
  add_table(tab, "date,rain\n2026-07-01,3")
  tab.click("Undo the addition")
  expect figures(tab) == ["20.0 °C", "10.0 °C", "–"] and not tab.is_visible("Undo the addition")
}

type Interruption = visit_invented | paste_again | add_in_other_tab | reload

test "an addition can be undone until the readings change again, or the page is reloaded" {
  tab = open_with("date,high\n2026-07-01,20")
  add_table(tab, "date,low\n2026-07-01,10")
  interruption = each(Interruption.all)
  match interruption {
    :visit_invented => {
      tab.type("Station", "Kestrel Ridge (invented)")
      expect not tab.is_visible("Undo the addition")
      tab.type("Station", "My station")
    }
    :paste_again => use_table(tab, "date,high\n2026-07-01,25")
    :add_in_other_tab => add_table(open_tab("/"), "date,rain\n2026-07-01,3")
    :reload => tab.reload()
  }

  expect tab.is_visible("Undo the addition") == (interruption == :visit_invented)
}

test "dates that could be in either order aren't added until one is chosen" {
  tab = open_with("date,high\n2026-01-01,20")
  offer(tab, "date,high\n1/3/2026,21")
  (day_first, month_first) = (DateOrder.day_first.label, DateOrder.month_first.label)
  expect not tab.is_checked(day_first) and not tab.is_checked(month_first)
  expect tab.is_disabled("Add these readings") and tab.count(css(".joined")) == 0
  tab.click(day_first)
  expect tab.texts(css(".joined strong")) == ["The record will span 1 Jan 2026 to 1 Mar 2026"]

  tab.type("Readings", "date,high\n13/3/2026,21\n3/14/2026,22")
  expect tab.has_text(css(".paste .alert"), "are mixed") and not tab.is_visible(day_first)
  tab.type("Readings", "date,high\n1/4/2026,21")
  expect not tab.is_checked(day_first) and tab.is_disabled("Add these readings")
  tab.click(month_first)
  tab.click("Add these readings")
  expect tab.value("To") == "2026-01-04"
}

test "two tabs that add at the same time keep each other's readings" {
  tab = open_with("date,high\n2026-07-01,20")
  other = open_tab("/")
  offer(tab, "date,low\n2026-07-01,10")
  offer(other, "date,rain\n2026-07-01,3")
  other.click("Add these readings")
  tab.click("Add these readings")
  other.reload()
  expect figures(other) == ["20.0 °C", "10.0 °C", "3.0 mm"]
}

test "readings can be added even if there's no room to save them" {
  tab = open_with("date,high\n2026-07-01,20")
  tab.set_storage_full(true)
  add_table(tab, "date,low\n2026-07-01,10")
  add_table(tab, "date,rain\n2026-07-01,3")
  expect figures(tab) == ["20.0 °C", "10.0 °C", "3.0 mm"]
}

test "only a pasted station can be added to, and it keeps its name" {
  tab = open_tab("/")
  expect not tab.is_visible("Add readings")
  use_table(tab, "date,high\n2026-07-01,20", name: "Ames")
  add_table(tab, "Station,date,low\nBoone,2026-07-01,10")
  expect tab.texts(css(".masthead option"))[0] == "Ames"
  tab.type("Station", "Kestrel Ridge (invented)")
  expect not tab.is_visible("Add readings")
}

test "a gap in 120 years is filled, and all that was chosen stays" {
  set_time_limit(120s)
  tab = open_with(daily_table("date,high,low,rain", dates("1906-01-01", "2025-12-31"), date => {
    "{date},25,15,{if "{date}" == "1950-07-10" { "" } else { "0" }}"
  }))

  select_dates(tab, "1950-07-01", "1950-07-31")
  tab.type("Missing days allowed", Tolerance.strict.label)
  tab.type("Normal is", "1961–1990")
  rank_by(tab, "Rain")
  choose_threshold(tab, "24")
  expect tab.texts(css(".headline")) == ["July 1950 can’t be ranked"]
  chart = tab.name_of(css(".chart"))

  add_table(tab, "date,rain\n1950-07-10,12")
  expect tab.texts(css(".headline")) == ["July 1950 was the wettest of 120 years"]
  expect tab.value("Lowest hot high") == "24" and tab.value("Normal is") == "1961"
  expect tab.name_of(css(".chart")) == chart
  rank_by(tab, "Temperature")
  expect tab.value("Missing days allowed") == "strict"
}

test "a record that now ends later opens on its latest month, by the same measure" {
  tab = open_millbrook()
  rank_by(tab, "Night lows")
  choose_threshold(tab, "24")
  tab.click("Whole year")
  tab.click("All")
  add_table(tab, "date,rain\n2025-07-02,1")
  expect tab.value("From") == "2025-07-01" and tab.value("To") == "2025-07-02"
  expect tab.name_of(css(".chart")).ends_with("12 Jan – 12 Jul 2025")
  expect tab.texts(css(".measures [aria-selected=true] .name")) == ["Night lows"]
  expect tab.value("Lowest hot high") == "24"
}

test "a record that now begins earlier has the dates and the normal that were shown" {
  tab = open_tab("/")
  tab.type("Normal is", "1961–1990")
  use_table(tab, "date,high\n2026-07-10,20")
  add_table(tab, "date,high\n1960-07-01,21")
  expect tab.value("From") == "2026-07-10" and tab.value("To") == "2026-07-10"
  expect tab.value("Normal is") == ""
}

test "a column that names inches can't be added to a station in °C" {
  tab = open_with("date,rain\n2026-06-30,5")
  tab.click("Add readings")
  for name in ["Rain (in) 24h", "Rain (in) total", "RAIN (IN/DAY)", "Rain (\")"] {
    tab.type("Readings", "date,{name}\n2026-07-01,0.5")
    expect tab.is_disabled("Add these readings")
    expect tab.has_text(css(".paste .alert"), "A column names other units")
  }
}
