import ../rules/calendar { date_of }
import ../rules/examples { day }
import ../rules/units { Units }
import ./sample_tables { sheet_from }

fn refusal_of(text: Str) -> Text {
  _ = sheet_from(text) catch refusal { return refusal.message() }
  "It isn't refused."
}

test "lines may come in any order, and a date that's skipped is missing" {
  sheet = sheet_from("2026-07-04,20,10,0\n\n2026-07-02,21.5,-1,\n2026-07-05,,,\n")
  expect sheet.first == day("2026-07-02") and sheet.problems.is_empty()
  expect sheet.days
    == [Weather { high: 215, low: -10 }, Weather {}, Weather { high: 200, low: 100, rain: 0 }]
}

test "a table may come from a spreadsheet, a download or a printout" {
  text = each(
    "Rain\tDate\tMin\tMax\r\n1.5\t2026-07-14\t10\t20\r\n",
    "Datum;TX;TN;RR\n14.07.2026;20,0;10,0;1,5",
    "Town Hall, Ames\nYear Month Day Tmax Tmin Rain\n2026   7  14  20  10  1.5",
    "latitude,longitude\n52,13\n\ntime,temperature_2m_max,temperature_2m_min,precipitation_sum\n2026-07-14,20,10,1.5",
    "\"NAME\",\"DATE\",\"PRCP\",\"TMAX\",\"TMIN\"\n\"AMES, IA\",\"2026-07-14\",\"1.5\",\"20\",\"10\"",
  )
  sheet = sheet_from(text)
  expect sheet.first == day("2026-07-14") and sheet.problems.is_empty()
  expect sheet.days == [Weather { high: 200, low: 100, rain: 15 }]
}

test "what's doubtful is reported by its line, and counts as missing" {
  sheet = sheet_from("""
    date,high,low,rain
    2026-07-01,10,20,3
    2026-07-02,85,10,lots
    2026-07-03,20,10,0
    2026-07-03,20,10,9
    2026-07-03,20,10,0
    2026-07-04,20,10,0
    2026-07-04,20,10,0
    2026-07-05,20,5,10,0
    2026-07-32,20,10,0
    9026-07-06,20,10,0
    1026-07-06,20,10,0
    """)
  expect sheet.problems.map(problem => problem.line) == [2, 3, 3, 5, 6, 9, 10, 11, 12]
  expect sheet.days == [
    Weather { rain: 30 },
    Weather { low: 100 },
    Weather {},
    Weather { high: 200, low: 100, rain: 0 },
  ]
}

test "a zero that the weather service flags as missing isn't a dry day" {
  sheet = sheet_from("""
    DATE,PRCP,PRCP_ATTRIBUTES
    1926-07-01,0.0,"T,,6,"
    1926-07-02,0.0,"P,,6,"
    1926-07-03,0.0,",,6,0700"
    """)
  expect sheet.days == [Weather { rain: 0 }, Weather {}, Weather { rain: 0 }]
  expect sheet.problems == [Problem { line: 3, message: "0.0 is flagged as missing or doubtful." }]
}

test "999 mm and 99.99 mm are reported as marks, but 99.9 mm is rain" {
  sheet = sheet_from("date,rain\n2026-07-01,0\n2026-07-02,999\n2026-07-03,99.99\n2026-07-04,99.9")
  expect sheet.days == [Weather { rain: 0 }, Weather {}, Weather {}, Weather { rain: 999 }]
  expect sheet.problems == [
    Problem { line: 3, message: "999 is probably a mark for a missing reading." },
    Problem { line: 4, message: "99.99 is probably a mark for a missing reading." },
  ]
}

test "a column that's just called a flag is about the one before it" {
  expect sheet_from("date,rain,flag,high\n2026-07-01,0,M,20").days == [Weather { high: 200 }]
}

test "a high for several days doesn't discredit the line's low" {
  sheet = sheet_from("date,high,low,Days of accumulation of maximum temperature\n2026-07-01,5,10,3")
  expect sheet.days == [Weather { low: 100 }] and sheet.problems.size == 1
}

test "the first two stations are named, from the column that tells them apart" {
  expect sheet_from("""
    \u{feff}Station name,Climate ID,date,rain
    Ames,,2026-07-01,1
    Ames, 71 ,2026-07-02,1
    Ames,72,2026-07-03,1
    Boone,73,2026-07-04,1
    """) fails Refusal.two_stations("Climate ID", "71", "72")
}

test "two downloads that are pasted together have to be of one station" {
  first = "\u{feff}STAID,date,rain\n7,2026-07-01,1\n"
  expect sheet_from("{first}\u{feff}STAID,date,rain\n7,2026-07-02,1").days.size == 2
  expect sheet_from("{first}\u{feff}STAID,date,rain\n8,2026-07-02,1") fails Refusal.two_stations(
    "STAID",
    "7",
    "8",
  )
}

test "an underscore in a station column's name counts as a space" {
  expect sheet_from(
    "STATION_NAME,DATE,TMAX,TMIN\nVALLEY,2025-07-01,35,20\nPEAK,2026-07-01,15,5"
  ) fails Refusal.two_stations("STATION_NAME", "VALLEY", "PEAK")

  first = "Station_ID,date,rain\n7,2026-07-01,1\n"
  expect sheet_from("{first}Station ID,date,rain\n7,2026-07-02,1").days.size == 2
  expect sheet_from("{first}Station ID,date,rain\n8,2026-07-02,1") fails Refusal.two_stations(
    "Station_ID",
    "7",
    "8",
  )
}

test "a sheet has what each station column says in its usable lines" {
  expect sheet_from("""
    STATION_ID,Climate ID,Station,Name,date,rain
    B2,71,Boone,Sam,Total,1
    ,,Ames,Sam,2026-07-01,1
    A1, ,AMES,Sam,2026-07-02,1
    """).labels
    == [Label { column: "STATION_ID", station: "A1" }, Label { column: "Station", station: "Ames" }]
}

test "a line that's shifted, or is in another table, names no station" {
  other = each("Boone,2026-07-02", "Station,date,snow\nBoone,2026-07-02,0")
  expect sheet_from("Station,date,rain\nAmes,2026-07-01,1\n{other}").days == [Weather { rain: 10 }]
}

test "two ditto marks don't give one day the next day's rain" {
  expect sheet_from(
    "date,high,rain\n2026-07-01,20,1\n2026-07-02,\",50\n2026-07-03,\",0"
  ) fails Refusal.broken_quotes
}

test "a quoted note may have two lines" {
  expect sheet_from("date,note,rain\n2026-07-01,\"Hail,\nthen rain\",3").days
    == [Weather { rain: 30 }]
}

test "a blank in a table of spaces doesn't shift the rain into the low" {
  sheet = sheet_from("2026-07-01 20 10 3\n2026-07-02 20    3")
  expect sheet.days.size == 1 and sheet.problems.size == 1
}

test "a line that has lost a cell doesn't pass its snow off as a dry day" {
  sheet = sheet_from("date,high,low,rain,snow\n2026-07-01,20,10,5,0\n2026-07-02,20,12,0")
  expect sheet.days == [Weather { high: 200, low: 100, rain: 50 }]
  expect sheet.problems == [Problem { line: 3, message: "It should have 5 cells, but has 4." }]
}

test "most lines may leave off their notes, but not a reading" {
  expect sheet_from("date,rain,notes\n2026-07-01,1\n2026-07-02,2,hail\n2026-07-03,3").days
    == [Weather { rain: 10 }, Weather { rain: 20 }, Weather { rain: 30 }]
  expect sheet_from("date,high,low,rain\n2026-07-01,20,3") fails Refusal.no_readings
}

test "a table with no header isn't judged by the width of its first line" {
  expect sheet_from("2026-07-01 20 10\n2026-07-02 20 10 3").days
    == [Weather { high: 200, low: 100, rain: 30 }]
  expect sheet_from(
    "2026-07-01 20 15 10\n2026-07-02 20 15 10 3\n2026-07-03 20 15 10 3"
  ) fails Refusal.unknown_columns
}

test "two tables that are pasted together are both read" {
  sheet = sheet_from("date,rain\n2026-06-30,1\ndate,rain\n2026-07-01,2")
  expect sheet.days == [Weather { rain: 10 }, Weather { rain: 20 }]
}

test "a table with another header isn't read under the first one's columns" {
  other = each("date,rain,high (C)", "date,high (F),rain", "date,T,RH", "Fecha,Viento,Nieve")
  sheet = sheet_from("""
    date,high (C),rain
    2026-07-01,20,3
    {other}
    2026-07-02,15,0
    \u{feff}Date, High (C), Rain
    2026-07-03,21,4
    """)
  expect sheet.days
    == [Weather { high: 200, rain: 30 }, Weather {}, Weather { high: 210, rain: 40 }]
  expect sheet.problems.map(problem => problem.line) == [3, 4, 5]
}

test "a table of snow isn't read as rain because its heading is ruled off, or oddly written" {
  heading = each("date,wind,snow\n-----", "date,wind,snow,", ",,snow", "Fecha,T,Nieve")
  expect sheet_from("date,high,rain\n2026-07-01,20,3\n{heading}\n2026-07-02,15,0").days
    == [Weather { high: 200, rain: 30 }]
}

test "dates in both orders are refused with a line of each" {
  message =
    refusal_of("date,high,low,rain\n7/13/2026,25,15,0\n7/14/2026,25,15,0\n15/7/2026,25,15,0")
  expect message
    == "The orders of day and month are mixed. Line 2’s 7/13/2026 is month-first, and line 4’s 15/7/2026 is day-first. Write them all one way."
  expect refusal_of("date,rain\n01/02/2026,0\n01/03/2026,0")
    == "These dates could be day-first or month-first. Write them as 2026-07-04."
}

test "the lines that are named are the first that need each order" (picks: List<u8>) {
  choices: List<Text> = [
    " 13/7/2026 ,1", "7/14/2026,1", "4/7/2026,1", "2026-07-20,1", "13/13/2026,1", "20/7/2026,1,1",
    "",
  ]
  kinds = picks.map(pick => Int(pick) % choices.size) + [0, 1]
  (day_first, month_first) =
    (kinds.find(0) else panic("it was added"), kinds.find(1) else panic("it was added"))
  expect refusal_of("date,rain\n{kinds.map(kind => copy choices[kind]).join("\n")}").contains(
    "Line {month_first + 2}’s 7/14/2026 is month-first, and line {day_first + 2}’s 13/7/2026 is day-first."
  )
}

test "a chosen order settles dates that could be either, and no others" {
  (chosen_order, either) =
    each((DateOrder.day_first, "2026-03-01"), (DateOrder.month_first, "2026-01-03"))
  for (written, meant) in [
    ("1/3/2026", either),
    ("13/3/2026", "2026-03-13"),
    ("3/13/2026", "2026-03-13"),
  ] {
    expect sheet_from("date,rain\n{written},0", chosen_order: chosen_order).first == day(meant)
  }

  mixed = "date,rain\n1/3/2026,0\n13/3/2026,0\n3/14/2026,0"
  expect sheet_from(mixed, chosen_order: chosen_order) fails Refusal.mixed_dates(_, _)
}

test "another table's dates don't settle the order of these" {
  expect sheet_from("date,rain\n4/7/2026,3\ndate,snow\n7/14/2026,0") fails Refusal.unclear_dates
}

test "a line whose cells have shifted has no say in the order of day and month" {
  expect sheet_from("date high rain\n4/7/2026 20 3\n7/14/2026 20") fails Refusal.unclear_dates
  expect sheet_from("month rain day year low\n12 7 17 1900 M\n12 26 1900 4").days
    == [Weather { rain: 70 }]
}

test "readings above the header aren't dropped in silence" {
  sheet = sheet_from("Ames\n2026-06-30,20,10,3\ndate,rain,low,high\n2026-07-01,3,10,20")
  expect sheet.days == [Weather { high: 200, low: 100, rain: 30 }]
  expect sheet.problems
    == [Problem { line: 2, message: "It’s in another table, whose columns may differ." }]
}

test "a header is found below 59 lines of notes, but not below 60" {
  (note, readings) = ("Note,x\n", "date,rain\n2026-07-01,2")
  expect sheet_from(note.repeat(59) + readings).days == [Weather { rain: 20 }]
  expect refusal_of(note.repeat(60) + readings).starts_with("The columns aren’t clear.")
}

test "units, notes and totals don't end a table" {
  aside = each(
    "No rain on this date",
    "Gauge moved, see notes",
    "Sum,M,T",
    "Monthly,total,12",
    "Mean,20.1,0.01",
  )
  sheet = sheet_from("date,high,rain\nday,deg,mm\n2026-07-01,,1\n{aside}\n2026-07-02,,2")
  expect sheet.days == [Weather { rain: 10 }, Weather { rain: 20 }]
}

test "a header that isn't understood isn't taken for a high, a low and the rain" {
  expect sheet_from("date,wind,cloud,snow\n2026-07-01,20,8,0") fails Refusal.unknown_columns
}

expect sheet_from("") fails Refusal.unknown_columns
expect sheet_from("2026-07-01,3") fails Refusal.unknown_columns
expect sheet_from("date,rain\n2026-07-01,M") fails Refusal.no_readings
expect sheet_from("2026-07-01 20,5 10,5 0,3") fails Refusal.unknown_columns
expect sheet_from("4/7/2026,20,10,0") fails Refusal.unclear_dates
expect sheet_from("date,rain\n\"2026-07-01,3") fails Refusal.broken_quotes

test "what's written is read back" (readings: List<(i8?, u8?)>) {
  var text = "date,low,rain\n1970-01-01,1,1"
  var expected: List<Weather> = [Weather { low: 10, rain: 10 }]
  for index, (low, rain) in readings {
    cells = [low.map(it => Int(it)), rain.map(it => Int(it))].map(
      cell => cell.map(it => Units.metric.number(:rain, it)) else ""
    )
    text.add("\n{date_of(index + 1)},{cells.join(",")}")
    expected.push(Weather { low: low.map(it => Int(it)), rain: rain.map(it => Int(it)) })
  }

  while expected.last() == Weather {} { expected.pop() }
  expect sheet_from(text).days == expected
}

test "no text makes it panic" (text: Text) {
  _ = sheet_from(each(text, "date,high,low,rain\n2026-07-01,{text}")) catch _ { return }
}
