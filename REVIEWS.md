# Reviews

## 8 Jan 2027, at a0dc64f

I built the page and used it in Chromium.

- **The answers.** I built five patchy stations by a paste and two additions, and checked 150 runs of dates against a model of my own: the four tiles, the counts of records, both spells' stories and the line about the last wet day. The dates included leap days, 1900 and both ends of the record. Nothing differed.
- **Pasting.** About 60 odd tables and files: separators, encodings, units, titles, second tables and files cut short. All three bugs are here.
- **Saved work.** Adding twice, undoing, downloading and adding the download back, two tabs, full storage and damaged storage. Also brushing, keys, typed dates and a screen of 320 pixels.
- **Size.** 327 years, a century in 119 columns, and 30 years of hourly lines. No step took over 4 seconds.

Below, a slash with spaces around it ends a line. "Written in" is °C and millimeters unless it says otherwise.

### Bugs

**1. A column that names other units is read as millimeters, so wet days become a dry spell.**

README.md says that a table is refused if a column's name gives other units than those chosen. It does refuse `Rain (in)` and `Rain (0.1 mm)`, and should refuse each of these too. It took them all, with no problem reported.

| Paste | What the page did |
|-|-|
| `date,Rain (in) 24h`, and `0.5` on each of 1–8 July 2026 | Four inches fell, but it says "At least 8 dry days in a row, 1–8 Jul 2026" and "The total rainfall was 4.0 mm". **Add readings** takes that column too. |
| The same with `Rain (in) total`, `RAIN (IN/DAY)` or `Rain (")` | The preview has 0.5 in as 0.5 mm. |
| `date,Rain (1/10 mm) / 2026-07-01,5 / 2026-07-02,84` | It says "2 Jul 2026 was wet, with 84.0 mm", for 8.4 mm. If tenths are chosen, which is right, it refuses the table and says to change "Written in". `Rain (0,1 mm)` is taken and refused in the same way. |
| In °F and inches, `date,Rain (1/100 in) / 2026-07-01,2 / 2026-07-02,50` | The preview has 2.00 and 50.00 in, for 0.02 and 0.50. |

**2. A week's total, a rate or a percentage is taken for the day's rain, though the day's rain is in the table.**

Each of these should use the column that has the day's rain, or be refused. The preview names the column that it took, but reports no problem, and there's no way to choose another.

| Paste | Right | What the page did |
|-|-|-|
| `date,Rain,7-day precip / 2026-07-01,6,6 / 2026-07-02,0,6 / 2026-07-03,0,6` | 6.0 mm in all, and dry for 2 days. "Rain" is also first, and README.md says that the first is used. | "The total rainfall was 18.0 mm", and "3 Jul 2026 was wet, with 6.0 mm." |
| `date,Rain (mm/hr),Rain (mm) / 2026-07-01,0.5,6` | Wet, with 6.0 mm. | "By 1 Jul 2026 it had been dry for at least 1 day…" |
| `date,Precip (%),Precip (mm) / 2026-07-01,20,0` | Dry. | "1 Jul 2026 was wet, with 20.0 mm." |

**3. In a file that isn't UTF-8, stations' names are garbled without warning, and then compared.**

- Paste `Station,date,rain / São Paulo,2026-01-01,1`. In **Add readings**, open `Station,date,rain / São Paulo,2026-01-02,1` saved as Windows-1252, as a spreadsheet's plain CSV often is. It's the same station, so it should be added, or the page should say that it can't read the name. It says "This table is from another station. Its “Station” column says “S�o Paulo”…". If such a file is the first paste, the garbled name is saved and downloaded.
- Open `Station,date,rain / Москва,2026-07-01,1 / Казань,2026-07-02,1` saved as Windows-1251. README.md says that two stations that a station column tells apart never become one record. The page offers them as one, with no problem reported. It does the same with Malmö and Malmå in Latin-1.

### For the owner to decide

README.md allows or leaves open each of these. I tried them, and each could mislead the reporter or cost him work.

- **A station that was pasted in tenths is added to in whole millimeters,** unless he changes "Written in" every time. Paste `DATE,PRCP / 2026-06-30,50 / 2026-07-01,0` in tenths, and add `DATE,PRCP / 2026-07-02,3`. That's 0.3 mm, but the page says "2 Jul 2026 was wet, with 3.0 mm." Should it remember the tenths?
- **Units in a title are ignored.** `Daily rainfall in inches / date,Rain / 2026-07-01,0.5` is read as 0.5 mm, with no problem reported.
- **A paste replaces the kept station for good,** with all of its additions. There's a line of small print, but no question as there is for **Forget**, and no undo.
- **A saved station that's damaged goes without a word.** With its saved text cut short, the page opened on an invented century.
- **Two stations are merged silently if their column has another name,** such as "StationID", "Station-ID" or "name", and their dates don't overlap.
- **Rain that isn't one day's can pass as one day's.** Monthly totals that are dated the 1st give "1 Mar 2025 was wet, with 70.0 mm." Lines for 09:00 and 21:00 with 0.6 mm each make a dry day of 0.6 mm.
- **Flags in other columns aren't read.** In `DATE,PRCP,Measurement Flag,Quality Flag / 2026-07-01,0,P,` the day counts as dry, though the page takes P for "missing, presumed zero" in "PRCP_ATTRIBUTES".
- **Snow below a bare title is read as rain.** In `date,rain / 2026-07-01,5 / Snowfall / 2026-07-02,0`, 2 July is dry. The only report is "Line 3: It should have 2 cells, but has 1."
- **The first column that fits may be the wrong one.** With "Night high" before "Day high", the night's is used for the daytime highs.
- **One blank cell in a repeated line loses the whole date.** `2026-07-01,20,10,5` and `2026-07-01,20,10,` are reported as disagreeing, and the temperatures that they agree on go too.
- **Still to confirm from the last ticket:** a missing day stops the count of dry days, as README.md describes. I think that's right, since SPEC.md says that a missing day never counts as dry.
