# Reviews

## 8 Jan 2027, at a0dc64f

I built the page and used it in Chromium.

- **The answers.** I built five patchy stations by a paste and two additions, and checked 150 runs of dates against a model of my own: the four tiles, the counts of records, both spells' stories and the line about the last wet day. The dates included leap days, 1900 and both ends of the record. Nothing differed.
- **Pasting.** About 60 odd tables and files: separators, encodings, units, titles, second tables and files cut short. All three bugs are here.
- **Saved work.** Adding twice, undoing, downloading and adding the download back, two tabs, full storage and damaged storage. Also brushing, keys, typed dates and a screen of 320 pixels.
- **Size.** 327 years, a century in 119 columns, and 30 years of hourly lines. No step took over 4 seconds.

Below, a slash with spaces around it ends a line. "Written in" is °C and millimeters unless it says otherwise.

### Bugs

**1. A column that names other units is read as millimeters, so wet days become a dry spell.**

README.md says that a table is refused if a column's name gives other units than those chosen. It does refuse `Rain (in)` and `Rain (0.1 mm)`, and should refuse each of these too. It took them all, with no problem reported.

| Paste | What the page did |
|-|-|
| `date,Rain (in) 24h`, and `0.5` on each of 1–8 July 2026 | Four inches fell, but it says "At least 8 dry days in a row, 1–8 Jul 2026" and "The total rainfall was 4.0 mm". **Add readings** takes that column too. |
| The same with `Rain (in) total`, `RAIN (IN/DAY)` or `Rain (")` | The preview has 0.5 in as 0.5 mm. |
| `date,Rain (1/10 mm) / 2026-07-01,5 / 2026-07-02,84` | It says "2 Jul 2026 was wet, with 84.0 mm", for 8.4 mm. If tenths are chosen, which is right, it refuses the table and says to change "Written in". `Rain (0,1 mm)` is taken and refused in the same way. |
| In °F and inches, `date,Rain (1/100 in) / 2026-07-01,2 / 2026-07-02,50` | The preview has 2.00 and 50.00 in, for 0.02 and 0.50. |

**2. A week's total, a rate or a percentage is taken for the day's rain, though the day's rain is in the table.**

Each of these should use the column that has the day's rain, or be refused. The preview names the column that it took, but reports no problem, and there's no way to choose another.

| Paste | Right | What the page did |
|-|-|-|
| `date,Rain,7-day precip / 2026-07-01,6,6 / 2026-07-02,0,6 / 2026-07-03,0,6` | 6.0 mm in all, and dry for 2 days. "Rain" is also first, and README.md says that the first is used. | "The total rainfall was 18.0 mm", and "3 Jul 2026 was wet, with 6.0 mm." |
| `date,Rain (mm/hr),Rain (mm) / 2026-07-01,0.5,6` | Wet, with 6.0 mm. | "By 1 Jul 2026 it had been dry for at least 1 day…" |
| `date,Precip (%),Precip (mm) / 2026-07-01,20,0` | Dry. | "1 Jul 2026 was wet, with 20.0 mm." |

**3. In a file that isn't UTF-8, stations' names are garbled without warning, and then compared.**

- Paste `Station,date,rain / São Paulo,2026-01-01,1`. In **Add readings**, open `Station,date,rain / São Paulo,2026-01-02,1` saved as Windows-1252, as a spreadsheet's plain CSV often is. It's the same station, so it should be added, or the page should say that it can't read the name. It says "This table is from another station. Its “Station” column says “S�o Paulo”…". If such a file is the first paste, the garbled name is saved and downloaded.
- Open `Station,date,rain / Москва,2026-07-01,1 / Казань,2026-07-02,1` saved as Windows-1251. README.md says that two stations that a station column tells apart never become one record. The page offers them as one, with no problem reported. It does the same with Malmö and Malmå in Latin-1.

### For the owner to decide

README.md allows or leaves open each of these. I tried them, and each could mislead the reporter or cost him work.

- **A station that was pasted in tenths is added to in whole millimeters,** unless he changes "Written in" every time. Paste `DATE,PRCP / 2026-06-30,50 / 2026-07-01,0` in tenths, and add `DATE,PRCP / 2026-07-02,3`. That's 0.3 mm, but the page says "2 Jul 2026 was wet, with 3.0 mm." Should it remember the tenths?
- **Units in a title are ignored.** `Daily rainfall in inches / date,Rain / 2026-07-01,0.5` is read as 0.5 mm, with no problem reported.
- **A paste replaces the kept station for good,** with all of its additions. There's a line of small print, but no question as there is for **Forget**, and no undo.
- **A saved station that's damaged goes without a word.** With its saved text cut short, the page opened on an invented century.
- **Two stations are merged silently if their column has another name,** such as "StationID", "Station-ID" or "name", and their dates don't overlap.
- **Rain that isn't one day's can pass as one day's.** Monthly totals that are dated the 1st give "1 Mar 2025 was wet, with 70.0 mm." Lines for 09:00 and 21:00 with 0.6 mm each make a dry day of 0.6 mm.
- **Flags in other columns aren't read.** In `DATE,PRCP,Measurement Flag,Quality Flag / 2026-07-01,0,P,` the day counts as dry, though the page takes P for "missing, presumed zero" in "PRCP_ATTRIBUTES".
- **Snow below a bare title is read as rain.** In `date,rain / 2026-07-01,5 / Snowfall / 2026-07-02,0`, 2 July is dry. The only report is "Line 3: It should have 2 cells, but has 1."
- **The first column that fits may be the wrong one.** With "Night high" before "Day high", the night's is used for the daytime highs.
- **One blank cell in a repeated line loses the whole date.** `2026-07-01,20,10,5` and `2026-07-01,20,10,` are reported as disagreeing, and the temperatures that they agree on go too.
- **Still to confirm from the last ticket:** a missing day stops the count of dry days, as README.md describes. I think that's right, since SPEC.md says that a missing day never counts as dry.

## 8 Jan 2027, a second look, at 119fb05

I built the page and used it in Chromium, with real keys, clipboard, mouse and touch. I looked where the review above didn't. The code hasn't changed since then, so its bugs and questions still stand.

- **The rest of the answer.** On three patchy stations I checked 210 runs of dates against a model of my own, with the measure, the allowance and the normal drawn at random: the badge, the place, the normal, the ties, the last warmer or wetter year, the table of years and the years left out. Nothing differed. A year of daily bars matched its readings, read against the axes.
- **Controls.** 850 random drags, keys, zooms, clicks and resizes, on an invented century, a station of one day, one of two days 327 years apart, one of lows alone and one of summers alone. Nothing crashed or overflowed. Also pinching, sorting, copying, and typing dates and thresholds key by key.
- **The paste box.** Replacing and lengthening what's already in it, by short and long pastes and by files. The first bug is here.

### Bugs

**1. After a file with Windows line ends is opened, a long paste keeps lines that it should replace, or lands inside the file.**

Make a file with CRLF line ends, as a spreadsheet on Windows saves it: `date,rain`, and then a line such as `2026-01-01,5` for each of 1–27 Jan 2026. Copy a table of over 100 KB: `date,rain`, and then a line such as `2000-01-01,0` for every day of 2000–2025. In both, the last line has a line end too. In **Paste readings**, open the file, select all in the box, and paste.

- **Right:** just the pasted table, since all of the file was selected. That gives "By 31 Dec 2025 it had been dry for at least 9,497 days…", as it does if the file has LF line ends.
- **What it did:** the file's last two lines stayed, with no problem reported. They're saved as part of the pasted station, and it says "27 Jan 2026 was wet, with 5.0 mm." The box is hidden once it holds so much, so he can't see them. **Add readings** does the same.

A longer file leaves more. With 12.5 mm on each day of 2026, 21 days stayed, and it said of December "At least 262.5 mm fell. That alone beats 26 of the 26 years that are ranked." The only report was "Line 9499: It has no valid date."

Pasting below the file goes wrong too, though README.md says that tables with the same header are all read. With 12.5 mm on each of 1–31 Jan 2026, and the cursor at the end, it read only 1–29 Jan 2026. It lost the whole pasted table as "another table", with 9,500 problems.

**2. If the chosen normal has no temperatures, complete years are drawn as missing, and the coldest is drawn as warm.**

Paste `date,high,low,rain` for every day of 1931–2026, with 0 rain throughout. Leave the temperatures blank until the end of 1960, as at a station that had a rain gauge first. After that the low is 5, and the high is 20, or 10 in 2026. Set "Normal is" to 1931–1960, which the page offers, and zoom to **All**.

- **Right:** 1961–2026 lack no reading, so they aren't shown as missing, and no year is colored as warmer than a normal that doesn't exist. Or the page doesn't offer that normal, or says that it has no temperatures.
- **What it did:** all 96 stripes and the whole temperature chart are hatched, which the key calls "Missing". Under "December 2026 was the coldest of 66 years", all 66 bars in "The same dates in every year" are in the warm color, 2026's too. The caption still says "The dashed line is normal", but there's no line. The sentences stay true.

He needn't choose it at this station, since a normal that he chose on the invented century carries over to a paste.

### For the owner to decide

- **The normal for a month isn't that month's average,** since it takes in a week on either side. That shows where a season begins sharply. With 20 mm on each day of June to September in 1997–2026, and 0 otherwise, May 2026 is "37.3 mm below the 1997–2026 normal", though it has never rained in May.
- **A normal needs no least number of years.** A station of just July 2026, with 60 mm on the 1st and 0 after, is "16.5 mm above the 2026 normal". One line from 1 Jan 1927 makes the two Julys of 2025 and 2026 "the 1927–2026 normal". Both get into **Copy this**.
- **Overlapping periods get the badge as if they were separate years.** On the first invented century, 1947–2026 is "Very unusual" at 0.1 °C above normal, among 21 periods that all share 60 years.
- **Forget can remove a station that he wasn't asked about.** Leave its question open for North, paste South in another tab, and confirm. South is gone for good. The question names no station.
- **Another tab can empty Add readings.** Choosing the invented century there closes this tab's dialog, and its text is lost.
- **A station with highs but no lows has no yearly picture.** Its stripes and its temperatures at **All** are hatched as "Missing", even with **Daytime highs** chosen and a century of them ranked.
- **A date that doesn't exist ranks other dates.** On the opening page, typing 09 and 31 in "To" ranks 1 Jul – 3 Sep 2026. The message is "Fill in both dates", though both look filled in.
