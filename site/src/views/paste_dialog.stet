// Takes a station's readings, and shows how they've been understood before they're used.
import icons { Icon }
import locale
import time
import uploads
import widgets/dialog
import ../pasting/cells { DateOrder, Notation }
import ../pasting/columns { cell_at }
import ../pasting/pasted { Pasted }
import ../pasting/refusal { Refusal }
import ../pasting/sheet { Sheet, read_sheet }
import ../rules/calendar { Day }
import ../rules/station { Measure, Station }
import ../state/source
import ../words/phrases { day_text }

// A browser takes seconds to lay out a century of lines, so a longer text isn't put in the box.
const most_bytes_in_box = 100_000
const most_problems_shown = 5

pub data Draft { name: Text = "", notation: Notation = :metric, text: Text = "" }

pub type Attempt = empty | refused(Refusal) | understood(Sheet)

pub fn attempt_to_read(
  text: Str,
  notation: Notation,
  today: Day,
  order: DateOrder? = none,
) -> Attempt {
  if text.is_blank() { return :empty }
  :understood(read_sheet(text, notation, today, chosen_order: order) catch refusal {
    return :refused(refusal)
  })
}

pub fn local_day() -> Day {
  (locale.local_date(Clock.now()) else time.date(Clock.now())).day_number()
}

pub view PasteDialog(edit draft: Draft, on.accept: Pasted, on.close) {
  var today = local_day()

  // These are live values of their own, so that typing a name doesn't read the text again.
  live text = @draft.text
  live notation = @draft.notation
  live attempt = attempt_to_read(@text, @notation, @today)

  fn accept() {
    :understood(understood) = @attempt else return
    name = if @draft.name.is_blank() { "My station" } else { @draft.name.trim() }
    on.accept(Pasted(name, @notation, understood))
  }

  <dialog.Dialog class="paste" aria-label="Paste a station’s readings" on.close={on.close()}>
    <form on.submit={accept()}>
      <h2>"Paste a station’s readings"</h2>
      <p class="muted">
        "Give one line to each day, from a spreadsheet or a weather service’s CSV file. "
        "A blank cell or a skipped date is missing. Nothing leaves this browser."
      </p>
      <TextSource text={edit @draft.text}/>
      <div class="pair">
        <label>
          "Station name" <input placeholder="My station" maxlength="60" value={edit @draft.name}/>
        </label>
        <NotationField notation={edit @draft.notation}/>
      </div>
      match @attempt {
        :empty => {}
        :refused(refusal) => <p class="alert danger" role="alert">{refusal.message()}</p>
        :understood(understood) => <Preview sheet={understood} notation={@notation}/>
      }
      <footer>
        if source.pasted_name is some(name) {
          <small class="muted">"These will replace {name}."</small>
        }
        <button type="button" on.click={on.close()}>"Cancel"</button>
        <button class="primary" disabled={@attempt is not :understood(_)}>
          "Use these readings"
        </button>
      </footer>
    </form>
  </dialog.Dialog>
}

pub view NotationField(edit notation: Notation) {
  <label>
    "Written in"
    <select value={edit @notation}>
      for choice in Notation.all { <option value={choice.name}>{choice.label}</option> }
    </select>
  </label>
}

pub view TextSource(edit text: Text) {
  var complaint: Text? = none

  action open(files: List<File>) {
    restart if running

    file = files.first() else return
    if files.size > 1 {
      @complaint = "Give one file at a time. To join tables, paste one below the other."
      return
    }

    // Only a header's accents and degree signs are lost if the file isn't UTF-8.
    bytes = await Files.read_bytes(file)
    @complaint = if bytes is none { "That file couldn’t be read." } else { none }
    if bytes is some(contents) { @text = contents.utf8_lossy() }
  }

  // The selection counts bytes of what's in the box, where every line ends with LF. So `shown` may
  // be shorter than the text that a file gave, and the paste gets the line ends that the box would
  // give it.
  fn take_long_paste(event: TextEvent, shown: Str) {
    if event.text.size <= most_bytes_in_box { return }
    event.prevent_default()
    (start, end) = event.selection else (0, shown.size)
    pasted = event.text.replace("\r\n", "\n").replace("\r", "\n")
    @text = "{shown[..start]}{pasted}{shown[end..]}"
  }

  <uploads.DropZone class="stack" on.files={open(value)}>
    if @text.size > most_bytes_in_box {
      <p class="loaded">"{@text.lines().size.with_commas()} lines are loaded."</p>
    } else {
      <textarea
        aria-label="Readings"
        autofocus
        spellcheck="false"
        placeholder="date, high, low, rain\n2026-07-01, 27.5, 15.0, 0\n2026-07-02, 24.1, 16.2, 8.4"
        value={edit @text}
        on.paste={take_long_paste(event, value)}
      ></textarea>
    }
    <div class="row">
      <uploads.FileButton class="small" multiple={false} on.files={open(value)}>
        <Icon name={icons.folder_open}/>"Open a file"
      </uploads.FileButton>
      <button type="button" class="small ghost" disabled={@text.is_empty()} on.click={@text = ""}>
        "Clear"
      </button>
      if @complaint is some(complaint) {
        <span class="danger" role="alert">{complaint}</span>
      }
    </div>
  </uploads.DropZone>
}

pub view Preview(sheet: Sheet, notation: Notation) {
  live station = Station("", notation.units, sheet.first, sheet.days)
  live sources = [
    (Measure.high, sheet.columns.high),
    (Measure.low, sheet.columns.low),
    (Measure.rain, sheet.columns.rain),
  ]

  <div class="preview" role="status">
    <strong>"From {day_text(@station.span.first)} to {day_text(@station.span.last)}"</strong>
    <ul>
      for (measure, column) in @sources key measure {
        <li>"{measure.label}: {column_summary(@station, sheet.header, measure, column)}"</li>
      }
    </ul>
  </div>
  if not sheet.problems.is_empty() { <Problems sheet={sheet}/> }
}

fn column_summary(station: Station, header: [Text], measure: Measure, column: Int?) -> Text {
  at = column else return "no column found"
  origin = if header.is_empty() { "column {at + 1}" } else { "“{cell_at(header, at).trim()}”" }
  readings = station.series(measure).readings.filter_map(reading => reading)
  (some(lowest), some(highest)) = (readings.min(), readings.max()) else return "nothing in {origin}"
  range = "{station.units.number(measure.quantity, lowest)} to {station.units.show(measure.quantity, highest)}"
  "{range}, from {origin}, with {(station.span.days() - readings.size).with_commas()} missing"
}

view Problems(sheet: Sheet) {
  <div class="problems">
    <strong>
      "{sheet.problems.size.with_noun("problem", "problems")} found. What’s doubtful counts as missing."
    </strong>
    <ul>
      for i, problem in sheet.problems[..min(sheet.problems.size, most_problems_shown)] key i {
        <li>"Line {problem.line}: {problem.message}"</li>
      }
    </ul>
  </div>
}
