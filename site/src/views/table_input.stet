// How Paste readings and Add readings both take a table: its text, its notation, and reading it.
import icons { Icon }
import locale
import time
import uploads
import ../pasting/cells { DateOrder, Notation }
import ../pasting/refusal { Refusal }
import ../pasting/sheet { Sheet, read_sheet }
import ../rules/calendar { Day }

// A browser takes seconds to lay out a century of lines, so a longer text isn't put in the box.
const most_bytes_in_box = 100_000

pub type Attempt = empty | refused(Refusal) | understood(Sheet)

pub fn attempt_to_read(
  text: Str,
  notation: Notation,
  today: Day,
  order: DateOrder? = none,
) -> Attempt {
  if text.is_blank() { return :empty }
  :understood(read_sheet(text, notation, today, chosen_order: order) catch refusal {
    return :refused(refusal)
  })
}

pub fn local_day() -> Day {
  (locale.local_date(Clock.now()) else time.date(Clock.now())).day_number()
}

pub view NotationField(edit notation: Notation) {
  <label>
    "Written in"
    <select value={edit @notation}>
      for choice in Notation.all { <option value={choice.name}>{choice.label}</option> }
    </select>
  </label>
}

pub view TextSource(edit text: Text) {
  var complaint: Text? = none

  action open(files: List<File>) {
    restart if running

    file = files.first() else return
    if files.size > 1 {
      @complaint = "Give one file at a time. To join tables, paste one below the other."
      return
    }

    // If the file isn't UTF-8, all that isn't ASCII is garbled without warning. That includes
    // stations' names, which are then compared and saved.
    bytes = await Files.read_bytes(file)
    @complaint = if bytes is none { "That file couldn’t be read." } else { none }
    if bytes is some(contents) { @text = contents.utf8_lossy() }
  }

  // The selection counts bytes of what's in the box, where every line ends with LF. So `shown` may
  // be shorter than the text that a file gave, and the paste gets the line ends that the box would
  // give it.
  fn take_long_paste(event: TextEvent, shown: Str) {
    if event.text.size <= most_bytes_in_box { return }
    event.prevent_default()
    (start, end) = event.selection else (0, shown.size)
    pasted = event.text.replace("\r\n", "\n").replace("\r", "\n")
    @text = "{shown[..start]}{pasted}{shown[end..]}"
  }

  <uploads.DropZone class="stack" on.files={open(value)}>
    if @text.size > most_bytes_in_box {
      <p class="loaded">"{@text.lines().size.with_commas()} lines are loaded."</p>
    } else {
      <textarea
        aria-label="Readings"
        autofocus
        spellcheck="false"
        placeholder="date, high, low, rain\n2026-07-01, 27.5, 15.0, 0\n2026-07-02, 24.1, 16.2, 8.4"
        value={edit @text}
        on.paste={take_long_paste(event, value)}
      ></textarea>
    }
    <div class="row">
      <uploads.FileButton class="small" multiple={false} on.files={open(value)}>
        <Icon name={icons.folder_open}/>"Open a file"
      </uploads.FileButton>
      <button type="button" class="small ghost" disabled={@text.is_empty()} on.click={@text = ""}>
        "Clear"
      </button>
      if @complaint is some(complaint) {
        <span class="danger" role="alert">{complaint}</span>
      }
    </div>
  </uploads.DropZone>
}
