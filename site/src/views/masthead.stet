// The page's title, and the choice of station.
import browser
import icons { Icon }
import widgets/dialog
import ../pasting/download { as_csv }
import ../pasting/pasted { Pasted }
import ../rules/invent { town }
import ../rules/units { Units }
import ../state/inquiry
import ../state/source
import ../state/timeline
import ./add_dialog { AddDialog }
import ./paste_dialog { PasteDialog }

pub view Masthead() {
  var is_pasting = false

  // It's kept here, so that closing the dialog by mistake doesn't lose it.
  var draft = paste_dialog.Draft {}

  fn accept(readings: Pasted) {
    source.use_readings(readings)
    start_over()
    @is_pasting = false
    @draft = paste_dialog.Draft {}
  }

  <header class="masthead">
    <h1>"Century of Daily Weather"</h1>
    <div class="row">
      <StationName/>
      if source.shown_readings is some(kept) {
        <PastedControls kept={kept}/>
      } else {
        <InventedControls/>
      }
      <button class="primary" on.click={@is_pasting = true}>
        <Icon name={icons.clipboard_paste}/>"Paste readings"
      </button>
    </div>
  </header>
  if @is_pasting {
    <PasteDialog draft={edit @draft} on.accept={accept(value)} on.close={@is_pasting = false}/>
  }
}

view StationName() {
  if source.pasted_name is some(name) {
    <select
      aria-label="Station"
      value={if source.shows_pasted { "pasted" } else { "invented" }}
      on.change={
        source.show_pasted(value == "pasted")
        start_over()
      }
    >
      <option value="pasted">{name}</option>
      <option value="invented">{town(source.seed)}</option>
    </select>
  } else {
    <strong class="station"><Icon name={icons.map_pin}/>{source.station.name}</strong>
  }
}

view PastedControls(kept: Pasted) {
  var is_adding = false

  // It's kept here, so that closing the dialog by mistake doesn't lose it.
  var text = ""

  fn accept(joined: Pasted) {
    last = source.station.span.last
    inquiry.pin_choices()
    if not source.add_readings(joined) { return }
    if source.station.span.last > last { show_latest_month() }
    @is_adding = false
    @text = ""
  }

  fn undo() {
    selection = inquiry.settled_selection
    source.undo_addition()
    if not selection.overlaps(source.station.span) { show_latest_month() }
    Window.focus("add-readings")
  }

  <button class="ghost" on.click={forget()}><Icon name={icons.trash}/>"Forget"</button>
  <button class="ghost" on.click={Files.download(File([as_csv(kept)], "{kept.name}.csv"))}>
    <Icon name={icons.download}/>"Download readings"
  </button>
  if source.can_undo {
    <button class="ghost" on.click={undo()}><Icon name={icons.undo_2}/>"Undo the addition"</button>
  }
  <button id="add-readings" on.click={@is_adding = true}>
    <Icon name={icons.plus}/>"Add readings"
  </button>
  if @is_adding {
    <AddDialog
      kept={kept}
      text={edit @text}
      on.accept={accept(value)}
      on.close={@is_adding = false}
    />
  }
}

view InventedControls() {
  <div class="segmented" role="group" aria-label="Units">
    for units in Units.all {
      <button
        aria-pressed={units == source.invented_units}
        on.click={source.set_invented_units(units)}
      >
        {units.degrees}
      </button>
    }
  </div>
  <button class="ghost" on.click={source.invent_another()}>
    <Icon name={icons.dices}/>"Invent another"
  </button>
}

fn start_over() {
  inquiry.start_over()
  timeline.start_over()
}

fn show_latest_month() {
  inquiry.drop_selection()
  timeline.start_over()
}

action forget() {
  skip if running

  detail = "They’ll be removed from this browser."
  if await dialog.confirm(
    "Forget these readings?",
    detail,
    accept: "Forget them",
    is_destructive: true,
  ) {
    source.forget_readings()
    start_over()
  }
}
