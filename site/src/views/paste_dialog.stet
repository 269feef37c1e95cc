// Takes a station's readings, and shows how they've been understood before they're used.
import widgets/dialog
import ../pasting/cells { Notation }
import ../pasting/pasted { Pasted }
import ../state/source
import ./table_input { NotationField, TextSource, attempt_to_read, local_day }
import ./table_preview { Preview }

pub data Draft { name: Text = "", notation: Notation = :metric, text: Text = "" }

pub view PasteDialog(edit draft: Draft, on.accept: Pasted, on.close) {
  var today = local_day()

  // These are live values of their own, so that typing a name doesn't read the text again.
  live text = @draft.text
  live notation = @draft.notation
  live attempt = attempt_to_read(@text, @notation, @today)

  fn accept() {
    :understood(understood) = @attempt else return
    name = if @draft.name.is_blank() { "My station" } else { @draft.name.trim() }
    on.accept(Pasted(name, @notation, understood))
  }

  <dialog.Dialog class="paste" aria-label="Paste a station’s readings" on.close={on.close()}>
    <form on.submit={accept()}>
      <h2>"Paste a station’s readings"</h2>
      <p class="muted">
        "Give one line to each day, from a spreadsheet or a weather service’s CSV file. "
        "A blank cell or a skipped date is missing. Nothing leaves this browser."
      </p>
      <TextSource text={edit @draft.text}/>
      <div class="pair">
        <label>
          "Station name" <input placeholder="My station" maxlength="60" value={edit @draft.name}/>
        </label>
        <NotationField notation={edit @draft.notation}/>
      </div>
      match @attempt {
        :empty => {}
        :refused(refusal) => <p class="alert danger" role="alert">{refusal.message()}</p>
        :understood(understood) => <Preview sheet={understood} notation={@notation}/>
      }
      <footer>
        if source.pasted_name is some(name) {
          <small class="muted">"These will replace {name}."</small>
        }
        <button type="button" on.click={on.close()}>"Cancel"</button>
        <button class="primary" disabled={@attempt is not :understood(_)}>
          "Use these readings"
        </button>
      </footer>
    </form>
  </dialog.Dialog>
}
