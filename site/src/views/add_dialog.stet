// Takes more readings for the kept station, and shows what they'd change before they're added.
import widgets/dialog
import ../pasting/addition { Mismatch, add }
import ../pasting/cells { DateOrder, Notation }
import ../pasting/comparison { Difference, compare }
import ../pasting/pasted { Pasted }
import ../pasting/sheet { Sheet }
import ../rules/calendar { Day }
import ../rules/units { Units }
import ../words/phrases { day_text, listed }
import ./table_input { Attempt, NotationField, TextSource, attempt_to_read, local_day }
import ./table_preview { Preview }

const most_dates_named = 5

type Outcome = empty | needs_order | refused(Text) | ready(sheet: Sheet, joined: Pasted)

pub view AddDialog(kept: Pasted, edit text: Text, on.accept: Pasted, on.close) {
  var today = local_day()
  var notation = kept.notation
  var prefers_new = false
  var order: DateOrder? = none

  // It's a live value of its own, so that the tick doesn't read the text again.
  live attempt = attempt_to_read(@text, @notation, @today, order: @order)
  live outcome = outcome_of(kept, @attempt, @notation, @prefers_new)
  live can_add = @outcome is :ready(_, joined) and joined.days != kept.days

  // The next table may be written the other way.
  task forget_order {
    restart on @text

    @order = none
  }

  fn accept() {
    if @can_add and @outcome is :ready(_, joined) { on.accept(joined) }
  }

  <dialog.Dialog class="paste" aria-label="Add readings to {kept.name}" on.close={on.close()}>
    <form on.submit={accept()}>
      <h2>"Add readings to {kept.name}"</h2>
      <p class="muted">
        "New readings fill gaps, or lengthen the record. A blank cell erases nothing."
      </p>
      <TextSource text={edit @text}/>
      <NotationField notation={edit @notation}/>
      <label>
        <input type="checkbox" checked={edit @prefers_new}/>"Use the new readings where they differ"
      </label>
      if @outcome is :needs_order or @order is not none { <OrderQuestion order={edit @order}/> }
      match @outcome {
        :empty | :needs_order => {}
        :refused(message) => <p class="alert danger" role="alert">{message}</p>
        :ready(offered, joined) => {
          <Preview sheet={offered} notation={@notation}/>
          <Changes kept={kept} offered={offered} joined={joined} prefers_new={@prefers_new}/>
          if not @can_add {
            <p class="alert unchanged" role="status">"No reading would change."</p>
          }
        }
      }
      <footer>
        <button type="button" on.click={on.close()}>"Cancel"</button>
        <button class="primary" disabled={not @can_add}>"Add these readings"</button>
      </footer>
    </form>
  </dialog.Dialog>
}

fn outcome_of(kept: Pasted, attempt: Attempt, notation: Notation, prefers_new: Bool) -> Outcome {
  match attempt {
    :empty => :empty
    // Whatever else is wrong with the table, mending that wouldn't help.
    _ if notation.units != kept.notation.units =>
      :refused(Mismatch.other_units(kept.notation.units).message())
    :refused(:unclear_dates) => :needs_order
    :refused(refusal) => :refused(refusal.message())
    :understood(offered) => :ready(
      offered,
      add(kept, offered, notation, prefers_new) catch mismatch {
        return :refused(mismatch.message())
      },
    )
  }
}

view OrderQuestion(edit order: DateOrder?) {
  <fieldset>
    <legend>"These dates could be day-first or month-first. Which are they?"</legend>
    for choice in DateOrder.all {
      <label>
        <input type="radio" name="order" checked={@order == choice} on.change={@order = choice}/>
        {choice.label}
      </label>
    }
  </fieldset>
}

view Changes(kept: Pasted, offered: Sheet, joined: Pasted, prefers_new: Bool) {
  live found = compare(kept, offered, prefers_new)
  live differences = @found.counts.sum(count => count.different)

  <div class="joined" role="status">
    <strong>
      "The record will span {day_text(joined.first)} to {day_text(joined.first + joined.days.size - 1)}"
    </strong>
    <ul>
      for count in @found.counts {
        <li>
          "{count.measure.label}: {count.new.with_commas()} new, {count.same.with_commas()} the same, {count.different.with_commas()} different"
        </li>
      }
    </ul>
  </div>
  if @differences > 0 {
    <div class="differences">
      <strong>
        "{@differences.with_noun("difference", "differences")}. "
        if prefers_new {
          "The new readings are used, unless a low would be above its high."
        } else {
          "The kept readings stand."
        }
      </strong>
      <ul>
        for i, difference in @found.earliest key i {
          <li>{difference_text(difference, kept.notation.units)}</li>
        }
      </ul>
    </div>
  }
  if not @found.crossed.is_empty() {
    <p class="alert warning crossed">
      "The low would be above the high on {dates_text(@found.crossed)}, so those temperatures stay as they were."
    </p>
  }
  if not offered.labels.any(label => kept.labels.any(known => known.shares_column(label))) {
    <p class="alert warning unverified">
      "The page can’t tell whether this is the same station, since it has no station column to compare."
    </p>
  }
}

fn difference_text(difference: Difference, units: Units) -> Text {
  Difference { day, measure, kept, offered } = difference
  "{day_text(day)}, {measure.label}: kept as {units.show(measure.quantity, kept)}, offered as {units.show(measure.quantity, offered)}"
}

fn dates_text(days: [Day]) -> Text {
  var named = days[..min(days.size, most_dates_named)].map(day_text)
  if days.size > named.size {
    named.push((days.size - named.size).with_noun("later date", "later dates"))
  }

  listed(named)
}
