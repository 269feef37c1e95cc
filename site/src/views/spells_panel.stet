// Hot spells and dry spells: the one in the selected dates, and the longest on record.
import fields
import icons { Icon }
import extra/data_table { column }
import ../rules/calendar { Span, year_of }
import ../rules/spell_kinds { SpellKind }
import ../rules/spells { last_longer }
import ../state/inquiry
import ../state/source
import ../state/spell_search
import ../state/timeline
import ../words/dryness_line { dryness_line }
import ../words/phrases { span_text }
import ../words/spell_story { length_text, place_among, story_of }

pub data SpellRow { first: Int, days: Int }
pub SpellRow is fields.Fields

pub view SpellsPanel() {
  units = source.station.units

  <div class="panel halves">
    <section class="hot warm" aria-label="Hot spells">
      <div>
        <h2><Icon name={icons.flame}/>"Hot spells"</h2>
        <label class="inline muted definition">
          "{SpellKind.hot.fewest_days} or more days with a high of at least"
          <input
            type="number"
            aria-label="Lowest hot high"
            value={spell_search.hot_degrees}
            on.change={spell_search.set_hot_degrees(value)}
          />
          {units.degrees}
        </label>
      </div>
      <Spells kind={:hot}/>
    </section>
    <section class="dry" aria-label="Dry spells">
      <div>
        <h2><Icon name={icons.droplet_off}/>"Dry spells"</h2>
        <p class="muted definition">
          "{SpellKind.dry.fewest_days} or more days, each with under {units.show(:rain, units.wet_day)} of rain"
        </p>
        <p class="dryness">{dryness_line(source.station, inquiry.selection.last)}</p>
      </div>
      <Spells kind={:dry}/>
    </section>
  </div>
}

view Spells(kind: SpellKind) {
  live spells = spell_search.spells(kind)
  live story = story_of(kind, source.station.series(kind.measure), @spells, inquiry.selection)

  <div class="spell-story">
    <strong>{@story.lead}</strong>
    <p>{@story.details.join(" ")}</p>
  </div>
  <SpellsTable kind={kind} spells={@spells}/>
}

view SpellsTable(kind: SpellKind, spells: List<Span>) {
  var is_selection_only = false
  live within = if @is_selection_only { inquiry.settled_selection } else { source.station.span }
  live rows = spells
    .filter(spell => spell.overlaps(@within))
    .map(spell => SpellRow { first: spell.first, days: spell.days() })
  live columns = [
    column("place", "Place", width: 100, has_data: false),
    column("first", "Dates", width: 205),
    column("days", "Length", width: 135),
    column("since", "Last longer", width: 110, numeric: true, has_data: false),
  ]
  live table =
    data_table.table(@rows, row => "{row.first}", @columns, default_sort: "-days", is_paged: false)

  <div class="row">
    <h3>"The longest on record"</h3>
    <label class="end">
      <input type="checkbox" checked={edit @is_selection_only}/>
      "Only {kind.name} spells in these dates"
    </label>
  </div>
  <data_table.Table
    table={@table}
    label="The longest {kind.name} spells"
    empty="There are none."
    style.max-height="17rem"
  >
    view cell(row, field) {
      spell = Span.between(row.first, row.first + row.days - 1)
      match field {
        "place" => "{place_among(spells, spell)}"
        "first" => <button
          class="link"
          class.current={spell.overlaps(inquiry.selection)}
          on.click={timeline.visit(spell)}
        >
          {span_text(spell)}
        </button>
        "days" => "{length_text(source.station.series(kind.measure), spell)}"
        else => if last_longer(spells, spell) is some(longer) {
          "{year_of(longer.last)}"
        } else {
          "none"
        }
      }
    }
  </data_table.Table>
}
