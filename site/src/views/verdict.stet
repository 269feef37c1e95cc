// The headline, and a tab for each way of ranking the selected dates.
import icons { Icon }
import widgets/tabs
import widgets/toasts
import ../rules/station { Measure }
import ../state/inquiry
import ../state/source
import ../words/finding { place_text }

pub view Verdict() {
  <section class="verdict" aria-label="The answer">
    <tabs.Panel id="measures" class="story"><Story/></tabs.Panel>
    <tabs.Tabs
      id="measures"
      class="measures"
      aria-label="Rank by"
      items={Measure.all}
      selected={inquiry.measure}
      on.select={inquiry.set_measure(value)}
    >
      view label(measure) { <Standing measure={measure}/> }
    </tabs.Tabs>
  </section>
}

view Story() {
  found = inquiry.finding

  <div class="row kicker">
    <span class="rarity {found.rarity.name} {found.leaning?.name else "level"}">
      {found.rarity.label}
    </span>
    <button class="ghost small" on.click={copy_finding()}>
      <Icon name={icons.clipboard_copy}/>"Copy this"
    </button>
  </div>
  <h2 class="headline" class.long={found.headline.char_count() > 48} aria-live="polite">
    {found.headline}
  </h2>
  <p class="details">{found.details.join(" ")}</p>
  <p class="hint">
    <Icon name={icons.move_horizontal}/>
    "Drag across the chart to rank other dates, or along the stripes to visit other years."
  </p>
}

view Standing(measure: Measure) {
  live ranking = inquiry.ranking_by(measure)

  <span class="name">{measure.label}</span>
  if @ranking.find(inquiry.selection) is some(own) {
    place = @ranking.place_of(own.figure)
    <span class="figure">{source.station.units.show(measure.quantity, own.figure)}</span>
    <span class="place">
      if @ranking.ranked.size == 1 {
        "the only year"
      } else {
        "{if place.is_tied() { "tied " } else { "" }}{place_text(measure, place)} of {@ranking.ranked.size}"
      }
    </span>
  } else {
    <span class="figure">"–"</span>
    <span class="place">"too many missing days"</span>
  }
}

action copy_finding() {
  skip if running

  found = inquiry.finding
  if await Clipboard.write("{source.station.name}: {found.headline}. {found.details.join(" ")}") {
    toasts.show("Copied.", kind: :success)
  } else {
    toasts.show("This browser wouldn’t copy it.", kind: :error)
  }
}
