// The small print: how the figures are worked out, and how to get about.
import widgets/shortcuts
import ../state/commands

pub view Method() {
  <footer class="panel halves">
    <details>
      <summary>"How the figures are worked out"</summary>
      <ul>
        <li>"A day’s temperature is halfway between its high and its low."</li>
        <li>
          "A single day’s normal is the average of all the readings within a week of it, in the years that you choose. "
          "So is the band behind the days. About one high in ten is above the pale band, and one low in ten below it."
        </li>
        <li>
          "For two days or more, such as a month or a year, each date’s own readings are averaged over those years. "
          "The normal is the total of those averages for rain, or their mean for temperature, and is rounded once. "
          "A date with no reading in those years takes in the week on either side."
        </li>
        <li>
          "Years are ranked by their figures as they’re printed, so two that look the same are a tie."
        </li>
        <li>
          "Dates are “unusual” if at most one year in ten was as extreme that way, and “very unusual” at one in twenty. "
          "That needs at least ten years."
        </li>
        <li>
          "A missing day is never counted as dry, and it ends a spell. A spell beside one is “at least” so long."
        </li>
        <li>
          "“A few” missing days are one in ten, and no more than ten a year. "
          "A total of rain needs every one of its days."
        </li>
      </ul>
    </details>
    <details>
      <summary>"Gestures and keys"</summary>
      <ul>
        <li>"Drag across the chart to select dates, or click one bar. Escape drops the drag."</li>
        <li>"To zoom, pinch, double-click a bar, or turn the wheel with Ctrl held."</li>
        <li>"To move through time, drag along the stripes, or drag the chart with Shift held."</li>
      </ul>
      <shortcuts.Sheet commands={commands.all}/>
    </details>
  </footer>
}
