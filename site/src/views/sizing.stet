import page

// Follows an element's width, so that a chart can be drawn in real pixels and keep its text
// legible.
pub helper box(selector: Text) {
  pub var width = 800.0

  task measure {
    restart on selector

    await page.watch_rect(selector, rect => if rect is some(it) { @width = max(it.width, 200.0) })
  }
}
