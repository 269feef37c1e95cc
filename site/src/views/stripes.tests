import test_tabs { css }
import ../pasting/sample_tables { daily_table }
import ../rules/examples { dates }
import ./page_steps { open_with }

with test_tabs

test "the stripes and the years' bars show a cold year, a normal one and a warm one" {
  text = daily_table("", dates("2001-01-01", "2003-12-31"), date => {
    "{date},{18 + 2 * (date.year - 2001)},10,0"
  })

  tab = open_with("{text}\n")
  shades =
    [1, 2, 3].map(nth => tab.attribute(css(".stripes i:nth-of-type({nth})"), "class") else "")
  expect shades == ["shade-1", "shade-4", "shade-7"]

  // The means are 14, 15 and 16, on a scale that runs from y = 270 up to 30.
  tops =
    [1, 2, 3].map(nth => tab.attribute(css(".year-bar:nth-of-type({nth}) .bar"), "y")?.to_float())
  expect tops == [150.0, 150.0, 30.0]
    and tab.attribute(css("line.normal"), "y1")?.to_float() == 150.0
  expect tab.has_text(css(".dry .spell-story"), "It was still going at the last reading.")
  tab.click(css(".year-bar.cold .bar"))
  expect tab.texts(css(".headline")) == ["December 2001 was the coldest of 3 years"]
}
