import test_tabs { css, open_tab }

with test_tabs

test "the page opens on the last July of an invented century" {
  tab = open_tab("/")
  expect tab.has_text(css(".headline"), "July 2026")
  tab.click("Copy this")
  expect (tab.copied() else "").contains("(invented): July 2026")
}

test "the page fits a phone" {
  tab = open_tab("/")
  tab.resize(360, 740)
  expect not tab.overflows_horizontally(css("html"))
}

test "a long answer doesn't push the chart down" {
  tab = open_tab("/")
  top = tab.bounding_box(css(".chart")).y
  tab.click(css("[role=tab]", showing: "Daytime highs"))
  tab.type("From", "1969-11-21")
  tab.type("To", "1970-02-21")
  expect tab.bounding_box(css(".chart")).y == top
}
