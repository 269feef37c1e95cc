import test_tabs { css, open_tab }

with test_tabs

test "the page opens on the last July of an invented century" {
  tab = open_tab("/")
  expect tab.has_text(css(".headline"), "July 2026")
  tab.click("Copy this")
  expect (tab.copied() else "").contains("(invented): July 2026")
}
