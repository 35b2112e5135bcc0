import test_tabs { css, open_tab }

test "the founder has the Nose, and the suitors have snubs" with test_tabs {
  tab = open_tab("/")
  expect tab.count(css(".nose")) == 1 and tab.count(css(".snub")) == 12
}
