import test_tabs { css, open_tab }

with test_tabs

test "the page opens on the first scene" {
  tab = open_tab("/")
  expect tab.texts(css("h2")) == ["First Light"]
  expect tab.texts(css(".roster li")) == ["Pip sees her teeth!"]
  expect tab.texts(css(".tally")) == ["0 of 1 fooled"]
}
