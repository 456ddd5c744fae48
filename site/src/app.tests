import test_tabs { css, open_tab }

with test_tabs

test "a first visit opens on the practice crate" {
  tab = open_tab("/")
  expect tab.texts(css(".animal h3")) == ["Animal A", "Animal B"]
}
