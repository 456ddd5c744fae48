import test_tabs { css, open_tab }

with test_tabs

test "a first visit opens on the practice crate" {
  tab = open_tab("/")
  expect tab.texts(css(".animal h3")) == ["Animal A", "Animal B"]
}

test "every sheet fits a phone" {
  tab = open_tab("/")
  tab.resize(360, 740)
  for label in ["Skeletons", "Evidence", "Sizes", "Inventory", "2. Measure pairs"] {
    tab.click(label)
    expect not tab.overflows_horizontally(css("html"))
  }
}

test "random steps never break the page" {
  set_time_limit(2m)
  open_tab("/").run_random_steps(120)
}
