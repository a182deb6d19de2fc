import test_tabs { css, open_tab }

with test_tabs

test "the page takes the color of the fruit that she picks, and remembers it" {
  tab = open_tab("/")
  tab.click("Apricots")
  tab.reload()
  expect tab.is_checked("Apricots") and tab.count(css(".kitchen.fruit-apricot")) == 1
}
