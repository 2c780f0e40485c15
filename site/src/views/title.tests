import test_tabs { open_tab }

with test_tabs

test "a link names the mountain, and a number that isn't one can't be started" {
  tab = open_tab("/?mountain=77")
  expect tab.value("Mountain") == "77"
  tab.type("Mountain", "0")
  expect tab.is_disabled("Start the climb") and tab.is_visible("Choose a mountain from 1 to 99999.")
  tab.type("Mountain", "512")
  tab.press("enter")
  expect tab.address() == "/?mountain=512" and not tab.is_visible("Start the climb")
}
