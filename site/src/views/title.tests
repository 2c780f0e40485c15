import test_tabs { open_tab }

with test_tabs

test "a link names the mountain, and a number that isn't one can't be started" {
  tab = open_tab("/?mountain=77")
  expect tab.value("Mountain") == "77"
  tab.type("Mountain", "0")
  expect tab.is_disabled("Start the climb") and tab.is_visible("Choose a mountain from 1 to 99999.")
  tab.type("Mountain", "512")
  tab.press("enter")
  expect tab.address() == "/?mountain=512" and not tab.is_visible("Start the climb")
}

test "the last mountain is 99999, and a link to one beyond it suggests a real one" {
  expect open_tab("/?mountain=99999").value("Mountain") == "99999"
  tab = open_tab("/?mountain=100000")
  expect tab.value("Mountain").to_int() is some(seed) and 1 <= seed <= 99_999
  tab.type("Mountain", "100000")
  expect tab.is_disabled("Start the climb")
  tab.click("Pick another mountain")
  expect tab.is_enabled("Start the climb")
  expect tab.is_visible("The same number always gives the same slopes.")
}
