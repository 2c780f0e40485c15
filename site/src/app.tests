import test_tabs { css, open_tab, wait }

with test_tabs

test "holding the up arrow lifts the craft away from the ground" {
  tab = open_tab("/")
  wait(100ms)
  ground = tab.color_at(css(".stage"), 100.0, 560.0)
  tab.key_down("up")
  wait(2500ms)
  expect tab.color_at(css(".stage"), 100.0, 560.0).g > ground.g + 50
}
