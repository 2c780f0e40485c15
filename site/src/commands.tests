import test_tabs { wait }
import ./helpers { new_climb, readouts }

with test_tabs

test "holding P down ends a pause, and doesn't start another" {
  tab = new_climb()
  tab.press("p")
  expect tab.is_visible("Paused")
  tab.key_down("p")
  tab.key_repeat("p")
  expect not tab.is_visible("Paused")
}

test "letting go of Space after choosing a part doesn't leave it behind" {
  tab = new_climb()
  tab.key_down("space")
  tab.click("Radio")
  tab.key_repeat("space")
  tab.key_up("space")
  expect readouts(tab)[3] == "1,800 g"
  tab.press("space")
  expect readouts(tab)[3] == "1,750 g"
}
