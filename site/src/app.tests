import test_tabs { css, wait }
import ./helpers { hold, notices, play_game, readouts }

with test_tabs

test "README.md's first flight runs as it's shown" {
  tab = play_game()
  tab.key_down("right")
  hold(tab, "up", each(4200ms, 4300ms, 4400ms))
  tab.key_up("right")
  wait(4s)
  expect notices(tab) == ["Checkpoint saved at Lycus Foothills"] and readouts(tab)[3] == "1,800 g"
  tab.press("3")
  tab.press("enter")
  expect readouts(tab)[3] == "1,660 g"
  tab.press("r")
  expect readouts(tab)[0] == "0.90 mi" and readouts(tab)[3] == "1,800 g"
}

test "random clicks and keys don't break the page" {
  set_time_limit(120s)
  tab = play_game()
  tab.set_frame_rate(4)
  tab.run_random_steps(40)
  expect tab.is_visible(css(".stage"))
}
