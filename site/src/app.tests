import test_tabs { css }
import ./helpers { play_game }

with test_tabs

test "random clicks and keys don't break the page" {
  set_time_limit(120s)
  tab = play_game()
  tab.set_frame_rate(4)
  tab.run_random_steps(40)
  expect tab.is_visible(css(".stage"))
}
