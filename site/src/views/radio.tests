// Mission Control's briefing and weight limit. race.tests has its words about the records.
import test_tabs { css }
import ../helpers { checkpoint, leave, play_from, play_game, readouts, tips }

with test_tabs

test "Mission Control's briefing is for the stage that the craft is on" {
  expect play_game().texts(css(".briefing"))
    == ["Good morning, little one. Land on the lit pads, and we'll save your place."]
  expect play_from(checkpoint(:lava)).texts(css(".briefing"))
    == ["Gusts ahead. We won't take it personally, whatever you leave."]
}

const too_heavy = "Probably too heavy to reach Lava Falls. Leave a part behind."

test "a craft that's too heavy is told so, until it's down to the limit" {
  tab = play_from(checkpoint(:brink))
  expect tab.texts(css(".limit")) == ["Weigh 1,730 g or less for Lava Falls."]
  expect tips(tab) == [too_heavy]
  leave(tab, "Camera")
  expect readouts(tab)[3] == "1,730 g" and tips(tab) == []
}

test "the limit and the warning both go with the radio, and come back with it" {
  tab = play_from(checkpoint(:brink))
  leave(tab, "Radio")
  expect tab.texts(css(".radio")) == ["No signal"]
  expect readouts(tab)[3] == "1,750 g" and tips(tab) == []
  tab.press("r")
  expect tab.texts(css(".limit")) == ["Weigh 1,730 g or less for Lava Falls."]
  expect tips(tab) == [too_heavy]
}

test "the limit is for the batteries that the craft has now" {
  tab = play_from(checkpoint(:brink))
  leave(tab, "Spare battery")
  expect tab.texts(css(".limit")) == ["Weigh 1,710 g or less for Lava Falls."]
}
