# Reviews

Of the bugs below, only the second review's 3 and 4 are still open. The first review's 4, and the questions that
led to no change, are in README.md's known limits.

## 2027-01-09, of efeb604

Four bugs were found, each seen in the built page in Chromium. Phones and touch were emulated.

### Bugs, worst first

**1. "Checkpoint saved" is shown when the browser has saved nothing.**

- Input: block the site's data in the browser, and start mountain 1. Dismiss "Your changes couldn't be saved
  on this device", fly to Lycus Foothills and land. Then reload.
- Right: the page doesn't say that the checkpoint was saved, or says that it won't outlast the tab. The player
  goes by that notice when closing the page, and it's already left out when an out-of-date tab saves nothing.
- Seen: a green "Checkpoint saved at Lycus Foothills", with no warning on the screen. After the reload there's
  no climb to continue.
- Full storage does it too. "Checkpoint saved at The Brink" showed beside the warning, and a reload offered
  Under the Scarp.
- README.md says that a tab whose save found no room, and which another tab then overtakes, "says that it
  can't save until it's reloaded". After one Dismiss it said nothing more, and saved nothing, even once there
  was room and it had started a new climb.

**2. On a phone, tapping Camps twice can erase the whole climb.**

- Input: on a 360 by 640 touch screen, be at Frost Line with all eight camps reached. Tap the middle of the
  toolbar's Camps button, and tap the same spot again just over half a second later.
- Right: the climb is still there. The player only asked for the list, and a new climb asks before it costs
  as much.
- Seen: the list opens scrolled to its end, with "Camps above it are forgotten" out of sight and Base Camp's
  "Go back" under the finger. The second tap saved the climb at Base Camp, and seven camps were gone for good.
- Taps 516 to 829 ms apart all did it, and those under 500 ms apart did nothing. Tapping 10 pixels left of the
  middle, camps were also lost at 320 by 568, 375 by 667 and 390 by 664, and from Karzok Crater.

**3. On an upright phone, the warning that a save failed takes away the flying buttons.**

- Input: with the browser's storage full, continue from The Brink at 360 by 640 or 390 by 844, and take off.
- Right: the craft can still be flown, or the game pauses, as it does for the question about another tab.
- Seen: the warning comes up at takeoff, over all three buttons, and touches don't reach them. The game runs
  on with the craft in the air. The warning stays until it's dismissed, and "Dismiss" is black on dark purple.
  At 844 by 390 the buttons stay clear.

**4. On a phone, the clock's line covers the dashed line's label.**

- Input: at 360 by 640, stand at Lava Falls on mountain 1, having left the spare battery and the solar wing.
  That's 1,440 g, just under Mission Control's limit.
- Right: README.md and the ticket say that on a phone the line is clear of the other words.
- Seen: "2:12 · Cloud Deck is 1.70 mi up" lies over half of "Highest you can get", which leaves "u can get".
- The race's lines do the same at Frost Line with 1,180 g. The label shows through "Your heaviest weighed
  1,090 g here", and both are hard to read.

### For the owner to decide

Each of these was tried. They look deliberate, or are known, but could hurt a player.

- **Should a tap of Space answer "Which climb do you want to keep?"** Space also flies the craft. At Frost
  Line in an out-of-date tab, one tap took off and raised the question. The next, a third of a second later,
  chose "Use the saved climb", and the only copy of the Frost Line climb gave way to one at Base Camp.
- **Should "Title screen" ask before it drops an unsaved climb?** After that question has been closed, it
  drops the tab's climb with no warning.
- **Should "Go back" warn of losing a summit picture that isn't in the book,** as a new climb does? With a full
  book, "Try to carry more" and "Go back" erased a finish that was waiting for "Add it".
- **Should the title screen turn the clock back?** "Title screen" and then "Continue" took it from 1:33 to
  1:24. Records go by that clock, and README.md only says that a reload does this.
- **Is 568 by 320 meant to be playable?** The tip covers part of the weight limit and the craft's legs, and the
  tray's words run together.

### Tried, and found right

- 45 minutes of random keys, discards, wrecks and R in the page, from nine camps. The mass, lift, charge, clock
  and distance were checked on every frame, as were the gauge and the radio going, and each restore.
- The dashed line against a straight climb, for all 512 sets of parts at ten camps. The craft beat it by under
  0.01 mi, and fell short by at most 0.12 mi, of a reach of 7.8 mi.
- The summit picture of a whole flown climb, and a full book of 4.3 MB, which loaded and opened in 0.4 s.
- A save and a record that were cut short, two tabs at base camp, odd mountain numbers, a held Enter, and quick
  double clicks on Camps, "New climb", "Climb it", "Forget" and "Try to carry more".

Other browsers, a real phone, a screen reader and the sound weren't tried.

## 2027-01-09, a second review, of 990833e

This looked where the review above didn't. The code is the same, so that one's bugs are still open. Four more
were found, each seen in the built page in Chromium, and none loses a saved climb. Phones and touch were
emulated.

### Bugs, worst first

**1. After the browser resets its graphics, "Save the picture" saves an empty file.**

- Input: open the summit screen, and have the browser's graphics restart, as they do when a driver fails. Here
  that was DevTools' `Browser.crashGpuProcess`, with Chromium's canvases accelerated through SwiftShader. Then
  choose "Save the picture".
- Right: the file shows the route and every piece, or the page says that it couldn't be saved. The player is
  told to "save it first" before a new climb erases a picture that isn't in the book.
- Seen: the picture's frame is empty, and a wholly transparent PNG of 3200 by 2000 is saved with no warning.
  A reload brings the picture back.
- During a climb the mountain comes back by itself, but the tray's nine pictures don't. On a phone, where the
  parts have no names, that leaves just their weights, "Rear" and "Front".

**2. The browser's Back and Forward return to a flight that isn't paused, and can jam the rotors on.**

- Input: at Under the Scarp on mountain 1, leave the height gauge and hold ↑ for three seconds. Go Back with ↑
  still down, let it go, and go Forward.
- Right: the game is paused with no key held, as it is after a visit to another tab in flight.
- Seen: the rotors run with no key down. Six seconds later the craft was still climbing, with 32% of its charge
  left. If ↑ is let go before Back, the fall goes on as soon as the page returns, and ends in a wreck.

**3. On an upright phone, the flying buttons give way to summit buttons that can't be seen.**

- Input: at 390 by 664, land on the summit with seven parts gone. Tap the place where ↑ was, 0.6 s later.
- Right: the tap does nothing. The summit screen is invisible for its first second, so that the landing is seen.
- Seen: the tap presses "Try to carry more", and the list of camps opens before the picture has been shown.
  "Save the picture" lies under ← and →. It happened at 393 by 659 and 360 by 740 too, but not at 390 by 844.

**4. On a phone that's on its side, a record opens with most of its picture off the screen.**

- Input: at 844 by 390, open "Summit book", and choose a record that left seven parts.
- Right: its picture shows, as it does at the summit. The book says "Choose a record to see its picture".
- Seen: it opens scrolled to its end, with no title and only the bottom 79 of the picture's 256 pixels. With
  nine parts left it's 34 pixels. 667 by 375 and 740 by 360 are the same.

### For the owner to decide

- **Should ↑ work if it's already down when a pause ends?** Pause high up without the gauge, hold ↑ to be
  ready, and press P. The rotors stay off for as long as it's held, and the craft is wrecked. Pressed just
  after P, it saves the craft.
- **Should Pause always be in reach on a phone?** Upright, "Checkpoint saved" covers it and the charge for
  three seconds at each new camp. It also ignores a tap while another finger holds ↑.
- **Should README.md say that a killed browser can lose the latest saves?** Killed three seconds after "New
  record", Chromium came back with no record, and with the climb at Pangboche Crater. Closing it lost nothing.
- **Should a second tap on a part leave it behind?** On a phone that's on its side, "Leave it behind" opens
  over the tray. Two taps on the height gauge, 0.7 s apart, left it. This is like bug 2 of the review above.
- **Should R, C and M work in the pause, which lists them?** Only P does.

### Tried, and found right

- All 99,999 mountains: every pad is level, sunny and at its height, every ledge has some sun, and no slope is
  near the line between a ledge and a cliff.
- The stand-in pilot on 300 mountains, leaving parts in varied orders and only as Mission Control's limits
  asked. It reached 293 summits at the first try, and the other seven on further tries.
- The rules' tests as JavaScript, and a real download of the picture.
- The rotors' sound, by its level: it stops for a mute, a pause and a hidden tab, and comes back.
- A lone tab with full storage, through the title screen, a hidden spell, Back, and room being made. An open
  book while another tab changes it or clears the storage.
- Keys after a click on the tray or the canvas, Caps Lock, the number pad, AZERTY's digits with Shift, Enter
  twice on "New climb", and turning a phone with a finger down.
- A route of 17,600 points while racing as long a record, still at 60 frames a second.
- The instruments and controls at 21 more sizes, from tablets to 3440 by 1440. Only at 360 pixels tall or less
  does anything overlap, as the review above found at 568 by 320.

Other browsers, a real phone and a screen reader weren't tried, and nobody has listened to the sound.
