# Reviews

## 2027-01-08, of 3f03965

I found one small bug, in the drawing, and none in the rules or the saves.

### Bug: "Mine!" is printed over a hen's name, and over another "Mine!"

- **Input:** the first screen of a new game whose seed is 173386, at 1280 by 800. To see it:

      stet eval site/src/app.stet <<'END'
      var g = game.Game(173386); for _ in 0..120 { g.pass_minute() }; tab = driving.open_game(g); tab.resize(1280, 800); tab.screenshot("mine")
      END

- **Right answer:** each word can be read. README.md gives "Words don't overprint" as a rule.
- **What it did:** near the left dish, two "Mine!"s run into each other, and one hides all of
  "Juniper" but "per". A new game opens paused, so it stays that way until Play is pressed. A cry
  covered a name on the first screen of 3 of 60 new games.

### For the owner to decide

- **Should a circle at the top leave nobody crowned?** README.md asks this too. It was so on 269 of
  the 1,028 nights that I played.
- **Should a newcomer who's top hen be drawn at night?** The ticket has the top hen wear the crown
  asleep, and in the pen too. On 16 of those nights the advice said that she was in the hutch, and
  the picture had no hutch and no crown.
- **Should wins count for more on the roost, inside a circle?** The proof is only about neighbors.
  With an edited save in which Damson beat Duchess and lost to the other nine on the roost, Damson
  slept first, under "The warm end goes to the winners." In 29 endings of played games, the worst
  was a hen ahead of three who had beaten her.
- **Should the pen count as taken until its hen has walked out?** Pause on day 2, open the gate for
  Olive, and put Ruby in the pen. Both stand inside the fence, with the gate open, until play goes
  on. The rules count only Ruby as in it.
- **Should the night's tip speak of a quarrel?** When Olive's nest said only "at odds", the tip was
  "The day ran out. Shorter walks between the coop, the dishes and the baths would help."
- **Should the words under an empty nest be larger on a phone?** At 390 pixels wide, "sore" and the
  rest are under 6 pixels, and so is "Hmph!".

### What I tried

- I played 57 games to a perfect dozen on the built page in Chromium, with careful and rash use of
  the gate and the pen. The yard's layout was set through the save each morning. At 2,970 moments, a
  separate model agreed with the chart, the crown, the basket, the list of hens and one hen's
  stances, and where they applied, with the headline, the roost, healing, arrivals and the advice
  about sore hens.
- Saves: 72 from three earlier builds, one cut short and then put back, full storage, and a day
  that was watched and reloaded, which ended just as it did when skipped. A day at the limit of a
  number stops play, as README.md says, and Start over still works.
- Two tabs: one frozen, one brought back by the Back button, and starting over in one of them.
- Double clicks, keys behind a dialog, a tap and a drag on a phone, and a drag that's cut short by
  Escape, Help or nightfall, or that ends outside the yard.
- The largest cases: a circle of eleven, twelve empty nests, and an edited save of 1,000 days, which
  opens in 0.3 seconds and plays smoothly.

I tried no other browser, and no screen reader.

## 2027-01-08, a second review, of f715c70

I found two bugs, in scrolling and in the drawing, and none in the rules or the saves. The bug with
"Mine!" above is still there.

### Bug: on a phone that's held sideways, a swipe doesn't scroll the page by day

- **Input:** a touch screen of 844 by 390. In a new game, press To night and then Next morning. Put
  one finger on bare grass and swipe up, to get to "Open the gate".
- **Right answer:** the page scrolls, as it does for the same swipe at night. The advice, the gate's
  button, the shed and the notebook are all below the screen, and the game can't be won without the
  gate.
- **What it did:** nothing moved. The yard is 525 pixels tall there, so once the page has been
  scrolled a little, it fills the screen, and no swipe on it goes down to the gate or back up to
  Play. From there, only two fingers scrolled, or one in the margin, which is 10 pixels wide. One
  finger did no better at 667 by 375, 800 by 360 or 932 by 430.

### Bug: "too close" is printed over another "too close"

- **Input:** in a new game, press To night, Next morning, and then Dish and Dust bath in the shed.
  Move nothing.
- **Right answer:** each label can be read. README.md gives "Words don't overprint" as a rule, and
  makes an exception only of cries.
- **What it did:** at 390 pixels wide, six of the seven labels run into each other in pairs, and two
  pairs read like "too ctoo close". At 1280 by 800, two pairs run together as "too closetoo close".
  They stay that way until something is moved.

### For the owner to decide

- **Should a hen who's ready to lay drop what she's doing?** README.md says that she goes once she's
  fed, bathed, unruffled and at odds with nobody in the run, but she finishes her stroll first. In
  800 days of play, the longest wait was 3 hours and 43 minutes. One hen was ready for the last 58
  minutes before 6:30 pm, and went to bed without laying.
- **Should the page fit a phone narrower than 390 pixels?** At 360, the list of hens cuts off the
  last digit under Eggs until it's swiped sideways, so 20 reads as 2, and 8 as nothing. At 320, the
  page is 355 wide. Even at 390, "Beats" is headed "Be…".
- **Should a tap on a hen bring her page into view on a phone?** It opens, but her name is 816 pixels
  down at 390 wide, and the page doesn't scroll to it.
- **Should Start over close a hen's page for good?** If Olive's was open, the list of hens takes its
  place, and then her page opens by itself when she arrives in the new game.

### What I tried

- 354 saves from eight played games, by day and night, each at four sizes from 320 to 1280 wide. I
  measured whether words overlap or are cut off in the yard, on the roost and on the chart. Cries
  aside, none were in those games, whose yards were well laid out.
- 114 runs of random clicks and keys on the built page, with the clock running. After each, the page
  matched a fresh load of its save, and a sorted list of hens was still in order. 170 reasons on
  hens' pages matched their saved memories.
- 40 games of 20 days, with the gate and the pen used at random, and some days with everything in
  one corner, along the fence or scattered. No hen left the pen by herself, or was out at nightfall.
- Swipes and taps at phones' sizes, the keyboard alone, a held key, Delete during a drag,
  dark mode, forced colors, blocked storage (which warns), and backing out of Start over.

All of it was in Chromium or `stet eval`. Touch was emulated, and I tried no real phone or screen
reader.
