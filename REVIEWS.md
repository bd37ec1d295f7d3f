# Reviews

## 2027-01-08, of 3f03965

I found one small bug, in the drawing, and none in the rules or the saves.

### Bug: "Mine!" is printed over a hen's name, and over another "Mine!"

- **Input:** the first screen of a new game whose seed is 173386, at 1280 by 800. To see it:

      stet eval site/src/app.stet <<'END'
      var g = game.Game(173386); for _ in 0..120 { g.pass_minute() }; tab = driving.open_game(g); tab.resize(1280, 800); tab.screenshot("mine")
      END

- **Right answer:** each word can be read. README.md gives "Words don't overprint" as a rule.
- **What it did:** near the left dish, two "Mine!"s run into each other, and one hides all of
  "Juniper" but "per". A new game opens paused, so it stays that way until Play is pressed. A cry
  covered a name on the first screen of 3 of 60 new games.

### For the owner to decide

- **Should a circle at the top leave nobody crowned?** README.md asks this too. It was so on 269 of
  the 1,028 nights that I played.
- **Should a newcomer who's top hen be drawn at night?** The ticket has the top hen wear the crown
  asleep, and in the pen too. On 16 of those nights the advice said that she was in the hutch, and
  the picture had no hutch and no crown.
- **Should wins count for more on the roost, inside a circle?** The proof is only about neighbors.
  With an edited save in which Damson beat Duchess and lost to the other nine on the roost, Damson
  slept first, under "The warm end goes to the winners." In 29 endings of played games, the worst
  was a hen ahead of three who had beaten her.
- **Should the pen count as taken until its hen has walked out?** Pause on day 2, open the gate for
  Olive, and put Ruby in the pen. Both stand inside the fence, with the gate open, until play goes
  on. The rules count only Ruby as in it.
- **Should the night's tip speak of a quarrel?** When Olive's nest said only "at odds", the tip was
  "The day ran out. Shorter walks between the coop, the dishes and the baths would help."
- **Should the words under an empty nest be larger on a phone?** At 390 pixels wide, "sore" and the
  rest are under 6 pixels, and so is "Hmph!".

### What I tried

- I played 57 games to a perfect dozen on the built page in Chromium, with careful and rash use of
  the gate and the pen. The yard's layout was set through the save each morning. At 2,970 moments, a
  separate model agreed with the chart, the crown, the basket, the list of hens and one hen's
  stances, and where they applied, with the headline, the roost, healing, arrivals and the advice
  about sore hens.
- Saves: 72 from three earlier builds, one cut short and then put back, full storage, and a day
  that was watched and reloaded, which ended just as it did when skipped. A day at the limit of a
  number stops play, as README.md says, and Start over still works.
- Two tabs: one frozen, one brought back by the Back button, and starting over in one of them.
- Double clicks, keys behind a dialog, a tap and a drag on a phone, and a drag that's cut short by
  Escape, Help or nightfall, or that ends outside the yard.
- The largest cases: a circle of eleven, twelve empty nests, and an edited save of 1,000 days, which
  opens in 0.3 seconds and plays smoothly.

I tried no other browser, and no screen reader.
