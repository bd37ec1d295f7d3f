# The Pecking Order

A game about settling new hens into a backyard flock. Each hen remembers whom she has beaten, and
draws conclusions from the squabbles that she watches. She reasons as if the flock were a ladder.
It isn't, and that's how feuds begin.

It's a web page of HTML and SVG, written in Stet. Stet's pages are experimental, and this one has
been tried only in Chromium.

    stet run --watch    # serves it, and prints its address
    stet test
    stet prove

## What the owner has decided

The questions about the crown, the gate, a stroll and narrow screens are settled, as given here.

- **A full basket must show that everyone is getting along.** A newcomer or the ending comes only
  after a night when every hen of the flock has laid and no two of them are at odds. Such a night
  always brings one, if the pen is free. Being at odds with a newcomer in the pen doesn't count.
- **If every hen has laid but two are at odds,** the eggs stay and count. The headline is "A full
  basket, but a quarrel", and the advice names each hen who's at odds with a flockmate, in the order
  that they came to the yard, and says that a peaceful night is needed.
- **Both hens of a quarrel keep off the nest,** even one who can't know of the other's grudge.
- **The night's tip answers what the nests say.** After soreness and the pen, it names each hen
  whose nest says "at odds", in the order that they came to the yard, and says to put one of the
  rivals in the pen. Lost time and the yard come last, and only if some nest says "hungry", "no
  bath", "ruffled" or "too late".
- **A newcomer is drawn asleep in the hutch,** with her name, and with the crown if it's hers. She
  has no nest and no "Hmph!", and the headline and the basket don't count her.
- **A hen finishes her stroll before she goes to lay.**
- **A wish for a rematch doesn't change the roost.** A result stands until the rematch.
- **A save that's been edited by hand may load,** and may stop play if its counts or positions are
  absurd.
- **The page is made for screens at least 390 pixels wide.**

### Bare patches

- **A hen who loses a squabble gains a bare patch,** up to four. Wins, stare-downs and giving way
  leave none. Patches are drawn on her, and her page counts them.
- **With two or more she's sore, and doesn't lay.** An egg that she has already laid still counts.
  Patches never change whom she challenges, or who wins.
- **Overnight, a hen who lost no squabble that day heals** one patch, or all of them if she sleeps
  in the hutch.
- "sore" comes first among her troubles, in the list of hens and under her empty nest. When soreness
  leaves a nest empty, the night's tip says how she can heal.
- By day, the advice never says "Nobody has a score to settle." while a sore hen hasn't laid. In its
  place it says "Olive is sore, and won't lay today.", naming each such hen in the order that they
  came to the yard, and the tip says how she can heal.

### A rest in the pen

- **Any hen can be put in the pen,** from her page, if it's empty, until the gate shuts at 6:30 pm.
  She goes at once, even from the coop, and drops what she was doing, even an unfinished egg. She
  stays, overnight too, until the gate is opened.
- **Like a newcomer,** she paces the fence, watches what she can see, has stare-downs in place of
  squabbles, and doesn't lay. While she's there, being at odds with her keeps nobody off the nest.
- **Her meal, bath and ruffled feathers stay as they were,** until she's back or a new day starts.
- **She's still one of the flock.** Her eggs stay hers, the basket isn't full without her egg, her
  quarrels count at nightfall, and she stays on the chart.
- **She sleeps in the hutch,** and is shown apart. The others roost as though she weren't there.
- **No newcomer or ending comes while she's in the pen.** A full basket on a peaceful night is then
  headed "A full basket", even with twelve.
- **The pen is free as soon as the gate is opened,** though she still has to walk out.
- By day, the advice says who's in the pen, whether she's sore, and whom she's at odds with.

Patches and the pen are saved. A save from before them opens with no patches. One with two hens in
the pen, or a count of patches outside 0 to 4, is refused.

On a phone 390 pixels wide, "too close" and the names on the roost are at least 9 pixels, and no
names overlap.

### The crown

- **The top hen wears a small gold crown.** She's the one at the top of the chart. Of hens who share
  its top row and haven't met, it's the one who came to the yard first.
- She wears it in the yard, at night, on the chart and in the list of hens. Her page says "Top hen",
  and a screen reader is told so in the list. It covers no name, on a desktop or a phone.
- **Nobody wears it when a circle is at the top,** which is common late in a game. The chart and
  Help say why. If a circle shares the top row with a hen who's outside it, she wears the crown only
  if she came to the yard before all the others on that row.
- **It moves as soon as a result changes who's on top,** and the diary says nothing of it. Being
  sore or in the pen doesn't cost her the crown, and a newcomer can win it through the fence.
- **No two hens wear it at once,** and every part of the page agrees about it.
- **It changes nothing in play:** no memory, result, egg, patch or place on the roost.

### The roost

- **It has as few arrows as any order could.** An arrow goes from a hen to each one ahead of her
  whom she has beaten, or who would give way to her.
- **Where orders tie, a circle's warmest place goes to the hen who has beaten most hens on the
  roost,** of those who could have it. The hens wake in the roost's order.

### Words in the yard

- **No name, cry or "too close" touches another,** on a desktop or a phone. Every hen who's outdoors
  keeps her name, and every red line is drawn.
- A cry or a label may move a little, and is left out only where there's no room for it nearby. The
  "Put away" button may cover words while it shows.

## How to play

You start with six hens. A full basket on a peaceful night brings another, and the aim is such a
night with a dozen eggs of twelve colors.

- **Play** runs the day, and **To night** skips to the lineup on the roost.
- Drag dishes, dust baths, perches and screens about, and take more from the shed under the yard.
  Hens clash over two things that a red line joins. Distance or a screen cuts the line.
  On a touch screen, a swipe that starts anywhere else in the yard scrolls the page.
- A newcomer waits in the pen. Put a dish or a bath by the fence so that the others settle things
  with her through the wire, and then **open the gate**.
- Losing squabbles leaves a hen sore, and off her lay. **Put her in the pen** from her page to let
  her heal, or to part her from a rival.
- Click a hen to see whom she challenges, whom she yields to and why, and what screens hide from
  her. A click or tap goes to what shows at that spot, so drag a fixture by a part that no hen
  covers.
- **Help** has the rest, with the keys. The game is saved in the browser.

## The rules that it keeps

What's proved holds for every game, whether it's new, played or loaded. No proof says what the page
draws or says, or that play never stops with an error.

A hen's *stance* is whether she'd challenge another hen or yield to her, and her *betters* are the
hens who have beaten her. Two hens are *at odds* when each would challenge the other. A *contest*
is a squabble or a stare-down. The *record* is the keeper's list of results.

The proofs take the game's word for three things, which are only tested: which hens are at odds,
which are outdoors, and which lines of sight a screen blocks.

**A hen challenges or yields based only on encounters that she joined or witnessed.**

- Proved: her memory holds no other encounter, and her stance depends on her memory alone. Unless
  she takes the other hen for a stranger, her opinion rests on an encounter that she remembers.
- Proved: she yields only if she remembers that the other hen beat her, or beat one of her betters.
  She always does then, unless she also remembers that hen losing to her, or to one she has beaten.
- Proved: if she yields to a hen who won their own last meeting, that meeting is her reason.
- Proved: when two hens meet, both square up exactly when both challenge, and one runs exactly when
  she yields to the other's challenge. A hen who yields never wins. A contest is a stare-down, and
  not a squabble, exactly when one of them is in the pen.
- Proved: both hens remember who won. The witnesses of a contest are just the other hens who are
  outdoors with a line of sight to it, and it becomes the latest memory of each. It replaces only
  that pair's earlier result. Nothing in play changes the memory of a hen who wasn't there.
- Proved: which dish, bath or perch she dares to use depends only on her own memory, the yard, and
  the hens as they stand in it. Where else she goes, and whom she seeks out, depend on those and on
  chance. Only whether she goes to lay instead depends on who in the run is at odds with her.
  Whether two hens have cause to meet depends on no memory but theirs. The record and the diary have
  no say in these.
- Proved: a view is open or blocked alike from both of its ends.
- Only tested: which memory a hen goes by when two disagree, that she does keep clear of her
  betters, and that hens who come close do meet. Where she goes and whom she meets are proved one
  decision at a time. That nothing else in a minute of play sways them is only tested.

**The chart shows circles honestly, and doesn't force them into a ladder.**

- Proved: the record that the chart is drawn from has at most one result for each pair, and it's
  just the one that both of those hens remember. It has none from a hen or a day that hasn't come,
  and no winner on it yields to the hen she beat.
- Proved: every winner is ranked above the hen she beat, unless a real chain of wins leads back to
  her. Then the two are level, and are together in one of the circles that are found. Each of those
  circles is real. The layout has one arrow for each result, from its winner to its loser.
- Proved: a hen who has beaten nobody is ranked above nobody.
- Only tested: grouping the levels into rows and rings, where each hen and arrow goes, that the
  circles found are the shortest through each result, which five of those the page spells out, and
  that it says if it found more. Tests read back each hen, ring and arrow of flocks of twelve, and
  compare them with a slow model.
- Checked as each arrow is laid out: it stays inside the chart, and clear of every third hen's
  picture. That there's always such a curve is only tested, on every shape that a chart can have.
- Only tested: at 1280 by 800 every hen is in view, with a name of at least 11 pixels.

**One hen at most wears the crown, and it changes nothing in play.**

- Proved: if there's a top hen, she's ranked highest, and came to the yard before any hen who's
  level with her. She has a win on the record, and no loss there.
- Proved: a minute of play, the start of a day and the order on the roost never ask who she is.
- Only tested: that there is a top hen, unless a circle is at the top or no two hens have met.
- Only tested: that she's on the chart's top row, that each part of the page shows the crown on her
  alone and moves it at once, and that it covers no name.

**Every egg belongs to one hen, and none lays twice in a day.**

- Proved: each egg is from one hen of the flock, never a newcomer in the pen, on a day that has
  come. No two eggs have the same hen and day, and play never loses or changes one.
- Proved: today's basket has just the hens who laid today, once each, so it never has more eggs
  than the flock has hens. The diary has one entry for each of those eggs, and for no other.
- Only tested: when a hen lays, and the eggs and totals that the page shows.

**A sore hen never lays. A patch comes only from a lost squabble, and heals only overnight.**

- Proved: a hen with two or more patches lays no egg, and is never on her way to the nest.
- Proved: by day, a hen gains one patch for each squabble that the diary has her losing, up to four,
  and her patches change in no other way.
- Proved: overnight, a hen who lost no squabble heals one patch, or all of them if she's in the pen,
  and one who lost any keeps them all. A newcomer arrives with none.
- Only tested: that a hen does lay again once she has healed, that patches have no say in who wins,
  and all that the page draws and says of them.

**The pen holds one hen at most, and going in or out changes nothing else.**

- Proved: there's never more than one hen in the pen, and she lays no egg there. She counts as out
  as soon as the gate is opened, though she still has to walk through it.
- Proved: putting a hen in works exactly when the pen is empty and it's before 6:30 pm. Opening the
  gate before then empties the pen. Nothing else moves a hen in or out, but a newcomer's arrival.
- Proved: going in or out changes no memory, result, egg or patch, and no hen's meal, bath or
  feathers. A resting hen's meal, bath and feathers don't change until she's back or it's morning.
- Only tested: that she stays inside the fence and sleeps in the hutch, that a hen who's at odds
  with her alone does go to lay, the button, and the night's picture.

**A full basket shows that everyone is getting along.**

- Proved: a newcomer comes in the morning exactly when every hen of the flock laid, no two of them
  were at odds at nightfall, the pen was free, and there were fewer than twelve. No hen comes or
  goes during a day. A night is a perfect dozen exactly when a flock of twelve has laid in peace,
  and the pen is empty.
- Only tested: the headline and the advice that the page gives for each kind of night.

**The roost follows the politics.**

- Proved: each hen who sleeps in the coop gets one place, and none sleeps directly behind a hen that
  she has beaten, or who would give way to her.
- Proved: no other order of those hens has fewer arrows.
- Only tested: that every hen outside the pen sleeps in the coop, and no other, that nothing but a
  circle puts a hen anywhere behind one she beat, which order wins a tie, that the hens wake in the
  same order, and the drawing. Ties are compared with a model that tries every order of up to seven.

**A save is checked as it's loaded.**

- Checked: its memories, record and eggs keep the rules above. Each hen is there once, with 0 to 4
  patches. The pen has one hen at most, and only the latest hen can be a newcomer. Each fixture has
  its own id, and the clock is between dawn and nightfall.
- Not checked: that its history really happened. A forgery loads if it agrees with itself. It could
  change a result for the record and both hens, add an egg on a past day, or add a patch.
- Not checked: where things stand, or how large the counts are. A count that's been edited up to
  the limit of a number stops play with an error.

**Words don't overprint.**

- Checked as each name, cry and label in the yard is laid out: the space that's kept for it overlaps
  no other's, and no name is left out.
- Only tested: that there's always such a space near each hen, that a cry or a label is left out
  only for want of room, that each drawn word fits in its space on a desktop and a phone, and that
  no arrow on the roost crosses a "Hmph!".
- Only tested: that the names on the roost are apart, and that they and "too close" are large
  enough on a phone.

Clicks and taps, dragging and swiping, the keys, writing a save that reads back, the advice and the
game's balance are only tested.

## What the brief left open

- A hen keeps the latest result that she knows of for each pair. Giving way is quiet, so it has no
  witnesses. Grit, fighting style and luck decide who wins a contest, but never who starts one.
- Giving way to a hen who has already beaten her changes no memory.
- A hen goes looking for a stranger that she doesn't fear, and for anyone she wants a rematch with.
- A hen ranks by how many others her wins lead to. So two who haven't met can be on different rows
  of the chart, and only an arrow says that one has beaten the other.
- The chart shrinks to fit its panel at 1280 by 800. Hens who are level go on to another row if
  theirs would be too wide for their names to be read.
- The circles to spell out are chosen from the shortest through each result: first the shortest of
  each ring, then the shortest of the rest, up to five. They're listed shortest first, and ties go
  by the order in which their hens came to the yard.
- A name in the yard is under its hen's feet, or at the nearest free spot if another is in the way.
  It's painted over any hen or crown that's there.
- Names have first pick of the room, then cries from the oldest, then labels. A cry or a label moves
  by two of its own lines at most. All keep off the hutch's sign. A label lies on the ground with
  its red line, so a hen or a fixture can stand in front of it.
- The crown isn't saved, but worked out from the record.
- The top hen's picture on her own page has the crown. The small ones in the diary, on other hens'
  pages and on the gate's button never do.
- The roost, and so the order of waking, goes by each pair's result, or if they haven't met, by who
  would give way. Nobody learns anything there.
- Among orders with the fewest arrows, the roost fills from the warm end. A hen who leads to more
  others goes first, and of level hens the one who came to the yard first, with all of her circle.
  Each place in a circle goes to the most wins on the roost, of the hens who could have it, and then
  to the one who came to the yard last. A hen who would only give way to her isn't a win.
- If two hens each expect to lose, they settle nothing, and will even share a dish.
- A hen is ready to lay once she's fed, bathed, unruffled and at odds with no hen in the run, unless
  she's sore. A quarrel that starts after that doesn't take her egg back.
- Hunger and ruffled feathers start afresh each morning, and memories last.
- The list of hens says "sore" even of one who has laid, or is in the pen. It and the nests say "at
  odds" only if that keeps her off the nest, but any quarrel in the flock gets a "Hmph!" at night.
- On a phone, every other name on a crowded roost goes on a second line.
- A new game opens at 8:00 am, with the hens already out. Each later day starts at dawn.
- The shed gains equipment as newcomers arrive. The gate stays shut from 6:30 pm.
- The game is saved after each thing that the keeper does, at each entry of the diary, and hourly.
- Two tabs share one game, and a tab pauses when the other saves. A save that can't be read, or
  that fails the checks above, gives a warning and a new game. Playing on replaces it, and leaves
  its text in the browser's storage as "game.unread".

## The code

In site/src, rules/ has the whole simulation and its claims, with no vars or views. play.stet,
arranging.stet and reading.stet hold the page's state. chart_layout.stet and word_layout.stet work
out where things go, art/ has the drawings, and views/ has the parts of the page. Only Game's own
methods can change its hens, memories and eggs, so a test sets a scene by editing a save, with the
helpers in helpers/.

The page uses Stet's look, icons, tabs, dialog, tooltips, shortcuts and data_table. It leaves out
extra/sortable, which orders lists and can't place a thing freely, and extra/zoomable, whose drag
to pan would compete with dragging in the yard. It has no toasts, since news goes in the line of
advice and the diary, where it stays to be read.
