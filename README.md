# The Pecking Order

This is a game about settling new hens into a backyard flock. Each hen remembers whom she has
beaten, and draws conclusions from the squabbles that she watches. She reasons as if the flock were
a ladder. It isn't, and that's how feuds begin. You start with six hens, and the aim is a peaceful
night with a dozen eggs of twelve colors.

The game is a web page of HTML and SVG, written in Stet, for screens at least 390 pixels wide.
Stet's pages are experimental. This one has been tried only in Chromium, with touch emulated, and
never with a screen reader.

## Run it

With Stet installed, run this in the project's folder.

    stet run --watch

1. Open the address that it prints, which is http://127.0.0.1:8080. A new game is paused at 8:00 am
   on day 1, with six hens out in the run. If you've played before, choose **Start over…** in
   **Help**.
2. Press **To night**. The hens line up on the roost under the headline "A full basket", and the tip
   says "A neighbor is bringing you Olive the Olive Egger in the morning."
3. Press **Next morning**. Olive has arrived, and the advice says "Olive is in the pen, and would
   squabble with 6 hens."

`stet test` runs the tests, and `stet prove` proves the claims.

## How to play

- **Play** runs the day, and **To night** skips to its end. The advice under the yard says what
  most needs doing.
- Drag dishes, dust baths, perches and screens about, and take more from the shed under the yard.
  Hens clash over two things that a red line joins, so move them apart or put a screen between.
- When a newcomer is in the pen, put a dish or a bath by the fence, so that the others settle things
  with her through the wire. Then press **Open the gate**.
- Click a hen to open her page. It says whom she challenges, whom she yields to and why, and the
  yard shades what screens hide from her. Press **Put her in the pen** there to let her heal, or to
  part her from a rival.
- A click or a tap goes to what shows at that spot, so drag a fixture by a part that no hen covers.
  On a touch screen, a swipe that starts anywhere else in the yard scrolls the page.
- **Help** has the rest, with the keys.

## The rules

Wherever hens are named together or a tie goes to the *first*, that's by the order in which they
came to the yard.

### Memories and meetings

A hen *challenges* or *yields to* another based only on encounters that she joined or witnessed. She
keeps the latest result that she knows of for each pair, and it lasts from day to day. Her *betters*
are the hens who have beaten her. She yields only to one of them, or to a hen whom she saw beat one.
She always does then, unless she also remembers that hen losing to her, or to one she has beaten. If
she yields to a hen who won their own last meeting, that meeting is the reason that she gives.

Two hens are *at odds* when each would challenge the other. A hen goes looking for a stranger whom
she doesn't fear, and for anyone she wants a rematch with. When two hens meet, one of three things
happens.

- If both challenge, they have a *contest*. That's a *stare-down* if one of them is in the pen, and
  otherwise a *squabble*. Grit, fighting style and luck decide who wins, but never who starts one.
  Its witnesses are all the other hens who are outdoors with a line of sight to it.
- If just one challenges, the other gives way. That's quiet, so it has no witnesses, and giving way
  to a hen who has already beaten her changes no memory.
- If each expects to lose, they settle nothing, and will even share a dish.

The keeper's *record* has the latest result of each pair, which stands until there's a rematch.

### Laying

Every egg belongs to one hen, and none lays twice in a day. A hen is ready to lay once she's fed,
bathed, unruffled and at odds with no hen in the run, unless she's sore or in the pen. So both hens
of a quarrel keep off the nest, even one who can't know of the other's grudge. She finishes her
stroll before she goes. An egg that she has laid counts, whatever happens to her afterward.

Each day after the first starts at dawn, when meals, baths and ruffled feathers start afresh.

### Bare patches

A hen who loses a squabble gains a bare patch, up to four. Wins, stare-downs and giving way leave
none. With two or more she's *sore*. Overnight, a hen who lost no squabble that day heals one patch,
or all of them if she sleeps in the hutch. Patches are drawn on her and counted on her page. They
never change whom she challenges, or who wins.

### The pen

The pen holds one hen at most, who's either a *newcomer* or a hen of the flock who's *resting*. She
paces the fence, watches what she can see, and sleeps in the hutch. She stays, overnight too, until
the gate is opened. The pen is then free at once, though she still has to walk out. From 6:30 pm the
gate is shut, and nobody goes in or out.

A newcomer arrives with no patches, and isn't one of the flock until the gate is opened for her. So
the basket and the headline don't count her, and nor does a quarrel with her spoil the night.

Any hen can be put in the empty pen to rest. She goes at once, even from the coop, and drops what
she was doing, even an unfinished egg. Her meal, bath and feathers stay as they were until she's
back or a new day starts. She's still one of the flock, so her eggs stay hers, the basket isn't full
without her egg, her quarrels count at nightfall, and she stays on the chart.

### A full basket

A night is rewarded exactly when every hen of the flock has laid, no two of them are at odds, and
the pen is empty. The reward is a newcomer in the morning, or with twelve hens the ending, "A
perfect dozen!" The shed gains equipment as newcomers arrive.

If every hen has laid but two are at odds, the headline is "A full basket, but a quarrel". The
advice then names each hen who's at odds with a flockmate, and says that a peaceful night is needed.
If only the pen stands in the way, the headline is "A full basket", even with twelve.

### The chart

The chart has an arrow for each result on the record. A hen ranks by how many others her wins lead
to, so two who haven't met can be on different rows, and only an arrow says that one has beaten the
other. Hens whose wins run in a circle are level, and are drawn as a ring. Level hens go on to
another row if theirs would be too wide for their names to be read. At 1280 by 800 the chart shrinks
to fit its panel, with every hen in view and her name at least 11 pixels.

Up to five circles are spelled out, and the page says if there are more. They're chosen from the
shortest circle through each result, starting with the shortest of each ring, and then the shortest
of the rest. They're listed shortest first, and a tie goes to the circle whose hens came first.

### The crown

The hen at the top of the chart wears a small gold crown, and no other hen does. Of hens who share
its top row, it's the first. If she's in a circle, nobody wears it, which is common late in a game,
and the chart and Help say why. The crown is worked out from the record and isn't saved. It moves as
soon as a result changes who's on top, and the diary says nothing of it. Being sore or in the pen
doesn't cost it, and a newcomer can win it through the fence. It changes nothing in play.

The top hen wears it in the yard, at night, on the chart, in the list of hens and on her own page,
and it hides no name. Her page says "Top hen", and a screen reader is told so in the list. The small
pictures in the diary, on other hens' pages and on the gate's button never have it.

### The roost

At night every hen outside the pen has a place on the roost, as though the hen in the hutch weren't
there. A hen *goes before* one whom she has beaten, or a stranger who would give way to her, so a
wish for a rematch changes nothing. An arrow runs from each hen to any warmer one whom she goes
before, and the roost has as few arrows as any order could. Nobody learns anything there, and the
hens wake in its order.

Where orders tie, the roost fills from the warm end. A hen who leads to more others comes earlier,
and of level hens the first does, with all of her circle. Each place in a circle goes to the hen who
has beaten most hens on the roost, of those who could have it, and then to the one who came to the
yard last. A hen who would only give way to her isn't a win.

The hen in the hutch is drawn apart, with her name. Each hen of the flock has a nest, and says
"Hmph!" if she's at odds with a flockmate. A newcomer is drawn asleep, with neither. No arrow
crosses a "Hmph!", and no names overlap. On a phone the names are at least 9 pixels, and on a
crowded roost every other one goes on a second line.

### Troubles and advice

An empty nest and the list of hens both give a hen's troubles, with "sore" first. They say "at odds"
only if that keeps her off the nest. The list says "sore" even of a hen who has laid, or is in the
pen.

The night's tip answers what the nests say. It says how a sore hen can heal, and then that the hen
in the pen won't lay there. Next it names each hen whose nest says "at odds", and says to put one of
the rivals in the pen, even if that's taken. Lost time and the yard come last, and only if some nest
says "hungry", "no bath", "ruffled" or "too late".

By day, the advice says who's in the pen and whom she's at odds with, and whether a resting hen is
sore. It never says "Nobody has a score to settle." while a sore hen hasn't laid. In its place it
names each such hen, as in "Olive is sore, and won't lay today.", and the tip says how she can heal.

### Words in the yard

No name, cry or "too close" touches another or the hutch's sign, on a desktop or a phone. Names have
first pick of the room, then cries from the oldest, and then the "too close" labels.

Every hen who's outdoors has her name under her feet, or at the nearest free spot, and it's painted
over any hen or crown that's there. A cry or a label moves by two of its own lines at most, and is
left out if there's no room that near, though every red line is drawn. A label lies on the ground,
so a hen or a fixture may stand in front of it, and on a phone it's at least 9 pixels. The "Put
away" button may cover words while it shows.

### Saves

The game is saved in the browser after each thing that the keeper does, at each entry of the diary,
and hourly. Two tabs share one game, and a tab pauses when the other saves. A save from before
patches and rests opens with neither.

A save is checked as it's loaded. Its memories, record and eggs must keep the rules above. Each hen
must be there once, with 0 to 4 patches. The pen can have one hen at most, and only the latest hen
can be a newcomer. Each fixture must have its own id, and the clock must be between dawn and
nightfall. A save that fails, or can't be read, gives a warning and a new game. Playing on replaces
it, and leaves its text in the browser's storage as "game.unread".

Nothing checks that a save's history really happened. One that's been edited by hand loads if it
agrees with itself, so it could change a result for the record and both hens, add an egg on a past
day, or add a patch. Nor are its positions or the size of its counts checked, and absurd ones may
stop play with an error.

## What's proved, and what's only tested

What's proved holds for every game, whether it's new, played or loaded. No proof says what the page
draws or says, or that play never stops with an error. The proofs also take the game's word for
which hens are at odds, which are outdoors, and which lines of sight a screen blocks. Those three
are only tested, though it's proved that a view is open or blocked alike from both ends.

**Memories.** It's proved that a hen remembers only what she joined or witnessed, that nothing in
play changes the memory of a hen who wasn't there, and that her memory alone decides whether she
challenges. So is the rule for when she yields, and that a loss of her own is then her reason.
Unless she takes the other hen for a stranger, her opinion rests on an encounter that she remembers.
Which memory she goes by when two disagree is only tested.

**Meetings.** It's proved which of the three things happens, who squares up and who runs, and who
the witnesses are. A hen who yields never wins, and both hens remember who did. A contest becomes
the latest memory of both and of each witness, and replaces only that pair's earlier result. That
hens who come close do meet is only tested.

**Where hens go.** It's proved that which dish, bath or perch a hen dares to use depends only on her
own memory, the yard, and the hens as they stand in it. Where else she goes, and whom she seeks out,
depend on those and on chance. Only whether she goes to lay instead depends on who in the run is at
odds with her. Whether two hens have cause to meet depends on no memory but theirs. The record and
the diary have no say in these. Each is proved one decision at a time, so it's only tested that
nothing else in a minute of play sways them, and that a hen does keep clear of her betters.

**Eggs.** It's proved that each egg is from one hen of the flock, on a day that has come, that no
two have the same hen and day, and that play never loses or changes one. Today's basket has just the
hens who laid today, once each, so it never outnumbers the flock. The diary has one entry for each
of those eggs, and for no other. A hen who's sore or in the pen never lays, and is never on her way
to the nest. It's only tested that a hen does lay when she's ready, as after healing, or when her
only rival is in the pen.

**Patches.** It's proved that they come and go just as the rules say, going by the squabbles in the
diary. That they have no say in who wins is only tested.

**The pen.** It's proved that it holds one hen at most, that putting a hen in and opening the gate
work exactly when they should, and that nothing else moves a hen in or out but a newcomer's arrival.
Going in or out changes no memory, result, egg, patch or need, and a resting hen's needs don't
change that day. That she stays inside the fence and sleeps in the hutch is only tested.

**The reward.** It's proved that a newcomer or the ending comes exactly when the rule says, and that
no hen comes or goes during a day.

**The chart.** It's proved that the record has at most one result for each pair, which is the one
that both hens remember. It has none from a hen or a day that hasn't come, and no winner on it
yields to the hen she beat. Every winner is ranked above her loser, unless a real chain of wins
leads back to her, and then the two are level and share one of the circles that are found. Each of
those circles is real, and a hen who has beaten nobody is above nobody. The layout has one arrow for
each result, from its winner to its loser. Each arrow is checked as it's laid out, to be inside the
chart and clear of every third hen. That there's always such a curve is only tested, on every shape
of chart. So are the rows and rings, where each hen goes, and the choice of circles, which tests
compare with a slow model on flocks of twelve.

**The crown.** It's proved that a top hen is ranked highest, is the first of those who are level
with her, and has a win and no loss on the record. A minute of play, the start of a day and the
roost never ask who she is. It's only tested that there is one, unless a circle is at the top or no
two hens have met.

**The roost.** It's proved that each hen who sleeps in the coop gets one place, that none sleeps
directly behind a hen whom she goes before, and that no order has fewer arrows. It's only tested
that just the hens outside the pen sleep there, that nothing but a circle puts a hen anywhere behind
one she beat, and that they wake in order. Ties are tested against a model that tries every order of
up to seven hens.

**Words in the yard.** Each is checked as it's laid out, so that its space overlaps no other's, and
no name is left out. It's only tested that there's always such a space near each hen, that a cry or
a label is left out only for want of room, and that each drawn word fits its space.

All else is only tested. That includes the headlines, the advice and the drawing, clicks, taps,
drags, swipes and keys, writing a save that reads back, and the game's balance.

## The code

Everything is in site/src.

- rules/ has the whole simulation and its claims, with no vars or views. Start at game.stet.
- play.stet, arranging.stet and reading.stet hold the page's state.
- words.stet and advice.stet put the game into English, and the three files that end in
  _layout.stet work out where things go.
- art/ has the drawings, and views/ has the parts of the page.
- helpers/ has what the tests share, filed by the type that each helper makes or works on: birds,
  results, saves, games and tabs. A test sets a scene by editing a save, which usually starts from
  `flock_of` or `night_of`.

The page uses Stet's look, icons, tabs, dialog, tooltips, shortcuts and data_table. It leaves out
extra/sortable, which orders lists and can't place a thing freely, and extra/zoomable, whose drag to
pan would compete with dragging in the yard. It has no toasts, since news goes in the line of advice
and the diary, where it stays to be read.
