# The Pecking Order

A game about settling new hens into a backyard flock. Each hen remembers whom she has beaten, and
draws conclusions from the squabbles that she watches. She reasons as if the flock were a ladder.
It isn't, and that's how feuds begin.

It's a web page of HTML and SVG, written in Stet. Stet's pages are experimental, and this one has
been tried only in Chromium.

    stet run --watch    # serves it, and prints its address
    stet test
    stet prove

## How to play

You start with six hens. A full basket brings another, and the aim is a dozen eggs of twelve colors.

- **Play** runs the day, and **To night** skips to the lineup on the roost.
- Drag dishes, dust baths, perches and screens about, and take more from the shed under the yard.
  Hens clash over two things that a red line joins. Distance or a screen cuts the line.
- A newcomer waits in the pen. Put a dish or a bath by the fence so that the others settle things
  with her through the wire, and then **open the gate**.
- Click a hen to see whom she challenges, whom she yields to and why, and what screens hide from her.
- **Help** has the rest, with the keys. The game is saved in the browser.

## The rules that it keeps

**A hen challenges or yields based only on encounters that she joined or witnessed.**

- Proved: her memory holds no other encounter, and her stance depends on her memory alone. Unless
  she takes the other hen for a stranger, her opinion rests on an encounter that she remembers.
  A meeting changes the memory of nobody but the two hens and the onlookers.
- Proved: a meeting is a contest exactly when both hens challenge, a hen who yields never wins, and
  a meeting through the fence is never a squabble.
- Only tested: who counts as an onlooker (screens and the coop's walls block the view), whether a
  meeting is through the fence, that onlookers do learn, and which of her memories a hen goes by.

**The chart shows circles honestly, and doesn't force them into a ladder.**

- Proved: the record never holds two different results for the same pair. Every winner is ranked
  above the hen she beat, unless a real chain of wins leads back to her, and then the two are level.
- Only tested: grouping those levels into rows and rings, drawing an arrow for each result, and the
  circles that are spelled out under the chart.

**Every egg belongs to one hen, and none lays twice in a day.**

- Proved: each egg names one hen, and no two eggs have the same hen and day. A day's basket has just
  the hens who laid that day.
- Only tested: when a hen lays, and the eggs and totals that the page shows.

**The roost follows the politics.**

- Proved: each hen of the flock gets one place, and none sleeps directly behind a hen she has beaten.
- Only tested: that nothing but a circle puts her anywhere behind one, and the drawing.

Dragging, saving, the advice and the game's balance are only tested.

## What the brief left open

- A hen keeps the latest result that she knows of for each pair. Giving way is quiet, so it has no
  witnesses. Grit, fighting style and luck decide who wins a contest, but never who starts one.
- If two hens each expect to lose, they settle nothing, and will even share a dish.
- A hen goes to lay once she's fed, bathed, unruffled and at odds with no flockmate. A quarrel that
  starts after that doesn't take her egg back. A guest doesn't lay in the pen.
- Hunger and ruffled feathers start afresh each morning, and memories last.
- The shed gains equipment as newcomers arrive. The gate stays shut from 6:30 pm.
- Two tabs share one game, and a tab pauses when the other saves. A save that can't be read, or
  that breaks the rule on memories or on eggs, gives a new game.

## The code

In site/src, rules/ has the whole simulation and its claims, with no vars or views. play.stet,
arranging.stet and reading.stet hold the page's state. art/ has the drawings, and views/ has the
parts of the page.

The page uses Stet's look, icons, tabs, dialog, tooltips, shortcuts and data_table. It leaves out
extra/sortable, which orders lists and can't place a thing freely, and extra/zoomable, whose drag
to pan would compete with dragging in the yard. It has no toasts, since news goes in the line of
advice and the diary, where it stays to be read.
