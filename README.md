# A New Coat of Mud

A town replasters its earthen mosque year after year, in a textbook diagram that turns. Figure 1 is
the mosque, and Figure 2 is a slice through its wall, where the coats lie like tree rings. The town
is imagined, after the yearly replastering at Djenné, in Mali.

- **Turn it** by dragging, or with the round buttons or the arrow keys. Left alone, it follows the work.
- **Touch a wall,** or press its name. The town goes to work there, the slice moves to that spot, and
  the coat shows your handprint. If the wall is done for the year, they begin there next year.
- **Point at a layer** to learn who spread it and which child carried the baskets. Click to keep it,
  or step through the layers with the arrows.
- **Let ten years pass,** a few times. Otherwise a year takes 80 seconds.

The page opens in year 13, so that there's something to slice. Each visit gets a random town, and
nothing is saved, but an address such as `/?town=7` always gives the same one.

It's written in Stet, whose pages are experimental, and it has been tried only in Chromium.

    stet run --watch    # serves it at http://127.0.0.1:8080
    stet prove
    stet test           # needs Node 22.15 or later, and Chromium

## The rules that it keeps

**The slice agrees with what was spread and washed away.** Each of the mosque's 5,600 or so spots has
one record of its coats, and both figures are drawn from it, to scale. The waver in the rings is
decoration, and is zero down the wedge's middle.

- Proved: a spot's depth is all that was spread less all that was washed away. Its coats lie in the
  order of their years with no gaps, and none is thicker than it went on. Spreading adds one coat and
  changes no other. Washing takes just its amount from the outside, stops at the brick, and leaves
  what's beneath as it was. Calling the town changes no plaster.
- Only tested: that each year spreads and washes the right amounts wherever the town is called, against
  a plain model, and that the rings, the pointing and the captions show the record.

**The town finishes every wall before the rains, whether you help or only watch.** Walking between
walls stops the work only while there's time to spare.

- Proved: wherever and however often the town is called, every wall is finished before the rains, and
  the calendar never waits for it. No storm finds a spot without that year's coat, and no spot gets two
  in a year. A call sends the town to a wall that's unfinished.
- Only tested: that a touch finds the spot that's drawn under it, that a promise to begin somewhere
  next year is kept, and that the people are where the work is.

**The rains take most from the windward side,** which is the south.

- Proved: a year's rains are set to take no less from a more exposed spot, and at least twice as much
  from a fully exposed one as from a sheltered one. They take less where they reach the brick.
- Only tested: how exposed each direction is, and that the windward side ends up thinner.

**The child who carried baskets becomes the mason.**

- Proved: each child becomes the mason of the same stretch of wall within twenty years. Children are 6
  to 15, and masons 22 to 35. A search of a spot's coats for someone's work finds one of theirs if any
  survives, and never someone else's.
- Only tested: that the page asks about the right people, and its names and sentences.

That the corners round with the decades is only tested, too. How the plate looks was checked by eye.

## Where things are

In site/src, rules/ has the plaster, the calendar, the weather and the people, with all of the claims.
mosque/ has the building's plan and mesh, and drawing/ paints both figures. visit.stet and
reading.stet hold the state, and app.stet puts the views together.

The page uses Stet's look, icons, dialog and extra/gestures. It leaves out extra/zoomable, since a drag
has to turn the mosque and not pan it; tooltips, since a layer is no element, and its note has links
that must stay put; and shortcuts, since the only keys are the arrows on a focused figure.
