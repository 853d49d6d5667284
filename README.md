# A New Coat of Mud

This web page shows a town that replasters its earthen mosque year after year, as a textbook diagram that
turns. Figure 1 is the mosque, and Figure 2 is a slice through its wall, where the coats lie like tree rings.
You can call the town to a wall, let decades pass, and learn who spread each coat. The town is imagined,
after the yearly replastering at Djenné, in Mali.

## Running it

The page is written in Stet, whose pages are experimental, and it has been tried only in Chromium. You need
`stet`, and Node 22.15 or later. From the top of the project, run:

    stet run --watch

Open <http://127.0.0.1:8080/?town=21>. That address always opens the same town, in year 13. Before that year's
90 seconds are up, press "Pause", then "west wall", and then "Let ten years pass". A few seconds later the
calendar says "Year 23", and the caption of Figure 2 says:

> Of 310 mm spread here, the rains have taken 122, leaving 188 in 21 coats.

The plain address, <http://127.0.0.1:8080/>, opens a town of your own, which the browser keeps for your next visit.

These two commands check the program. The second needs Chromium, and takes about ten minutes.

    stet prove
    stet test --scripts

## What is proved, and what is only tested

The proofs are about the town itself: how it's called, how its time passes, what lies on its walls, how it's
rebuilt, and when a kept one may be written over. They show, for example, that a slice is just what was spread and
washed away, and that every wall is finished before the rains.

**A rule below is proved only where it says "Proved". The rest are only tested.** Even a proved rule leaves out
three things:

- What the page draws and says is only tested. So is its passing the right wall, the right time and the right
  save to the town.
- The formulas are only tested. They say how thick a mason spreads a coat, how strong a year's rains are, and how
  exposed each spot is, and the proofs take their answers as given.
- Errors aren't all ruled out. The proofs hold for code that runs to its end, and an overflow or a bad index would
  stop it with an error.

How the plate looks was otherwise checked by eye, and how long things take was measured by hand.

## The rules

### The mud and the rains

Each of the mosque's 5,600 or so spots has one record of its coats, and both figures are drawn from it, to scale.
The waver in the rings is decoration, and is zero down the wedge's middle. The corners round with the decades. The
wind is from the south, so that side is the most exposed, and ends up thinner.

- Proved: a spot's depth is the sum of its coats, and is all that was spread less all that was washed away. Its
  coats lie one on another, oldest first, and none is thicker than it went on. Spreading adds one coat and changes
  no other. Washing takes just its amount from the outside, stops at the brick, and leaves what's beneath as it was.
- Proved: at every moment, a spot has just the coats that you'd get by adding each coat that has been spread and
  taking away the rain that has fallen, a year at a time. Figure 1 is given that same depth, plus a fixed 3 cm.
- Proved: a spot's coats depend only on the town's number, the date, and whether the masons have reached it yet
  this year. Calls, slow work and hurried years change nothing else about them.
- Proved: at any moment in a year's rains, a more exposed spot has lost no less to them than a more sheltered one.
  By their end every spot has lost something, and a fully exposed one at least twice as much as a fully sheltered
  one. A spot that's washed down to the brick may lose less.

### The town's year

A year takes 90 seconds. "Pause" stops it, and "Next year" and "Let ten years pass" hurry it by. A fresh coat looks
wet for at least eight seconds.

- Proved: wherever and however often the town is called, every wall is finished by 64 seconds, before the rains, and
  the calendar never waits for the work. No storm finds a spot without that year's coat, and no spot gets two in a year.
- Proved: by the times that the town has noted, every spot's coat has had its drying time when the rains begin. That
  time is at least eight seconds, and a year is at most 90. It's only tested that the noted time is the moment at
  which the mud went on.
- Proved: in a year in which you call nobody, and were promised nothing, the town's walks and every stroke of its
  work keep to a fixed timetable. It begins at 3 seconds, with 6 for each wall and 2⅓ between them.

### Turning the mosque, and calling the town

You turn Figure 1 by dragging, or with the round buttons or the arrow keys. Left alone, it follows the work, unless
you've asked for reduced motion.

To call the town to a wall, touch that wall or press its name. The slice moves there too. A touch finds a spot that
shows, on the same wall and within 1.5 m on the page, and a wall's button chooses one in plain view. Shift and the
arrow keys move the slice to any spot that a touch can find, and don't call the town. The slice's mark, A, is faint
while its spot is out of sight. Amid hurried years, only your last touch is a call, and it's made when they stop.

- Proved: a call to an unfinished wall sends the town there. Once the mud is ready, it works on that wall alone until
  it's done or you call it to another, and stops for no longer than one walk.
- Proved: a call to a finished wall is a promise, which replaces any earlier one. Unless you call the town away, it
  finishes that wall first in the next year.

### Your walls and your handprints

A coat here is a whole wall's for one year, so a call to a half-done wall counts for all of that wall. The slice
shows your handprint in each surviving coat that earned one, and the note names you for each such year, even a lost one.

- Proved: a wall becomes yours by a call while it has work left, or by the promise that stood as the year began,
  and in no other way. It stays yours until the year ends.
- Proved: each such call or promise earns your handprint in that wall's coat of that year, even if the year is hurried
  or the town is called away first. Nothing else earns one, not even a promise that was replaced. So this year's
  handprints are on just your walls, except in the year in which an older kept town comes back.
- Proved: a new town has no handprints, and none is ever canceled. The coats that are listed as yours at a spot are
  just those that you've earned and that survive there.

The town takes its time over your walls, so a whole one takes twelve seconds in place of six. That begins with the
call, and holds when the town comes back from elsewhere. The line under Figure 1 says that the masons take their
time just while the work is slow. The masons, the wet edge and the wall's bar follow the work, and the edge stays
put while the town is away. The calendar and the drying keep their pace.

The town slows only while it has time to spare. A year has 19 seconds for slow work and for the walks between walls,
so at most three whole walls are slow. A wall with too little time gets what there is, and the rest of it goes at the
usual pace. If you only call as the last wall begins, it takes eleven seconds. A walk to one of your walls doesn't
stop the work if that wall needs the time, and a walk to a wall that isn't yours doesn't if any of yours need it. The
wall's own masons then begin at once.

- Proved: the town works at half pace on your wall if it can do the rest of that wall so, and still finish every wall
  in time. It never works slower than half pace, nor slower than usual on any other wall. Calling it again to where
  it's working changes nothing.
- Proved: if there's time for all the walls that are yours so far, going round the others never uses it up. But a
  walk to one of yours can use up another's time, and none is saved for a wall that you've yet to call. So even your
  second wall may be slow for only part of its coat.

### Reading the slice

Point at a layer, and a note tells who spread it and which child carried the baskets. Click to choose it, or step
through the years with the arrows. The chosen coat is outlined in red, and keeps its own color. With nothing chosen
today, the note opens at the oldest surviving coat, or at year 1 if none survives. Its links through a life, and the
slice's arrow, lead only to that person's surviving coats.

- Proved: each child becomes the mason of the same stretch of wall within twenty years. Children are 6 to 15, and
  masons 22 to 35. A search of a spot's coats for someone's work finds the earliest of theirs that survives, and
  never someone else's. It's only tested that a note is about the right people, and leads to the coat that was found.

A blue seam lies where the rains took whole years. It reads as the earliest year that was lost there, and is marked
while any of its years is being read. A lost year's note names its people, but has no handprint. Each seam has a pin
beside the wedge, where no coat is, and you can point at either. Among the coats a seam answers only on its own blue
ink, and not even there if that's over a coat that's drawn under about 8 pixels thick. The slice's caption speaks of
seams and pins just while the slice has a seam.

- Proved: the seams stand for just the years that are missing. For its note, every missing coat is given the
  thickness at which it really went on, and the year whose rains really took the last of it.

### Looking back

"Look back" opens a timeline of stops. The first is bare brick, and then each year has one before the rains, just as
they begin, and one after them, as the year ends. The timeline opens at the latest. You can drag along it, or use its
buttons, the arrow keys, Home and End. A note's "See it new" leads to its year before the rains, unless that stop
hasn't come or is showing.

Both figures show the mosque as it stood then, dry and with the town at rest, and a thin line traces today's outline
over it. The slice's caption and note know nothing of later years. Each stop opens the note at that year's coat,
wherever the slice is moved, and bare brick has no note. A stop shows in the next frame, and is never on its way. That
took under a fifth of a second, in a town of 200 years or of 2,000.

- Proved: the stops up to the latest, which the timeline offers, are just those that have come. At any of them, every
  spot has the coats and the depth that it had on that day, however the town had been called. Once a year has a stop,
  nothing changes which of its coats earned your handprint.

Looking back changes nothing of the town, kept or not, and the code that works out a stop can only read it. Time
stands still, and touching a wall moves the slice, but calls nobody, promises nothing and slows nothing. Looking back
amid hurried years first ends the hurry, and answers any waiting touch.

"Back to today" resumes the town, running or paused as it was, with the slice where it was moved. A coat that was
chosen today comes back too. A reload opens on today, and beginning again ends the look.

### The kept town

The browser keeps one town, and the plain address opens it again, with its sliced spot, and paused if it was. No time
passes while the page is closed. With nothing kept, the page opens a random town in year 13, so that there's something
to slice. The foot of the page says whether this town is being kept. If the browser refuses to keep it, everything
else still works.

An address such as `/?town=7` always opens that town afresh in year 13, and never reads or changes the kept one. Nor
does an address whose `town` isn't a number, which opens a random town.

The town is saved every second, as hurried years end, and at each use. A click, a tap, a drag or an arrow key is a use,
but pointing, the wheel and the browser's own keys aren't. A paused town comes back exactly. A running one may come
back up to five seconds behind, but with every call that it had answered. A hurrying one comes back somewhere in those
years, no longer hurrying, and a touch that was still waiting for them to end is lost. Anyone who was on the move is
found where they were heading. An older town, which was kept with no record of slow walls, comes back at the usual pace
that it had. Its promise, and any new call, slow it like any other town.

- Proved: a town that's rebuilt from what was kept has the same number, date, work, pace, whereabouts, promise and
  handprints, and at every spot the very same coats. That holds only while the mosque's plan and the formulas stay as
  they were. No real town fails the checks on a kept town's date, work and handprints. It's only tested that a town is
  written to the browser and read back, that it then goes on as it would have, and that nonsense is refused.

The kept town never goes back to an older copy or gives way to another, unless you begin again, it can't be read, or
the browser crashes.

- "Begin again from bare brick" replaces the kept town, even while an old town is still coming back, and even from a
  tab that has been overtaken.
- Opening the plain address takes up the kept town, and overtakes any other tab that had it. A tab is also overtaken
  when another begins again, or keeps a new town while nothing is kept. Within two seconds of being in view, it puts
  away its figures, says "This town has gone on in another tab." and offers "Bring it here", which reloads it.
- Coming to the plain address by Back or Forward opens the kept town, as a reload does. A page that comes back with a
  town that the browser has refused or let go of goes on with that one.
- If the storage is emptied or damaged, the tab that had the town goes on, and keeps it again at its next use.
- The town is under the key `town` in the browser's local storage. If the text there can't be read or makes no sense,
  the page opens a random town in year 13, and says so. That text is set aside under `town.unread`, which holds only
  the latest. To try a mended copy, close the page and put it back under `town`. If the text can't be set aside, it's
  left in place, and the foot says that this town isn't being kept.
- Proved: the save that begins again is made only after you've confirmed it. An ordinary save writes over no readable
  town but the one that this tab last saw there, or a late save of a tab that it overtook. Once a tab has found that
  it's overtaken, its ordinary saves write nothing and leave it overtaken, even if the storage is emptied.
- Proved: nothing that the page fails to read as a town is written over until that same text has been set aside.

Those two proofs take what a tab reads from the storage as up to date. It's only tested that opening writes back the
town that it found, that an ordinary save is of the same town and no older, and that tabs are told apart, even when
they act at the same time or hang.

### Phones and high contrast

On a phone of 390 by 800, the mosque, the slice and the calendar or timeline fit on one screen.

In high contrast, dark or light, the page takes the theme's colors, and all words, controls, bars and focus marks
stand out by at least 3 to 1. Disabled controls may be fainter. Only the figures keep their paper, so Figure 1's hint
and turning buttons go below it, and the wall that's being plastered is underlined. This is tested in Chromium's two
themes.

## Known limits

The mosque is painted a whole part at a time. Where two have grown together, the one that's painted last shows, and a
touch follows it. That isn't the nearest on about 2% of the building in year 13 and 5% in year 73, and on under 1% it's
another wall's.

A kept town has no plaster in it, so its coats are worked out again at each opening. That took under 2 seconds for 200
years, and half a minute for 2,000. It also means that a change to the mosque's plan, or to the formulas for coats or
weather, would change the past of every town that's already kept.

A browser that crashes can lose its last minute of saves. A tab that has just hung for a second or more may save a use
a moment late. Text that's set aside is unchanged unless it isn't valid Unicode.

The browser's storage has no lock, so a tab's last save can land just after another has taken up the town. The newer
tab then puts that right at once. A tab that's frozen while it's overtaken, and finds the storage emptied when it
wakes, can't tell that it was.

## Where things are

The program is in site/src, and app.stet puts its views together.

| Where | What it has |
|-|-|
| rules/ | The plaster, the calendar, the weather and the people, with nearly all of the claims. |
| rules/season.stet | One year's work. What's claimed of its calls and its pace is in rules/season/. |
| rules/town.stet | The whole history. Each file in rules/town/ has one rule's code, claims and proofs. |
| rules/past.stet | How stops and lost coats are worked out. |
| rules/history.stet | A plain year-by-year account of a spot, which only the proofs use. |
| mosque/ | The building's plan and mesh. |
| drawing/ | The painting of both figures. |
| visit.stet | The town that's being watched, and its time. |
| shown.stet | What the figures show today, in hurried years and at a stop. |
| reading.stet | Which coat is being read. |
| frames.stet | The loop that runs each figure. Figure 1's is also the town's only clock. |
| keeping.stet | Which town the page opens, and when it's saved. |
| keeper.stet | The stored text, and whether a tab may write over it. |
| absence.stet | What stands in for the figures while a tab has no town to show. |

A file's tests are beside it, in a .tests file of the same name. pace.tests and handprints.tests each follow one rule
across the page, and helpers.tests has what the page's tests share. The scripts in test/, at the top of the project,
drive the built page in Chromium, for what a page test can't set up.

The page uses Stet's look, icons, dialog and extra/gestures. It leaves out extra/zoomable, since a drag has to turn the
mosque and not pan it; tooltips, since a layer is no element, and its note has links that must stay put; shortcuts,
since the only keys are those of a focused figure or the timeline; and range_slider, which has two thumbs where the
timeline has one. It uses `Storage` and not `storage.slot`, since a slot makes every tab follow the latest save.
