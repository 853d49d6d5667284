# A New Coat of Mud

A town replasters its earthen mosque year after year, in a textbook diagram that turns. Figure 1 is
the mosque, and Figure 2 is a slice through its wall, where the coats lie like tree rings. The town
is imagined, after the yearly replastering at Djenné, in Mali.

- **Turn it** by dragging, or with the round buttons or the arrow keys. Left alone, it follows the work.
- **Touch a wall,** or press its name. The town goes to work there and takes its time, the slice moves to
  that spot, and the coat shows your handprint. If the wall is done for the year, they promise to begin
  there next year, and that coat shows it.
- **Move the slice** with Shift and the arrow keys, which doesn't call the town. Its mark, A, is faint
  while its spot is out of sight.
- **Point at a layer** to learn who spread it and which child carried the baskets. Click to keep it,
  or step through the years with the arrows. The chosen coat is outlined in red, and keeps its own color.
- **Point at a blue seam,** or at its pin, to read of a year that the rains took.
- **Let ten years pass,** a few times. Otherwise a year takes 90 seconds.
- **Look back** at any year, before or after its rains.

On a phone of 390 by 800, the mosque, the slice and the calendar or timeline fit on one screen.

In high contrast, dark or light, the page takes the theme's colors, and all words, controls, bars and focus marks
stand out by at least 3 to 1. Disabled controls may be fainter. Only the figures keep their paper, so Figure 1's
hint and turning buttons go below it, and the wall that's being plastered is underlined.

It's written in Stet, whose pages are experimental, and it has been tried only in Chromium.

    stet run --watch       # serves it at http://127.0.0.1:8080
    stet prove
    stet test --scripts    # needs Node 22.15 or later, and Chromium

## Taking its time

A wall is yours until the year ends if you called the town to it while it had work left, or were promised it
for this year. The town works there at half its usual pace, so a whole wall takes twelve seconds in place of
six. That begins with the call, and holds when the town comes back from elsewhere. Calling again slows it
no further.

- The line under Figure 1 says that the masons take their time just while the work is slow. The masons, the
  wet edge and the wall's bar follow the work, and the edge stays put while the town is away. The calendar and
  the drying keep their pace.
- **It slows only while there's time to spare,** since every wall still has to be done and dry before the rains.
  The work ends by 64 seconds, which leaves 19 for slow work and for the walks between walls. Once they're gone,
  the town works at its usual pace, even partway through a wall of yours, and that coat still has your handprint.
  So at most three whole walls are slow in a year. If you only call as the last wall begins, it takes eleven seconds.
- A walk to one of your walls doesn't stop the work if that wall needs the time, and a walk to a wall that isn't
  yours doesn't if any of yours need it. The wall's own masons then begin at once.
- A town that was kept before walls could be slow comes back at the usual pace, which is the one that it had.
  Its promise, and any new call, slow it like any other town.

## Looking back

"Look back" opens a timeline of stops: bare brick, and then each year before the rains (just as they begin)
and after them (as the year ends). It offers only those that have come, and opens at the latest. Drag along
it, or use its buttons, the arrow keys, Home and End.

- Both figures show the mosque as it stood then, dry and with the town at rest, and a thin line traces
  today's outline over it. The slice's caption and note know nothing of later years.
- Each stop opens the note at that year's coat, wherever the slice is moved. Bare brick has no note.
- Time stands still. Touching a wall moves the slice, but calls nobody, promises nothing and slows nothing.
- Looking back amid hurried years first ends the hurry, and answers any waiting touch.
- "Back to today" resumes the town, running or paused as it was, with the slice where it was moved. A coat
  that was kept today comes back too. A reload opens on today, and beginning again ends the look.
- A note's "See it new" leads to its year before the rains, unless that stop hasn't come or is showing.
- A stop took under a fifth of a second to show, in a town of 200 years or of 2,000. Figure 1 goes on from
  a survey that the town takes every ten years, so a stop shows in the next frame, and is never on its way.

## Lost years

A blue seam reads as the earliest year that was lost there, and is marked while any of its years is being
read. A lost year's note says how thick its coat went on and which year's rains took the last of it. It names
its people, and you if you earned it, but has no handprint. Links through a life lead only to surviving coats.

- Each seam has a pin beside the wedge, where no coat is. Among the coats a seam answers only on its own
  blue ink, and not even there if that's over a coat that's drawn under about 8 pixels thick.
- The slice's caption speaks of seams and pins just while the slice has a seam.
- With nothing chosen today, the note opens at the oldest surviving coat, or at year 1 if none survives.

## The kept town

The browser keeps one town, and the plain address opens it again: its people, its year and day, the work
on each wall and its pace, where the town is, its promise, every coat and handprint, the sliced spot, and whether
it was paused. No time passes while the page is closed. The foot of the page says whether this town is being kept.

- A running town may come back up to five seconds behind, but with every call that it had answered. A
  paused one comes back exactly, and a hurrying one somewhere in those years, no longer hurrying. A touch
  that was still waiting for those years to end is lost. Anyone who was on the move is found where they
  were heading.
- With nothing kept, the page opens a random town in year 13, so that there's something to slice. It does
  the same, and says so, if what was kept can't be read or makes no sense.
- The town is under the key `town` in the browser's local storage. Text there that can't be read or makes no
  sense is first set aside, unchanged, under `town.unread`, which holds only the latest. To try a mended copy,
  close the page and put it back under `town`. If it can't be set aside, it's left in place, and the foot says
  that this town isn't being kept.
- "Begin again from bare brick" replaces the kept town once it's confirmed, even while an old town is
  still coming back. The coats are worked out again at each opening, which took under 2 seconds for 200
  years, and half a minute for 2,000.
- An address such as `/?town=7` always opens that town afresh in year 13, and never reads or changes the
  kept one. Nor does an address whose `town` isn't a number, which opens a random town.
- Opening the plain address takes up the kept town, and overtakes any other tab that had it. That tab writes
  nothing more. Within two seconds of being in view it puts away its figures, says "This town has gone on in
  another tab." and offers "Bring it here", which reloads it. Beginning again works there too. A tab is
  also overtaken when another begins again, or keeps a new town while nothing is kept.
- Coming to the plain address by Back or Forward opens the kept town, as a reload does. A page that comes back
  with a town that the browser has refused or let go of goes on with that one.
- If the storage is emptied or damaged, the tab that had the town goes on, and keeps it again at its next use. A
  click, a tap, a drag or an arrow key is a use, and pointing or the wheel isn't. An overtaken tab stays overtaken.
- If the browser refuses to keep the town, everything else still works.

## Known limits

The mosque is painted a whole part at a time. Where two have grown together, the one that's painted last
shows, and a touch follows it. That isn't the nearest on about 2% of the building in year 13 and 5% in
year 73, and on under 1% it's another wall's.

The town is saved every second and at each use, but a browser that crashes can lose its last minute of saves.
A tab that has just hung for a second or more may save a use a moment late.

The browser's storage has no lock, so a tab's last save can land just after another has taken up the town. The
newer tab then puts that right at once. A tab that's frozen while it's overtaken, and finds the storage emptied when
it wakes, can't tell that it was. Text that's set aside is unchanged unless it isn't valid Unicode.

## The rules that it keeps

The proofs are about the town itself: how it's called, how its time passes, when a kept one may be written over,
and how it's rebuilt. Three things are outside them, for every rule below:

- **What the page draws and says is only tested.** So is its passing the right wall, the right time and the right
  save to the town.
- **The formulas are only tested:** how thick a mason spreads a coat, how strong a year's rains are, and how exposed
  each spot is. The proofs take their answers as given.
- **Errors aren't all ruled out.** The proofs hold for code that runs to its end. An overflow or a bad index would
  stop it with an error.

**The slice agrees with what was spread and washed away.** Each of the mosque's 5,600 or so spots has
one record of its coats, and both figures are drawn from it, to scale. The waver in the rings is
decoration, and is zero down the wedge's middle.

- Proved: a spot's depth is the sum of its coats, and is all that was spread less all that was washed
  away. Its coats lie one on another, oldest first, and none is thicker than it went on.
  Spreading adds one coat and changes no other. Washing takes just its amount from the outside, stops
  at the brick, and leaves what's beneath as it was.
- Proved: at every moment, a spot has just the coats that you'd get by adding each coat that has been spread and
  taking away the rain that has fallen, a year at a time. Figure 1 is given that same depth, plus a fixed 3 cm.

**Neither helping nor taking its time changes how thick a coat is.**

- Proved: a spot's coats depend only on the town's number, the date, and whether the masons have reached it yet
  this year. Calls, slow work and hurried years change nothing else about them.

**Every stop shows just the coats and handprints that the town really had then, at every spot.**

- Proved: at any stop that has come, every spot has the coats and the depth that it had on that day, however the
  town had been called. The latest stop and those before it are just the ones that have come. Once a year has a
  stop, nothing changes which of its coats earned your handprint.
- Only tested: that the caption and note know nothing of later years.

**Looking back changes nothing of the town, kept or not.** The code that works out a stop can only read the town.

- Only tested: that time and touches are held back meanwhile, and that what's kept stays the same.

**What's said of a lost coat is what was really spread and washed away.**

- Proved: every coat that's missing from a spot is given the thickness at which it really went on, and the year
  whose rains really took the last of it. The seams stand for just the years that are missing.
- Only tested: the depth at which a seam lies, that pointing reads its earliest year, and that a seam takes no more
  from a coat than its ink hides.

**The town finishes every wall before the rains, whether you help or only watch.**

- Proved: wherever and however often the town is called, every wall is finished before the rains, and the calendar
  never waits for the work. No storm finds a spot without that year's coat, and no spot gets two in a year.

**The town answers your call.** Amid hurried years, only your last touch is a call, and it's made when they stop.

- Proved: a call to an unfinished wall sends the town there. Once the mud is ready, it works on that wall alone until
  it's done or you call it to another, and stops for no longer than one walk.
- Proved: a call to a finished wall is a promise, which replaces any earlier one. Unless you call the town away, it
  finishes that wall first in the next year.
- Only tested: that a touch finds a spot that shows, on the same wall and within 1.5 m on the page, that the keys
  can reach such spots too, and that a wall's button chooses one in plain view.

**The town takes its time over your walls while it has time to spare, and over no others.**

- Proved: a wall becomes yours by a call while it has work left, or by the promise that stood as the year
  began, and in no other way. It stays yours until the year ends. Yours are just the walls that earn your handprint
  this year, except in the year in which an older kept town comes back.
- Proved: the town works at half pace on your wall if it can do the rest of that wall so, and still finish every wall
  by 64 seconds. It never works slower than half pace, nor slower than usual on any other wall. Calling it again to
  where it's working changes nothing.
- Proved: if there's time for all the walls that are yours so far, going round the others never uses it up. But a
  walk to one of yours can use up another's time, and none is saved for a wall that you've yet to call. So even your
  second wall may be slow for only part of its coat.
- Only tested: that a wall with too little time gets what there is.

**A year in which you call nobody, and were promised nothing, goes as it always has.**

- Proved: in such a year, the town's walks and every stroke of its work keep to a fixed timetable. It begins at
  3 seconds, with 6 for each wall and 2⅓ between them.

**Every coat is dry before the rains,** however the town was called about. A fresh one looks wet for at
least eight seconds.

- Proved: by the times that the town has noted, every spot's coat has had its drying time when the rains begin.
  That time is at least eight seconds, and a year is at most 90.
- Only tested: that the noted time is the moment at which the mud went on.

**Your handprint is in every surviving coat that you called the town for or were promised, and in no
other.** A coat here is a whole wall's for one year, so a call to a half-done wall counts for all of that wall.

- Proved: a call to an unfinished wall earns a handprint in its coat of that year. The promise that stands when a
  year ends earns one in that wall's next coat, even if the year is hurried or the town is called away first.
  Nothing else earns one, not even a promise that was replaced. A new town has none, and none is ever canceled. The
  coats that are listed as yours at a spot are just those that you've earned and that survive there.
- Only tested: that the note names you for each year that you earned, even a lost one.

**A town that comes back has just the coats and handprints that it had, and goes on as it would have.**

- Proved: a town that's rebuilt from what was kept has the same number, date, work, pace, whereabouts, promise and
  handprints, and at every spot the very same coats. That holds only while the mosque's plan and the formulas stay
  as they were. No real town fails the checks on a kept town's date, work and handprints.
- Only tested: writing it to the browser and reading it back, refusing what makes no sense, opening an older kept
  town, the sliced spot and the pause, and when a town is saved.

**The kept town never goes back to an older copy or gives way to another,** unless you confirm beginning again, it
can't be read, or the browser crashes.

- Proved: the save that begins again, which replaces whatever is kept, is made only after you've confirmed it. An
  ordinary save writes over no readable town but the one that this tab last saw there, or a late save of a tab
  that it overtook. Once a tab has found that it's overtaken, its ordinary saves write nothing.
- Proved: nothing that the page fails to read as a town is written over until that same text has been set aside.
- Only tested: that opening writes back the town that it found, that an ordinary save is of the same town and no
  older, and that tabs are told apart. So are Back and Forward, emptied storage, and tabs that act at the same time
  or hang. The proofs take what a tab reads from the storage as up to date.

**The rains take most from the windward side,** which is the south.

- Proved: at any moment in a year's rains, a more exposed spot has lost no less to them than a more sheltered one.
  By their end every spot has lost something, and a fully exposed one at least twice as much as a fully sheltered
  one. A spot that's washed down to the brick may lose less.
- Only tested: that the south is the most exposed, and that it ends up thinner.

**The child who carried baskets becomes the mason.**

- Proved: each child becomes the mason of the same stretch of wall within twenty years. Children are 6
  to 15, and masons 22 to 35. A search of a spot's coats for someone's work finds the earliest of theirs
  that survives, and never someone else's.
- Only tested: that a note is about the right people, and that its links and its arrow lead to the coat that was found.

That the corners round with the decades is only tested, too, and so is high contrast, in Chromium's two themes.
How the plate looks otherwise was checked by eye.

## Where things are

In site/src, rules/ has the plaster, the calendar, the weather and the people, with nearly all of the
claims. Its history.stet is a plain year-by-year account of a spot, which only the proofs use, and its
past.stet works out stops and lost coats. mosque/ has the building's plan and mesh, and drawing/ paints both
figures. visit.stet and reading.stet hold the state, shown.stet chooses between today and a stop, keeping.stet
stores the town in the browser, and app.stet puts the views together. The scripts in test/ drive the built page in
Chromium, for what a page test can't set up.

A kept town has no plaster in it. So a change to the mosque's plan, or to the formulas for coats or weather,
would change the past of every town that's already kept.

The page uses Stet's look, icons, dialog and extra/gestures. It leaves out extra/zoomable, since a drag
has to turn the mosque and not pan it; tooltips, since a layer is no element, and its note has links
that must stay put; shortcuts, since the only keys are those of a focused figure or the timeline; and
range_slider, which has two thumbs where the timeline has one. It uses `Storage` and not `storage.slot`, since
a slot makes every tab follow the latest save.
