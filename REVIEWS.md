# Reviews

## 2027-01-08, at 338d671

**No bug was found.** The built page was tried in Chromium:

- About 1,900 random steps in three kept towns, of up to 200 years: calls, touches, pauses, hurries that were
  cut short, looking back and reloads. The handprints matched a diary of the calls, each slice's notes added up
  to its caption, each stop read as its day had, each reload gave the same town, and the work always ended by 64 s.
- Five years with two to seven walls called, a return to a half-done wall, and towns of 2,000 and 6,720 years.
- Two tabs, a killed browser, blocked storage, damaged saves, plain HTTP, and odd values of `?town=`.
- Drags that end off the figure, other mouse buttons, two fingers, the timeline's keys, phones and dark mode.

### For the owner to decide

README.md allows each of the first six, but a visitor could be sorry to meet them. The worst come first.

1. **One click in a forgotten tab replaces the kept town for good.** Open the plain address in two tabs. Let fifty
   years pass in the second, and close it. Click the title in the first, and reload: it's year 13, and year 63 is
   gone. Only the foot of the page had said that this tab wasn't being kept. Should it ask first?
2. **A wall of yours may hardly be slow, even if it's only your second.** At `/?town=21`, press "west wall" at once
   and "north wall" at 57 s. The masons take their time over the north wall for under 2 s, since the town's own
   walks have used up the rest. Or press "west wall", "north wall" and "east wall" at 0, 1 and 2 s. Without the walks
   there'd be time for all three, but the west wall is slow for under 7 s. Should the walks give way sooner?
3. **A touch amid hurried years can come to nothing.** Press "Let ten years pass", "west wall" and "north wall".
   Only the north wall is called, and gets a handprint. If the page is reloaded before the years stop, the slice
   stays at the touched wall, but nobody is called. The page mentions neither loss.
4. **A save that can't be read is overwritten as the page opens.** Cut its last character off, and the page says
   that the town couldn't be brought back, and keeps a new one over it. So a release that misread saves would
   destroy them for good. Should the old text be set aside?
5. **A crash can lose answered calls.** The browser was killed 33 s after the page opened, in year 23 with the west
   wall called. It came back 4 s into year 13, with no call.
6. **An old town is slow to open, every time.** It took 1 s at year 200, 8 s at year 2,000, and 30 s at year 6,720,
   which is a week of being left on a screen.
7. **A double click on "Back to today" can let ten years pass,** which can't be undone. In a window 1,280 wide, that
   button's left 13 pixels lie where "Let ten years pass" then appears.

## 2027-01-08, at 9c92b63, a second review

**One bug was found.** The built page was tried in Chromium, where the first review hadn't looked:

- The browser's Back button, in one tab.
- 540 slices at 339 spots of four towns, today and at stops, and 2,004 of their notes. Every amount and year matched
  a separate model of the mosque, which was written in Python from the same formulas.
- Ten towns that were kept by real builds of two earlier versions, 5c5d755 and 303370d. Each came back as it was.
- The keyboard alone, a touch screen, windows from 320 to 2,560 wide, high contrast, and a slowed processor.
- Pictures of years 73 and 213, and memory over 300,000 frames and 120 looks back, which showed no leak.

### Bug: the Back button brings up an old copy of the town, and one click then destroys the kept one

**Input.** All of this is in one tab, with nothing kept at first.

1. Open the plain address, which shows year 13. Go to any other site.
2. Open the plain address again. Press "west wall", and let fifty years pass. The foot says that the town is kept.
3. Press the browser's Back button twice, which leads to the plain address.
4. Press "Pause", and reload.

**The right answer** is year 63 after steps 3 and 4, with the call to the west wall. README.md says "The browser keeps
one town, and the plain address opens it again". It lets a town give way only to another tab's, or to beginning again.
With Chromium's back/forward cache turned off, the same steps do give year 63.

**What the page did.** After step 3 it showed year 13, running. After step 4 the kept town was in year 13 too, and the
fifty years and the call were gone for good. The only sign was the sentence at the foot, which is out of sight in a
window of 1,366 by 768. One press of Back is enough if the first visit was by a link such as `/?ref=mail`, and the
second came straight after it. This is the harm of question 1 above, but with no second tab.

### For the owner to decide

8. **Scrolling with an arrow key can replace the kept town.** Open the plain address, and press "Pause". Let ten years
   pass in a second tab, and close it. In the first, press Down once, as if to read the foot. The page scrolls, and
   the kept town goes from year 23 to year 13. README.md says both that an arrow key is a use and that scrolling
   isn't. Should a key that only scrolls count?
9. **In high contrast with a dark theme, some controls are hard to see.** The paper stays pale, so the turning buttons
   and the note's arrow are white on cream, and the empty bars vanish, except the current wall's. Should it follow the theme?
