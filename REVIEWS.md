# Reviews

## 2027-01-08, at 338d671

**No bug was found.** The built page was tried in Chromium:

- About 1,900 random steps in three kept towns, of up to 200 years: calls, touches, pauses, hurries that were
  cut short, looking back and reloads. The handprints matched a diary of the calls, each slice's notes added up
  to its caption, each stop read as its day had, each reload gave the same town, and the work always ended by 64 s.
- Five years with two to seven walls called, a return to a half-done wall, and towns of 2,000 and 6,720 years.
- Two tabs, a killed browser, blocked storage, damaged saves, plain HTTP, and odd values of `?town=`.
- Drags that end off the figure, other mouse buttons, two fingers, the timeline's keys, phones and dark mode.

### For the owner to decide

README.md allows each of the first six, but a visitor could be sorry to meet them. The worst come first.

1. **One click in a forgotten tab replaces the kept town for good.** Open the plain address in two tabs. Let fifty
   years pass in the second, and close it. Click the title in the first, and reload: it's year 13, and year 63 is
   gone. Only the foot of the page had said that this tab wasn't being kept. Should it ask first?
2. **A wall of yours may hardly be slow, even if it's only your second.** At `/?town=21`, press "west wall" at once
   and "north wall" at 57 s. The masons take their time over the north wall for under 2 s, since the town's own
   walks have used up the rest. Or press "west wall", "north wall" and "east wall" at 0, 1 and 2 s. Without the walks
   there'd be time for all three, but the west wall is slow for under 7 s. Should the walks give way sooner?
3. **A touch amid hurried years can come to nothing.** Press "Let ten years pass", "west wall" and "north wall".
   Only the north wall is called, and gets a handprint. If the page is reloaded before the years stop, the slice
   stays at the touched wall, but nobody is called. The page mentions neither loss.
4. **A save that can't be read is overwritten as the page opens.** Cut its last character off, and the page says
   that the town couldn't be brought back, and keeps a new one over it. So a release that misread saves would
   destroy them for good. Should the old text be set aside?
5. **A crash can lose answered calls.** The browser was killed 33 s after the page opened, in year 23 with the west
   wall called. It came back 4 s into year 13, with no call.
6. **An old town is slow to open, every time.** It took 1 s at year 200, 8 s at year 2,000, and 30 s at year 6,720,
   which is a week of being left on a screen.
7. **A double click on "Back to today" can let ten years pass,** which can't be undone. In a window 1,280 wide, that
   button's left 13 pixels lie where "Let ten years pass" then appears.
