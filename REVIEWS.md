# Reviews

## 2027-01-09, at a3906be

**No bug was found** in the rules, the figures or the saving. There's one small fault of layout, in the last item below.

### What was tried

- The built page, in Chromium, beside a separate model. 21 shifts were worked at random on the three named timetables and four numbered ones, with redirects, call-offs, breakdowns, Undo and reloads. At all 3,479 steps they agreed on the spare times, recommendations, suggested saving, estimates, deciding tasks and reasons, and at each pick on what the moves would save. The board never scrolled sideways at 1440 px.
- All 9,999 numbered shifts, by the recommendations. Each ends before the relief, and its causes add up to its delay.
- Three hours with nothing sent, and a reload after the relief. A whole shift at 10×, taking each suggestion.
- Double clicks, a held Enter, and shortcuts inside dialogs and fields. Going back, and working a shift again.
- Two tabs, saved text that's cut short or out of range, and full storage, of which the page warns.
- Emulated phones from 320 to 412 px wide. No real phone or other browser was tried.

### For the owner to decide

1. **Should a vehicle that's only standing by be reported as "Equipment busy"?** README.md says that it counts as busy in a trace, and that now goes on the airline's form. In Evening storm at 18:30, send Loader 1 to AU 821 and Loader 2 to TN 392, neither of which has arrived, and go on to 18:40. Both loaders are standing by at empty stands. KV 918 reads "Equipment busy 27, Driving over 2", and no flight reads "Left idle".
2. **Is it right that a late arrival isn't given to the airline as a reason?** You settled that the first waits use up the spare time, but that was before the *Reasons* column. "Late arrivals" is in no debrief of the named or numbered shifts, when they're worked by the recommendations. In Evening storm, TN 740 comes in 12 minutes late and leaves 9 late, and reads "Breakdowns 5, Driving over 4".
3. **Does "other" suit a form with two codes?** This is the question at the top of README.md. MR 055 ends Evening storm as "Breakdowns 10, Driving over 5, other 3", and those 3 minutes are "Equipment busy" in its trace.
4. **Do phones that are 320 px wide matter?** The ticket says that the page mustn't scroll sideways on a phone. At 320 px the top bar makes it 17 to 23 px too wide in the named shifts, whether or not the board is open. It fitted at each width tried from 344 px up.

## 2027-01-09, a second review, at f0eced1

**One bug was found,** in the layout on phones. None was found in the rules, the figures or the saving.

### The bug: on common phones the page scrolls sideways, and Undo and the warnings are cut off

- **Input.** Open the page in Chromium as a phone **with a touch screen**, 390 px wide and 750 high. In a page test that's `open_blank_tab()`, `add_touch_screen()`, `resize(390, 750)` and `visit("/")`. Without the touch screen the page fits.
- **The right answer.** The page is no wider than the phone. The ticket says, "On a phone the board may scroll, but the page mustn't."
- **What it did.** The page is 413 px wide from the first screen, with the board closed, and a swipe moves it 23 px sideways. Undo runs from 369 to 413 px, so half of it is off the screen.
- **It also hides warnings.** Follow the recommendations in Morning wave to 06:17, without scrolling. "Fueler 1 is broken for 12 min." is drawn from 734 to 779 px down, so its words are below the screen's edge. Scroll down, and it shows, but the clock and Play are then half off the top. At 384 px, where the page fits, the whole warning shows.
- **Which phones.** Each width from 320 to 440 px was tried in four shifts. The page is too wide from 390 to 412 px in all of them, and from 320 px up to between 353 and 373, depending on the shift. So 360, 390, 393 and 402 px are all too narrow, and item 4 above, which has it fitting from 344 px up, holds only without touch. No real phone was tried, and its fonts may move these figures.

### What was tried

- The parts of the page that the first review didn't compare, beside a new model: each task's line on the cards, the equipment list, the radio, every bar of both charts, the trace's waits and the debrief. They agreed at all 3,147 steps of 12 random shifts, which had sends by a click on the map, call-offs, breakdowns, suggestions, Undo, going back and the relief.
- Touch screens from 320 to 1440 px wide, and a phone on its side.
- Sorting the board by each column. Long reasons still fit at 1440 px, with a scroll bar showing.
- Odd shift numbers, such as 0, 10000, "1,234", "12.5" and full-width digits. Shortcuts with Caps Lock, Ctrl and the number pad.
- Blocked storage, of which the page warns, and a restart of the browser, which kept the shift and the best result.
- A whole shift at 10× on a processor slowed four times. Its 86 minutes took 14 seconds.

### For the owner to decide

1. **Should *+1 min* stop for a suggestion that hasn't been shown yet?** README.md says that the clock always waits for a new one. In Evening storm, turn on *Send without asking*, step to 18:54, and call off Fueler 1. The panel has no suggestion. *Play* then sends the fueler, and waits at 18:54 with one that saves 12 min. *+1 min* goes straight to 18:55, where it saves only 8.
2. **Should a warning go when its shift does?** Reach 06:17 in Morning wave, and start Midday crush at once. "Fueler 1 is broken for 12 min." stays for the rest of its 4 seconds, over a shift in which Fueler 1 is free.
