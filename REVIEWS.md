# Reviews

## 2027-01-09, at a3906be

**No bug was found** in the rules, the figures or the saving. There's one small fault of layout, in the last item below.

### What was tried

- The built page, in Chromium, beside a separate model. 21 shifts were worked at random on the three named timetables and four numbered ones, with redirects, call-offs, breakdowns, Undo and reloads. At all 3,479 steps they agreed on the spare times, recommendations, suggested saving, estimates, deciding tasks and reasons, and at each pick on what the moves would save. The board never scrolled sideways at 1440 px.
- All 9,999 numbered shifts, by the recommendations. Each ends before the relief, and its causes add up to its delay.
- Three hours with nothing sent, and a reload after the relief. A whole shift at 10×, taking each suggestion.
- Double clicks, a held Enter, and shortcuts inside dialogs and fields. Going back, and working a shift again.
- Two tabs, saved text that's cut short or out of range, and full storage, of which the page warns.
- Emulated phones from 320 to 412 px wide. No real phone or other browser was tried.

### For the owner to decide

1. **Should a vehicle that's only standing by be reported as "Equipment busy"?** README.md says that it counts as busy in a trace, and that now goes on the airline's form. In Evening storm at 18:30, send Loader 1 to AU 821 and Loader 2 to TN 392, neither of which has arrived, and go on to 18:40. Both loaders are standing by at empty stands. KV 918 reads "Equipment busy 27, Driving over 2", and no flight reads "Left idle".
2. **Is it right that a late arrival isn't given to the airline as a reason?** You settled that the first waits use up the spare time, but that was before the *Reasons* column. "Late arrivals" is in no debrief of the named or numbered shifts, when they're worked by the recommendations. In Evening storm, TN 740 comes in 12 minutes late and leaves 9 late, and reads "Breakdowns 5, Driving over 4".
3. **Does "other" suit a form with two codes?** This is the question at the top of README.md. MR 055 ends Evening storm as "Breakdowns 10, Driving over 5, other 3", and those 3 minutes are "Equipment busy" in its trace.
4. **Do phones that are 320 px wide matter?** The ticket says that the page mustn't scroll sideways on a phone. At 320 px the top bar makes it 17 to 23 px too wide in the named shifts, whether or not the board is open. It fitted at each width tried from 344 px up.
