# Ramp Equipment Dispatch

An airport ramp console. Six aircraft have to be unloaded, cleaned, catered, fueled, loaded and pushed back, with only two belt loaders, two fuel trucks and two tugs. As flights come in late and vehicles break, the console works out every task's spare time, recommends moves, and traces each delay to the waits behind it.

It's a web page with no server, written in Stet. Stet's pages are experimental, and this one has only been tried in Chromium.

    stet run --watch    # serves it at http://127.0.0.1:8080 (needs Node 22.15 or later)
    stet prove          # proves the claims
    stet test           # runs the tests, some of them in Chromium

## Using it

- **Send** the recommended vehicles and press **Play**. The clock waits whenever there's a new recommendation, unless you turn on *Send without asking*.
- **Pick a vehicle,** on the map or in the list, to redirect it or send it ahead. Each stand shows what that would save or cost. You can also break it, to see what happens.
- **Choose a flight** to see the waits behind its delay, and go back to try one again.
- **Beat the console,** which is the delay that comes of following every recommendation. There are three named shifts and 9,999 numbered ones.

Press `?` for help and the keys. The shift and your best results are kept in the browser. If two tabs are open, the one that changed last is kept.

## Where the brief left a choice

- Time goes in whole minutes, and each stand is a minute's drive from the next.
- Loading follows unloading, and the pushback follows everything. Cleaners and caterers have their own vans and share one door. The cleaners go first, unless they're late.
- A flight leaves when its pushback ends. It may leave early, which doesn't make up for another's delay.
- A task that loses its vehicle keeps the work that was done.
- **Spare time** supposes that no task waits for a vehicle from now on. The **estimate** on a card plays the shift out by the recommendations, so it includes those waits. Neither knows of surprises that are still to come.
- If two tasks have the same spare time, the lower stand is served first. The more urgent task gets the nearer vehicle.
- A delay is traced back from the departure, through whichever task each one waited for longest. The first waits on that chain use up the timetable's spare time, and the later ones are blamed. So a late arrival can be listed as costing nothing, while a later wait pays for it. If two tasks finished together, only one is followed.
- A wait with no vehicle on the way is blamed on an idle vehicle if there is one, then on a broken one, and otherwise on both being busy.
- After three hours, a relief finishes the shift by the recommendations.

## The rules, and what's proved

The rules are in site/src/rules, which has no vars or views. The proofs cover every timetable and every series of moves, short of numbers so large that they overflow.

**No task starts before its prerequisites finish and its vehicle has driven there** (turn.stet, ramp.stet). It's proved that:
- A task gains a minute of work exactly when its aircraft and crew are there, all that it waits for is finished, and a vehicle of the right kind was sent and has arrived.
- A vehicle moves at most one stand a minute, and an order moves no vehicle and does no work.
- The cleaners and the caterers are never in the door together, and no aircraft is pushed back with other work unfinished.

**A freed vehicle is recommended to the ready task with the least spare time** (advice.stet, spare.stet). It's proved that:
- Each recommendation pairs a free vehicle with a ready task that has none, and no vehicle or task is in two.
- A ready task is only passed over when every free vehicle of its kind has a task with no more spare time.
- A ready task that's kept waiting loses a minute of spare time each minute. A flight that can still be on time stays so exactly when every such task has some left.
- The task that's marked as deciding has the least spare time on its flight.

That a vehicle is freed when its task ends, that the nearer one is chosen, and how ties are broken are only tested.

**The minutes attributed to causes add up to the flight's delay** (trace.stet, blame.stet, activity.stet). It's proved that:
- They add up for each flight, and the debrief's totals add up to the shift's delay.
- Work is never blamed, and no wait for longer than it lasted. Only what's left after every wait on the chain is put down to a tight timetable.
- When a minute's wait is put down to a vehicle that's driving, idle, broken or busy, that's what the vehicle was doing.

Finding the chain is only tested. On generated shifts, it covers the whole turnaround and follows real prerequisites, and the timetable is blamed for just the minutes that it's short of.

**Also only tested:** the estimates and what each move would save, that every shift comes to an end, Undo and going back, saving, and all that the page shows. Page tests read back the cards, the map, the charts, the trace and the debrief.

## The code

| In site/src | |
|-|-|
| rules/ | The simulation, the recommendations, the forecast and the trace |
| console, clock, picking, tracing, session, saving, keys | The page's state |
| words, explain, news, bars | Plain functions that turn the rules' values into text and bars |
| views/ | The panels, each with its styles |

It uses Stet's look, icons, dialog, tabs, toasts, tooltips and shortcuts, and extra/data_table for the departure board. These parts were left out:
- extra/undo keeps copies of a document. A shift is already its list of orders, and replaying those gives Undo, going back and saving in one way.
- extra/zoomable and extra/panes would pull the stands out of line with the cards under them.
- extra/sortable puts rows in order, and here a vehicle has one job and no queue.
- widgets/menus would hide the map while a stand is being chosen, so the choices are in the side panel.
