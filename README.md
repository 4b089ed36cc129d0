# Ramp Equipment Dispatch

An airport ramp console. Six aircraft have to be unloaded, cleaned, catered, fueled, loaded and pushed back, with only two belt loaders, two fuel trucks and two tugs. As flights come in late and vehicles break, the console works out every task's spare time, recommends moves, and traces each delay to the waits behind it.

It's a web page with no server, written in Stet. Stet's pages are experimental, and this one has only been tried in Chromium.

    stet run --watch    # serves it at http://127.0.0.1:8080 (needs Node 22.15 or later)
    stet prove          # proves the claims
    stet test           # runs the tests, some of them in Chromium

## Using it

- **Send** the recommended vehicles and press **Play**. Ready tasks get theirs first, and any that are left over are recommended to the tasks that are coming up. The clock waits whenever there's a new recommendation, unless you turn on *Send without asking*.
- **Redirect** a vehicle when the console suggests it. It shows the saving, and every flight whose estimate would change. The clock always waits for a new suggestion, and only you can take one.
- **Pick a vehicle,** on the map or in the list, to redirect it or send it ahead. Each stand shows what that would save or cost. You can also break it, to see what happens.
- **Choose a flight** to see the waits behind its delay, and go back to try one again. A wait that's under way says how much of it has passed, as in "has waited 5 of 12 min".
- **Open Departures** to see why each flight is late. The board's last column, *Reasons*, has what to tell the airline, as in "Equipment busy 7, Driving over 3".
- **Watch for warnings** of breakdowns and late arrivals. When a minute brings any, they replace those from earlier minutes. The radio keeps them all. Starting a shift, working it again, Undo and going back take them down at once, and a surprise that comes again warns again.
- **Beat the console,** which is the delay that comes of following every recommendation and taking no suggestion. There are three named shifts and 9,999 numbered ones.

Press `?` for help and the keys. A key that's held acts once, except the one that goes on a minute. The shift and your best results are kept in the browser. A tab that you've worked in keeps its own shift through a reload, and a new tab opens the one that changed last. A reload comes back paused, at 1×, and asking before it sends.

Undo has no redo, *Work it again* drops the finished shift without asking, and only the shift that changed last outlasts its tab.

## On a phone

- From 320 px up, with touch or without, the page never scrolls sideways. The map and the board may scroll within their panels.
- Every control in the top bar and every warning is wholly on the screen, and none covers another. On a touch screen the bar's buttons keep their full height, and are at least 30 px wide.
- The title and the score scroll away, and the clock and its controls stay. Below 360 px, *Play* has no icon.

## Looking ahead

- A task that isn't ready is **coming up** if it's known to be ready within 5 minutes. That's an unloading or a fueling whose aircraft arrives by then, or a pushback when every other unfinished task of its flight is at work and ends by then. A task counts as at work if following the recommendations would put it to work this minute.
- Tasks that are coming up get the vehicles that the ready ones leave, by the same rule, and are listed after them. The estimates, the traces, the delay to beat and the relief follow these recommendations like any other.
- A vehicle that was sent ahead keeps that job, whatever happens to the flight, and counts as busy in a trace.
- For each kind of vehicle with none free, the console tries moving each one that has a job to each ready task of that kind that has no vehicle. It **suggests** the move that saves most, if that's 3 minutes or more. A tie goes to the vehicle that's higher in the equipment list, and then to the lower stand. A vehicle that's recommended is free until it's sent, so a suggestion for its kind only comes after that.
- *Send all*, *Send without asking*, the estimates, the delay to beat and the relief never take a suggestion.
- Neither *Play* nor *+1 min* goes on to the next minute while there's a suggestion that hasn't been on show. With *Send without asking* on, *+1 min* first sends what's recommended. If that brings a new suggestion, for another vehicle or another task, the clock stays on that minute, paused, and the next press goes on. Nothing else stops *+1 min*.
- A picked vehicle's choices hide the suggestion. So if the key for *Send all* brings a new one, it also puts the vehicle down.
- *Not now* puts off all that the panel shows. A recommendation to send ahead is asked about again when its task becomes ready. A suggestion stays put off for as long as that vehicle and that task go on being suggested, and you can still take it. One that goes and comes back is new, and so is any after Undo.
- Best results from before the console looked ahead are kept, even those that no longer beat it. A saved shift opens with its orders as they were given, though one that the relief finished may now end differently.

## A delay's reasons

- *Reasons* gives the kinds of cause that the flight's trace blames, under the debrief's names, each with its minutes. Waits of one kind count together, whatever their task or vehicle, and a kind that cost nothing is left out.
- The costliest comes first. Ties go in this order: Equipment busy, Driving over, Left idle, Breakdowns, Late arrivals, Late cleaners, Tight timetable.
- Only the two costliest are named, since the airlines' form has room for two delay codes. Any further minutes follow as "other", so the cell always adds up to the delay, as in "Breakdowns 10, Driving over 5, other 3".
- A flight with no delay has an empty cell. One that hasn't left shows the reasons for its estimate, worked out afresh after every minute, order and Undo.
- At 1440 px the whole board shows, with a line for each flight. In a narrower window it may scroll within its panel. On a phone each flight is a card, which has no *Reasons* line if it's on time.

## Where the brief left a choice

- Time goes in whole minutes, and each stand is a minute's drive from the next.
- Loading follows unloading, and the pushback follows everything. Cleaners and caterers have their own vans and share one door. The cleaners go first, unless they're late.
- A flight leaves when its pushback ends. It may leave early, which doesn't make up for another's delay.
- A task that loses its vehicle keeps the work that was done.
- **Spare time** leaves out drives, repairs and waits for vehicles, even those that are already known, so a breakdown changes no spare time until the minutes pass. The **estimate** on a card plays the shift out by the recommendations, so it allows for them, and so does the mark on the deciding task. None of these knows of surprises that are still to come.
- If two tasks have the same spare time, the lower stand is served first. The more urgent task gets the nearer vehicle.
- A delay is traced back from the departure, through whichever task each one waited for longest. The first waits on that chain use up the timetable's spare time, and the later ones are blamed. So a late arrival may cost nothing, while a later wait pays for it. Blaming it first would hide waits that the coordinator can do something about.
- One chain takes all the blame, so a wait may be blamed for more than avoiding it would save. If two tasks end together, only one is followed, and the mark goes with it.
- The task that's marked as **deciding**, on a card and on the board, is the one that the flight's chain has in the coming minute, at work or waiting. Before the aircraft is due in, it's the chain's first. So it can have more spare time than another, and it moves as soon as an order or a surprise changes the chain. A flight that has left has no mark.
- A wait with no vehicle on the way is blamed on an idle vehicle if there is one, then on a broken one, and otherwise on both being busy. Every task that's waiting for that kind blames the same vehicle.
- After three hours, a relief finishes the shift by the recommendations.

## The rules, and what's proved

The rules are in site/src/rules, which has no vars or views. The proofs cover every timetable and every series of moves. They say nothing about a call that panics, as when a number overflows, or that never ends. They stop at the rules, so all that the page shows, and that each control gives the order that it names, is only tested.

**No task starts before its prerequisites finish and its vehicle has driven there** (turn.stet, ramp.stet). It's proved that:
- A task gains a minute of work exactly when its aircraft and crew are there, all that it waits for is finished, and a vehicle of the right kind was sent and has arrived. That's a belt loader for the bags, a fuel truck for fueling and a tug for the pushback.
- A vehicle that was sent gets one stand nearer each minute, and any other stays put. An order moves no vehicle and does no work.
- The cleaners and the caterers are never in the door together, and no aircraft is pushed back with other work unfinished.
- Sending, calling off or breaking a vehicle changes that vehicle's duty and no other's, except that one whose stand is taken over is freed. No order repairs a vehicle.
- As minutes pass, a vehicle keeps its job until the task ends, and a broken one stays broken until its repair is due. From then on it's free.

**A freed vehicle is recommended to the ready task with the least spare time** (advice.stet, coming.stet, spare.stet, forecast.stet). It's proved that:
- Each recommendation pairs a free vehicle with a task that has none, and is ready or coming up. No vehicle or task is in two. The ready ones are listed first, and each group goes by least spare time.
- The ready tasks are served first, and then those coming up. For each kind of vehicle, the task with the least spare time gets the nearest free one, and so on until they run out. If two have the same spare time, the lower stand is served first.
- No vehicle is recommended ahead while a ready task of its kind has neither a vehicle nor a recommendation.
- A task is coming up exactly when the rule under *Looking ahead* says so. Once the recommended vehicles are sent, it's ready in just the minutes that were said, unless another order or a surprise comes first.
- Following the recommendations sends just those vehicles to just those tasks, and takes none off a job. Afterward no vehicle is idle while a task that's ready or coming up lacks one of its kind.
- *Send all* leaves nothing to recommend, and changes no minute of the forecast, and so no estimate.
- A ready task's spare time is the time until its flight is due out, less its own work and that of the tasks which wait for it. For a task that isn't ready, it's counted from the soonest that the task can start.
- A ready task loses a minute of spare time for each minute that it waits. A flight that could be on time, with every vehicle on hand, loses that chance exactly when a task with none to spare has to wait.
- The forecast behind the estimates sends just the recommended vehicles at each minute, and has no surprises.

The proofs don't say how other ties go, as between two vehicles that are equally near.

**A suggestion is the redirect that saves most, and does what it said** (suggestion.stet). It's proved that:
- A suggestion moves a vehicle that has a job, with none of its kind free, to a ready task of that kind that has no vehicle. It names the task that would be left.
- It saves 3 minutes or more, no other such move saves more, and ties go by the equipment list and then the stand. There's none only when every such move saves less than 3.
- Taking it changes no other vehicle's job, and lowers the expected delay by just the saving. Picking the vehicle gives the same saving.
- It lists just the flights whose estimates would change, in stand order, each with its minutes before and after.

These proofs take the expected delays as given. That they're read from the end of the forecast, and so match the estimates on the cards, is only tested. So is when the clock waits, that it passes no suggestion unseen, and what *Not now* puts off.

**The minutes attributed to causes add up to the flight's delay** (trace.stet, blame.stet, activity.stet). It's proved that:
- A flight's delay is the minutes from when it was due out to the end of its pushback, or 0 if it wasn't late. The causes add up to that.
- A trace follows a chain of tasks, each of which held up the next, through to the pushback. The chain has every minute from when the aircraft was due in until it left, just once.
- Each of those minutes was really work, or a wait for the cause that's given: a late arrival, late cleaners, or a vehicle that was driving, idle, broken or busy.
- Work is never blamed, and no wait for longer than it lasted. The first waits use up the spare time, and the later ones are blamed.
- The timetable is blamed for just the minutes by which the chain's work doesn't fit in it, and never for one that the flight could have saved with everything on hand.
- A flight has one deciding task exactly until it has left. That task is unfinished, and is the one on the chain in the coming minute, or in the chain's first if the aircraft isn't due in yet.
- The debrief puts each minute under its own kind of cause, and its totals add up to the shift's delay.
- A flight's reasons name the two costliest kinds, or as many as cost anything if that's fewer, with the costliest first and ties in a fixed order. Each has exactly the minutes that the trace blames on that kind, and with "other" they add up to the delay. There are none exactly when there's no delay.

It's only tested that each kind has the right name, that the order of ties is the one under *A delay's reasons*, that the board's wording keeps every minute, and that a trace never panics.

**Replaying a shift's orders gives the same shift** (shift.stet, history.stet, course.stet). It's proved that:
- Every minute that a shift has kept, and every minute of its forecast, follows from the one before by the rules above for work and driving.
- Until the last aircraft has left, an order does just what it says, and is recorded exactly when it changes something. *Send all* gives just the recommended orders.
- Each minute brings just the surprises that are due. At three hours, the relief finishes the shift by the recommendations.
- The ramp at every minute follows from the timetable, its surprises and the recorded orders alone. So replaying them, as a reload does, gives the same ramp and the same past.
- Undo replays all but the last order, and going back replays those from before the chosen minute. Neither changes an earlier minute.

That a replay records the same list of orders again is only tested.

**Also only tested:** what any other move would save, the delay to beat, that every shift comes to an end, and writing and reading the saved text. Page tests read back the cards, the map, the charts, the trace, the board, the warnings and the debrief. One checks that the board fits at 1440 px, and one works a whole shift beside the rules. Others check that the page fits at a range of widths from 320 to 1920 px, with an emulated touch screen and without. No real phone has been tried. The recommendations, the suggestion and the reasons are also compared with plain models, on generated shifts. That 10× keeps its pace was measured by hand in Chromium.

## The code

| In site/src | |
|-|-|
| rules/ | The simulation, the recommendations, the suggestion, the forecast and the trace. Only claims use history and course |
| console, clock, picking, tracing, session, saving, keys | The page's state |
| words, explain, news, bars | Plain functions that turn the rules' values into text and bars |
| views/ | The panels, each with its styles |

It uses Stet's look, icons, dialog, tabs, toasts, tooltips, shortcuts and list_keys, and extra/data_table for the departure board. These parts were left out:
- extra/undo keeps copies of a document. A shift is already its list of orders, and replaying those gives Undo, going back and saving in one way.
- extra/zoomable and extra/panes would pull the stands out of line with the cards under them.
- extra/sortable puts rows in order, and here a vehicle has one job and no queue.
- widgets/menus would hide the map while a stand is being chosen, so the choices are in the side panel.
