# Ramp Equipment Dispatch

This is a console for an airport's ground handling coordinator, or for anyone who wants to practice that job. Six aircraft have to be unloaded, cleaned, catered, fueled, loaded and pushed back, with only two belt loaders, two fuel trucks and two tugs. As simulated flights come in late and vehicles break, the console works out every task's spare time, recommends where to send each vehicle, and traces each delay to the waits behind it.

## Starting it

It's a web page with no server, written in Stet. Stet's pages are experimental, and this one has only been tried in Chromium.

    stet run --watch    # serves it at http://127.0.0.1:8080 (needs Node 22.15 or later)
    stet prove          # proves the claims
    stet test           # runs the tests, some of them in Chromium

## Working a shift

Send the recommended vehicles and press *Play*, or go a minute at a time with *+1 min*. To overrule the console, pick a vehicle on the map or in the equipment list, and choose a stand for it. Choose a flight to see the waits behind its delay, and open *Departures* for the reasons to give its airline. Your aim is to end with less delay than the console would by itself. Press `?` for help and the keys.

For example, a first visit opens Morning wave at 06:00, with 11 min to beat.

1. Turn on *Send without asking*, choose *10×*, and press *Play*. The clock stops at 06:17, with the warning "Fueler 1 is broken for 12 min." The console suggests "Move Fueler 2 from fueling AU 317 to fueling KV 562", which "saves 4 min".
2. Press *Redirect*. The clock runs on to 06:25, where the console suggests "Move Loader 1 from loading AU 317 to unloading TN 881", which "saves 3 min".
3. Press *Redirect* again. The shift ends at 07:10, and the page says "You beat the console by 7 min" and "4 min of delay".
4. Open *Departures*. AU 317 left 2 minutes late, and its reasons are "Equipment busy 1, Driving over 1".

## What's proved, and what's only tested

It's proved that no task starts before its prerequisites finish and its vehicle has driven there, that a freed vehicle is recommended to the ready task with the least spare time, and that the minutes blamed on causes add up to each flight's delay. It's also proved that a suggestion is the redirect that saves most, taking the expected delays as given, and that replaying a shift's orders gives the same shift. The proofs cover every timetable and every series of moves, but say nothing about a call that panics, as when a number overflows, or that never ends.

All that the page shows is only tested, and so are its controls, the clock, the warnings and saving. The tests read the page back, work a whole shift on it beside the rules, and compare the recommendations, the suggestions and the reasons with plain models on generated shifts. They check that the page fits at widths from 320 to 1920 px, with an emulated touch screen and without, but no real phone has been tried. That 10× keeps its pace was measured by hand.

## The rules

### The ramp

These are proved:
- Time goes in whole minutes. A vehicle that was sent gets one stand nearer each minute, and any other stays put.
- A task gains a minute of work exactly when its aircraft and crew are there, all that it waits for is finished, and a vehicle of the right kind was sent and has arrived. That's a belt loader for the bags, a fuel truck for fueling and a tug for the pushback.
- Loading follows unloading, and the pushback follows everything. Cleaners and caterers have their own vans, and take turns at one door. The cleaners go first, unless they're late.
- A flight leaves when its pushback ends. Its delay is how many minutes that is after it was due out, or 0 if it isn't late, so leaving early doesn't make up for another's delay.
- Sending, calling off or breaking a vehicle changes that vehicle's duty and no other's, except that one whose stand is taken over is freed. An order moves no vehicle, repairs none and does no work, and a task that loses its vehicle keeps the work that was done.
- As minutes pass, a vehicle keeps its job until the task ends or it breaks down, even if it was sent ahead to a flight that's then held up. A broken one stays broken until its repair is due. From then on it's free.
- Each minute brings just the surprises that are due. After three hours, a relief finishes the shift by the recommendations.

It's only tested that every shift comes to an end.

### Spare time and estimates

These are proved:
- A ready task's **spare time** is the time until its flight is due out, less its own work and that of the tasks which wait for it. For a task that isn't ready, it's counted from the soonest that the task can start. It leaves out drives, repairs and waits for vehicles, even known ones, so a breakdown changes no spare time until the minutes pass.
- A ready task loses a minute of spare time for each minute that it waits. A flight that could be on time, with every vehicle on hand, loses that chance exactly when a task with none to spare has to wait.
- The **forecast** plays the shift out by the ramp's rules, so it allows for drives, repairs and waits. It sends just the recommended vehicles at each minute, and knows of no surprise that's still to come.

These are only tested:
- A card's **estimate**, and the expected delay, are read from the end of the forecast. Until a flight has left, its trace follows the forecast too.
- The **delay to beat** comes of following every recommendation, surprises and all.
- When a vehicle is picked, each stand shows what sending it there would save or cost. You can also call it off, or break it for 10 minutes.

### Recommendations

These are proved:
- A task that isn't ready is **coming up** if it's known to be ready within 5 minutes. That's an unloading or a fueling whose aircraft arrives by then, or a pushback when every other unfinished task of its flight is at work and ends by then. A task counts as at work if following the recommendations would put it to work this minute.
- Once the recommended vehicles are sent, a task that's coming up is ready in just the minutes that were said, unless another order or a surprise comes first.
- Each recommendation pairs a free vehicle with a task that has none, and is ready or coming up. No vehicle or task is in two.
- The ready tasks are served first, so no vehicle goes ahead while a ready task of its kind has neither a vehicle nor a recommendation. Those coming up get what's left, and are listed after them. Each group is listed by least spare time.
- For each kind of vehicle, the task with the least spare time gets the nearest free one, and so on until they run out. If two have the same spare time, the lower stand is served first.
- *Send all* gives just the recommended orders, and takes no vehicle off a job. It leaves nothing to recommend, and no vehicle idle while a task that's ready or coming up lacks one of its kind. It changes no minute of the forecast, and so no estimate.

The proofs don't say how other ties go. It's only tested that of two vehicles that are equally near, the one that's higher in the equipment list is recommended.

### Suggestions

These are proved, taking the expected delays as given:
- For each kind of vehicle with none free, the console tries moving each one that has a job to each ready task of that kind that has no vehicle. A recommended vehicle is free until it's sent, so a suggestion for its kind only comes after that.
- It **suggests** the move that saves most, exactly when that's 3 minutes or more. A tie goes to the vehicle that's higher in the equipment list, and then to the lower stand.
- A suggestion names the task that would be left. It lists just the flights whose estimates would change, in stand order, each with its minutes before and after.
- Taking it changes no other vehicle's job, and lowers the expected delay by just the saving. Picking the vehicle gives the same saving.

Only you can take a suggestion. *Send all*, *Send without asking*, the forecast, the delay to beat and the relief never do.

### The clock

These are only tested:
- *Play* waits while a vehicle is picked, and for each new suggestion. It waits for each new recommendation too, unless *Send without asking* is on, which sends them for you.
- Neither *Play* nor *+1 min* leaves a minute whose suggestion hasn't been on show. With *Send without asking* on, both first send what's recommended. If that brings a new suggestion, for another vehicle or another task, *+1 min* stays on that minute, paused, and the next press goes on. Nothing else stops *+1 min*.
- A picked vehicle's choices hide the suggestion. So if the key for *Send all* brings a new one, it also puts the vehicle down.
- *Not now* puts off all that the panel shows. A recommendation is asked about again if it was to send ahead and its task becomes ready, or if it comes back after being gone as a minute passed. A suggestion stays put off for as long as that vehicle and that task go on being suggested, and you can still take it. One that goes and comes back is new, and so is all advice after Undo.
- A key that's held acts once, except the one that goes on a minute.

### Tracing a delay

These are proved:
- A **trace** follows a chain of tasks, each of which held up the next, through to the pushback. The chain has every minute from when the aircraft was due in until it left, just once.
- Each of those minutes was really work, or a wait for the cause that's given: a late arrival, late cleaners, or a vehicle that was driving, idle, broken or busy.
- A wait with no vehicle on the way is blamed on an idle vehicle if there is one, then on a broken one, and otherwise on both being busy. A vehicle that was sent ahead counts as busy.
- The causes add up to the flight's delay. Work is never blamed, and no wait for longer than it lasted.
- The first waits use up the timetable's spare time, and the later ones are blamed. So a late arrival may cost nothing, while a later wait pays for it. Blaming it first would hide waits that the coordinator can do something about.
- The timetable is blamed for just the minutes by which the chain's work doesn't fit in it, and never for one that the flight could have saved with everything on hand.
- A flight has one **deciding** task exactly until it has left. That's the unfinished task that its chain has in the coming minute, at work or waiting, or the chain's first if the aircraft isn't due in yet. So it can have more spare time than another, and it changes as soon as an order or a surprise changes the chain.
- The debrief puts each minute under its own kind of cause, and its totals add up to the shift's delay.

These aren't proved:
- The chain is traced back from the departure, through whichever task each one waited for longest. If two end together, only one is followed. That one chain takes all the blame, so a wait may be blamed for more than avoiding it would save.
- Every task that's waiting for one kind of vehicle blames the same vehicle.
- The cards and the board mark the deciding task. A wait that's under way says how much of it has passed, as in "has waited 5 of 12 min".
- A trace never panics.

### A delay's reasons

These are proved:
- A flight's **reasons** are the kinds of cause that its trace blames, each with exactly its minutes. Waits of one kind count together, whatever their task or vehicle, and a kind that cost nothing is left out.
- Only the two costliest are named, with the costliest first, since the airlines' form has room for two delay codes. Any further minutes are "other", so they add up to the delay. There are none exactly when there's no delay.

These are only tested:
- The kinds have the debrief's names, and ties go in this order: Equipment busy, Driving over, Left idle, Breakdowns, Late arrivals, Late cleaners, Tight timetable.
- The board's last column, *Reasons*, words every minute, as in "Breakdowns 10, Driving over 5, other 3", and is empty for a flight with no delay. A flight that hasn't left shows the reasons for its estimate, worked out afresh after every minute, order and Undo.

### Warnings

These are only tested:
- A breakdown, a late arrival or the relief brings a warning for four seconds, but a vehicle that you break doesn't. A minute's warnings replace those from earlier minutes, and the radio keeps them all.
- Starting a shift, working it again, Undo and going back take the warnings down at once. A surprise that comes again warns again.

### Shifts, Undo and saving

These are proved:
- Until the last aircraft has left, an order does just what it says, and is recorded exactly when it changes something.
- Each minute of a shift follows from the one before by the ramp's rules, and so from the timetable, its surprises and the recorded orders alone. Replaying them, as a reload does, gives the same ramp and the same past.
- Undo replays all but the last order. Going back, to try one of a trace's waits again, replays those from before the chosen minute. Neither changes an earlier minute.

These are only tested:
- A replay records the same list of orders again, and the saved text reads back as it was written.
- There are three named shifts and 9,999 numbered ones. A shift starts paused, with the speed and *Send without asking* that you last chose.
- The shift and your best results are kept in the browser. A tab that you've worked in keeps its own shift through a reload, and a new tab opens the one that changed last. A reload comes back paused, at 1×, and asking before it sends.
- A saved shift opens with its orders as they were given, though one that an older version's relief finished may end differently. A best result stays until you better it, even if it no longer beats the console.

Undo has no redo, *Work it again* drops the finished shift without asking, and only the shift that changed last outlasts its tab.

### The screen

These are only tested:
- From 320 px up, with touch or without, the page never scrolls sideways, though the map and the board may scroll within their panels. At 1440 px the whole board shows, with a line for each flight.
- Every control in the top bar and every warning is wholly on the screen, and none covers another. On a touch screen the bar's buttons keep their full height, and are at least 30 px wide.
- On a phone the title and the score scroll away, and the clock and its controls stay. Each flight on the board is a card, which has no *Reasons* line if it's on time. Below 360 px, *Play* has no icon.

## The code

The rules are in site/src/rules, which has no vars or views, and has all the claims.

| In site/src | What's there |
|-|-|
| rules/tasks, turn, vehicle, ramp, scenario | The ramp at one minute, and the timetables |
| rules/spare, coming, advice, forecast, suggestion | Spare time, the recommendations, the forecast and the suggestion |
| rules/activity, errand | What a task is doing, and what a vehicle that was sent is doing |
| rules/trace, blame | The traces, the reasons and the debrief's totals |
| rules/shift | A shift's orders and minutes, and replaying them |
| rules/advice_proofs, history, course | Definitions and lemmas that only claims use |
| console, session, saving | The shift that's on show, starting one or going back in it, and keeping it |
| clock | Running the clock, and when it waits |
| picking, tracing, keys, warnings | The picked vehicle, the traced flight, the shortcuts and the warnings |
| words, explain, news, bars, classes | Plain functions that turn the rules' values into text, bars and class names |
| app, views/ | The page and its panels, each with its styles. Those that they share are in site/style.css |
| playing.tests, board.tests | The page tests' helpers, which open and work a shift, and read the board |
| layout.tests | The tests that the page fits the screen. Other tests are beside their code |

It uses Stet's look, icons, dialog, tabs, toasts, tooltips, shortcuts and list_keys, and extra/data_table for the departure board. These parts were left out:
- extra/undo keeps copies of a document. A shift is already its list of orders, and replaying those gives Undo, going back and saving in one way.
- extra/zoomable and extra/panes would pull the stands out of line with the cards under them.
- extra/sortable puts rows in order, and here a vehicle has one job and no queue.
- widgets/menus would hide the map while a stand is being chosen, so the choices are in the side panel.
