# Regularity Rally Route Timer

This page helps an organizer to plan and score a regularity rally. That's an event for vintage cars
in which the aim isn't to be fastest. Each crew tries to hold the average speeds that are set along
the road, and loses a point for each second that it's early or late. The lowest total wins.

A **control** is a place where the cars are timed, which is either a checkpoint or the finish. A
**marshal** stands there, and writes down when each car arrives. A control's **ideal time** is how
long a car takes to reach it by holding every average exactly, and stopping for each planned pause.

The **trial crew** is an imaginary crew that tries out your route before the day. You give them
delays and a faulty odometer, and the page replays them beside ideal cars, and advises where they
could catch up without speeding. The page also prints the timing tables. On the day, it takes the
marshals' times and prints the real crews' results.

## Running it

It's a web page with no server, written in Stet. Run this in the project's folder, with Node 22.15
or later, and then open http://127.0.0.1:8080.

    stet run --watch

Stet's pages are experimental, and this one has only been tried in Chromium.

### Your first rally

The page opens with a sample. The route is drawn as a track, with a lane for each kind of item. The
selected item's fields are beside it, and the reports are in tabs below it.

1. Press **New**, and then **Empty rally**. You have 10 km at an average of 45 km/h, with a speed
   limit of 80. Six cars start a minute apart, from 09:00.
2. Click the zone marked 45 in the Average speed lane. Type `40` in "Average speed (km/h)", in place
   of what's there, and press Enter. The finish's ideal time goes from 13:20 to **15:00**.
3. Double-click the middle of the Checkpoints lane. Type `4` in "At (km)", and press Enter. The new
   checkpoint, CP 1, has an ideal time of **6:00**.
4. Double-click the middle of the Crew delays lane, which holds the trial crew up for 30 seconds.
   Type `3.6` in "At (km)", and press Enter.
5. Press **Catch-up**. The advice is to drive at **80** from **3.60 to 4.27** km, which wins back
   30.0 s. CP 1 comes before they've caught up, so the report says "The trial crew loses 12 points
   following the advice, and 60 ignoring it."
6. Press **Times**, and choose **CP 1** in the list beside Print. Click car 1's time, type the
   marshal's `09:06:07`, and press Enter. The car is **7 s late**, and has **7** points.
7. Choose **Finish** in that list, and enter `09:14:58` for car 1 in the same way. It's
   **2 s early**, and has **2** points there.
8. Press **Results**. Car 1 is first, with a total of **9**. The results are provisional, since the
   other cars have no times yet.

For a real event, name the crews under Crews, and set the cap on points and the cost of a missed
control under Event. Print prints whichever report is open, so use it for the Marshals' sheets
before the day, and for the Results after it. Help lists the keyboard's shortcuts.

## What's proved

A proved rule holds for every input. The proofs cover the arithmetic and the edits in site/src/rules.
They don't rule out a panic, which stops an action with an error.

**Checkpoint times come from unrounded running totals, and are rounded once.**

- Each ideal time is the exact sum of the pauses and of each zone's length over its speed, rounded
  to the nearest second, with a half going up.
- Each of the trial crew's times is their exact time at that control, rounded in the same way. The
  exact time is what rules/crew_model.stet gives by driving the road 10 m at a time.
- That crew never beats the limit or their top speed. They're exactly on the ideal time if nothing
  delays them, holds them back or is wrong with their odometer.
- The controls are the route's checkpoints, each once and with its own name, numbered in road order,
  and then the finish.

**Editing a zone never changes an earlier checkpoint's time.** This holds for adding, trimming or
removing a zone or a speed limit, and for changing its speed. Every checkpoint at or before its start
keeps its place, its ideal time and the trial crew's time. If the start itself is moved, the earlier
of its two places counts. Editing a limit changes no checkpoint's ideal time.

**Catch-up advice never exceeds the speed limit.** Lost time here is what the crew knows they've
lost, to a delay or to being held back.

- All along a row, the advised speed is the lower of the limit and the car's top speed.
- The rows are in road order. They say to hurry wherever that wins back lost time, and nowhere else,
  to within 10 m at a row's end.
- "Left to win" is the lost time that remains at the row's end. It may be 0 instead, if that's less
  than half of what another 10 m would gain. "Wins back" is the rest of what they had lost.

**Advice in mph never exceeds the limit either, and switching to mph changes no time or points.**

- A row's figure in mph is within the limit all along the row.
- Rounding a speed for the advice gives the nearest whole mph that's within the limit.
- The check behind "No gain at this speed" finds a gain exactly when holding a row's figure in mph
  is quicker than driving the set averages along that row, 10 m at a time.
- The switch leaves the route, the trial crew, the starts, the scoring and the day's entries alone.

**The Catch-up report's two totals are the scores with and without the advice.**

- Each total adds up the seconds early or late of a crew that drives that way, up to the cap, at the
  controls that aren't cancelled.
- With a true odometer, following the advice never makes the crew early, or later than ignoring it
  would. That's before their times are rounded.

**An edit on the track does what was asked, or nothing.** Adding, moving or removing an item, or
moving the finish, is refused just when it should be, and then changes nothing. Otherwise it makes
that change and no other, and so does a new speed, name or length of stop.

**A rally is well formed after every edit.**

- The zones cover the road in order, and every item is short of the finish.
- No two items of a kind are at one place.
- Every entry, which is a marshal's time or "missed", belongs to a car and a control that exist.

**No edit to the route or the start list loses a marshal's entry, changes it, or gives it to another
car or control.**

- Those edits keep the entries, crews' names, actual starts, retirements and cancelling. A control
  that's moved, renamed or renumbered takes its entries and cancelling along.
- Removing a checkpoint is refused exactly when it has an entry, even if it's cancelled. Cutting off
  a car is refused exactly when it has an entry, a crew's name or an actual start, or is retired.
- Entering or clearing times changes just those cars' entries at that control.

**A car's points come from its own entries, and it's never placed above a lower total.** The results
have each car once, with the points, total, place and order that [Points and
places](#points-and-places) gives it. Of two placed cars, the one with the lower total has the better
place.

**Nothing that's entered on the day changes an ideal time, a trial crew's time or the advice.** Those
come from the route, the trial crew and the planned starts alone. All three are left alone by
entering times, crews' names, actual starts and retirements, by cancelling, and by setting the cap or
the cost of a missed control.

**No marker hides another,** going by the page's estimate of each one's width. Two markers in a lane
never share a row if those widths overlap, and one leaves the first row only if another is in its
way. The same proof keeps the figures on "Seconds late" apart, but not those on "Catching up".

## What's only tested

- **How the page uses the proved rules** is only tested. That's whether each click, key, swipe or
  stroke of a pen makes the edit that was meant, and whether the figures come from the open rally.
- **Some edits** have no proof. They are Undo and Redo, and setting the trial crew's odometer, top
  speed and following of advice.
- **Reading what's typed** is tested, for numbers, times and pasted lists. test/typing.mjs checks
  that 150 times typed without a pause each land on their own car.
- **Saving and opening** are tested, including that a saved rally can be read back, that one that
  can't is kept, and that a file with an unknown name is refused.
- **In the advice,** it's only tested that a row ends at the nearest 10 m. So is the sentence that
  gives the totals and blames the odometer.
- **In mph,** it's only tested that the speed that's rounded is the row's own, and that the report,
  the chart and the dashboard each show that figure. So are the rounding of "Holding" and "Held back
  to", and that "No gain at this speed" is on just the rows that fail its check.
- **The tables' text** is tested, including the Timetable's times of day, when the results say
  "Provisional", and that those two are given the same ideal times. The printed advice, its totals
  and the crew's printed times are compared with a second, separate 10 m model in rules/sheets.tests,
  and the results with a separate scoring in rules/results.tests.
- **Sizes** are tested, both the tables' widths and that each marker's estimated width is enough for
  its text. test/paper.mjs checks the rows to a page in a PDF.
- **The replay, the dashboard, the charts and "Time to gain"** use floats, and are only tested.
- **All that the page draws or says** is only tested. The page tests read the figures back, and
  compare them with a rally that was worked out by hand in site/src/helpers.tests. One follows the
  example above.

## The rules

These are the rules that [What's proved](#whats-proved) doesn't already give.

### The route and its times

- A route is up to 300 km in steps of 10 m, and speeds are 5 to 150 km/h in tenths. A stop or a start
  interval is up to an hour, an odometer is up to 10% out, and there are up to 150 cars. A number
  that's out of range or has too many decimals is refused with the reason, and never rounded.
- A car is timed as it arrives, so a pause or a delay at a checkpoint counts toward the next control.
- A trim may cross a checkpoint, which is then inside the zone, so its time can change.
- Speed limits have their own zones. An average above the limit is allowed, with a warning. The
  ideal cars hold the average there, and the trial crew keeps to the limit and loses time.
- On the rally clock and in the timetable, a time on a later day than the first start is followed by
  " +1d", " +2d" and so on.

### The track and the replay

- Drag a brass grip to trim a zone, or a marker to move it. The arrow keys move either by 10 m, or
  100 m with Shift. Click something to type exact values, and double-click a lane to add to it. Blue
  tags show which ideal times an edit moved.
- To replay the rally, press play, or scrub with the Time slider, the Distance slider or the ruler.
- A swipe that sets off up or down scrolls the page and does nothing else, wherever on the track it
  begins. One that sets off sideways drags a marker or a grip, or scrubs the ruler. A pen counts as
  a finger.
- Until you zoom in on a crowded route, a marker that has no room moves to another row, and on
  "Seconds late" the smaller of two crowded figures is left out.
- A zoomed track scrolls to keep the item that has the keyboard's focus in sight, but follows the
  replay while that's moving.

### Fields and keys

- What's typed in a field is entered and saved when you press Enter, or leave the field or the page.
  Escape drops what's typed for the selected item.
- Turning the mouse's wheel over a number's field doesn't step the number. It leaves the field, which
  enters anything that was typed there.
- No key changes a marshal's entry, except in its own field or as an Undo or Redo. Entering names and
  times, and scrolling, never change the route.
- If you last clicked or tabbed to the reports' tabs, anything under them, or the Trial crew or Event
  settings, no key adds or removes a track item. The other shortcuts work there.
- While a menu or a dialog is open, no key edits the track, and no shortcut works.

### Undo and Redo

- In a field with typing that isn't yet entered, and in "Paste a list", the shortcuts Ctrl+Z and
  Ctrl+Shift+Z work on that text alone. Anywhere else they do what the Undo and Redo buttons do.
- Within a field, a run of typing, a run of deleting or a paste is one step. Once a field is back to
  what's entered, Ctrl+Shift+Z still brings its typing back, until you leave it or press Ctrl+Z again.
- Entering a whole pasted list is one step of Undo.

### The trial crew and the advice

- The crew changes speed at the right places, but paces itself by its odometer and never notices
  the error.
- The advice wins back lost time as early as it can, and never shortens a pause. Its speeds are true
  speeds. A row is at least 10 m long, and ends at the nearest 10 m.
- The advice and its seconds leave out the odometer's error, so following it may cost points. The
  Catch-up report, on screen and on paper, gives the crew's total both following it and ignoring it,
  whichever they're set to do. Only where following costs more does it add that the odometer's error
  is the cause.

### Speeds in mph

- "Speedometer in mph" is off at first, and switching it is an edit like any other.
- With it on, "Drive at", the figures on the "Catching up" chart and the dashboard's line about the
  trial crew are in mph, and say so. Everything else is in km and km/h, and the advice table's
  headings give both units.
- A mile is 1.609344 km. A speed is the nearest whole mph to the true one, with no allowance for the
  odometer's error.
- Advice whose nearest mph would be over the limit is 1 mph lower, alike in the report, on the chart
  and in "Catching up at". So flat out in a 40 limit is 24 mph. It may still be rounded up past the
  top speed. "Holding" and "Held back to" aren't advice, so they're always the nearest, which is
  25 mph in a 40 limit.
- The trial crew drives the exact speed in km/h. The report's seconds and totals go by that, and it
  says so. A real crew that holds the whole mph wins back more or less.
- A row says "No gain at this speed" exactly when holding its mph figure throughout is no quicker
  than the set averages over that row, leaving out stops and the odometer's error. That's in a column
  of notes, which is only there if some row needs it, and never in km/h.

### Entering crews and times

- Under Crews, each car may be given a crew's name and an actual start, and may be retired. Under
  Times, you enter one control's times, paste a list of them, or cancel the control.
- Enter and the arrow keys go from car to car. Under Times they go on past either end, to the choice
  of control. A blank field clears what was entered.
- A time or an actual start is written 09:04:45 or 090445. At a control it may also be "missed", in
  capitals or not. Spaces around it are ignored.
- Anything else is refused with the reason, and stays in its field, so that the next times can't land
  on the wrong cars. Correct it, or press Escape. A refused or half-typed time is still there, with
  the focus, when you come back from another tab or window. Moving on by Tab or a click drops it,
  with a warning.
- Each line of a pasted list has a car's number and its time or "missed", separated by spaces, a tab
  or a comma. The list replaces those cars' entries. A bad line, an unknown car or a car given twice
  refuses the whole list. Blank lines are skipped, but count in a line's number.

### Points and places

- A car is scored from its actual start, or else its planned one.
- A time means the one nearest to when the car is due, and is late if it's exactly 12 hours off.
- Each second early or late costs a point, up to the cap at each control, which is 1 to 9999 or none.
  A missed control costs 1 to 9999, and never less than the cap.
- A cancelled control keeps its times, but counts for nothing, even in ties.
- The lowest total wins. Ties go to the car with more controls at zero, and then to the one with
  fewer points at the first control where they differ. Cars still equal share a place (1, 1, 3).
- A car that lacks an entry at a control that counts has no place. Such cars follow the placed ones,
  and retired cars come last, each by number. A retired car keeps its points so far.
- The cap and cancelling apply to the trial crew too, who are never in the results.

### The reports and printing

- Every report can be printed. A page of A4 holds at least 45 one-line rows, in 9 point type.
- The Timetable goes by the planned starts, and so does the replay.
- Each marshal's sheet begins a new page, and lists every car, even a retired one. Its rows are
  taller, to write in, so 60 cars take two pages. Nothing that's printed with it gives an ideal time.
- The results are provisional while a car that isn't retired lacks an entry at a control that counts.
  They show a missing entry or place as "–".
- A cancelled control is marked wherever points are shown. In the results its points are "×". Its
  heading says "cancelled", or has "×" if the table has no room for the word, and the note above
  names it.
- The results fit 15 controls across A4 if none has points of over three digits, whether or not any
  are cancelled. Those that don't fit go on in another table, which has each car's place and total
  again.

### Saving and opening

- The browser keeps one rally, and Save and Open keep others as files. Both are read in the same way.
- A file opens with everything that's in it, or is refused and changes nothing. It's refused if its
  rally isn't well formed. One that has a name the page doesn't know, at any depth, is refused with
  that name.
- A part that has a default, such as "pauses", may be left out. So an older file opens in km/h, and
  one from before there were entries opens with nothing entered.
- If the kept rally can't be read, the page shows the sample, and a warning that offers the text as a
  file, exactly as it was kept. The warning stays through edits and reloads until you dismiss it,
  which deletes the text. If there are several such texts, each has its own warning.

## Known limits

- A row of advice can overshoot, since it goes by whole steps of 10 m. At worst that's by several
  seconds: a crew that's 1 s late in a 5 km/h zone is told to do 10 m at 80, which gains nearly 7 s,
  though the row says 1.
- A pasted − or – in "Odometer error" is dropped, so −2.5 is taken as 2.5.
- A list that's typed but not entered is lost on going to another report.
- A time typed after the last car's is ignored, with no warning.
- Closing a refused time's warning drops that time, and leaves the focus in its empty field.
- The keys that add and remove still work from the masthead's buttons and the selection panel, so S
  after a Tab out of "Rally name" adds a pause.

## The code

    stet test           # runs the tests, some of which need Chromium
    stet test --scripts # also has Chromium print the page, type at full speed and use a pen
    stet prove          # proves the claims
    stet release        # writes the site to site/dist

In site/src, rules/ has the arithmetic and the claims, with no vars or views. state/ has the open
rally, the selection and the replay, and views/ draws them. Each report is one view in
views/reports/, and views/tables.stet chooses among them. A file's tests are beside it, and the page
tests share helpers.tests.

In rules/, crew_model.stet, edit_model.stet and results_model.stet say what the claims mean, and
proofs/ has the lemmas. None of those ever runs.

The page uses Stet's look, data table, undo, tabs, menus, dialog, toasts, tooltips, shortcuts, icons
and file button. These parts might have fitted, and were left:

- extra/data_table/grid pastes by position, where a marshal's list goes by the car's number. So the
  times are plain fields in the data table.
- widgets/range_slider has two thumbs, and a lane has any number of boundaries.
- extra/panes sizes things in pixels and pushes their neighbors along, where a trim is in distance
  and mustn't move another boundary.
- extra/sortable puts things in order, and a marker is dropped at a distance.
- extra/zoomable and extra/gestures enlarge a whole picture. The track only stretches sideways, and
  its labels keep their size.
