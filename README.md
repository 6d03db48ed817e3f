# Regularity Rally Route Timer

A route editor for vintage car rallies. It turns average speeds along a road into ideal times, and
replays a trial crew, with its delays and its faulty odometer, beside the ideal cars. It shows where
that crew could catch up, and prints the timing tables. On the day, it takes the marshals' times and
prints the real crews' results.

It's a web page with no server, written in Stet. Stet's pages are experimental, and this one has
only been tried in Chromium.

    stet run --watch    # serves it on port 8080, and needs Node 22.15 or later
    stet test           # runs the tests, some of which need Chromium
    stet test --scripts # also has Chromium print the page, and type 150 times at full speed
    stet prove          # proves the claims
    stet release        # writes the site to site/dist

## Using it

- **Lay out the route.** Drag a brass grip to trim a zone, or a marker to move it. The arrow keys
  move either by 10 m, or 100 m with Shift. Click something to type exact values, and double-click a
  lane to add to it. Blue tags show which ideal times an edit moved.
- **Zoom in** on a crowded route. Until you do, a marker that has no room moves to another row, and
  on "Seconds late" the smaller of two crowded figures is left out. A zoomed track scrolls to keep
  the item that has the keyboard's focus in sight, but follows the replay while that's moving.
- **Replay it.** Press play, or scrub with the Time slider, the Distance slider or the ruler.
- **Try a crew.** Give them delays and an odometer error, and see what catching up saves them.
  "Speedometer in mph" gives them their speeds in miles an hour.
- **Print** the score, the catch-up advice, the road book, each car's timetable or a pace table.
  A page of A4 holds at least 45 one-line rows, in 9 point type.
- **Before the day,** name the crews under Crews, set the cap and the cost of a missed control under
  Event, and print the Marshals' sheets. Their rows are taller, to write in, so 60 cars take two
  pages.
- **Enter the times** under Times, where you can also paste a list, or cancel the control. Enter and
  the arrow keys go from car to car, and past either end to the choice of control. A blank field
  clears an entry. A refused time stays in its field, so that the next ones can't land on the wrong
  cars. Correct it, or press Escape. A refused or half-typed time is still there, with the focus,
  when you come back from another tab or window. Moving on by Tab or a click drops it, with a
  warning. Actual starts, which work in the same way, and retirements go under Crews.
- **Print the Results.** 15 controls fit across A4 if none has points of over three digits, whether
  or not any are cancelled. Those that don't fit go on in another table, which has each car's place
  and total again.

The browser keeps one rally, and Save and Open keep others as files. An entry is saved when you
press Enter or leave its field or the page, and Escape drops one for the selected item. Help lists
the shortcuts. While a menu or a dialog is open, no key edits the track.

If the kept rally can't be read, the page shows the sample, and a warning that offers the text as a
file, exactly as it was kept. The warning stays through edits and reloads until you dismiss it, which
deletes the text. If there are several such texts, each has its own warning.

## The rules, and what's proved

The proofs cover the arithmetic and the edits in rules/. How the page uses those is only tested, as
the end of this section says.

**Checkpoint times come from unrounded running totals, and are rounded once.** It's proved that:

- Each ideal time is the exact sum of the pauses and of each zone's length over its speed, rounded
  to the nearest second, with a half going up.
- Each of the trial crew's times is their exact time at that control, rounded in the same way. The
  exact time is what rules/crew_model.stet gives by driving the road 10 m at a time.
- That crew never beats the limit or their top speed. They're exactly on the ideal time if nothing
  delays them, holds them back or is wrong with their odometer.
- The controls are the route's checkpoints, each once and with its own name, numbered in road order,
  and then the finish.

**Editing a zone never changes an earlier checkpoint's time.** This is proved for adding, trimming or
removing a zone or a speed limit, and for changing its speed. Every checkpoint at or before its start
keeps its place, its ideal time and the trial crew's time. If the start itself is moved, the earlier
of its two places counts. Editing a limit changes no checkpoint's ideal time.

**Catch-up advice never exceeds the speed limit.** The advice is about the time that a crew knows
they've lost, to a delay or to being held back. It's proved that:

- All along a row, the advised speed is the lower of the limit and the car's top speed.
- The rows are in road order. They say to hurry wherever that wins back lost time, and nowhere else,
  to within 10 m at a row's end.
- "Left to win" is the lost time that remains at the row's end. It may be 0 instead, if that's less
  than half of what another 10 m would gain. "Wins back" is the rest of what they had lost.

Those two figures leave out the odometer's error, so the advice may not lower the score. That a row
ends at the nearest 10 m is only tested.

**Advice in mph never exceeds the limit either, and the switch changes no time or points.** It's
proved that:

- A row's figure in mph is within the limit all along the row.
- Rounding a speed for the advice gives the nearest whole mph that's within the limit.
- The check behind "No gain at this speed" finds a gain exactly when holding a row's figure in mph
  is quicker than driving the set averages along that row, 10 m at a time.
- The switch leaves the route, the trial crew, the starts, the scoring and the day's entries alone.

It's only tested that the speed that's rounded is the row's own, and that the report, the chart and
the dashboard each show that figure. So are the rounding of "Holding" and "Held back to", and that
the report puts "No gain at this speed" on just the rows that fail that check.

**The Catch-up report's two totals are the scores with and without the advice.** It's proved that:

- Each total adds up the seconds early or late of a crew that drives that way, up to the cap, at the
  controls that aren't cancelled.
- With a true odometer, following the advice never makes the crew early, or later than ignoring it
  would. That's before their times are rounded.

The sentence that gives the totals and blames the odometer is only tested.

**An edit on the track does what was asked, or nothing.** It's proved that adding, moving or removing
an item, or moving the finish, is refused just when it should be, and then changes nothing. Otherwise
it makes that change and no other, and so does a new speed, name or length of stop. Setting the trial
crew's odometer, top speed and following of advice is only tested.

**A rally is always well formed.** It's proved that after every edit:

- The zones cover the road in order, and every item is short of the finish.
- No two items of a kind are at one place.
- Every entry belongs to a car and a control that exist.

A saved rally or a file is checked for those as it's opened, and is refused if it breaks one. A typed
number is checked against its range as it's entered.

**No edit to the route or the start list loses a marshal's entry, changes it, or gives it to another
car or control.** It's proved that:

- Those edits keep the entries, crews' names, actual starts, retirements and cancelling. A control
  that's moved takes its entries and cancelling along.
- Removing a checkpoint is refused exactly when it has an entry, and cutting off a car exactly when
  it has anything entered.
- Entering or clearing times changes just those cars' entries at that control.

Undo is outside this proof, and is only tested.

**A car's points come from its own entries, and it's never placed above a lower total.** It's proved
that the results have each car once, with the points, total, place and order that the rules below
give it. Of two placed cars, the one with the lower total has the better place. Reading a typed time
or a pasted list, and when the report says "Provisional", are only tested.

**Nothing that's entered on the day changes an ideal time, a trial crew's time or the advice.** Those
come from the route, the trial crew and the planned starts alone. It's proved that all three are left
alone by entering times, crews' names, actual starts and retirements, by cancelling, and by setting
the cap or the cost of a missed control.

**No marker hides another.** The page estimates each marker's width. It's proved that two markers in
a lane never share a row if those widths overlap, and that one leaves the first row only if another
is in its way. The same proof keeps the figures on "Seconds late" apart, but not those on "Catching
up". That the widths are enough for the text is only tested.

The proofs don't rule out a panic, which stops an action with an error. And these are only tested:

- That each click or key makes the edit that was meant, and that the figures come from the open rally.
- Undo and saving, including that a saved rally can be read back, and that one that can't is kept.
- That a file with an unknown name is refused.
- The Timetable's times of day, and the tables' text, including that the results and the Timetable
  are given the same ideal times. The printed advice, its totals and the crew's printed times are
  compared with a second, separate 10 m model in rules/sheets.tests, and the results with a separate
  scoring in rules/results.tests.
- That times typed without a pause each land on their own car, which test/typing.mjs checks.
- The tables' widths, and the rows to a page, which test/paper.mjs checks in a PDF.
- The replay, the dashboard, the charts and the "Time to gain" column, which use floats.
- All that the page draws or says. The page tests read the figures back, and compare them with a
  rally that was worked out by hand in site/src/helpers.tests.

## The other rules

- A file opens with everything that's in it, or is refused and changes nothing. One that has a name
  the page doesn't know, at any depth, is refused with that name. The kept rally is read in the same
  way. A part that has a default, such as "pauses", may be left out.
- A car is timed as it arrives, so a pause or a delay at a checkpoint counts toward the next one.
- The finish is timed like a checkpoint. A control is either of them.
- A trim may cross a checkpoint, which is then inside the zone, so its time can change.
- Speed limits have their own zones. An average above the limit is allowed, with a warning. The
  ideal cars hold the average there, and the trial crew keeps to the limit and loses time.
- The crew changes speed at the right places, but paces itself by its odometer and never notices
  the error. The advice only wins back time that they know they've lost, as early as it can, and
  never shortens a pause. Its speeds are true speeds.
- So the advice may cost points. The Catch-up report, on screen and on paper, gives the crew's total
  both following it and ignoring it, whichever they're set to do. Only where following costs more
  does it add that the odometer's error is the cause.
- A row of advice is at least 10 m long, and ends at the nearest 10 m. **A known limit** is that it
  can therefore overshoot, at worst by several seconds: a crew that's 1 s late in a 5 km/h zone is
  told to do 10 m at 80, which gains nearly 7 s, though the row says 1.
- On the rally clock and in the timetable, a time on a later day than the first start is followed by
  " +1d", " +2d" and so on.
- A route is up to 300 km in steps of 10 m, and speeds are 5 to 150 km/h in tenths. A stop or a start
  interval is up to an hour, an odometer is up to 10% out, and there are up to 150 cars. A number
  that's out of range or has too many decimals is refused with the reason, and never rounded.

## The rules for keys and fingers

No key changes a marshal's entry, except in its own field or as an Undo or Redo. Entering names and
times, and scrolling, never change the route. Those and the rules below are only tested.

- In a field with typing that isn't yet entered, and in "Paste a list", Ctrl+Z and Ctrl+Shift+Z work
  on that text alone. Anywhere else they do what the Undo and Redo buttons do, and behind a menu or a
  dialog they do nothing.
- A run of typing, a run of deleting or a paste is one step. Once a field is back to what's entered,
  Ctrl+Shift+Z still brings its typing back, until you leave it or press Ctrl+Z again.
- If you last clicked or tabbed to the reports' tabs, anything under them, or the Trial crew or Event
  settings, no key adds or removes a track item. The replay's keys, Undo and Redo still work there.
- A swipe that sets off up or down scrolls the page and does nothing else, wherever on the track it
  begins. One that sets off sideways drags a marker or a grip, or scrubs the ruler. A pen counts as
  a finger.
- Turning the mouse's wheel over a number's field doesn't step the number. It leaves the field, which
  enters anything that was typed there.

## The rules for speeds in mph

- "Speedometer in mph" is off at first, and in older files. It's kept, saved and undone like any
  edit, and changes only how a speed is written.
- With it on, "Drive at", the figures on the "Catching up" chart and the dashboard's line about the
  trial crew are in mph, and say so. Everything else stays in km and km/h, and the advice table's
  headings give both units.
- A mile is 1.609344 km. A speed is the nearest whole mph to the true one, with no allowance for the
  odometer's error.
- Advice whose nearest mph would be over the limit is 1 mph lower, alike in the report, on the chart
  and in "Catching up at". So flat out in a 40 limit is 24 mph. It may still be rounded up past the
  top speed. "Holding" and "Held back to" aren't advice, so they're always the nearest, which is
  25 mph in a 40 limit.
- The trial crew still drives the exact speed in km/h. The report's seconds and totals go by that,
  and it says so. A real crew that holds the whole mph wins back more or less.
- A row says "No gain at this speed" exactly when holding its mph figure throughout is no quicker
  than the set averages over that row, leaving out stops and the odometer's error. That's in a column
  of notes, which is only there if some row needs it, and never in km/h.

## The rules for the real crews

- Each car may have a crew's name and an actual start, and may be retired. It's scored from its
  actual start, or else its planned one. The Timetable and the replay keep the planned starts.
- A time is written 09:04:45 or 090445. At a control it may also be "missed", in capitals or not.
  Spaces around it are ignored, and anything else is refused with the reason.
- A time means the one nearest to when the car is due, and is late if it's exactly 12 hours off.
- Each line of a pasted list has a car's number and its time or "missed", separated by spaces, a tab
  or a comma. It replaces those cars' entries, as one step of Undo. A bad line, an unknown car or a
  car given twice refuses the whole list. Blank lines are skipped, but count in a line's number.
- Each second early or late costs a point, up to the cap at each control, which is 1 to 9999 or none.
  A missed control costs 1 to 9999, and never less than the cap.
- A cancelled control counts for nothing, even in ties, keeps its times, and is marked wherever
  points are shown. The cap and cancelling apply to the trial crew too, who are never in the
  results.
- The lowest total wins. Ties go to the car with more controls at zero, and then to the one with
  fewer points at the first control where they differ. Cars still equal share a place (1, 1, 3).
- A car that lacks an entry at a control that counts has no place, and makes the results provisional,
  unless it's retired. Such cars follow the placed ones, and retired cars come last, each by number.
- Entries and cancelling stay with their control when it's moved, renamed or renumbered. A checkpoint
  that has an entry can't be removed, even if it's cancelled. Nor can a car be cut off that has an
  entry, a crew's name or an actual start, or is retired.
- In the results, "–" is a missing entry or place, and "×" a cancelled control. Its heading says
  "cancelled", or has "×" if the table has no room for the word, and the note above names it.
- A retired car keeps its points so far, and is still on the marshals' sheets.
- Each marshal's sheet begins a new page, and nothing that's printed with it gives an ideal time.
- A file from before there were entries opens with nothing entered.

## The code

In site/src, rules/ has the arithmetic and the claims, with no vars or views. state/ has the open
rally, the selection and the replay, and views/ draws them. In rules/, crew_model.stet,
edit_model.stet and results_model.stet say what the claims mean, and proofs/ has the lemmas. None of
those ever runs.

The page uses Stet's look, data table, undo, tabs, menus, dialog, toasts, tooltips, shortcuts, icons
and file button. These parts might have fitted, and were left:

- extra/data_table/grid pastes by position, where a marshal's list goes by the car's number. So the
  times are plain fields in the data table.
- widgets/range_slider has two thumbs, and a lane has any number of boundaries.
- extra/panes sizes things in pixels and pushes their neighbors along, where a trim is in distance
  and mustn't move another boundary.
- extra/sortable puts things in order, and a marker is dropped at a distance.
- extra/zoomable and extra/gestures enlarge a whole picture. The track only stretches sideways, and
  its labels keep their size.
