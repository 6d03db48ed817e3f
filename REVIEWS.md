# Reviews

## 2027-01-08, second review, at 855a804

One new bug was found. The code hasn't changed since the first review, below, so its Ctrl+Z bug is
still open. Everything here was seen in the built page, in headless Chromium on Linux.

### Bug: after a look at another browser tab, a refused time is gone, and the next land on the wrong cars

**Input.** Open the sample, go to Times, and click car 1's field. The marshal's list is in another
tab, and has `9:04:45`, `09:06:50` and `09:08:40` for cars 1 to 3.

1. Type `9:04:45` and Enter. It's refused for its one-digit hour, and stays in the field.
2. Go to the other tab to read the next times, and come back after 9 s.
3. Type `09:06:50` and Enter, and then `09:08:40` and Enter.

**The right answer.** `9:04:45` is still in the field, and both times are refused, which is what
happens without step 2. README.md says: "A refused time stays in its field, so that the next ones
can't land on the wrong cars." It wasn't corrected, Escape wasn't pressed, and the focus is still there.

**What it did.** On coming back, car 1's field was empty and had the focus, and the warning had
gone. Both times were accepted and saved, each a car too early. Results has 127 points for car 1,
117 for car 2 and "–" for car 3, where the list gives them 2, 7 and 3.

- After 1 s or 4 s away the warning still shows, but the times land on the wrong cars just the same.
- So do actual starts under Crews: car 2's `09:02:30` was saved as car 1's.
- A half-typed `09:04:` is dropped too, with no warning left on coming back.
- This isn't the first review's point 4. There, Tab moves on, so the next time goes to the right car.

### For the owner to decide

These aren't counted as bugs, since each could be wanted or comes from the browser. Worst first:

1. **A name typed in the wrong place edits the route.** Under Crews, type `Ann Lee`, Tab twice, and
   `Sam Hill` and Enter. The focus was on "Retired", so the S adds a 30 s pause called "am Hill", and
   the finish goes from 22:38 to 23:08. The page jumps up to the track, with no message. Should the
   one-letter shortcuts work from the tables? This goes with the first review's point 2.
2. **On a phone, a swipe to scroll that begins on a marker moves it.** At 390 px wide, a swipe of
   150 px up and 10 px across moved CP 2 from 7.10 to 7.39 km, and its ideal time by 21 s. Its
   entries would be scored against that. Should the route be locked once there are entries?
3. **A pasted minus can lose its sign.** `−2.5` or `–2.5`, as a word processor writes it, is taken
   in "Odometer error" as +2.5, with no warning.
4. **A time typed after the last car's is ignored, with no warning,** though one left over is a sign
   that the others are a car out. A second Down arrow there changes the control.

### Tried, with nothing wrong

- The replay of 60 random rallies against a separate 10 m model, at 992 places on the two sliders:
  the clock, road km, odometer, points, lateness and where the ideal cars are drawn.
- The blue tags after 226 nudges, and that no markers overlap, at widths from 390 to 1,900 px.
- Typing while the replay plays, and playing 300 km with 150 cars, at about 40 frames a second.
- The chosen control, as checkpoints are added, removed, moved past it and put back by Undo.
- Emulated touch: taps, drags, two fingers, and leaving a half-typed field. Japanese input in a name.
- Back, with and without the browser's page cache. A frozen tab beside a live one, and blocked storage.
- Opening one file twice, a Latin-1 file, and files with a car or a control twice. Saving with a
  time not yet entered, and undoing 131 steps to get a replaced rally back.
- PDFs in dark mode and with a message showing, and every report at A4 width with 100-letter names.

Not tried: other browsers, a real phone or printer, and switching to another program's window.

## 2027-01-08, at 42718c3

One bug was found. Everything here was seen in the built page, in Chromium on Linux.

### Bug: Ctrl+Z after adding something keeps it, and erases a marshal's entry

**Input.** Open the sample, and go to Times.

1. Type `09:04:45` and Enter for car 1, and then `09:06:50` and Enter for car 2.
2. Press the + on the Pauses lane, as if by mistake. A 30 s pause appears at 9.40 km.
3. Press Ctrl+Z, which Help lists as Undo. Then click Results.

**The right answer.** The pause goes, since it was the last edit, and both times stay. Doing nothing
would at least be safe. README.md says that no edit loses a marshal's entry, and nobody asked to
clear this one.

**What it did.** The pause stayed, so the finish is due at 23:08 and not 22:38, and every car is
scored against the wrong time from CP 3 on. The focus jumped to car 2's time and emptied it, and
leaving the field saved that. Results has "–" for car 2 at CP 1, where it had 7 points. There's no
message. With three times entered, three presses erased all three, and the pause was still there.
The Undo button brings an entry back, but only until a reload.

- An entry of `missed` is lost in the same way. A time typed as `090445` wasn't.
- So is other typing. After adding a checkpoint, Ctrl+Z kept it, and instead erased a crew's name,
  put the rally's old name back, or put the top speed back from 70 to 65, whichever was typed last.
- Ctrl+Z in the empty "Paste a list" box erases the last time too.
- If nothing has been typed since the page opened, Ctrl+Z after adding does nothing.

### For the owner to decide

These aren't counted as bugs, since each is documented or could be wanted. Worst first:

1. **Advice in mph can make a crew later, while it says that they catch up.** Take 10 km at an
   average of 39 in a 40 limit, with a 20 s delay at 1.00 km. The row is "1.00 to 9.67, drive at 24,
   wins back 20.0 s", and the report says that following it loses 0 points. But 24 mph is 38.6 km/h,
   so a real crew ends 28 s late, against 20 if they ignore it. In the sample, the row that says
   12.0 s wins 7.8 at 24 mph. Should such a row carry a warning? This goes with the open question in
   README.md.
2. **Backspace can remove a track item from far down the page.** In the sample, click the 15 s
   pause, go to Crews, tick a car as retired and press Backspace. The pause goes with no message,
   and every later ideal time is 15 s sooner.
3. **A list that's typed but not entered is lost** on going from Times to Crews and back.
4. **A refused time doesn't stay in its field if it's left by Tab.** There's a warning, and the next
   time lands on the right car. README.md says that it stays.
5. **A row of advice can overshoot,** as README.md says. At 1 s late in a 5 km/h zone, the row says
   that it wins 1.0 s, and driving it gains nearly 7.

### Tried, with nothing wrong

- 200 random rallies against a separate model in exact fractions: ideal and trial times, both totals,
  the advice in both units in the report, chart and dashboard, the road book, timetable, pace table
  and results. They had routes from 10 m, extreme speeds and odometers, items at one place, starts
  around midnight, times 12 hours off, ties, caps, cancelling and retirements.
- 300 km with 150 cars, at up to 300 zones, 300 limits and 60 checkpoints. A nudge took up to 0.3 s,
  or 2 s with the finest pace table open. At 30 checkpoints, the PDFs of the results, timetable and
  marshals' sheets had every row. The 155 pages of marshals' sheets took 19 s.
- Files that were cut short, or had a repeated name, a byte order mark or too many decimals. An
  unreadable kept rally, full storage, two tabs, and replacing a rally and undoing that.
- Pasted lists, decimal commas, odd names, and dragging a checkpoint with entries past another.
- 1,200 random clicks, drags and keys, with no error, and a rally that read back.

Not tried: other browsers, touch, and a real printer.
