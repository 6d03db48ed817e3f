# Reviews

## 2027-01-08, at 42718c3

One bug was found. Everything here was seen in the built page, in Chromium on Linux.

### Bug: Ctrl+Z after adding something keeps it, and erases a marshal's entry

**Input.** Open the sample, and go to Times.

1. Type `09:04:45` and Enter for car 1, and then `09:06:50` and Enter for car 2.
2. Press the + on the Pauses lane, as if by mistake. A 30 s pause appears at 9.40 km.
3. Press Ctrl+Z, which Help lists as Undo. Then click Results.

**The right answer.** The pause goes, since it was the last edit, and both times stay. Doing nothing
would at least be safe. README.md says that no edit loses a marshal's entry, and nobody asked to
clear this one.

**What it did.** The pause stayed, so the finish is due at 23:08 and not 22:38, and every car is
scored against the wrong time from CP 3 on. The focus jumped to car 2's time and emptied it, and
leaving the field saved that. Results has "–" for car 2 at CP 1, where it had 7 points. There's no
message. With three times entered, three presses erased all three, and the pause was still there.
The Undo button brings an entry back, but only until a reload.

- An entry of `missed` is lost in the same way. A time typed as `090445` wasn't.
- So is other typing. After adding a checkpoint, Ctrl+Z kept it, and instead erased a crew's name,
  put the rally's old name back, or put the top speed back from 70 to 65, whichever was typed last.
- Ctrl+Z in the empty "Paste a list" box erases the last time too.
- If nothing has been typed since the page opened, Ctrl+Z after adding does nothing.

### For the owner to decide

These aren't counted as bugs, since each is documented or could be wanted. Worst first:

1. **Advice in mph can make a crew later, while it says that they catch up.** Take 10 km at an
   average of 39 in a 40 limit, with a 20 s delay at 1.00 km. The row is "1.00 to 9.67, drive at 24,
   wins back 20.0 s", and the report says that following it loses 0 points. But 24 mph is 38.6 km/h,
   so a real crew ends 28 s late, against 20 if they ignore it. In the sample, the row that says
   12.0 s wins 7.8 at 24 mph. Should such a row carry a warning? This goes with the open question in
   README.md.
2. **Backspace can remove a track item from far down the page.** In the sample, click the 15 s
   pause, go to Crews, tick a car as retired and press Backspace. The pause goes with no message,
   and every later ideal time is 15 s sooner.
3. **A list that's typed but not entered is lost** on going from Times to Crews and back.
4. **A refused time doesn't stay in its field if it's left by Tab.** There's a warning, and the next
   time lands on the right car. README.md says that it stays.
5. **A row of advice can overshoot,** as README.md says. At 1 s late in a 5 km/h zone, the row says
   that it wins 1.0 s, and driving it gains nearly 7.

### Tried, with nothing wrong

- 200 random rallies against a separate model in exact fractions: ideal and trial times, both totals,
  the advice in both units in the report, chart and dashboard, the road book, timetable, pace table
  and results. They had routes from 10 m, extreme speeds and odometers, items at one place, starts
  around midnight, times 12 hours off, ties, caps, cancelling and retirements.
- 300 km with 150 cars, at up to 300 zones, 300 limits and 60 checkpoints. A nudge took up to 0.3 s,
  or 2 s with the finest pace table open. At 30 checkpoints, the PDFs of the results, timetable and
  marshals' sheets had every row. The 155 pages of marshals' sheets took 19 s.
- Files that were cut short, or had a repeated name, a byte order mark or too many decimals. An
  unreadable kept rally, full storage, two tabs, and replacing a rally and undoing that.
- Pasted lists, decimal commas, odd names, and dragging a checkpoint with entries past another.
- 1,200 random clicks, drags and keys, with no error, and a rally that read back.

Not tried: other browsers, touch, and a real printer.
