# Regularity Rally Route Timer

A route editor for vintage car rallies. It turns average speeds along a road into ideal times, and
replays a trial crew, with its delays and its faulty odometer, beside the ideal cars. It shows where
that crew could catch up, and prints the timing tables.

It's a web page with no server, written in Stet. Stet's pages are experimental, and this one has
only been tried in Chromium.

    stet run --watch    # serves it on port 8080, and needs Node 22.15 or later
    stet test           # runs the tests, some of which need Chromium
    stet prove          # proves the claims
    stet release        # writes the site to site/dist

## Using it

- **Lay out the route.** Drag a brass grip to trim a zone, or a marker to move it. The arrow keys
  move either by 10 m, or 100 m with Shift. Click something to type exact values, and double-click a
  lane to add to it. Blue tags show which times an edit moved.
- **Replay it.** Press play, or scrub with the Time slider, the Distance slider or the ruler.
- **Try a crew.** Give them delays and an odometer error, and see what catching up saves them.
- **Print** the score, the catch-up advice, the road book, each car's timetable or a pace table.

The browser keeps one rally, and Save and Open keep others as files. Help lists the shortcuts.

## The rules, and what's proved

**Checkpoint times come from unrounded running totals, and are rounded once.** It's proved that each
ideal time is the exact sum of the pauses and of each zone's length over its speed, rounded to the
nearest second, with a half going up. The trial crew's times are also exact fractions that are
rounded once, but that's only tested.

**Editing a zone never changes an earlier checkpoint's time.** It's proved that adding, trimming or
removing a zone, or changing its speed, leaves the place and the unrounded ideal time of every
checkpoint at or before the zone's start. For a trim, that's the earlier of its old and new starts.
It's also proved that editing a speed limit changes no checkpoint's ideal time. That an edit makes
the change that was asked for is only tested.

**Catch-up advice never exceeds the speed limit.** It's proved that each advised speed is within the
limit at every point that the advice covers, and within the car's top speed. That a late crew does
get advice, and that it wins back the time it promises, are only tested.

It's proved too that zones cover the road in order, that nothing lies beyond the finish, and that an
edit that's refused changes nothing. A saved rally that breaks the first two isn't opened.

The proofs are about calls that return, and don't rule out a panic. The crew's run, the score, the
replay and everything that the page draws or prints are only tested. The page tests read the figures
back, and compare them with a rally that was worked out by hand in site/src/helpers.tests.

## Where the brief was silent

- If a zone's start is dragged back over a checkpoint, that checkpoint is then inside the zone and
  not earlier than it, so its time does change.
- A car is timed as it arrives, so a pause or a delay at a checkpoint counts toward the next one.
- The finish is timed like a checkpoint. Each second early or late costs a point, with no cap.
- Speed limits have their own zones. An average above the limit is allowed, with a warning. The
  ideal cars hold the average there, and the trial crew keeps to the limit and loses time.
- The crew changes speed at the right places, but paces itself by its odometer and never notices
  the error. The advice only wins back time that they know they've lost, as early as it can, and
  never shortens a pause. Its speeds are true speeds.
- A route is up to 300 km in steps of 10 m, and speeds are 5 to 150 km/h in tenths. A stop or a start
  interval is up to an hour, an odometer is up to 10% out, and there are up to 150 cars.

## The code

In site/src, rules/ has the arithmetic and the claims, with no vars or views. state/ has the open
rally, the selection and the replay, and views/ draws them.

The page uses Stet's look, data table, undo, tabs, menus, dialog, toasts, tooltips, shortcuts, icons
and file button. These parts might have fitted, and were left:

- widgets/range_slider has two thumbs, and a lane has any number of boundaries.
- extra/panes sizes things in pixels and pushes their neighbors along, where a trim is in distance
  and mustn't move another boundary.
- extra/sortable puts things in order, and a marker is dropped at a distance.
- extra/zoomable and extra/gestures enlarge a whole picture. The track only stretches sideways, and
  its labels keep their size.
