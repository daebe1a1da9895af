# The Picket Fence Cinema

Cycle down a lane where striped walls, seen through fences, turn into moving pictures. Each wall holds
a few frames cut into strips, and each plays at its own distance and speed. There are six films to
find, and a wall for each loop on your shelf.

- **Ride** with the sliders, with the arrow keys, or by dragging the view. S stops, and F hides the fences.
- **Find a film** by following the advice under the view, or press **Show me**. Watching one punches
  its ticket. Any ticket takes you to its wall.
- **Draw a loop** of three to eight frames, say where and how fast it should play, and ride past it.
  With the keys, Tab to the pad. The arrows move a pen, and Space lowers it and lifts it.
  Tick **There and back** to have it play to its last frame and back again.
- **Keep a shelf** of one to six loops, each with its own name, wall and ticket. **Save to file** and
  **Open a file** keep a loop safe, or give it to a friend.

Your loops and your tickets are kept in the browser. The page is full of moving stripes, so the bicycle
starts out standing if your device asks for reduced motion.

It's written in Stet, whose pages are experimental, and has only been tried in Chromium.

    stet run --watch      # serves the page, and needs Node 22.15 or later
    stet test --scripts   # needs Chromium and Python too, and takes a few minutes
    stet prove
    stet release          # writes the site to site/dist

## The rules

A fence's *seat* is the distance from which its picture resolves, and its *pace* is the speed that it's
built for. The *usher* gives the advice under the view, and the *gauge* beside it shows the frame in each gap.
A loop is *ticked* when There and back is on, and its *run* is the frames that its wall plays before starting over.

The proofs stop short in two places, for all the rules below:
- **None reaches the canvas's pixels.** What's painted is only tested, in Chromium. There, *every wall* means the
  six films, a drawn loop of each length, and runs of 10, 12 and 14 frames.
- **Those about your loops cover one tab:** the shelf that it holds, and what it checks before it saves.
  What another tab or your next visit finds is only tested, with two tabs, a crash and a spoiled save.

**Every strip belongs to exactly one frame, and frames repeat in order along the wall.**
- Proved: each strip has one of the loop's frames, neighbors have consecutive frames, and the order repeats.
- Only tested: that every wall is painted that way, with its own film's drawings and tints; and that each
  film's drawings run forward, so that the horse's hooves push back and the dolphins leap nose first.

**Each fence is sized so that its picture resolves from somewhere on the lane.**
- Proved: a fence can be built for each film and for any loop that can be saved, ticked or not, even
  between the sliders' steps. Its wall fits its plot, and has at least 40 m of fence to watch from. At its seat and
  pace, 8.1 to 9.8 frames go by in a second.
- Proved, for all those fences: the seat is on the lane, and is the one that was asked for. From there a
  gap is exactly one strip wide, a picket covers the other frames' strips, and the middle of every gap
  shows the same frame, wherever along the wall you are.
- Proved: from any distance, a gap that looks onto the wall's pictures is given one strip to show. That
  strip has the frame that a line of sight through the gap's middle meets.
- Only tested: working out where that line meets the wall; and that the canvas paints that strip alone,
  as the gauge says, even just as the frame changes and at a wall's end.
- Proved: a short move forward shows the same frame in a gap, or the next one once a strip has passed.
  Strips pass a gap in proportion to the ground that you cover. A film that races can still seem to run
  backward on a screen that can't keep up with it.
- Proved: beside the fence, the usher says that a film is playing at its seat and pace, and at the
  sliders' steps that are nearest to them. The advice never sends you away from the seat, nor from the
  pace once you're at the seat.
- Proved: a film only counts as playing while you ride beside its fence, 7.5 to 10.6 frames go by in a
  second, and its gaps slip by no more than a strip across a picture.
- Only tested: that a picture is scrambled far from its seat, that the usher says so, and that following
  the advice a step at a time finds it.
- Only tested, from the start of each fence: that on every wall, the canvas has gaps of the right width
  that show what a traced ray meets; and that the picture looks the same, with no bands, on a phone held
  either way and on a coarse canvas. That frames follow in order as you ride is read from the horse and
  from a few drawn loops. These tests read the canvas's own pixels, before the browser scales them, and
  use a larger window to read single strips and gaps of a run that's longer than eight frames.

**All animation comes from perspective, so stopping the bicycle freezes it.**
- Proved: with the brake on or the speed set to 0, the bicycle loses at least 8 km/h in each second until
  it stands. From then on time changes nothing, however it's steered.
- Proved: otherwise it heads for the speed that you set. It covers the ground that its speed says, and
  drifts toward the distance that you set, by no more than that ground.
- Checked by the compiler: the code that paints the scene uses none of Stet's clocks or random numbers.
- Only tested: that the canvas's pixels stay the same once you've stopped, in either way; and that the
  view and the walls, with one loop or two, come back after the browser's graphics restart. If the browser gives up on its
  GPU, edges are smoothed a little differently from then on.

**A nearer fence or wall hides a farther one, whichever comes first on the lane.**
- Proved: walls are painted from the farthest to the nearest, and none is painted after a fence or a sign.
- Only tested: what the canvas then shows, with a far wall after a near one and before it, and the fences on and off.

**Nothing that you do to one loop changes another, and a loop only leaves your shelf after your yes.**
- Proved: the shelf is never empty. Saving or removing a loop leaves the others on it as they were.
  The place that's found for a new loop is at the end, and a shelf of six has none.
- Proved, for the whole page: a loop is only removed after a yes, or once it's found to be gone from the
  browser's storage. That happens when you say yes in another tab, and also when the site's data is cleared.
- Only tested: telling that a loop has gone; that the question names the loop that goes; and that each
  control, stroke and Undo acts on its own loop.

**No tab overwrites saved strokes that it hasn't shown you.**
- Proved: a tab looks in the storage before it writes a loop, and only writes if it finds no loop there, or the
  very text that it last read or wrote. The compiler checks that only the tickets are saved in any other way.
- Only tested: the look itself; that the tab shows what it has read; that a save which is safe does get
  made; and the notices.
- Remove it is the exception. It removes a loop that this tab couldn't save, whatever another has drawn on it.
- A browser has no lock on its storage, so two tabs that save within a few milliseconds can miss each other.
  If both change one loop, one tab's change is lost, with no notice or Undo. If one removes a loop as the other
  changes it, either the change goes with the loop or the loop comes back. If each punches a ticket, one
  punch can be lost. Changes to different loops are all kept.

**Answering a question does only what the answer says.**
- Only tested: that a double click or tap on an answer does just what a single one does, whichever of the
  studio's controls lies under it; and that half a second after the answer, the pad draws there as usual.

**A loop that you save to a file opens as exactly the same loop, in any visitor's browser.**
- Proved: the text that's written for any loop reads back as that loop, with its name, frames, seat, pace
  and tick.
- Only tested: the download, choosing the file, and that other files are refused.

**Save to file never gives you the ball in place of a loop that you drew.**
- Proved, for the whole page: a file is only given out after a check has found that the ball isn't standing in.
- Only tested: that check, and that it's made of the chosen loop; that the controls are disabled; and that no
  name, seat, pace or tick saves the ball in the loop's place.

**Whatever is on your shelf, each loop has exactly one wall on each lap, and plays there from its own seat.**
- Proved: on every lap a loop has just one wall, in the shelf's order after the six films. That wall is
  given the loop's frames, and a fence for its seat and pace, to which the proofs above apply.
- Only tested: that you ride past the walls in that order; that the canvas paints each in its place, with
  your latest strokes; and that adding or removing a loop leaves you where you were.

**Ticking or unticking There and back never adds, loses or changes a drawing.**
- Proved: saving a tick changes that loop's tick, and nothing else on this tab's shelf.
- Only tested: that the checkbox ticks the chosen loop; that it keeps a stroke that's under way in this tab;
  that it keeps what another tab has just saved; and that a reload, Undo, Redo and Start afresh leave the
  tick alone.

**A ticked loop plays there and back, and one that isn't ticked plays as it always has.**
- Proved: an unticked loop's wall is given just its frames, in order, and a fence for that many.
  That the fence has the sizes that it always had is only tested.
- Proved: a ticked loop's wall is given its frames in order, then those between the ends in reverse, and
  a fence for that whole run. Each frame is next to the one that played before it, even as it starts over.
- Only tested: that the canvas plays that run, the sizes in the studio's sentence, and which frame shows faintly.

**Editing one frame leaves the others alone, and Start afresh asks before it wipes a drawing.**
- Proved: a loop always has three to eight frames. Redrawing, adding, deleting or moving a frame leaves
  the others as they were, in order.
- Proved: Start afresh only wipes after a yes, or after finding the loop blank.
- Only tested: telling that a loop is blank, and which frame a control acts on.

Drawing, erasing, Undo, the other controls, the names, the layout and the tickets are only tested.
A saved loop's name, frame count, seat and pace are checked each time that it's read, and if one is out
of range, the loop counts as unreadable.

Only building a fence is proved never to stop with an error. The other proofs say what's true when the
code runs to its end.

## Choices

- Frames count up toward the start of a wall, because a line of sight through a gap swings backward as
  you ride forward.
- A real gap would mostly show parts of two strips. Here, from any distance, each gap shows only the
  strip that a line of sight through its middle meets. So the pickets hide all but one frame, and each
  frame cuts hard to the next. The canvas paints the whole wall, each gap's strip, and then the pickets.
- Pickets hide most of the light. So whatever comes through the gaps is smeared over them, like glare.
- A bicycle only drifts while it rolls, and opening a dialog brakes it. The brake keeps your speed for
  riding on, however you steer or slow down meanwhile. A drag on the view that's under way as the studio
  opens isn't ended, and rides on behind it.
- A ticket takes a second and a half of watching. Nothing goes on in a hidden tab.
- A stroke is saved when it ends or the page closes, and what's saved outlasts a browser that's killed.
  If it can't be saved, a notice says so, and it's tried again at the next change to any loop.
- If another tab changes that loop first, the two versions are never merged. This tab keeps its own, with
  its Undo, for you to edit and Save to file, but doesn't save it again, even if the other change is undone.
  The notice says so for each such loop, by the name that it has in this tab. A reload brings the saved version.
- Start afresh asks first, since Undo is forgotten at a reload. A loop with nothing drawn is wiped
  without asking. Delete doesn't ask, and nor does Redo of a wipe that you've agreed to. The question is
  withdrawn if another tab changes the loop.
- Remove loop always asks, in the same way, and can't be undone. The next loop is then chosen, or else
  the last. Your only loop can't be removed.
- For 0.45 seconds after you click or tap an answer, a press where that button was does nothing. Presses
  elsewhere, and the keys, work at once.
- The studio opens on the loop whose wall you're at, or else the one that it last showed, or else the first.
- Undo goes back 100 steps.
- Each loop has its own Undo and Redo, which leave its name, seat, pace and tick alone. Another tab's change
  to a loop ends the Undo, the stroke and the question of that loop only, unless this tab has a version that it
  couldn't save. A tab that has missed the change, as a frozen one can, takes it in at your next edit. That edit
  is dropped if it's to the frames, while a name, seat, pace, tick or Save to file goes by the newer version.
- There and back plays four frames as 1, 2, 3, 4, 3, 2. The wall has the strips, tints, fence and gauge of
  that whole run, which can be 14 frames long. The pad and the row keep the frames that you drew, on
  their usual tints, and frame 1 shows frame 2 faintly.
- Each loop has its own tick, which is saved with it and goes in its file. Start afresh leaves it alone.
  A new loop is unticked, as are the ball and any loop or file from before there was a tick.
- A run of 10 to 14 frames gets its fence by the same rule as any other, except at a few near seats and
  fast paces, where that fence would drag or race. There its sizes are rounded twice as finely.
- A name is saved as it's typed. It's trimmed, and cut to 24 characters, which are counted as Unicode
  code points. An empty field keeps the name from before you began typing.
- A loop's file is its name with ".json". Opening one always adds a loop. A file with a field that a
  loop doesn't have is refused, and so is a name with spaces round it.
- If two tabs each add a sixth loop in the same instant, the shelf keeps all seven until you remove one.
  If they each remove one of the last two, you're still left with a loop.
- Your walls follow The Old Mill in the shelf's order. Adding or removing a loop doesn't move you, unless
  it's your wall that goes. Then you're put where the next wall's fence begins.
- While a saved loop can't be read, it keeps its place on the shelf, and the studio says so when it's
  chosen. It keeps its name if that can be read, and is otherwise "Your loop".
  It shows the bouncing ball, or for the first loop one that an older page saved. A page that's already open
  keeps the last version that it could read. The unreadable text stays in the browser's storage, even once a
  loop is saved in its place.
- While such a loop shows the ball, Save to file, Name, There and back and the studio's sliders are disabled.
  Changing its frames replaces the loop, and enables them again. They all work while it shows your own drawing.
- The ride moves on by at most a tenth of a second at a time, so on a very slow device its seconds are longer.
- A device that can't keep up gets a coarser canvas until the page is reloaded, even if the slowness passes.
- When the browser's graphics restart, the view and the walls are painted again, and nothing else changes.
- A film's subject may show on the bare wall, since whatever stays put in every frame is bound to.
- While the fences are hidden, so is the gauge, and nothing else shifts.
- On a phone held sideways, the view, Stop, the sliders, the advice and Show me are all in sight, and the
  view has at least half of the window's height. The tickets may lie below. In the studio, the pad stays
  in sight while the shelf and the tools scroll beside it. This sideways layout needs a window that's at
  least 640 pixels wide. In a narrower one, you may have to scroll to the controls.
- In high contrast, the paints keep their own colors, and the chosen one keeps its ring.
- The page's scrollbar lies over its margin, so that a second row of tickets moves nothing.

## The code

The page is all in site/src.

| Part | Files |
|-|-|
| The rules, with no vars or views | units, strips, fence, bicycle, lane, viewing, sketch, shelf |
| The pictures | picture, program, films/ |
| The canvas | stage, scene/ |
| The state | ride, easel, library |
| The views | app, handlebars, keys, usher, tickets, help, studio, answers, rack, pad, reel, still |
| What the tests expect of the canvas | vantage.tests, tracing.tests |

The scripts in test/ do what a page test can't: kill the browser, restart its graphics, press
buttons by script, move a question over each control, show a scrollbar, force high contrast, and read the
colors of text.

It uses Stet's look, icons, dialog, shortcuts, sortable, tabs, undo and uploads' file button. It leaves out toasts, which would
cover the tickets that they'd announce, and tooltips, since the controls show what they are.
