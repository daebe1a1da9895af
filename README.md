# The Picket Fence Cinema

This web page lets you cycle down a lane where striped walls, seen through fences, turn into moving
pictures. Each wall holds a few frames cut into strips, and plays only at its own distance and
speed. There are six films to find, and you can draw loops of your own, which get walls too.

## Run it

You need Stet, and Node 22.15 or later. Run this in the project's folder. Once it has built the
page, open the address that it prints, which is http://127.0.0.1:8080.

    stet run --watch

1. Press **Draw a loop**, then **New loop**, then **Thick**. You now have Loop 2, with four blank
   frames.
2. Draw a line across the top of the pad. Choose frames 2, 3 and 4 in the row under the pad, and
   draw the line lower in each.
3. Press **Ride past it**. The sliders go to 7.0 km/h and 7.0 m. Within a few seconds, the page says
   "That's it. Enjoy the show!", and your line falls again and again behind the fence.
4. Press **Stop**, and the picture freezes.

To find a film, follow the advice under the view, or press **Show me**.

## What is proved, and what is only tested

It's proved that frames repeat in order along a wall, that every fence resolves its picture from
somewhere on the lane, and that a stopped bicycle stays still. It's also proved that a tab looks
before it writes over a saved loop, that drawings are only wiped after a yes, and that a loop's file
reads back as that loop.

No proof reaches the canvas's pixels, or what another tab or your next visit finds in the storage.
Those are only tested, as is every rule below that isn't called proved. Only building a fence is
proved never to stop with an error. The other proofs say what's true when the code runs to its end.

Stet's pages are experimental. This one has only been tried in Chromium, and never on a real phone
or with a screen reader.

    stet prove            # checks the proofs
    stet test --scripts   # needs Chromium and Python too, and takes about a quarter of an hour
    stet release          # writes the site to site/dist

## The rules

A fence's *seat* is the distance from which its picture resolves, and its *pace* is the speed that
it's built for. The *usher* gives the advice under the view, and the *gauge* beside it shows the
frame in each gap. Your loops are on your *shelf*, and you draw them in the *studio*. The rules in
bold must always hold.

### Walls and fences

**Every strip belongs to exactly one frame, and frames repeat in order along the wall. Each fence is
sized so that its picture resolves from somewhere on the lane. A nearer fence or wall hides a
farther one.**

- Frames count up toward the start of a wall, because a line of sight swings backward as you ride
  forward.
- A real gap would mostly show parts of two strips. Here it shows only the strip that's in line with
  its middle, so each frame cuts hard to the next. That light is smeared over the pickets, like
  glare.
- A run of 10 to 14 frames has its fence's sizes rounded twice as finely at the few near seats and
  fast paces where it would otherwise drag or race.
- A film's subject may show on the bare wall, since whatever stays put in every frame is bound to.

These things are proved:
- Each strip has one frame, neighbors have consecutive frames, and the order repeats.
- A fence can be built for each film and any loop that can be saved, even between the sliders'
  steps. Its wall fits its plot, and has at least 40 m of fence to watch from. At its seat and pace,
  8.1 to 9.8 frames go by in a second.
- The seat is on the lane, and is the one that was asked for. From there a gap is exactly one strip
  wide, a picket covers the other frames' strips, and the middle of every gap shows the same frame,
  wherever along the wall you are.
- From any distance, a gap that looks onto the wall's pictures is given one strip, which has the
  frame that a line of sight through its middle meets. Working out where that line lands is only
  tested.
- A short move forward shows the same frame, or the next once a strip has passed. Strips pass a gap
  in proportion to the ground that you cover. A film that races can still seem to run backward on a
  slow screen.
- Walls are painted from the farthest to the nearest, and none after a fence or a sign.

Tests read the canvas's own pixels, before the browser scales them, for the six films, a loop of
each length, and runs of 10, 12 and 14 frames, which need a larger window. From the start of each
fence, they check the drawings, tints and gaps, and that the picture looks the same, with no bands,
on a phone and a coarse canvas. On a few walls they check that frames play in order, that a gap
shows one strip even at a cut or a wall's end, and which wall is in front. Others check that each
film's drawings run forward.

### Riding and finding a film

**All animation comes from perspective, so stopping the bicycle freezes it.**

- You ride with the sliders, with the arrow keys, or by dragging the view. S stops, and F hides the
  fences. The gauge is hidden with them, and nothing else shifts.
- The bicycle only drifts while it rolls. It starts out standing if your device asks for reduced
  motion.
- Opening a dialog brakes it, but doesn't end a drag on the view, which can ride on behind the
  studio. The brake keeps your speed for riding on, however you steer or slow down meanwhile.
- Watching a film for a second and a half punches its ticket. Any ticket takes you to its wall.
- Nothing goes on in a hidden tab. The ride moves by at most a tenth of a second at a time, so on a
  very slow device its seconds are longer.

These things are proved:
- With the brake on or the speed at 0, the bicycle loses at least 8 km/h in each second until it
  stands. From then on time changes nothing, however it's steered. The compiler checks that the
  scene uses none of Stet's clocks or random numbers.
- Otherwise it heads for the speed that you set, covers the ground that its speed says, and drifts
  toward the distance that you set by no more than that ground.
- Beside the fence, the usher says that a film is playing at its seat and pace, and at the sliders'
  nearest steps. The advice never sends you away from the seat, nor from the pace once you're at the
  seat.
- A film only counts as playing while you ride beside its fence, 7.5 to 10.6 frames go by in a
  second, and its gaps slip by no more than a strip across a picture.

It's only tested that a picture is scrambled far from its seat, and that following the advice finds
it.

### Drawing

**Editing one frame leaves the others alone.**

- A loop has three to eight frames, and you choose its seat and pace. To draw with the keys, Tab to
  the pad. The arrows move a pen, and Space lowers it and lifts it.
- Each loop has its own Undo and Redo, which go back 100 steps and are forgotten at a reload. Delete
  doesn't ask, so a deleted frame is then gone for good.
- A loop's name, seat, pace and tick are its *settings*. Undo, Redo and Start afresh leave them
  alone.
- A name is saved as it's typed. It's trimmed, and cut to 24 Unicode code points. An empty field
  keeps the name from before you began typing.

It's proved that a loop keeps to that number of frames, and that redrawing, adding, deleting or
moving one leaves the others as they were, in order. Which frame a control acts on is only tested.

### There and back

**A loop that's *ticked*, by its There and back box, plays to its last frame and back again. Ticking
or unticking it never adds, loses or changes a drawing.**

- Four frames then play as 1, 2, 3, 4, 3, 2, which is the loop's *run*. The wall has the strips,
  tints, fence and gauge of the whole run. The pad and the row keep the frames that you drew, on
  their usual tints, and frame 1 shows frame 2 faintly.
- Each loop's tick is saved with it. A new loop is unticked, as are the ball and any loop or file
  from before there was a tick.
- A tick keeps a stroke that's under way in this tab.

It's proved that a wall is given just the loop's frames in order, followed for a ticked loop by
those between the ends in reverse, and a fence for that many. In a ticked run, each frame is next to
the one before, even as it starts over. It's also proved that saving a setting changes that setting
of that loop, and nothing else on this tab's shelf.

### The shelf

**Nothing that you do to one loop changes another. Each loop has exactly one wall on each lap, and
plays there from its own seat.**

- The shelf holds one to six loops, each with its own name, wall and ticket. A new visitor has one,
  of a bouncing ball.
- Your walls follow The Old Mill in the shelf's order. Adding or removing a loop doesn't move you,
  unless it's your wall that goes. Then you're put where the next wall's fence begins.
- The studio opens on the loop whose wall you're at, or else the one that it last showed, or else
  the first. After a removal, the next loop is chosen, or else the last.

It's proved that the shelf is never empty, that saving or removing a loop leaves the others on it as
they were, and that a new loop's place is at the end, unless there are six. On every lap a loop is
proved to have just one wall, in the shelf's order, which is given its frames and a fence for its
seat and pace. Which loop a control acts on is only tested.

### Questions

**Start afresh asks before it wipes a drawing, and a loop only leaves your shelf after your yes.
Answering a question does only what the answer says.**

- Start afresh wipes a blank loop without asking, and Redo of a wipe doesn't ask again.
- Remove loop always asks, by the loop's name, and can't be undone. Your only loop can't be removed.
- Clearing the site's data takes the saved loops from an open page too, with no question or notice.
- For 0.45 seconds after you click or tap an answer, a press where that button was does nothing, so
  a double click does what a single one does. Presses elsewhere, and the keys, work at once.

It's proved, for the whole page, that a loop is only wiped after a yes or once it's found to be
blank, and only removed after a yes or once it's found to be gone from the storage. Finding either
is only tested.

### Saving, and files

**A loop that you save to a file opens as exactly the same loop, in any visitor's browser.**

- Loops and tickets are kept in the browser, and outlast its being killed. A stroke is saved when it
  ends or the page closes.
- If a change can't be saved, a notice says so, and it's tried again at the next change to any loop.
- A loop's file is its name with ".json", and opening one always adds a loop. Any other file is
  refused, including one with a field that a loop doesn't have, or with spaces round the name.

It's proved that the text for any loop's file reads back with the same frames and settings.

### A loop that can't be read

**Save to file never gives you the ball in place of a loop that you drew.**

- A saved loop's name, frame count, seat and pace are checked each time that it's read, and one
  that's out of range makes it unreadable. It keeps its place on the shelf, and the studio says so
  when it's chosen. It keeps its name if that can be read, and is otherwise "Your loop".
- A page that's already open keeps the last version that it could read. Otherwise the ball stands
  in, or for the first loop, a drawing that an older page saved.
- While the ball stands in, Save to file and the settings are disabled. Changing its frames replaces
  the loop, and enables them again. They all work while it shows your own drawing.
- The unreadable text stays in the storage even once it's replaced, though nothing on the page leads
  to it. Removing the loop before then erases it.

It's proved, for the whole page, that a file is only given out after a check has found that the ball
isn't standing in. That check, and that it's made of the chosen loop, are only tested.

### Two tabs

**No tab overwrites saved strokes that it hasn't shown you.** The exception is your yes to Remove
loop, which removes a loop that this tab couldn't save, whatever another has drawn on it.

- When another tab changes or removes a loop, this one follows. That ends the Undo, the stroke and
  the question of that loop only, even if the change was just a tick.
- A tab that has missed the change, as a frozen one can, takes it in at your next edit. An edit to
  the frames is then dropped, while a setting or Save to file goes by the newer version.
- If this tab has a change that it couldn't save, and another then changes that loop, the two are
  never merged. This tab keeps its own version, with its Undo, stroke and question, for you to edit
  and Save to file. It doesn't save it again, even if the other change is undone. The notice says so
  for each such loop, by its name in this tab. A reload brings the saved version.
- A browser has no lock on its storage, so tabs that save within a few milliseconds can miss each
  other. Changes to different loops are all kept. If both change one loop, one change is lost, with
  no notice or Undo. If one removes a loop as the other changes it, either the change goes or the
  loop comes back. If each punches a ticket, one punch can be lost.
- If each adds a sixth loop in the same instant, the shelf keeps all seven until you remove one. If
  each removes one of the last two, you're still left with a loop.

It's proved that a tab looks in the storage before it writes a loop, and only writes if it finds no
loop there, or the very text that it last read or wrote. A removal that the storage refused looks
again before it's retried. The compiler checks that nothing else is saved but removals and tickets.
The look itself, that the tab shows what it has read, and that a safe save does get made are only
tested.

### Screens and devices

- On a phone held sideways, the view has at least half of the height, and Stop, the sliders, the
  advice and Show me are in sight. The tickets may lie below. In the studio, the pad stays in sight
  while the shelf and the tools scroll beside it. In a window under 640 pixels wide, you may have to
  scroll to the controls.
- The page's scrollbar lies over its margin, so that a second row of tickets moves nothing.
- In high contrast, the paints keep their own colors, and the chosen one keeps its ring.
- A device that can't keep up gets a coarser canvas until the page is reloaded, even if the slowness
  passes.
- When the browser's graphics restart, the view and the walls are painted again, and nothing else
  changes. If the browser gives up on its GPU, edges are smoothed a little differently from then on.

## The code

The page is in site/src, and starts at app.stet. Its comments call the rider "she".

| Part | Files | What the words mean |
|-|-|-|
| The lane's rules | units, strips, fence, lane, bicycle, viewing | A *screen* is a wall with its fence, and stands on a *plot* of the lane. |
| The loops' rules | sketch, shelf | A *sketch* is one of your loops, and a *cel* is one of its drawn frames. |
| The pictures | picture, program, films/ | The *program* says what each wall shows. A *tint* is a frame's background. |
| The canvas | stage, scene/ | The *stage* is the canvas. A *mural* is one picture cut into strips, which a wall repeats, and a *venue* is a screen with its mural. |
| The storage | slots, library | A *slot* is one loop's place in the storage. The *library* keeps the shelf and the slots in step. |
| The ride | ride, drag, keys, handlebars, usher, tickets, help | The *handlebars* are Stop and the two sliders. |
| The studio's state | easel, edits, gesture, toolbox, questions, loop_files, unsaved_notice | The *easel* holds the library, and the chosen loop and frame. A *gesture* is a press on the pad that hasn't ended. |
| The studio's views | studio, rack, pad, reel, still, answers | The *rack* shows the shelf, the *reel* is the row of frames, and a *still* is one frame in SVG. |

A file's tests are beside it, and saving, unreadable, two_tabs and there_and_back.tests each cover a
subject that spans several files. They share helpers.tests. The spec functions, vantage.tests,
tracing.tests and the figures in stage.tests work out their answers apart from the code that they
check, so don't merge them with it. The scripts in test/ do what a page test can't, such as killing
the browser, restarting its graphics or dragging with the right button.

The page uses Stet's look, icons, dialog, shortcuts, sortable, tabs, undo and uploads' file button.
It leaves out toasts, which would cover the tickets that they'd announce, and tooltips, since the
controls show what they are.
