# The Picket Fence Cinema

Cycle down a lane where striped walls, seen through fences, turn into moving pictures. Each wall holds
a few frames cut into strips, and each plays at its own distance and speed. There are six films to
find, and a seventh wall for a loop of your own.

- **Ride** with the sliders, with the arrow keys, or by dragging the view. S stops, and F hides the fences.
- **Find a film** by following the advice under the view, or press **Show me**. Watching one punches
  its ticket. Any ticket takes you to its wall.
- **Draw a loop** of three to eight frames, say where and how fast it should play, and ride past it.

Your loop and your tickets are kept in the browser. The page is full of moving stripes, so the bicycle
starts out standing if your device asks for reduced motion.

It's written in Stet, whose pages are experimental, and has only been tried in Chromium.

    stet run --watch    # serves the page, and needs Node 22.15 or later
    stet test           # needs Chromium too
    stet prove
    stet release        # writes the site to site/dist

## The rules

A fence's *seat* is the distance from which its picture resolves.

**Every strip belongs to exactly one frame, and frames repeat in order along the wall.**
- Proved: each strip has one of the loop's frames, neighbors have consecutive frames, and the order repeats.
- Only tested: that the strips are painted that way, by reading pixels from the first wall and from a drawn one.

**Each fence is sized so that its picture resolves from somewhere on the lane.**
- Proved, for every fence that's built, yours included: its seat is on the lane, and is the one that
  was asked for. From there a gap is exactly one strip wide, a picket covers the other frames' strips,
  and the middle of every gap shows the same frame, wherever along the wall you are.
- Proved: a short move forward shows the same frame in a gap, or the next one.
- Only tested: that a fence can be built for every choice that the studio offers, and plays at about
  nine frames a second at its speed; that a picture is scrambled far from its seat; that following the
  advice finds it; and that the canvas agrees with this geometry.

**All animation comes from perspective, so stopping the bicycle freezes it.**
- Proved: time doesn't move a standing bicycle, however it's steered, and the brake always slows it.
- Checked by the compiler: the code that paints the scene uses none of Stet's clocks or random numbers.
  It paints the whole wall and then the pickets, and never picks a frame.
- Only tested: that the canvas's pixels stay the same once you've stopped.

It's also proved that your loop always has three to eight frames, and that reordering loses none. The
controls, the tickets, drawing, Undo and saving are only tested.

## Choices

- Frames count up toward the start of a wall, because a line of sight through a gap swings backward as
  you ride forward.
- While a gap slides from one strip to the next it shows part of both, as a real fence would, so each
  frame dissolves into the next.
- Pickets hide most of the light. So whatever comes through the gaps is smeared over them, like glare.
- A bicycle only drifts while it rolls, and opening a dialog brakes it.
- A device that can't keep up gets a coarser canvas until the page is reloaded.

## The code

It's all in site/src.

| Part | Files |
|-|-|
| The rules, with no vars or views | units, strips, fence, bicycle, lane, viewing, sketch |
| The pictures | picture, program, films/ |
| The canvas | stage, scene/ |
| The state | ride, easel |
| The views | app, handlebars, keys, usher, tickets, help, studio, pad, reel, still |

It uses Stet's look, icons, dialog, shortcuts, sortable and undo. It leaves out toasts, which would
cover the tickets that they'd announce, and tooltips, since the controls show what they are.
