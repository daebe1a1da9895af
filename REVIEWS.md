# Reviews

Each bug and question below has since been fixed, or is given as a limit or a choice in README.md.

## 2027-01-08, a second look, at 3ab02ae

The code is as it was for the review below, so its bugs still stand. I drove the released site in headless
Chromium, where that review hadn't looked, and tried:
- double clicks and double taps on both questions and their answers, at nine window sizes;
- a restart of the graphics while drawing, opening a file, closing the studio and riding, with ticked loops;
- the screen's own pixels, for bands, at 11 sizes and densities, with runs of 4 and 14 and a coarse canvas;
- a browser killed 0 to 1 second after a stroke, with removals just before, and reopened in one tab or three;
- blocked storage, a spoiled loop, two windows that each punch a ticket, high contrast, and larger text;
- moving frames by key, mouse and finger, with Escape, Delete or Redo in the middle; Ctrl+Z in Name and in
  a question; an input method; and the time to draw, erase and ride with a loop of 120,000 points.

I didn't try another browser, a real phone or a screen reader.

### Bugs, worst first

**1. A double click on Remove it draws on another loop, or erases from it.**
- Input: on a first visit at 1280 by 800, press Draw a loop, New loop and Remove loop. Double-click the left
  half of Remove it, with 150 ms between the clicks. A double tap at 390 by 800 does the same.
- Right answer: Loop 2 goes, and Your loop is as it was. README.md says "Nothing that you do to one loop
  changes another".
- What it did: the second click put a black dot on frame 1 of Your loop, and saved it. With Eraser chosen, and
  a stroke of Your loop under the button, it erased that whole stroke and saved that. Undo takes it back, but
  only until a reload. A double click on Keep it or Wipe them leaves a dot on the chosen loop too.

**2. In high contrast, the paints have no colors.**
- Input: open the studio with forced colors on, as Windows' contrast themes have them. I emulated
  `forced-colors: active`, both dark and light.
- Right answer: she can tell the seven paints apart, since the pad still draws in their colors.
- What it did: every paint but the chosen one is the same empty ring, with no name in sight.

**3. A far wall is painted in front of a nearer fence.**
- Input: at 1366 by 650, have a loop of four frames for 5.0 m and 11.5 km/h, and next on the shelf one of three
  frames for 10.0 m and 4.0 km/h. Ride past the first at its seat, until about 7 m of its wall are left.
- Right answer: the second loop's wall stands 6.8 m behind the fences, so the first loop's fence and wall hide it.
- What it did: at the right edge of the view, the second wall's bricks and bare stripes cover the pickets and
  the picture, under "That's it. Enjoy the show!" It's slight: a few dozen pixels, for about a second.

### For the owner to decide

- **Should Save to file save the ball for a loop that can't be read?** With one word spoiled in the saved text
  of loop A, it downloads A.json, which holds the bouncing ball. Remove loop then erases the only copy of her
  strokes, though README.md says that the unreadable text stays in storage. The studio does say that the
  loop couldn't be read, but she could take that file for a backup.
- **Should Undo stop at 100 steps?** Delete a frame, which doesn't ask, and draw 101 dots. Undo then can't bring
  the frame back. Neither README.md nor the page gives that limit.

## 2027-01-08, at 46ceb91

I drove the released site in headless Chromium, with real pointer and key events, and tried:
- 450 random steps in two windows, against a model of the shelf, the frames, the tick and Undo;
- the studio's fence sizes at every slider step, for runs of 3 to 14 frames, against the formula and the rate;
- the order of frames on the canvas at the extreme seats and paces, all six tickets, and both ways to stop;
- 18 odd names through Save to file, most of them opened again, and odd files: doubled, deeply nested,
  badly encoded, and up to 3 GB;
- a loop of 4.6 MB, full storage, a killed browser, a frozen tab, the Back button, and 20 window sizes.

I didn't try another browser, a real phone, or a restart of the graphics.

### Bugs, worst first

**1. After a failed save, ticking There and back erases what another tab has drawn.**
- Input:
  1. In tab A, press New loop and draw a stroke on Loop 2. Fill the storage to within about 200
     characters, as by opening a loop of 5.2 MB named Big. Open tab B, and choose Loop 2 in both.
  2. In A, draw a long stroke. It says "Your changes couldn't be saved on this device."
  3. In B, put a dot on frame 2, which fits. Remove Big, and draw three strokes on each of frames 2, 3 and 4.
     B's frames now have 1, 4, 3 and 3 strokes, all saved.
  4. Seconds later, in A, which still shows 2, 0, 0 and 0 strokes, tick There and back.
- Right answer: B's ten strokes are kept. README.md says that a tick "never adds, loses or changes a
  drawing".
- What it did: both tabs have 2, 0, 0 and 0 strokes, and so does a reload. Nothing warns her, and A's
  notice goes away. B's Undo is disabled, and A's doesn't bring them back. Moving Seen from, or typing
  in Name, at step 4 erases them too.

**2. On a small phone held sideways, the advice and Show me are out of sight.**
- Input: open the page at 568 by 320.
- Right answer: README.md says that on a phone held sideways, Stop, the sliders, the advice and Show me
  are all in sight.
- What it did: the title's buttons take two rows, the bottom of the window cuts through Stop and the
  sliders, and the advice and Show me are below it. The eight wider phones that I tried, from 640 to
  932 pixels, are fine.

**3. A drag that's under way rides on behind the studio.**
- Input: hold the mouse or a finger on the view, press Enter on Draw a loop, and move 60 pixels right.
- Right answer: README.md says that opening a dialog brakes the bicycle. The riding keys do nothing there.
- What it did: the brake came off, and she rode at 2.5 km/h with the studio open.

### For the owner to decide

README.md allows each of these, but each could cost her work.
- **Should a tick in one tab end another's stroke and Undo?** With a stroke under way in one window, a tick
  in the other throws that stroke away. It also ends the first one's Undo, so a frame that she has just
  deleted is gone for good. The ticket says that a tick never loses a drawing.
- **Should a tick replace a loop that can't be read?** It saves the bouncing ball under her loop's name, and
  "Your saved loop couldn't be read." goes. The old text is kept, but nothing on the page leads to it.
- **Should an open page keep its loops when the site's data is cleared?** They vanish at once, with no
  question or notice, so she can't save them to files first.
