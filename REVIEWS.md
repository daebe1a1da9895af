# Reviews

## 2027-01-08, at 46ceb91

I drove the released site in headless Chromium, with real pointer and key events, and tried:
- 450 random steps in two windows, against a model of the shelf, the frames, the tick and Undo;
- the studio's fence sizes at every slider step, for runs of 3 to 14 frames, against the formula and the rate;
- the order of frames on the canvas at the extreme seats and paces, all six tickets, and both ways to stop;
- 18 odd names through Save to file, most of them opened again, and odd files: doubled, deeply nested,
  badly encoded, and up to 3 GB;
- a loop of 4.6 MB, full storage, a killed browser, a frozen tab, the Back button, and 20 window sizes.

I didn't try another browser, a real phone, or a restart of the graphics.

### Bugs, worst first

**1. After a failed save, ticking There and back erases what another tab has drawn.**
- Input:
  1. In tab A, press New loop and draw a stroke on Loop 2. Fill the storage to within about 200
     characters, as by opening a loop of 5.2 MB named Big. Open tab B, and choose Loop 2 in both.
  2. In A, draw a long stroke. It says "Your changes couldn't be saved on this device."
  3. In B, put a dot on frame 2, which fits. Remove Big, and draw three strokes on each of frames 2, 3 and 4.
     B's frames now have 1, 4, 3 and 3 strokes, all saved.
  4. Seconds later, in A, which still shows 2, 0, 0 and 0 strokes, tick There and back.
- Right answer: B's ten strokes are kept. README.md says that a tick "never adds, loses or changes a
  drawing".
- What it did: both tabs have 2, 0, 0 and 0 strokes, and so does a reload. Nothing warns her, and A's
  notice goes away. B's Undo is disabled, and A's doesn't bring them back. Moving Seen from, or typing
  in Name, at step 4 erases them too.

**2. On a small phone held sideways, the advice and Show me are out of sight.**
- Input: open the page at 568 by 320.
- Right answer: README.md says that on a phone held sideways, Stop, the sliders, the advice and Show me
  are all in sight.
- What it did: the title's buttons take two rows, the bottom of the window cuts through Stop and the
  sliders, and the advice and Show me are below it. The eight wider phones that I tried, from 640 to
  932 pixels, are fine.

**3. A drag that's under way rides on behind the studio.**
- Input: hold the mouse or a finger on the view, press Enter on Draw a loop, and move 60 pixels right.
- Right answer: README.md says that opening a dialog brakes the bicycle. The riding keys do nothing there.
- What it did: the brake came off, and she rode at 2.5 km/h with the studio open.

### For the owner to decide

README.md allows each of these, but each could cost her work.
- **Should a tick in one tab end another's stroke and Undo?** With a stroke under way in one window, a tick
  in the other throws that stroke away. It also ends the first one's Undo, so a frame that she has just
  deleted is gone for good. The ticket says that a tick never loses a drawing.
- **Should a tick replace a loop that can't be read?** It saves the bouncing ball under her loop's name, and
  "Your saved loop couldn't be read." goes. The old text is kept, but nothing on the page leads to it.
- **Should an open page keep its loops when the site's data is cleared?** They vanish at once, with no
  question or notice, so she can't save them to files first.
