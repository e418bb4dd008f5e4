# Reviews

## 2027-01-09, at 9a07bbd

Places are in cm from the left wall and the top one. Unless it says otherwise, the floor is 240 by
160 cm and bare, and the box is the one that the page starts with.

**Tried.** On the page, in Chromium: Move by mouse, keys and an emulated finger, with kept track,
set-aside strokes, a second tab, Redo during a drag and a reload, and 20 sessions of random steps.
Full storage gives a warning. Up to 20 loops were fitted and advised on within 10 s. Through the
rules alone: some 2,100 moves of drawings that fit, and 1,000 blocks of furniture put on their
strokes. The project's own checks passed on 1,000 new random scenes and 400 new runs of changes with
moves. None of this broke a proved rule, or made the page panic.

### Bugs

Both were seen in Chromium.

**1. A turntable jumps to another line's dead end, where nobody asked for one.**

- Input: draw from (30, 70) to (120, 70), and from (30, 90) to (120, 90). Give the first line's
  right end a turntable. Then carry that line on, from (120, 70) to (200, 30).
- Right answer: no turntable. README.md says that a request lapses if its line is carried on.
- What it did: the turntable is now at (120, 90), on the other line. The bar just says "It fits!",
  and the guide has a step for laying it there. Through the rules, it also jumps if the track was
  kept first.
- Likewise for a stroke that's set aside. Draw from (20, 80) to (130, 80), and from (230, 80) to
  (150, 80). Give the end at (150, 80) a turntable, and make the floor 140 wide. The request should
  wait with its stroke. The bar says "1 turntable was left out, because there's no space" of the
  line that's left, and offers to withdraw it.

**2. A line that furniture cuts near a wall still gets "Try a shorter stroke".**

- Input: draw from (20, 80) to the wall at (240, 80), which fits. Put furniture over (210, 40) to
  (236, 120), like a shelf that stands 4 cm off the wall.
- Right answer: advice that furniture is in the way. The ticket and README.md promise that when
  furniture cuts a line and no pieces would help. "Line laid" would also do, since under 30 cm of
  the dead end is covered.
- What it did: "No full fit found", "Line stops short" and "Try a shorter stroke, with wider bends
  and more room around it."
- Through the rules, it's the same if the furniture reaches to 238. At 234 the furniture is blamed,
  and at 240 the line is laid.

### For the owner to decide

README.md names or allows each of these, but they could hurt a parent.

1. **A move on open floor can lose the fit, and the page then asks for a piece that isn't needed.**
   I'd mend this first, since Move is for a railway that the parent already likes. README.md warns
   only that pieces may differ after a move, and that the search can miss a fit.
   - The box has just 3 long, 4 medium, 2 short and 2 mini straights, and 8 large curves. Draw an
     oval 120 wide and 90 deep about (100, 80), clockwise from its right-hand end, and it fits. Move
     it 25 cm right. The page says "Loop open by 45 cm" and "It would fit if you added 1 short
     straight", though the track that it had would fit there as it is.
   - With the usual box and the pen, set corners at (50, 50), (75, 75), (150, 125) and (50, 50), and
     the loop is closed. After M, Space, Shift+Right and Enter, it's "open by 12 cm".
   - Moves lost 6 of 48 fits for ovals with a small box, and 5 of 257 for random drawings with the
     usual box, far from any wall.
2. **A slip with Move can cost the whole kept railway.** Keep an oval, drag it 2 cm, and reload, so
   that Undo is gone. All 23 pieces are to be taken up and laid again. Sliding back has to be right
   to the millimeter. At 4 mm off, all 23 are still to be taken up, and a move of 4 mm is ignored.
   This bears on the open question in README.md.
3. **Clear and then a reload loses the drawing and the record of kept track for good.** Clear
   doesn't ask first.
4. **A stroke that can't be seen can stop Move, without a word.** Draw from (150, 80) to (230, 80),
   and from (10, 40) to (70, 40), and make the floor 140 wide. The line that's in sight has 70 cm of
   bare floor to its right, but won't go right at all. That is the ticket's rule.
5. **"It fits!" may not be what was drawn, or what the box can build.** A spur from (120, 80) to
   (120, 64), on a line from (20, 80) to (220, 80), gets no switch and no mention. "There and back
   again" has a reversing loop, which usually needs an adapter, and its list of parts has none.

README.md doesn't name one more. With nothing kept, the guide goes on giving the old place after a
move until the new search ends, and doesn't say so. With 12 loops, that lasted 2 s.
