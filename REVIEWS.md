# Reviews

## 2027-01-09, at 9a07bbd

Places are in cm from the left wall and the top one. Unless it says otherwise, the floor is 240 by
160 cm and bare, and the box is the one that the page starts with.

**Tried.** On the page, in Chromium: Move by mouse, keys and an emulated finger, with kept track,
set-aside strokes, a second tab, Redo during a drag and a reload, and 20 sessions of random steps.
Full storage gives a warning. Up to 20 loops were fitted and advised on within 10 s. Through the
rules alone: some 2,100 moves of drawings that fit, and 1,000 blocks of furniture put on their
strokes. The project's own checks passed on 1,000 new random scenes and 400 new runs of changes with
moves. None of this broke a proved rule, or made the page panic.

### Bugs

Both were seen in Chromium.

**1. A turntable jumps to another line's dead end, where nobody asked for one.**

- Input: draw from (30, 70) to (120, 70), and from (30, 90) to (120, 90). Give the first line's
  right end a turntable. Then carry that line on, from (120, 70) to (200, 30).
- Right answer: no turntable. README.md says that a request lapses if its line is carried on.
- What it did: the turntable is now at (120, 90), on the other line. The bar just says "It fits!",
  and the guide has a step for laying it there. Through the rules, it also jumps if the track was
  kept first.
- Likewise for a stroke that's set aside. Draw from (20, 80) to (130, 80), and from (230, 80) to
  (150, 80). Give the end at (150, 80) a turntable, and make the floor 140 wide. The request should
  wait with its stroke. The bar says "1 turntable was left out, because there's no space" of the
  line that's left, and offers to withdraw it.

**2. A line that furniture cuts near a wall still gets "Try a shorter stroke".**

- Input: draw from (20, 80) to the wall at (240, 80), which fits. Put furniture over (210, 40) to
  (236, 120), like a shelf that stands 4 cm off the wall.
- Right answer: advice that furniture is in the way. The ticket and README.md promise that when
  furniture cuts a line and no pieces would help. "Line laid" would also do, since under 30 cm of
  the dead end is covered.
- What it did: "No full fit found", "Line stops short" and "Try a shorter stroke, with wider bends
  and more room around it."
- Through the rules, it's the same if the furniture reaches to 238. At 234 the furniture is blamed,
  and at 240 the line is laid.

### For the owner to decide

README.md names or allows each of these, but they could hurt a parent.

1. **A move on open floor can lose the fit, and the page then asks for a piece that isn't needed.**
   I'd mend this first, since Move is for a railway that the parent already likes. README.md warns
   only that pieces may differ after a move, and that the search can miss a fit.
   - The box has just 3 long, 4 medium, 2 short and 2 mini straights, and 8 large curves. Draw an
     oval 120 wide and 90 deep about (100, 80), clockwise from its right-hand end, and it fits. Move
     it 25 cm right. The page says "Loop open by 45 cm" and "It would fit if you added 1 short
     straight", though the track that it had would fit there as it is.
   - With the usual box and the pen, set corners at (50, 50), (75, 75), (150, 125) and (50, 50), and
     the loop is closed. After M, Space, Shift+Right and Enter, it's "open by 12 cm".
   - Moves lost 6 of 48 fits for ovals with a small box, and 5 of 257 for random drawings with the
     usual box, far from any wall.
2. **A slip with Move can cost the whole kept railway.** Keep an oval, drag it 2 cm, and reload, so
   that Undo is gone. All 23 pieces are to be taken up and laid again. Sliding back has to be right
   to the millimeter. At 4 mm off, all 23 are still to be taken up, and a move of 4 mm is ignored.
   This bears on the open question in README.md.
3. **Clear and then a reload loses the drawing and the record of kept track for good.** Clear
   doesn't ask first.
4. **A stroke that can't be seen can stop Move, without a word.** Draw from (150, 80) to (230, 80),
   and from (10, 40) to (70, 40), and make the floor 140 wide. The line that's in sight has 70 cm of
   bare floor to its right, but won't go right at all. That is the ticket's rule.
5. **"It fits!" may not be what was drawn, or what the box can build.** A spur from (120, 80) to
   (120, 64), on a line from (20, 80) to (220, 80), gets no switch and no mention. "There and back
   again" has a reversing loop, which usually needs an adapter, and its list of parts has none.

README.md doesn't name one more. With nothing kept, the guide goes on giving the old place after a
move until the new search ends, and doesn't say so. With 12 loops, that lasted 2 s.

## 2027-01-09, at 5729974

A second look at the same code, where the first review didn't go. Places, the floor and the box are
as above. The first review's two bugs are still open.

**Tried.** On the built page, in Chromium: some 30 common shapes, such as a dogbone, a wye and loops
that touch. Strokes that start from the wood, from a + and from a turntable, and strokes that go over
others. Odd text in the fields, a floor that's resized under a drawing, a double click on Keep, and
printing to PDF, also in dark mode. Scribbles of up to 80 m, on floors of up to 600 by 600 cm, were
fitted within 2 s and advised on within 16 s. Through the rules alone, the project's own checks
passed on 300 scenes with walls of 100, 120, 400 and 600 cm, and on 320 runs of changes with
retraced strokes and strokes from the wood's ends. None of this broke a proved rule, or made the
page panic.

### Bugs

Both were seen in Chromium.

**3. A stroke that starts on the track, or at a dead end, may not be joined to it.**

- Input: draw from (20, 80) to (120, 80). Its right end gets a + at (129, 80). Draw from (131, 80),
  which is on that +, to (220, 80).
- Right answer: one line. README.md says that a stroke which starts at a dead end carries it on,
  and a stroke from (129, 80) does.
- What it did: "It fits!", with "Line 1 laid" and "Line 2 laid", and a gap between the two that no
  train can cross. It's the same if that end has a kept turntable, which should be lifted and isn't.
- Likewise from the side, where the wood lies away from its stroke. Draw one stroke from (20, 20) by
  (200, 20) to (20, 60). Then draw from (178, 41), which is on one of its curves, to (178, 140). The
  hint says "Start on the track to add a branch", but the result is two separate lines and no
  switch, under "It fits!".
- Likewise on a kept loop. The box has just 4 long, 4 medium and 2 short straights, 8 large curves
  and a switch. Draw an oval 140 wide and 60 deep about (100, 80), clockwise from its right-hand
  end. Keep it, and make the long straights 10. A stroke from the wood at (147, 80) to (230, 80)
  gets no switch, though one from bare floor at (170, 80) does. That wood is over 20 cm from the
  oval's stroke, where README.md gives 15 cm for plain ovals.
- Where a dead end is under furniture, it gets a switch that it shouldn't. Draw from (20, 80) to
  (150, 80), put furniture over (125, 70) to (165, 90), and keep the track. Draw from the wood's end
  at (120, 80) to (120, 150). That should carry on from the last piece, but it's made a branch, and
  3 of the 5 kept pieces are to be taken up.

**4. Going over a railway again, round a loop and its link, loses the fit and the switches.**

- Input: draw a loop with corners at (30, 30), (120, 30), (120, 130) and (30, 130). Add a link from
  (120, 30) by (200, 30) and (200, 130) to (120, 130), and it fits. Now go once round the outside,
  right on those strokes: (30, 30), (200, 30), (200, 130), (30, 130) and back to (30, 30).
- Right answer: no change. README.md says that going over a line again adds nothing, and no part of
  this stroke is new.
- What it did: "No full fit found" and "Loop 2 open by 39 cm". The link and both switches are gone,
  a second track runs beside the first, and the page asks for 1 long and 1 mini straight.
- If the track was kept first, all 45 pieces stay, but the page says "Loop 2 open by 2.7 m" and
  suggests releasing them. Going round "Station with a passing loop" by way of the passing loop
  gives "Loop 2 open by 2.1 m".
- What's gone over also gets a second track when the rest of the stroke is new. Draw from (20, 80)
  to (220, 80), and then from (30, 20) by (80, 80) and (160, 80) to (210, 140). The shared 80 cm is
  doubled, there's no switch, and "Line 2 stops short".

### For the owner to decide

README.md doesn't rule these out, but they could hurt a parent.

6. **"Add to my box" can't be undone.** On a floor of 400 by 300, draw an oval 360 by 260 and press
   it. Undo then takes away the oval, and leaves the box with 6 long straights that the family
   doesn't own. Later layouts count on them.
7. **The page suggests releasing kept track when that can't help.** Keep an oval 140 by 90 about
   (100, 80), and make the floor 130 wide. With "0 kept", it says "Try a shorter stroke" and
   "Releasing the kept track may help". Release leaves the verdict as it was, and forgets the record.
8. **Rubbing out a kept line that was gone over replaces it.** Keep that oval, go over it again 2 cm
   further out, and rub at (100, 125). The loop is still there, but with "0 kept, 25 new, 25 to take
   up", and no reason is given.
9. **A printout can be of little use.** If the picture is zoomed in, only that part is printed, which
   was 4 pieces of 42. Unzoomed, on a floor 600 wide, its numbers are about 2.5 points high.
10. **A newcomer who enters their floor first can be greeted by a failure.** At 200 by 150, the
    example isn't shrunk as one from the menu is. The page says "Loop open by 98 cm" and "Try a
    shorter stroke", before they've drawn anything. A width of 90 or 2.4 gets just "This isn't
    valid", with no word of the limits.
