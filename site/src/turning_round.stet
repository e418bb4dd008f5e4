// Decides which way round to save a new stroke, while track is kept. A line is read in the
// direction of its latest stroke, and a reversing loop that's read backward falls into a ring and a
// branch. That mustn't cut a kept line in two.
import ./geometry { Point }
import ./lines { Line, touching }

// `before` has the lines without the stroke. With it there are `forward` lines, or `backward` if
// it's turned round. `start` is where it counts as starting, as it was drawn.
pub fn is_better_reversed(start: Point, before: [Line], forward: Size, backward: Size) -> Bool {
  // Turning it round wouldn't save a line from being cut.
  if forward <= backward { return false }

  // It adds a line whichever way it's saved, so it's left as it was drawn.
  if backward > before.size { return false }

  // Turned round, it makes one line of several, which it mustn't leave in parts.
  if backward < before.size { return true }

  // It carries on just one line. From a plain dead end, that can't cut what was kept.
  not is_at_plain_end(start, before)
}

// Whether a point is at a dead end, other than a reversing loop's.
fn is_at_plain_end(point: Point, all_lines: [Line]) -> Bool {
  all_lines
    .filter(line => line.ends_on is none)
    .any(line => line.dead_ends().any(end => end.distance(point) < touching))
}
