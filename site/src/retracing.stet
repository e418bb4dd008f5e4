// Finds what's new in a stroke, so that going over a line never gives it a second track.
import ./geometry { Point }
import ./lines { Line, on_top, retraced_size, split_ring }
import ./trail { Trail }

// These are numbers of points on a trail. A stretch of 40 cm is shared, and a shorter one is taken
// for a crossing. A new part keeps a few points of a shared stretch, so that it touches that line.
const shortest_shared = 16
const overlap = 3

// What's drawn already. It has the trails of both the strokes and the lines, since a line rounds
// off its strokes' corners and bridges the gaps between them.
data Drawn { trails: List<Trail>, dead_ends: List<Point> }

// The strokes to add for a path, when these strokes are read as these lines. There are none if it
// has nothing new.
pub fn new_parts(path: [Point], strokes: [List<Point>], all_lines: [Line]) -> List<List<Point>> {
  trail = Trail.along(path) else return [path]
  drawn = Drawn {
    trails: strokes.filter_map(stroke => Trail.along(stroke)) + all_lines.map(line => line.trail),
    dead_ends: all_lines.flat_map(line => line.dead_ends()),
  }

  if not goes_over(trail, drawn).has(false) { return [] }
  (ring, rest) = split_ring(trail)
  sections = [ring.map(it => opened(it, drawn)), rest].filter_map(section => section)
  parts = sections.flat_map(section => unshared(section, drawn))
  if parts == sections.map(section => section.points) { [path] } else { parts }
}

// Starts a ring where a shared stretch does, so that it isn't cut anywhere else.
fn opened(ring: Trail, drawn: Drawn) -> Trail {
  turned = ring.rotated(goes_over(ring, drawn).find(false) else return ring)
  (start, _) = shared_stretches(turned, drawn).first() else return ring
  turned.rotated(start)
}

fn unshared(trail: Trail, drawn: Drawn) -> List<List<Point>> {
  var parts = List<List<Point>>()
  var from: Size = 0
  for (start, finish) in shared_stretches(trail, drawn) {
    if start > 0 { parts.push(trail.points[from..start + overlap]) }
    if finish == trail.size() { return parts }
    from = finish - overlap
  }

  parts + [trail.points[from..]]
}

// Each is from one point of the trail up to another.
fn shared_stretches(trail: Trail, drawn: Drawn) -> List<(Size, Size)> {
  var stretches = List<(Size, Size)>()
  var start: Size = 0
  for i, is_over in goes_over(trail, drawn) + [false] {
    if is_over { continue }
    if i - start >= shortest_shared { stretches.push((start, i)) }
    start = i + 1
  }

  stretches
}

// For each point of a trail, whether it goes over what's drawn, allowing for a wobble.
fn goes_over(trail: Trail, drawn: Drawn) -> List<Bool> {
  var is_over = List.filled(trail.size(), false)
  var points = trail.points
  for _ in ["forward", "backward"] {
    for host in drawn.trails {
      var at: Size = 0
      while at < points.size {
        size = if host.distance(points[at]) < on_top {
          retraced_size(points[at..], host)
        } else {
          0
        }

        is_over[at..at + size].fill(true)
        at += max(size, 1)
      }
    }

    points.reverse()
    is_over.reverse()
  }

  // Two dead ends can be so close that no point falls in the gap between them.
  near = points.map(point => drawn.dead_ends.filter(end => end.distance(point) < on_top))
  for i in 1..points.size {
    if near[i - 1].any(a => near[i].any(b => a.distance(b) > 2.0 * on_top)) { is_over[i] = false }
  }

  is_over
}
