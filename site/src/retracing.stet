// Keeps a stroke that goes over a line from giving it a second track. That takes two passes, which
// both go by `retraced_size`.
//
// As a stroke is added, `new_parts` cuts out the long stretches that it shares with the drawing.
// That has to be done then, since it decides which strokes are saved, to be rubbed out and undone.
//
// As the strokes are read, `only_goes_over` and `without_overlaps` pass over what that leaves. An
// overlap at a line's end may be too short to cut out, and yet hide that the stroke carries it on.
// And a drawing that was saved before stretches were cut out still has them all.
import ./geometry { Point }
import ./lines { Line, on_top, shortest_line, touching }
import ./rings { split_ring }
import ./trail { Trail }

// These are numbers of points on a trail. A stretch of 40 cm is shared, and a shorter one is taken
// for a crossing. A new part keeps a few points of a shared stretch, so that it touches that line.
const shortest_shared = 16
const overlap = 3

// What's drawn already. It has the trails of both the strokes and the lines, since a line rounds
// off its strokes' corners and bridges the gaps between them.
data Drawn { trails: List<Trail>, dead_ends: List<Point> }

// The strokes to add for a path, when these strokes are read as these lines. There are none if it
// has nothing new.
pub fn new_parts(path: [Point], strokes: [List<Point>], all_lines: [Line]) -> List<List<Point>> {
  trail = Trail.along(path) else return [path]
  drawn = Drawn {
    trails: strokes.filter_map(stroke => Trail.along(stroke)) + all_lines.map(line => line.trail),
    dead_ends: all_lines.flat_map(line => line.dead_ends()),
  }

  if not goes_over(trail, drawn).has(false) { return [] }
  (ring, rest) = split_ring(trail)
  sections = [ring.map(it => opened(it, drawn)), rest].filter_map(section => section)
  parts = sections.flat_map(section => unshared(section, drawn))
  if parts == sections.map(section => section.points) { [path] } else { parts }
}

// Starts a ring where a shared stretch does, so that it isn't cut anywhere else.
fn opened(ring: Trail, drawn: Drawn) -> Trail {
  turned = ring.rotated(goes_over(ring, drawn).find(false) else return ring)
  (start, _) = shared_stretches(turned, drawn).first() else return ring
  turned.rotated(start)
}

fn unshared(trail: Trail, drawn: Drawn) -> List<List<Point>> {
  var parts = List<List<Point>>()
  var from: Size = 0
  for (start, finish) in shared_stretches(trail, drawn) {
    if start > 0 { parts.push(trail.points[from..start + overlap]) }
    if finish == trail.size() { return parts }
    from = finish - overlap
  }

  parts + [trail.points[from..]]
}

// Each is from one point of the trail up to another.
fn shared_stretches(trail: Trail, drawn: Drawn) -> List<(Size, Size)> {
  var stretches = List<(Size, Size)>()
  var start: Size = 0
  for i, is_over in goes_over(trail, drawn) + [false] {
    if is_over { continue }
    if i - start >= shortest_shared { stretches.push((start, i)) }
    start = i + 1
  }

  stretches
}

// For each point of a trail, whether it goes over what's drawn, allowing for a wobble.
fn goes_over(trail: Trail, drawn: Drawn) -> List<Bool> {
  var is_over = List.filled(trail.size(), false)
  var points = trail.points
  for _ in ["forward", "backward"] {
    for host in drawn.trails {
      var at: Size = 0
      while at < points.size {
        size = if host.distance(points[at]) < on_top {
          retraced_size(points[at..], host)
        } else {
          0
        }

        is_over[at..at + size].fill(true)
        at += max(size, 1)
      }
    }

    points.reverse()
    is_over.reverse()
  }

  // Two dead ends can be so close that no point falls in the gap between them.
  near = points.map(point => drawn.dead_ends.filter(end => end.distance(point) < on_top))
  for i in 1..points.size {
    if near[i - 1].any(a => near[i].any(b => a.distance(b) > 2.0 * on_top)) { is_over[i] = false }
  }

  is_over
}

// Whether all of a trail goes over one of these lines.
pub fn only_goes_over(trail: Trail, hosts: [Line]) -> Bool {
  hosts.any(host => retraced_size(trail.points, host.trail) == trail.size())
}

// Cuts off the part of a trail that only goes over the end of an open one, so that the rest can
// carry that on or branch from it. Returns none if all of it goes over one.
pub fn without_overlaps(take drawn: Trail, open: [Line]) -> Trail? {
  var rest = drawn
  for line in open {
    host = line.trail
    for _ in ["its start", "its finish"] {
      size = retraced_size(rest.points, host)
      if size == rest.size() { return none }
      is_over_end = rest.points[..size].any(point => {
        min(point.distance(host.first()), point.distance(host.last())) < touching
      })

      if is_over_end and size >= shortest_line { rest = try rest.from(size - overlap) }
      rest = rest.reversed()
    }
  }

  rest
}

// How many of the first of these points go over `host`. A hand wobbles, so it's enough that most of
// them are on top of it, if the others stay in touch and don't run off its end.
fn retraced_size(points: [Point], host: Trail) -> Size {
  has_ends = host.first() != host.last()
  var over = 0
  var size: Size = 0
  for i, point in points {
    nearest = host.nearest(point)
    gap = host.points[nearest].distance(point)
    if gap < on_top {
      over += 1
      if 2 * over > i { size = i + 1 }
    } else {
      is_off_end = has_ends and size > 0 and (nearest == 0 or nearest == host.size() - 1)
      if gap >= touching or is_off_end { return size }
    }
  }

  if 2 * over > points.size { points.size } else { size }
}
