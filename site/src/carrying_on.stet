// Makes one line of a stroke and the open lines whose ends it meets.
import ./lines { Line, closest_ends, overshoot, touching }
import ./trail { Trail }

// Takes from `open` the lines that this one carries on from, and makes one line of them all.
pub fn merged_with_others(take drawn: Line, edit open: List<Line>, rings: [Line]) -> Line {
  var whole = drawn
  for _ in ["its start", "its finish"] {
    meeting = whole.trail.first()
    near = List.filled_by(open.size, i => i).filter(i => open[i].trail.distance(meeting) < touching)

    // Where a third line passes, the two strokes are more likely to be branches from it.
    if near is [only] and rings.all(ring => ring.trail.distance(meeting) >= touching) {
      if carried_on(open[only].trail, whole.trail) is some(longer) {
        strokes = (open.remove(only).strokes + whole.strokes).sorted()
        whole = Line { trail: longer.reversed(), strokes }
        continue
      }
    }

    whole.trail = whole.trail.reversed()
  }

  whole
}

// Adds `next` to the end of `earlier` at which it starts, if there is one.
fn carried_on(earlier: Trail, next: Trail) -> Trail? {
  lead = if earlier.last().distance(next.first()) < earlier.first().distance(next.first()) {
    earlier
  } else {
    earlier.reversed()
  }

  if lead.last().distance(next.first()) >= touching or runs_back_beside(next, lead) { return none }
  (from, to) = closest_ends(next, lead, 4)
  Trail.along(lead.points[..to + 1] + next.points[from..])
}

// Whether a trail that starts at the finish of `lead` is still beside it, some way back.
fn runs_back_beside(next: Trail, lead: Trail) -> Bool {
  min(next.size(), lead.size()) > overshoot
    and next.points[overshoot].distance(lead.points[lead.size() - 1 - overshoot]) < touching
}
