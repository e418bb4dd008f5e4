// Which lines are served first, so that a loop which stays open doesn't cost another its pieces.
import ./lines { Line }

// The rings and the reversing loops, by their indexes.
pub fn loops_among(all_lines: [Line]) -> List<Size> {
  var loops = List<Size>()
  for index, line in all_lines {
    if line.is_ring or line.ends_on == index { loops.push(index) }
  }

  loops
}

// The lines up to `last` that go ahead of the shelved loops. What hangs from a shelved loop waits
// with it, but a line that goes ahead takes along those that have its switches.
pub fn served_first(all_lines: [Line], last: Size, shelved: [Size]) -> List<Size> {
  loops = loops_among(all_lines)
  var served = List<Size>()
  for index in 0..=last {
    is_held_up = all_lines[index].hosts(index).any(host => not served.has(host))
    if not shelved.has(index) and (loops.has(index) or not is_held_up) { served.push(index) }
  }

  for index in reverse 0..=last {
    for host in all_lines[index].hosts(index) {
      if served.has(index) and not served.has(host) { served.push(host) }
    }
  }

  served.sorted()
}
