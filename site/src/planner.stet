// Turns a whole drawing into track, one line after another, out of one box.
import ./footprint { Ground }
import ./geometry { Point }
import ./lines { Line }
import ./pieces { Kind, Piece, length_of }
import ./room { Room }
import ./search { Effort }
import ./toy_box { ToyBox }
import ./worksite { Worksite, covers }

// What a line is meant to be. A link leaves other track and comes back to it. A looped branch is a
// reversing loop that starts at a switch.
pub type Role = ring | reversing_loop | looped_branch | link | branch | open_line

// The pieces that are proposed for one line. It's whole if the search did all that the line asked.
pub data Run { role: Role, pieces: List<Piece>, is_whole: Bool, lacks_switch: Bool = false }

// The first try follows the stroke most closely. Later ones look wider, and save more curves.
const efforts = [
  Effort { width: 28, thrift: 300_000.0 },
  Effort { width: 36, thrift: 1_500_000.0 },
  Effort { width: 48, thrift: 8_000_000.0 },
]

// A run is judged by its role, so a line mustn't get one that asks for fewer joints than it needs.
spec fn asks_enough(role: Role, line: Line) -> Bool {
  if line.is_ring { return role == :ring }
  (line.starts_on is none or role is :looped_branch | :link | :branch)
    and (line.ends_on is none or role is :reversing_loop | :looped_branch | :link)
}

// Each line has its run, and a run is whole only if it covers its line.
spec fn answers(runs: [Run], all_lines: [Line], room: Room) -> Bool {
  runs.size == all_lines.size
    and (every i, run in runs { asks_enough(run.role, all_lines[i]) })
    and (every i, run in runs {
      if run.is_whole { covers(run.pieces, all_lines[i], room) }
    })
}

// If no try builds everything, this gives the one that built the most.
pub fn plan(strokes: [List<Point>], room: Room, box: ToyBox) -> List<Run> {
  claim answers(result, lines.read(strokes), room)

  all_lines = lines.read(strokes)
  var best = List<Run>()
  for round, effort in efforts {
    runs = plan_once(all_lines, room, box, effort, round)
    if round == 0 or merit(runs) > merit(best) { best = runs }
    if best.all(run => run.is_whole) { break }
  }

  best
}

// Closing a loop counts for most, then finishing any line, and then the length of the track.
fn merit(runs: [Run]) -> (Int, Int, F64) {
  (
    runs.count(run => run.is_whole and run.role == :ring),
    runs.count(run => run.is_whole),
    runs.sum(run => length_of(run.pieces)),
  )
}

fn plan_once(all_lines: [Line], room: Room, box: ToyBox, effort: Effort, round: Size) -> List<Run> {
  claim answers(result, all_lines, room)

  stock = Kind.all.map(kind => Int(box.count(kind)))
  var site = Worksite { lines: all_lines, ground: Ground { room }, stock, play: box.play }
  var runs = List<Run>()
  for index, line in all_lines {
    found = site.best_fit(index, effort, round)
    site.add(index, found)
    lacks_switch = not site.has_switches_for(index)
    is_whole = found.is_whole and not lacks_switch
    runs.push(Run { role: role_of(index, line), pieces: found.pieces, is_whole, lacks_switch })
  }

  runs
}

fn role_of(index: Size, line: Line) -> Role {
  if line.is_ring { return :ring }
  match (line.starts_on, line.ends_on) {
    (none, some(host)) if host == index => :reversing_loop
    (some(_), some(host)) if host == index => :looped_branch
    (_, some(_)) => :link
    (some(_), none) => :branch
    (none, none) => :open_line
  }
}
