// Turns a whole drawing into track, one line after another, out of one box.
import json { Json }
import ./bases { Footing, footing_for }
import ./brief { Brief }
import ./open_floor { OpenFloor, open_floor_for }
import ./ends { DrawnEnd, drawn_ends, is_cut_by_furniture }
import ./fit { passes_all }
import ./footprint { Corridor }
import ./geometry { Point, Pose }
import ./lines { Line }
import ./pieces { Piece, backward, length_of, tip_of }
import ./priority { loops_among, served_first }
import ./remnants { Remnant }
import ./rereading { lines_around }
import ./room { Room }
import ./search { Effort }
import ./toy_box { ToyBox }
import ./worksite { Worksite, covers }

// What a line is meant to be. A link leaves other track and comes back to it. A looped branch is a
// reversing loop that starts at a switch.
pub type Role = ring | reversing_loop | looped_branch | link | branch | open_line
pub Role is Json

pub fn Role.is_loop(self) -> Bool { self is :ring | :reversing_loop | :looped_branch }

// The pieces that are proposed for one line. It's whole if the search did all that the line asked.
pub data Run {
  role: Role,
  pieces: List<Piece>,
  is_whole: Bool,
  lacks_switch: Bool = false,
  // For a ring, this is the length of its line that the pieces leave bare.
  missing: F64 = 0.0,
  ends: List<DrawnEnd> = [],
  // Whether it isn't whole, and has furniture across it.
  is_cut: Bool = false,
  // The points of the line that it was planned for.
  drawn: List<Point> = [],
}

// The search asks for no track on furniture or off the floor, so even a whole run may be blocked.
pub fn Run.is_blocked(self) -> Bool { @ends.any(end => not end.obstacles.is_empty()) }

// The first try follows the stroke most closely. Later ones look wider, and save more curves.
const efforts = [
  Effort { width: 28, thrift: 300_000.0 },
  Effort { width: 36, thrift: 1_500_000.0 },
  Effort { width: 48, thrift: 8_000_000.0 },
]

// A run is judged by its role, so a line mustn't get one that asks for fewer joints than it needs.
spec fn asks_enough(role: Role, line: Line) -> Bool {
  if line.is_ring { return role == :ring }
  (line.starts_on is none or role is :looped_branch | :link | :branch)
    and (line.ends_on is none or role is :reversing_loop | :looped_branch | :link)
}

// Each line has its run, and a run is whole only if it covers its line.
spec fn answers(runs: [Run], all_lines: [Line], room: Room) -> Bool {
  runs.size == all_lines.size
    and (every i, run in runs { asks_enough(run.role, all_lines[i]) })
    and (every i, run in runs {
      if run.is_whole { covers(run.pieces, all_lines[i], room) }
    })
}

// Whether this is the role that a line had when it was kept.
spec fn was_kept_as(role: Role, index: Int, remnants: [Remnant]) -> Bool {
  any remnant in remnants { remnant.home == index and remnant.line.role == role }
}

// If no try builds everything, this gives the one that built the most.
pub fn plan(brief: Brief, box: ToyBox) -> List<Run> {
  claim result.size == lines_around(brief, box).size
  claim every i, run in result {
    asks_enough(run.role, lines_around(brief, box)[i]) or was_kept_as(run.role, i, brief.remnants)
  }

  claim every i, run in result {
    if run.is_whole { covers(run.pieces, lines_around(brief, box)[i], brief.room) }
  }

  (strokes, room, remnants) = (brief.scribble.strokes, brief.room, brief.remnants)
  all_lines = lines_around(brief, box)
  if remnants.is_empty() and open_floor_for(all_lines, brief) is some(open_floor) {
    return plan_in(open_floor, all_lines, strokes, room, box)
  }

  site = plan_lines(all_lines, room, box, remnants)
  runs = runs_of(site)
  List.filled_by(runs.size, i => {
    run = run_apart(site, i, remnants) else {
      is_unjoined = runs[i].is_whole and site.footing.is_unjoined(i)
      Run {
        ..copy runs[i],
        is_whole: runs[i].is_whole and not is_unjoined,
        lacks_switch: runs[i].lacks_switch or is_unjoined,
        ends: drawn_ends(all_lines[i], strokes, room),
        is_cut: not runs[i].is_whole and is_cut_by_furniture(all_lines[i], room),
      }
    }

    ends = run.ends.map(end => {
      DrawnEnd { ..end, kept_turntable: site.footing.bases.get(i)?.turntable_at(end) }
    })

    Run { ..run, ends, drawn: all_lines[i].trail.points }
  })
}

// Searches open floor, and brings the track back to these lines on the real floor.
fn plan_in(
  open_floor: OpenFloor,
  all_lines: [Line],
  strokes: [List<Point>],
  room: Room,
  box: ToyBox,
) -> List<Run> {
  claim answers(result, all_lines, room)

  OpenFloor { ground, way_back, .. } = open_floor
  runs =
    runs_of(best_site(open_floor.lines, ground.room, box, Footing {}, corridor: ground.corridor))
  List.filled_by(all_lines.size, i => {
    line = all_lines[i]
    pieces = runs[i].pieces.map(piece => piece.shifted(way_back))
    Run {
      ..copy runs[i],
      role: role_of(i, line),
      pieces,
      is_whole: runs[i].is_whole and passes_all(pieces, line.trail.points),
      ends: drawn_ends(line, strokes, room),
      drawn: line.trail.points,
    }
  })
}

// A kept line that couldn't be joined to a new one is judged as what it was.
fn run_apart(site: Worksite, index: Size, remnants: [Remnant]) -> Run? {
  claim if result is some(run) {
    was_kept_as(run.role, index, remnants)
      and (if run.is_whole {
        covers(run.pieces, site.lines[index], site.bench.ground.room)
      })
  }

  if not site.footing.is_apart(index) { return none }
  line = (try remnants.first_where(remnant => remnant.home == index)).line
  found = try site.fits.get(index)
  is_turned = (try site.footing.bases.get(index)).is_turned
  pieces = if is_turned { backward(found.pieces) } else { found.pieces }
  ends = line.dead_ends.map(dead => {
    DrawnEnd { end: dead.end, pose: Pose { ..tip_of(pieces, dead.end), at: dead.drawn.point() } }
  })

  Run { role: line.role, pieces, is_whole: passes_all(pieces, site.marks_of(index)), ends }
}

// Nothing is lifted for a line that stays unfinished. The later ones are barred first, since what
// they leave may finish the others.
fn plan_lines(all_lines: [Line], room: Room, box: ToyBox, remnants: [Remnant]) -> Worksite {
  claim result.is_for(all_lines, room)

  var barred = List<Size>()
  loop {
    site = best_site(all_lines, room, box, footing_for(all_lines, remnants, room, box, barred))
    in_vain = site.lifted_for().filter(line => {
      not run_at(site, line).is_whole or site.footing.is_unjoined(line)
    })

    if in_vain.is_empty() { return site }
    barred.extend(in_vain[in_vain.size / 2..])
  }
}

fn best_site(
  all_lines: [Line],
  room: Room,
  box: ToyBox,
  take footing: Footing,
  corridor: Corridor? = none,
) -> Worksite {
  claim result.is_for(all_lines, room)

  var best = Worksite(all_lines, room, box, efforts[0], footing: footing, corridor: corridor)
  for round, effort in efforts {
    var site = Worksite(all_lines, room, box, effort, footing: footing, corridor: corridor)
    site.finish(round)
    if round == 0 or merit(runs_of(site)) > merit(runs_of(best)) { best = site }
    if runs_of(best).all(run => run.is_whole) { break }
    for line, run in runs_of(site) {
      if not run.is_whole { footing.setbacks.push(line) }
    }
  }

  for index in loops_among(all_lines) {
    invariant best.is_for(all_lines, room)

    give_second_chance(edit best, index, box)
  }

  best
}

// Closing a loop counts for most, and an earlier one for more than any after it. Then comes
// finishing any line, and then the length of the track.
fn merit(runs: [Run]) -> (List<Bool>, Int, F64) {
  (
    runs.map(run => run.is_whole and run.role.is_loop()),
    runs.count(run => run.is_whole),
    runs.sum(run => length_of(run.pieces)),
  )
}

// If a loop is open, this tries it ahead of all the other loops, except for earlier closed ones.
fn give_second_chance(edit best: Worksite, index: Size, box: ToyBox) {
  claim best.is_for(old best.lines, old best.bench.ground.room)

  runs = runs_of(best)
  shelved = loops_among(best.lines).filter(i => i > index or (i < index and not runs[i].is_whole))
  if runs[index].is_whole or shelved.is_empty() { return }
  try_ahead_of(shelved, index, edit best, box, is_afresh: false)

  // The lines before it saved curves for the shelved loops, and might otherwise leave it more.
  if not run_at(best, index).is_whole and served_first(best.lines, index, shelved).size > 1 {
    try_ahead_of(shelved, index, edit best, box, is_afresh: true)
  }
}

// The lines that are served before this loop keep their track, unless they're fitted afresh.
fn try_ahead_of(shelved: [Size], index: Size, edit best: Worksite, box: ToyBox, is_afresh: Bool) {
  claim best.is_for(old best.lines, old best.bench.ground.room)

  served = served_first(best.lines, index, shelved)

  // Their track may rely on pieces that were lifted from a line that now has to wait.
  may_stay = not is_afresh and best.lifted_for().is_empty()
  for round, effort in efforts {
    var site = Worksite(
      best.lines,
      best.bench.ground.room,
      box,
      effort,
      footing: best.footing,
      shelved: shelved,
      corridor: best.bench.ground.corridor,
    )
    for i in served {
      as_before = if may_stay and i != index { best.fits.get(i) } else { none }
      site.add(i, as_before else site.best_fit(i, round))
      if shelved.has(i) and not run_at(site, i).is_whole { site.lend(i, served) }
    }

    if not run_at(site, index).is_whole { continue }
    site.finish(round)
    if merit(runs_of(site)) > merit(runs_of(best)) { best = site }
  }
}

fn runs_of(site: Worksite) -> List<Run> {
  claim answers(result, site.lines, site.bench.ground.room)

  List.filled_by(site.lines.size, i => run_at(site, i))
}

fn run_at(site: Worksite, index: Size) -> Run {
  found = site.fits.get(index) else panic("the line has had its turn")
  has_switches = site.has_switches_for(index)
  is_whole = found.is_whole and has_switches

  // A line that's barred could have had a switch, if that had been enough to finish it.
  lacks_switch = not has_switches and (found.is_whole or not site.is_barred(index))
  Run {
    role: role_of(index, site.lines[index]),
    pieces: found.pieces,
    is_whole,
    lacks_switch,
    missing: found.missing,
  }
}

fn role_of(index: Size, line: Line) -> Role {
  if line.is_ring { return :ring }
  match (line.starts_on, line.ends_on) {
    (none, some(host)) if host == index => :reversing_loop
    (some(_), some(host)) if host == index => :looped_branch
    (_, some(_)) => :link
    (some(_), none) => :branch
    (none, none) => :open_line
  }
}
