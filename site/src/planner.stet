// Turns a whole drawing into track, out of one box. It reads the lines, has them searched, and
// then says of each whether its track is whole.
import json { Json }
import ./bases { Base }
import ./brief { Brief }
import ./ends { DrawnEnd, drawn_ends, is_cut_by_furniture }
import ./fit { passes_all }
import ./footprint { Ground }
import ./geometry { Point, Pose }
import ./kept { KeptLine }
import ./lines { Line }
import ./open_floor { open_floor_plot }
import ./pieces { Piece, backward, tip_of }
import ./remnants { Remnant }
import ./rereading { read_around }
import ./toy_box { ToyBox }
import ./tries { best_site }
import ./worksite { Plot, Worksite, covers, marks_of }

// What a line is meant to be. A link leaves other track and comes back to it. A looped branch is a
// reversing loop that starts at a switch.
pub type Role = ring | reversing_loop | looped_branch | link | branch | open_line
pub Role is Json

pub fn Role.is_loop(self) -> Bool { self is :ring | :reversing_loop | :looped_branch }

// The pieces that are proposed for one line. It's whole if the search did all that the line asked.
pub data Run {
  role: Role,
  pieces: List<Piece>,
  is_whole: Bool,
  lacks_switch: Bool = false,
  // For a ring, this is the length of its line that the pieces leave bare.
  missing: F64 = 0.0,
  ends: List<DrawnEnd> = [],
  // Whether the search couldn't finish it, and met furniture across it.
  is_cut: Bool = false,
  // The points of the line that it was planned for.
  drawn: List<Point> = [],
}

// The search asks for no track on furniture or off the floor, so even a whole run may be blocked.
pub fn Run.is_blocked(self) -> Bool { @ends.any(end => not end.obstacles.is_empty()) }

// A run is judged by its role, so a line mustn't get one that asks for fewer joints than it needs.
spec fn asks_enough(role: Role, line: Line) -> Bool {
  if line.is_ring { return role == :ring }
  (line.starts_on is none or role is :looped_branch | :link | :branch)
    and (line.ends_on is none or role is :reversing_loop | :looped_branch | :link)
}

// Whether this is the role that a line had when it was kept.
spec fn was_kept_as(role: Role, index: Int, remnants: [Remnant]) -> Bool {
  any remnant in remnants { remnant.home == index and remnant.line.role == role }
}

// If no try builds everything, this gives the one that built the most.
pub fn plan(brief: Brief, box: ToyBox) -> List<Run> {
  claim result.size == read_around(brief, box).lines.size
  claim every i, run in result {
    asks_enough(run.role, read_around(brief, box).lines[i])
      or was_kept_as(run.role, i, brief.remnants)
  }

  claim every i, run in result {
    if run.is_whole {
      covers(run.pieces, read_around(brief, box).lines[i], brief.room)
    }
  }

  reading = read_around(brief, box)
  plot = open_floor_plot(reading, brief) else Plot {
    lines: reading.lines,
    adrift: reading.adrift,
    ground: Ground { room: brief.room },
    way_back: Point {},
  }

  site = best_site(plot, box, brief.remnants)
  List.filled_by(reading.lines.size, i => run_for(i, reading.lines[i], site, plot.way_back, brief))
}

// Brings the track that was found for a line to the real floor, where `line` is.
fn run_for(index: Size, line: Line, site: Worksite, way_back: Point, brief: Brief) -> Run {
  claim asks_enough(result.role, line) or was_kept_as(result.role, index, brief.remnants)
  claim if result.is_whole { covers(result.pieces, line, brief.room) }

  found = site.fit_for(index)
  base: read Base? = site.footing.bases.get(index)
  var pieces = found.pieces.map(piece => piece.shifted(way_back))

  // A kept line that couldn't be joined to a new one has the role, the direction and the dead ends
  // that it was kept with.
  apart: read Remnant? = if site.footing.is_apart(index) {
    brief.remnants.first_where(it => it.home == index)
  } else {
    none
  }

  if apart is not none and base?.is_turned == true { pieces = backward(pieces) }
  ends = if apart is some(remnant) {
    kept_ends(remnant.line, pieces)
  } else {
    drawn_ends(line, brief.scribble.strokes, brief.room)
  }

  verdict = verdict_for(index, site)
  Run {
    role: apart?.line.role else role_of(index, line),
    pieces,
    is_whole: verdict == :whole and passes_all(pieces, marks_of(line, brief.room)),
    lacks_switch: verdict == :lacks_switch,
    missing: found.missing,
    ends: ends.map(end => DrawnEnd { ..end, kept_turntable: base?.turntable_at(end) }),
    is_cut: apart is none
      and not site.is_finished(index)
      and is_cut_by_furniture(site.lines[index], site.bench.ground.room),
    drawn: line.trail.points,
  }
}

type Verdict = whole | falls_short | lacks_switch

// This has every reason for a run not to be whole, except that its track may miss some of its line
// once it's on the real floor.
fn verdict_for(index: Size, site: Worksite) -> Verdict {
  // Where a kept line couldn't be joined to a new one, it's the new one that lacks the switch.
  if site.footing.is_apart(index) { return :whole }
  if site.fit_for(index).is_whole {
    is_joined = site.is_joined(index) and not site.footing.is_unjoined(index)
    return if is_joined { :whole } else { :lacks_switch }
  }

  // A line that's barred could have had a switch, if that had been enough to finish it.
  if site.is_joined(index) or site.is_barred(index) { :falls_short } else { :lacks_switch }
}

fn kept_ends(line: KeptLine, pieces: [Piece]) -> List<DrawnEnd> {
  line.dead_ends.map(dead => {
    DrawnEnd { end: dead.end, pose: Pose { ..tip_of(pieces, dead.end), at: dead.drawn.point() } }
  })
}

fn role_of(index: Size, line: Line) -> Role {
  if line.is_ring { return :ring }
  match (line.starts_on, line.ends_on) {
    (none, some(host)) if host == index => :reversing_loop
    (some(_), some(host)) if host == index => :looped_branch
    (_, some(_)) => :link
    (some(_), none) => :branch
    (none, none) => :open_line
  }
}
