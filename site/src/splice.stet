// Lets a new switch into a row of track that's down, by laying others in place of a few pieces.
import ./bases { most_lifted }
import ./bench { Bench }
import ./course { Course, Junction, lead_into, widest_stray }
import ./fit { passes_all }
import ./geometry { Point, Pose }
import ./pieces { Piece, Shape, finish_of, start_of }
import ./trail { Trail }

// These are in millimeters. Only track that's this near to a side line's start is lifted for it.
const lifting_reach = 300.0

// A switch that leads this well into its side line is good enough, and lifting one more piece is as
// bad as this much more of a miss.
const good_miss = 130.0
const miss_per_piece = 30.0

// `laid` takes the place of the pieces from one up to another.
pub data Splice { from: Size, to: Size, laid: List<Piece>, spare: Pose, miss: F64 }

fn Splice.cost(self) -> F64 { @miss + F64(@to - @from) * miss_per_piece }

// What a splice has to do. The chain has to stay near its `line`, and near those of the `marks`
// that it's near now. The pieces that are `fixed` mustn't be lifted.
pub data Need {
  chain: List<Piece>,
  fixed: List<Piece>,
  line: Trail,
  marks: List<Point>,
  branch: Trail,
}

// The ways to do it, with the best first. It stops looking once it has this many good ones.
pub fn splices_for(need: Need, bench: Bench, enough: Size) -> List<Splice> {
  var found = List<Splice>()
  for size in 1..=min(most_lifted, need.chain.size) {
    for from in 0..=need.chain.size - size {
      splice = splice_at(from, from + size, need, bench) else continue
      if found.all(other => other.spare.at.distance(splice.spare.at) > 10.0) { found.push(splice) }
    }

    if found.count(splice => splice.miss <= good_miss) >= enough { break }
  }

  found.sorted_by(splice => splice.cost())
}

fn splice_at(from: Size, to: Size, need: Need, bench: Bench) -> Splice? {
  lifted = need.chain[from..to]
  if lifted.any(piece => need.fixed.has(piece)) { return none }
  has_switch = lifted.any(piece => piece.shape.kind == :switch)
  if bench.left(:switch) <= 0 and not has_switch { return none }
  trail = try Trail.along(center_line(lifted))
  if trail.distance(need.branch.first()) > lifting_reach { return none }

  // The joint at either end may be bent already, so it's measured from the track beyond.
  (entry, exit) = (start_of(lifted).reversed(), finish_of(lifted))
  rest = need.chain[..from] + need.chain[to..]
  course = Course {
    trail,
    start: bench.ground.end_meeting(entry, bench.play) else entry.reversed(),
    finish: :at(bench.ground.end_meeting(exit, bench.play)?.reversed() else exit),
    junctions: [Junction { at: trail.nearest(need.branch.first()), branch: need.branch }],
    marks: need.marks.filter(mark => passes_all(lifted, [mark]) and not passes_all(rest, [mark])),
    eases_last_joint: true,
  }

  found = bench.search_without(lifted, course)
  [fork] = found.forks else return none
  if not found.is_whole or not has_way_out(fork.spare, lifted, found.pieces, bench) { return none }

  // The search followed the old track, which may have strayed from the line already.
  if stray_of(found.pieces, need.line) > max(stray_of(lifted, need.line), widest_stray) {
    return none
  }

  Splice {
    from,
    to,
    laid: found.pieces,
    spare: fork.spare,
    miss: lead_into(need.branch, fork.spare).1,
  }
}

fn stray_of(pieces: [Piece], line: Trail) -> F64 {
  pieces.map(piece => line.distance(piece.middle().at)).max() else 0.0
}

fn center_line(pieces: [Piece]) -> List<Point> {
  pieces.map(piece => piece.rail()).flat_map(rail => {
    List.filled_by(5, i => rail.pose_at(rail.length * F64(i) / 4.0).at)
  })
}

// Whether there would be space for a piece at the switch's spare end.
fn has_way_out(spare: Pose, lifted: [Piece], laid: [Piece], bench: Bench) -> Bool {
  var ground = copy bench.ground
  ground.uncover(lifted)
  ground.has_space(laid + [Piece { shape: Shape { kind: :mini_straight }, start: spare }])
}
