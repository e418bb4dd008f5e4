import random { Rng }
import ./brief { brief_for }
import ./doodles { curve, oval }
import ./geometry { Point }
import ./pieces { Kind }
import ./planner { Run, plan }
import ./railway { Railway }
import ./room { Block, Room, large_room_with }
import ./toy_box { ToyBox, family_box }

// Each loop has 1.5 m of this floor to itself, so all that they share is the box.
const hall = Room { width_cm: 600, depth_cm: 150 }

// The rings are drawn first, so that each stroke has the same index as its line.
fn any_loops(edit rng: Rng) -> List<List<Point>> {
  count = 2 + rng.below(3)
  rings = count - rng.below(3)
  var strokes = List<List<Point>>()
  for i in 0..count {
    (x, width, depth) = (750.0 + 1500.0 * F64(i), any_radius(edit rng), any_radius(edit rng))
    strokes.push(if i < rings { oval(x, 750.0, width, depth) } else { lasso(x, depth) })
  }

  strokes
}

fn any_radius(edit rng: Rng) -> F64 { 150.0 + rng.float() * 400.0 }

fn lasso(x: F64, radius: F64) -> List<Point> {
  (right, bottom) = (x + 650.0, 450.0 + 1.6 * radius)
  curve([(x - 650.0, 200.0), (right, 200.0), (right, bottom), (x, bottom), (x - 250.0, 200.0)])
}

fn scant_box(edit rng: Rng) -> ToyBox {
  var box = family_box()
  for kind in Kind.all { box.counts[kind] = rng.below(box.count(kind) + 1) }
  box.counts[:large_curve] = 6 + rng.below(16)
  box
}

fn left_by(runs: [Run], box: ToyBox) -> ToyBox {
  var left = box
  for piece in runs.flat_map(run => run.pieces) {
    left.counts[piece.shape.kind] = left.count(piece.shape.kind) - 1
  }

  left
}

fn all_close(strokes: [List<Point>], box: ToyBox) -> Bool {
  Railway(plan(brief_for(strokes, hall), box), box, hall, []).is_complete()
}

fn expect_fair_shares(seed: Int) {
  var rng = random.new(seed)
  (strokes, box) = (any_loops(edit rng), scant_box(edit rng))
  runs = plan(brief_for(strokes, hall), box)
  expect runs.size == strokes.size
  var closed = List<Size>()
  for i, stretch in Railway(runs, box, hall, []).stretches {
    expect stretch.size == runs[i].pieces.size
    if stretch.outcome == :closed {
      closed.push(i)
    } else if closed.size + 1 < strokes.size {
      expect not all_close([strokes[i]], left_by(closed.map(k => runs[k]), box))
      expect not all_close(closed.map(k => strokes[k]) + [strokes[i]], box)
    }
  }
}

test "only the earlier loops that close can cost a loop its pieces" {
  set_time_limit(3m)
  expect_fair_shares(each(0..30))
}

test "an open loop doesn't cost another its pieces by having an earlier one save curves for it" {
  expect_fair_shares(each(102, 2054))
}

test "an open loop that lends its pieces takes back no more than is left, and all in one row" {
  set_time_limit(3m)

  // The cupboard cuts the ring, which has a plain branch and a reversing loop.
  room = large_room_with([Block { left: 0, top: 850, right: 500, bottom: 1050 }])
  strokes = [
    oval(550.0, 950.0, 350.0, 750.0),
    curve([(740.0, 330.0), (1100.0, 200.0), (1700.0, 200.0)]),
    curve([(900.0, 800.0), (2500.0, 800.0), (2500.0, 1500.0), (1800.0, 1500.0), (1400.0, 800.0)]),
  ]

  var box = family_box()
  box.counts[:small_curve] = 0
  box.counts[:large_curve] = each(9..16)
  box.counts[:switch] = each(2, 3)
  runs = plan(brief_for(strokes, room), box)
  built = Railway(runs, box, room, [])
  expect built.stretches[2].outcome == :closed
  expect built.layout.is_unbroken(0, built.stretches[0].size - 1)
  for i, stretch in built.stretches {
    expect stretch.size == runs[i].pieces.size and stretch.is_done() == runs[i].is_whole
  }
}
