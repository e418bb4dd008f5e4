import ./brief { brief_for }
import ./doodles { eight }
import ./footprint { Ground }
import ./geometry { Point }
import ./planner { Run, plan }
import ./reading { read }
import ./room { Room, large_room }
import ./scenes { Scene }
import ./scribble { scribble_of }
import ./toy_box { family_box }

// One of the tries, which serves the lines in order.
fn one_try(strokes: [List<Point>], room: Room, box: ToyBox, round: Size) -> List<Showing> {
  plot = Plot {
    lines: read(scribble_of(strokes)),
    adrift: [],
    ground: Ground { room },
    way_back: Point {},
  }

  showings(try_in_order(round, Footing {}, plot, box))
}

fn showing_of(run: Run) -> Showing {
  Showing { is_loop: run.role.is_loop(), is_finished: run.is_whole, length: length_of(run.pieces) }
}

test "of several partial plans, the one with the most track is kept" {
  var box = family_box()
  box.counts[:bridge] = 0
  strokes = [eight(1400.0, 950.0, 950.0, 400.0)]
  lengths =
    List.filled_by(efforts.size, round => one_try(strokes, large_room, box, round)[0].length)
  expect lengths.min() != lengths.max()
  expect length_of(plan(brief_for(strokes, large_room), box)[0].pieces) == lengths.max()
}

fn ring(is_finished: Bool, length: F64) -> Showing {
  Showing { is_loop: true, is_finished, length }
}

fn side_line(is_finished: Bool, length: F64) -> Showing {
  Showing { is_loop: false, is_finished, length }
}

test "a closed loop counts for more than finished lines, and those for more than length" {
  loop_only = [ring(true, 1.0), side_line(false, 0.0), side_line(false, 0.0)]
  two_lines = [ring(false, 1.0), side_line(true, 1.0), side_line(true, 1.0)]
  longest = [ring(false, 9.0), side_line(true, 9.0), side_line(false, 9.0)]
  expect merit(loop_only) > merit(two_lines) and merit(two_lines) > merit(longest)
}

test "an earlier loop counts for more than a later one, however long" {
  expect merit([ring(true, 1.0), ring(false, 0.0)]) > merit([ring(false, 9.0), ring(true, 9.0)])
}

test "a plan that's left unfinished is no worse than any of the tries" {
  set_time_limit(120s)
  for seed in 0..20 {
    Scene { room, strokes, box } = Scene(seed)
    runs = plan(brief_for(strokes, room), box)
    if runs.all(run => run.is_whole) { continue }
    for round in 0..efforts.size {
      expect merit(runs.map(showing_of)) >= merit(one_try(strokes, room, box, round))
    }
  }
}
