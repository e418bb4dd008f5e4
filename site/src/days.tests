// A family changes its railway at random, and keeps the track whenever it fits. After each change,
// the railway is measured against the track that's on the floor.
import random { Rng }
import ./changes { Changes }
import ./doodles { curve }
import ./drawing { Drawing }
import ./family { Family, places_lifted }
import ./fit { passes_all }
import ./geometry { Point, direction }
import ./instructions { changes_for }
import ./kept { KeptLine }
import ./pieces { Kind, Piece }
import ./planner { Run }
import ./railway { Railway }
import ./remnants { Reason, giving_way, remnants_of }
import ./room { Block, Room, Spot, large_room }
import ./ruler { Wood, points_along, stray }
import ./scenes { Scene, any_stroke, somewhere }
import ./sliding { Shift }
import ./sweep { expect_clear, expect_start_fixed, expect_test_run, is_among, is_joined }
import ./toy_box { Play, family_box }

fn change_something(edit rng: Rng, edit family: Family, built: Railway) {
  drawn = family.made.paths().flat_map(path => path)
  spot = rng.choice(drawn) else somewhere(edit rng, family.made.room)
  match rng.below(12) {
    0 => family.made.rub_out(spot)
    1 => family.made.add_furniture(spot, spot + direction(rng.float() * 360.0) * 300.0)
    2 => {
      kind = Kind.all[rng.below(Kind.all.size)]
      family.box.counts[kind] = rng.below(built.layout.used(kind) + 2)
    }
    3 => {
      family.box.play = Play.all[rng.below(3)]
      family.made.room.width_cm = 200 + rng.below(100)
    }
    4 | 5 => if rng.choice(built.dead_ends) is some(end) { family.made.toggle_turntable(end) }
    6..=8 if rng.choice(built.dead_ends) is some(end) => {
      (ahead, aside) = (end.pose.ahead(400.0).at, somewhere(edit rng, family.made.room))
      far = if rng.chance(0.5) { spot } else { rng.choice(built.dead_ends)?.drawn else spot }
      corners = [end.drawn, ahead, aside, far][..2 + rng.below(3)]
      stroke = points_along(curve(corners.map(corner => (corner.x, corner.y))))
      family.made.add_stroke(if rng.chance(0.7) { stroke } else { stroke.reversed() }, shown: built)
    }
    else => family.made.add_stroke(any_stroke(edit rng, family.made), shown: built)
  }
}

// Some moves go back to where the track was kept, and some only a little way.
fn slide_somewhere(edit rng: Rng, edit made: Drawing) {
  kept = copy made.kept
  way = direction(rng.float() * 360.0) * [15.0, 200.0, 900.0][rng.below(3)]
  is_going_back = made.slid_since_kept != Shift {} and rng.chance(0.5)
  made.slide(Shift.near(if is_going_back { -made.slid_since_kept.point() } else { way }))
  expect made.kept == kept
}

// The test for space keeps the wood up to 2 cm off the walls and the furniture.
fn is_hemmed_in(line: KeptLine, room: Room) -> Bool {
  furniture = room.furniture.map(it => Block {
    left: max(it.left - 20, 0),
    top: max(it.top - 20, 0),
    right: it.right + 20,
    bottom: it.bottom + 20,
  })

  tighter = Room { width_cm: room.width_cm - 2, depth_cm: room.depth_cm - 2, furniture }
  line.all_pieces().any(piece => Wood(piece).trespass(tighter) > 0.0)
}

// A stroke's shape, wherever it is.
fn steps_of(stroke: [Spot]) -> List<Point> { stroke.map(spot => spot.point() - stroke[0].point()) }

fn expect_true(reason: Reason, line: KeptLine, family: Family, reasons: [Reason?]) {
  Family { made, box } = family
  match reason {
    :moved => {
      expect line.strokes.any(stroke => not made.strokes.has(stroke))
      expect line.strokes.any(kept => made.strokes.any(it => steps_of(it) == steps_of(kept)))
    }
    :rubbed_out => expect line.strokes.all(stroke => not made.strokes.has(stroke))
    :partly_rubbed_out => expect line.strokes.any(stroke => not made.strokes.has(stroke))
    :host_rubbed_out | :host_gave_way => expect line.hosts.any(host => reasons[host] is not none)
    :furniture => expect is_hemmed_in(line, made.room)
    :wall => expect is_hemmed_in(line, made.room)
      or not line.strokes.any(it => made.strokes_in_sight().has(it))
    :play => expect box.play != :worn and line.needs != :snug
    :short_of(kind) => {
      expect line.all_pieces().any(piece => piece.shape.kind == kind)
      expect made.kept_pieces().count(piece => piece.shape.kind == kind) > box.count(kind)
    }
  }
}

// A kept line that has no reason to give way loses only a few pieces for each switch or met end.
fn expect_kept_in_place(family: Family, runs: [Run], built: Railway, kept_in: Room) {
  (made, laid) = (family.made, built.layout.pieces)
  remnants = remnants_of(made)
  reasons = giving_way(remnants, made.room, family.box)
  kept = made.kept_pieces()
  lifted = kept.filter(piece => not is_among(piece, laid))
  var places = 0
  var excuses = laid.count(piece => piece.shape.kind == :switch and not is_among(piece, kept))
  for i, line in made.kept {
    if reasons[i] is some(reason) {
      expect_true(reason, line, family, reasons)
      continue
    }

    places += places_lifted(line, lifted)
    for end in line.dead_ends {
      still = built.dead_ends.first_where(it => it.drawn.distance(end.drawn.point()) < 50.0)
      if still is none { excuses += 1 }
      is_wanted = still?.is_wanted() == true and made.requests.has(end.drawn)
      if is_wanted and not is_drawn_on(end.drawn.point(), made) and end.turntable is some(it) {
        expect is_among(it, laid)
      }
    }

    // A stroke from where a reversing loop comes back carries that end on, though it's no dead end.
    if remnants[i].is_carried_on and line.role is :reversing_loop | :looped_branch { excuses += 1 }

    home = remnants[i].home else panic("a line that stays is part of the drawing")
    if not remnants[i].is_carried_on and not runs[home].is_blocked() {
      // Taking away furniture or a wall can bare more of its stroke than the track comes near.
      bare = made.read_lines()[home].trail.points.filter(point => {
        made.room.is_bare_floor(point) and not kept_in.is_bare_floor(point)
      })

      expect built.stretches[home].is_done() or not passes_all(line.pieces, bare)
    }
  }

  expect places <= excuses

  // Pieces are only lifted to finish some line that has new track.
  has_grown = runs.any(run => run.is_whole and run.pieces.any(piece => not is_among(piece, kept)))
  expect has_grown or places == 0
}

// Whether a stroke that wasn't kept has an end here.
fn is_drawn_on(place: Point, made: Drawing) -> Bool {
  made.strokes
    .filter(stroke => not made.kept.any(line => line.strokes.has(stroke)))
    .any(
      stroke => [stroke[0], stroke[stroke.size - 1]].any(it => it.point().distance(place) < 100.0)
    )
}

// Does what the guide says to the kept track, and expects to get the railway.
fn expect_guide_to_work(family: Family, built: Railway) {
  laid = built.layout.pieces
  var floor = family.made.kept_pieces()
  changes = Changes(floor, laid)
  for chapter in changes_for(built, changes) {
    first = chapter.steps[0]
    if not first.is_take_up and chapter.opening != "" { expect_start_fixed(chapter, built, floor) }

    for step in chapter.steps {
      if step.is_take_up {
        piece = changes.to_take_up[step.first]
        expect step.text == piece.shape.kind.counted(1)
        _ = floor.remove(floor.find(piece) else panic("it's on the floor"))
        continue
      }

      expect step.text.starts_with(laid[step.first].shape.kind.counted(step.last + 1 - step.first))
      for index in step.first..=step.last {
        if index > first.first {
          expect is_joined(laid[index].start.reversed(), floor, family.box.play)
        }

        floor.push(laid[index])
      }
    }
  }

  expect floor.size == laid.size
  expect floor.all(piece => is_among(piece, laid)) and laid.all(piece => is_among(piece, floor))
}

// `kept_in` is the room as it was when the track was kept.
fn expect_sound(family: Family, kept_in: Room) -> Railway {
  runs = family.runs()
  built = family.railway_of(runs)
  for i, run in runs {
    expect built.stretches[i].size == run.pieces.size
    expect built.stretches[i].is_done() == (run.is_whole and not run.is_blocked())
  }

  strokes = family.made.paths()
  expect_clear(built, Scene { room: family.made.room, strokes, box: family.box })
  expect stray(built.layout.pieces, strokes) <= 300.0
  expect_kept_in_place(family, runs, built, kept_in)
  expect_guide_to_work(family, built)
  built
}

// A change that doesn't fit is usually undone, so that there's more and more to build on.
fn live_through(seed: Int, days: Int, has_moves: Bool = false) {
  var rng = random.new(seed)
  var family = Family { made: Drawing { room: large_room } }
  if rng.chance(0.5) {
    for kind in Kind.all { family.box.counts[kind] = 3 * family_box().count(kind) }
  }

  var built = family.built(), kept_in = family.made.room
  for _ in 0..days {
    var changed = copy family
    if has_moves and rng.chance(0.35) {
      slide_somewhere(edit rng, edit changed.made)
    } else {
      change_something(edit rng, edit changed, built)
    }

    now = expect_sound(changed, kept_in)
    if not now.is_complete() and rng.chance(0.85) { continue }
    (family, built) = (changed, now)
    if not now.is_complete() or rng.chance(0.2) { continue }

    // Keeping the track changes nothing.
    family.made.keep(now)
    kept_in = family.made.room
    built = family.built()
    expect built.is_complete() and built.layout.pieces.size == now.layout.pieces.size
    expect now.layout.pieces.all(piece => is_among(piece, built.layout.pieces))
  }

  expect_test_run(built)
}

test "the same forty families keep the rules, however little is tested" {
  set_time_limit(3m)
  live_through(each(0..40), 12)
}

test "twenty families that also slide their drawings about keep the rules" {
  set_time_limit(3m)
  live_through(each(0..20), 14, has_moves: true)
}

const odd_seeds: List<Int> = [
  96, 201, 204, 228, 231, 292, 304, 381, 507, 792, 805, 1857, 1916, 2100, 2429, 2797, 2816, 5437,
  6401, 6431, 7409, 9073,
]

test "families whose strokes came to be read in odd ways keep the rules" {
  set_time_limit(3m)
  live_through(odd_seeds[each(0..odd_seeds.size)], 12)
}

test "any family keeps the rules" (seed: u16) {
  set_time_limit(3m)
  live_through(seed, 5)
}
