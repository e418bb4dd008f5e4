// The page's state: the toy box, the drawing, and the railway that's made of the two.
import storage
import worker
import ./drawing { Drawing }
import ./geometry { Point }
import ./pieces { Kind }
import ./planner { Run }
import ./railway { Railway }
import ./room { Centimeters }
import ./shopping { Extra }
import ./toy_box { Count, Play, family_box }

live saved_box = storage.slot("toy-box", family_box())
live saved_drawing = storage.slot("drawing", Drawing {})

pub live box = @saved_box.value
pub live sketch = @saved_drawing.value
pub live room = @sketch.room
pub live paths = @sketch.paths()

// This is the latest plan that was finished. It stays on the floor until there's a newer one.
var runs = List<Run>()
pub var is_fitting = false

// The pieces that would finish the drawing, if the box can't and some have been found.
pub var missing: List<Extra>? = none

pub live built = Railway(@runs, @box, @room, [])

task fit_track {
  restart on @paths, @room, @box

  (strokes, floor, pieces) = (@paths, @room, @box)
  @missing = none
  @is_fitting = not strokes.is_empty()
  found = if @is_fitting {
    await worker.run(() => planner.plan(strokes, floor, pieces))
  } else {
    none
  }

  // If there's nothing to search, or the browser won't start a worker, the page does it itself.
  @runs = found else planner.plan(strokes, floor, pieces)
  @is_fitting = false
  if @runs.all(run => run.is_whole) { return }
  @missing = (await worker.run(() => shopping.shopping_list(strokes, floor, pieces))) else none
}

pub fn add_missing() {
  extras = @missing else return
  @missing = none
  @saved_box.change(it => shopping.add_extras(edit it, extras))
}

pub fn add_stroke(path: [Point]) { @saved_drawing.change(it => it.add_stroke(path)) }

pub fn set_count(kind: Kind, count: Count) { @saved_box.change(it => it.counts[kind] = count) }

pub fn set_play(play: Play) { @saved_box.change(it => it.play = play) }

pub fn set_width(width: Centimeters) { @saved_drawing.change(it => it.room.width_cm = width) }

pub fn set_depth(depth: Centimeters) { @saved_drawing.change(it => it.room.depth_cm = depth) }
