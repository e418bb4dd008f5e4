// The page's state: the toy box, the drawing, and the railway that's made of the two.
import storage
import worker
import extra/undo
import ./brief { Brief }
import ./changes { Changes }
import ./drawing { Drawing }
import ./examples { Example }
import ./pieces { Kind }
import ./planner { Run }
import ./railway { Railway }
import ./remnants { giving_way }
import ./shopping { Remedy }
import ./toy_box { Count, Play, family_box }

fn welcome() -> Drawing {
  Drawing { ..Example.living_room.drawing(), is_welcome: true }
}

live saved_box = storage.slot("toy-box", family_box())

// If another tab changes the drawing, undoing this one's steps would erase that work.
var history = undo.History<Drawing>.new(max_steps: 100)
live saved_drawing = storage.slot("drawing", welcome(), on.outside_change: @history.clear())

pub live box = @saved_box.value
pub live sketch = @saved_drawing.value
pub live room = @sketch.room
live brief = Brief(@sketch)
pub live paths = @brief.scribble.strokes
pub live remnants = @brief.remnants
pub live reasons = giving_way(@remnants, @room, @box)
pub live can_undo = @history.can_undo()
pub live can_redo = @history.can_redo()

// This is the latest plan that was finished. It stays on the floor until there's a newer one.
var runs = List<Run>()
pub var is_fitting = false

pub var remedy = Remedy.looking

pub live built = Railway(@runs, @box, @room, @sketch.requested_tips())
pub live has_kept = not @sketch.kept.is_empty()
pub live changes = Changes(@sketch.kept_pieces(), @built.layout.pieces)

task fit_track {
  restart on @brief, @box

  (wanted, pieces) = (@brief, @box)
  @remedy = :looking
  @is_fitting = not @paths.is_empty()
  found = if @is_fitting { await worker.run(() => planner.plan(wanted, pieces)) } else { none }

  // If there's nothing to search, or the browser won't start a worker, the page does it itself.
  @runs = found else planner.plan(wanted, pieces)
  @is_fitting = false
  @remedy = if @runs.all(run => run.is_whole) or @runs.any(run => run.is_blocked()) {
    :unknown
  } else {
    tried = @runs
    await worker.run(() => shopping.remedy_for(tried, wanted, pieces))
      else shopping.plain_remedy(tried)
  }
}

pub fn add_missing() {
  :add(extras) = @remedy else return
  @remedy = :looking
  @saved_box.change(it => shopping.add_extras(edit it, extras))
}

pub fn keep_track() {
  if not @is_fitting and @built.is_complete() { redraw(it => it.keep(@built)) }
}

pub fn set_count(kind: Kind, count: Count) { @saved_box.change(it => it.counts[kind] = count) }

pub fn set_play(play: Play) { @saved_box.change(it => it.play = play) }

// Changes the drawing, as one step that can be undone.
pub fn redraw(change: fn(edit Drawing)) {
  var changed = copy @sketch
  change(edit changed)
  if changed == @sketch { return }
  @history.record(@sketch)
  @saved_drawing.set(changed)
}

pub fn step_back() {
  var earlier = copy @sketch
  if @history.undo(edit earlier) { @saved_drawing.set(earlier) }
}

pub fn step_forward() {
  var later = copy @sketch
  if @history.redo(edit later) { @saved_drawing.set(later) }
}
