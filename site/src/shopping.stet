// Works out which extra pieces would finish a drawing that the box can't, or what else would.
import ./brief { Brief }
import ./pieces { Kind, Piece }
import ./planner { Run, plan }
import ./railway { Railway }
import ./remnants { count_of, giving_way, standing_pieces }
import ./toy_box { Count, ToyBox, most_of_a_kind }

// The most of each kind that's worth suggesting.
const generous = Kind.all.map(kind => Extra { kind, count: 40 })

// How many of a kind to add.
pub data Extra { kind: Kind, count: Count }

// What's known about the pieces that would finish a drawing that the box can't. If none would,
// it may be furniture that stops a loop, or another line.
pub type Remedy = looking | add(List<Extra>) | furniture_stops_loop | furniture_stops_line | unknown

// `runs` are the plan for this brief and box, and aren't all whole.
pub fn remedy_for(runs: [Run], brief: Brief, box: ToyBox) -> Remedy {
  if shopping_list(brief, box) is some(extras) { return :add(extras) }

  // Furniture can stop a line without cutting it, by leaving too little room beside it.
  is_to_blame = plain_remedy(runs) == :unknown
    and not brief.room.furniture.is_empty()
    and builds(brief.without_furniture(), with_extras(box, generous))
  if is_to_blame {
    blame_furniture(runs.filter(run => not run.is_whole))
  } else {
    plain_remedy(runs)
  }
}

// What can be said without another search.
pub fn plain_remedy(runs: [Run]) -> Remedy { blame_furniture(runs.filter(run => run.is_cut)) }

fn blame_furniture(stopped: [Run]) -> Remedy {
  if stopped.is_empty() { return :unknown }
  if stopped.any(run => run.role.is_loop()) { :furniture_stops_loop } else { :furniture_stops_line }
}

// Returns none if more pieces wouldn't help. An answer has always been tried, so a box that's given
// these extras does build the drawing, and has all that its kept lines need.
pub fn shopping_list(brief: Brief, box: ToyBox) -> List<Extra>? {
  claim if result is some(extras) { builds(brief, with_extras(box, extras)) }
  claim if result is none { not builds(brief, with_extras(box, generous)) }

  plenty = with_extras(box, generous)
  runs = plan(brief, plenty)
  if not is_built(runs, brief, plenty) { return none }

  // With nothing to spare, the search may not find the same track again.
  reasons = giving_way(brief.remnants, brief.room, plenty)
  var extras = shortfall(runs, standing_pieces(brief.remnants, reasons), box)
  if not builds(brief, with_extras(box, extras)) { extras = generous }

  // With plenty to choose from, the search uses more than it has to.
  for kind in extras.map(extra => extra.kind) {
    invariant builds(brief, with_extras(box, extras))

    loop {
      fewer = halved(extras, kind)
      if fewer == extras or not builds(brief, with_extras(box, fewer)) { break }
      extras = fewer
    }
  }

  extras
}

fn builds(brief: Brief, box: ToyBox) -> Bool { is_built(plan(brief, box), brief, box) }

fn is_built(runs: [Run], brief: Brief, box: ToyBox) -> Bool {
  Railway(runs, box, brief.room, []).is_complete()
    and not giving_way(brief.remnants, brief.room, box).any(reason => reason is some(:short_of(_)))
}

// The box has to hold the kept pieces too, even those that are lifted.
fn shortfall(runs: [Run], kept: [Piece], box: ToyBox) -> List<Extra> {
  Kind.all.filter_map(kind => {
    used = max(runs.sum(run => count_of(kind, run.pieces)), count_of(kind, kept))
    if used <= box.count(kind) { return none }
    Extra { kind, count: Count(used - box.count(kind)) }
  })
}

fn halved(extras: [Extra], kind: Kind) -> List<Extra> {
  extras
    .map(extra => if extra.kind == kind { Extra { kind, count: extra.count / 2 } } else { extra })
    .filter(extra => extra.count > 0)
}

fn with_extras(box: ToyBox, extras: [Extra]) -> ToyBox {
  var fuller = box
  add_extras(edit fuller, extras)
  fuller
}

pub fn add_extras(edit box: ToyBox, extras: [Extra]) {
  for extra in extras {
    box.counts[extra.kind] = min(box.count(extra.kind) + Int(extra.count), most_of_a_kind)
  }
}

// Gives "2 large curves, 1 switch and 1 bridge".
pub fn in_words(extras: [Extra]) -> Text {
  words = extras.map(extra => extra.kind.counted(extra.count))
  if words.size < 2 { return words.join("") }
  "{words[..words.size - 1].join(", ")} and {words[words.size - 1]}"
}
