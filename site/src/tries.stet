// Tries a plot in several ways, and keeps the worksite that built the most.
import ./bases { Footing, footing_for }
import ./pieces { length_of }
import ./priority { loops_among, served_first }
import ./remnants { Remnant }
import ./search { Effort }
import ./toy_box { ToyBox }
import ./worksite { Plot, Worksite }

// The first try follows the stroke most closely. Later ones look wider, and save more curves.
const efforts = [
  Effort { width: 28, thrift: 300_000.0 },
  Effort { width: 36, thrift: 1_500_000.0 },
  Effort { width: 48, thrift: 8_000_000.0 },
]

// Nothing is lifted for a line that stays unfinished. The later ones are barred first, since what
// they leave may finish the others.
pub fn best_site(plot: Plot, box: ToyBox, remnants: [Remnant]) -> Worksite {
  claim result.is_for(plot.lines, plot.ground.room)

  var barred = List<Size>()
  loop {
    site = best_on(footing_for(plot.lines, remnants, plot.ground.room, box, barred), plot, box)
    in_vain =
      site.lifted_for().filter(line => not site.is_finished(line) or site.footing.is_unjoined(line))
    if in_vain.is_empty() { return site }
    barred.extend(in_vain[in_vain.size / 2..])
  }
}

fn best_on(take footing: Footing, plot: Plot, box: ToyBox) -> Worksite {
  claim result.is_for(plot.lines, plot.ground.room)

  var best = try_in_order(0, footing, plot, box)
  var left_unfinished = unfinished(best)
  for round in 1..efforts.size {
    if unfinished(best).is_empty() { break }
    footing.setbacks.extend(left_unfinished)
    site = try_in_order(round, footing, plot, box)
    left_unfinished = unfinished(site)
    if is_better(site, best) { best = site }
  }

  for index in loops_among(plot.lines) {
    invariant best.is_for(plot.lines, plot.ground.room)

    give_second_chance(edit best, index, plot, box)
  }

  best
}

fn try_in_order(round: Size, footing: Footing, plot: Plot, box: ToyBox) -> Worksite {
  var site = Worksite(plot, box, efforts[round], footing, [])
  site.finish(round)
  site
}

fn unfinished(site: Worksite) -> List<Size> {
  List.filled_by(site.lines.size, i => Size(i)).filter(i => not site.is_finished(i))
}

// If a loop is open, this tries it ahead of all the other loops, except for earlier closed ones.
fn give_second_chance(edit best: Worksite, index: Size, plot: Plot, box: ToyBox) {
  proved require best.is_for(plot.lines, plot.ground.room)
  claim best.is_for(old best.lines, old best.bench.ground.room)

  shelved =
    loops_among(plot.lines).filter(i => i > index or (i < index and not best.is_finished(i)))
  if best.is_finished(index) or shelved.is_empty() { return }
  try_ahead_of(shelved, index, edit best, plot, box, is_afresh: false)

  // The lines before it saved curves for the shelved loops, and might otherwise leave it more.
  if not best.is_finished(index) and served_first(plot.lines, index, shelved).size > 1 {
    try_ahead_of(shelved, index, edit best, plot, box, is_afresh: true)
  }
}

// The lines that are served before this loop keep their track, unless they're fitted afresh.
fn try_ahead_of(
  shelved: [Size],
  index: Size,
  edit best: Worksite,
  plot: Plot,
  box: ToyBox,
  is_afresh: Bool,
) {
  proved require best.is_for(plot.lines, plot.ground.room)
  claim best.is_for(old best.lines, old best.bench.ground.room)

  served = served_first(plot.lines, index, shelved)

  // Their track may rely on pieces that were lifted from a line that now has to wait.
  may_stay = not is_afresh and best.lifted_for().is_empty()
  for round, effort in efforts {
    var site = Worksite(plot, box, effort, best.footing, shelved)
    for i in served {
      as_before = if may_stay and i != index { best.fits.get(i) } else { none }
      site.add(i, as_before else site.best_fit(i, round))
      if shelved.has(i) and not site.is_finished(i) { site.lend(i, served) }
    }

    if not site.is_finished(index) { continue }
    site.finish(round)
    if is_better(site, best) { best = site }
  }
}

// How one line came out of a try.
data Showing { is_loop: Bool, is_finished: Bool, length: F64 }

fn showings(site: Worksite) -> List<Showing> {
  loops = loops_among(site.lines)
  List.filled_by(site.lines.size, i => Showing {
    is_loop: loops.has(i),
    is_finished: site.is_finished(i),
    length: length_of(site.fit_for(i).pieces),
  })
}

// Closing a loop counts for most, and an earlier one for more than any after it. Then comes
// finishing any line, and then the length of the track.
fn merit(shown: [Showing]) -> (List<Bool>, Int, F64) {
  (
    shown.map(line => line.is_finished and line.is_loop),
    shown.count(line => line.is_finished),
    shown.sum(line => line.length),
  )
}

fn is_better(site: Worksite, other: Worksite) -> Bool {
  merit(showings(site)) > merit(showings(other))
}
