// A beam search for chains of pieces that stay near a trail. Chains that have got equally far along
// the trail compete, and only the best few of them are made longer.
import ./course { Course, Progress, lead_into, widest_stray }
import ./footprint { Footprint, Ground }
import ./geometry { Pose, direction, turn_between }
import ./pieces { Kind, Piece, curve_degrees }
import ./placements { Placement, all_placements, price }
import ./trail { spacing }

// A chain that has a switch for a junction beats any that hasn't.
const switch_reward = 200_000_000.0

// `width` is how many chains go on from each point, and `thrift` is the cost of being a curve
// short.
pub data Effort { width: Size = 20, thrift: F64 = 400_000.0 }

// The switch that was laid for a junction, by the junction's index and its own in the chain.
pub data Fork { junction: Size, piece: Size, spare: Pose }

// A chain that's worth extending. It shares all but its last piece with the one that it grew from.
data Chain {
  last: Link?,
  size: Size,
  origin: Pose,
  finish: Pose,
  progress: Progress,
  // How many pieces are left, for each kind in order.
  stock: List<Int>,
  forks: List<Fork>,
}

data Link { before: Size, piece: Piece, footprint: Footprint }

// A piece that could be added to a chain. Lower ranks are better.
data Offer {
  chain: Size,
  placement: Size,
  finish: Pose,
  progress: Progress,
  rank: F64,
  fork: Fork?,
}

// A chain that may be the answer. If it has a `target`, it has yet to be eased to meet that.
pub data Candidate { pieces: List<Piece>, forks: List<Fork>, target: Pose? = none }

data Ending { offer: Offer, target: Pose?, rank: F64 }

pub type Search {
  course: Course,
  ground: Ground,
  effort: Effort,
  placements: List<Placement>,
  turning_left: List<F64>,
  chains: List<Chain> = [],
  // The offers that are waiting at each point of the trail.
  offers: List<List<Offer>>,
  endings: List<Ending> = [],
  // The chain to show if none reaches the finish.
  best: Size = 0,
}

// Searches the whole course. `stock` has the number of pieces for each of `Kind.all`.
pub fn Search.run(course: Course, ground: Ground, stock: [Int], effort: Effort) -> Search {
  var search = Search {
    course,
    ground,
    effort,
    placements: all_placements(),
    turning_left: course.trail.turning_left(),
    offers: List.filled(course.trail.size(), List<Offer>()),
  }

  for origin in origins(course) {
    progress = Progress { cost: origin.at.squared_distance(course.trail.first()) * 50.0 }
    search.extend(Chain { last: none, size: 0, origin, finish: origin, progress, stock, forks: [] })
  }

  for index in 0..course.trail.size() { search.take_best_offers(index) }
  search.endings.sort_by(ending => ending.rank)
  search
}

// The first piece sets the angle of all the others, so several are tried.
fn origins(course: Course) -> List<Pose> {
  if course.start is some(start) { return [start] }
  start = Pose { at: course.trail.first(), heading: course.trail.heading_at(2) }
  [0.0, -5.0, 5.0, -10.0, 10.0, -16.0, 16.0, -22.0, 22.0].map(angle => start.turned(angle))
}

// The chains that reach the course's finish, or nearly, with the most promising first.
pub fn Search.finisher(self, place: Size) -> Candidate? {
  ending = try @endings.get(place)
  chain = @chains[ending.offer.chain]
  last = Piece { shape: @placements[ending.offer.placement].shape, start: chain.finish }
  Candidate {
    pieces: @pieces_of(ending.offer.chain) + [last],
    forks: forks_after(chain, ending.offer),
    target: ending.target,
  }
}

pub fn Search.best_partial(self) -> Candidate {
  Candidate { pieces: @pieces_of(@best), forks: @chains[@best].forks }
}

// The length of the trail that's beyond the best partial track.
pub fn Search.length_to_go(self) -> F64 {
  rest = @course.trail.points[@chains[@best].progress.index..]
  gaps = List.filled_by(rest.size - 1, i => rest[i].distance(rest[i + 1]))

  // Moving a trail off the walls shortens its gaps, and moving it off furniture bunches its points.
  max(gaps.sum(), F64(gaps.size) * spacing)
}

fn Search.pieces_of(self, chain: Size) -> List<Piece> {
  var pieces = List<Piece>(), at = chain
  while @chains[at].last is some(link) {
    pieces.push(link.piece)
    at = link.before
  }

  pieces.reversed()
}

fn Search.take_best_offers(edit self, index: Size) {
  var offers = replace(edit @offers[index], [])
  offers.sort_by(offer => offer.rank)

  // Chains that have yet to lay a nearby switch have their own quota. Otherwise the first poor
  // switch would crowd out those that are waiting for a better place.
  var taken = List.filled(@course.junctions.size + 1, 0)
  var seen = Set<(Int, Int, Int, Int)>()
  for offer in offers {
    forks = forks_after(@chains[offer.chain], offer)
    group = forks.count(fork => @course.junctions[fork.junction].is_near(index))
    if taken[group] == @effort.width { continue }
    likeness = likeness_of(offer.finish, group)
    if seen.has(likeness) { continue }
    chain = @accepted(offer) else continue
    seen.add(likeness)
    taken[group] += 1
    if worth(chain.progress) > worth(@chains[@best].progress) { @best = @chains.size }
    @extend(chain)
  }
}

// A partial track is better for being longer, until it has to stray far to get any further.
fn worth(progress: Progress) -> F64 { F64(progress.index) * 400_000.0 - progress.cost }

// Chains that end in nearly the same pose have the same future, so only the best one is kept.
fn likeness_of(pose: Pose, group: Int) -> (Int, Int, Int, Int) {
  (rounded(pose.at.x / 16.0), rounded(pose.at.y / 16.0), rounded(pose.heading / 8.0), group)
}

fn rounded(number: F64) -> Int { number.round().to_int_clamped(-100_000, 100_000) }

fn forks_after(chain: Chain, offer: Offer) -> List<Fork> {
  if offer.fork is some(fork) { chain.forks + [fork] } else { chain.forks }
}

// The longer chain, or none if there's no space for its new piece.
fn Search.accepted(self, offer: Offer) -> Chain? {
  chain = @chains[offer.chain]
  placement = @placements[offer.placement]
  footprint = placement.footprint.moved_to(chain.finish)
  if not @ground.is_free(footprint) or @runs_into(offer.chain, footprint) { return none }

  var stock = chain.stock
  stock[Int(placement.shape.kind)] -= 1
  piece = Piece { shape: placement.shape, start: chain.finish }
  Chain {
    last: Link { before: offer.chain, piece, footprint },
    size: chain.size + 1,
    origin: chain.origin,
    finish: offer.finish,
    progress: offer.progress,
    stock,
    forks: forks_after(chain, offer),
  }
}

fn Search.runs_into(self, chain: Size, footprint: Footprint) -> Bool {
  var at = chain
  while @chains[at].last is some(link) {
    if link.footprint.overlaps(footprint) { return true }
    at = link.before
  }

  false
}

// Keeps a chain, and makes an offer of each piece that could come next.
fn Search.extend(edit self, take chain: Chain) {
  id = @chains.size
  is_at_end = chain.progress.index == @course.trail.size() - 1
  @chains.push(chain)
  if is_at_end { return }

  for placement in 0..@placements.size {
    offer = @offer(id, placement) else continue
    if @ending(offer) is some(ending) { @endings.push(ending) }
    @offers[offer.progress.index].push(offer)
  }
}

fn Search.offer(self, id: Size, placement_index: Size) -> Offer? {
  chain = @chains[id]
  placement = @placements[placement_index]
  kind = placement.shape.kind
  if chain.stock[Int(kind)] <= 0 { return none }

  var cost = chain.progress.cost + price(kind)
  var fork: Fork? = none
  if placement.spare is some(spare) {
    (found, miss) = try @fork_for(chain, spare)
    fork = found
    cost += miss * miss * 300.0 - switch_reward
  }

  unit = direction(chain.finish.heading)
  samples = placement.samples.map(sample => chain.finish.at + sample.turned_by(unit))
  progress = try @course.follow(Progress { ..chain.progress, cost }, samples, placement.step)
  rank = progress.cost + @cost_of_shortage(chain, kind, progress.index)
  Offer {
    chain: id,
    placement: placement_index,
    finish: chain.finish.then(placement.finish),
    progress,
    rank,
    fork,
  }
}

// The waiting junction that a switch here would serve best, and how poorly it would do so.
fn Search.fork_for(self, chain: Chain, spare_from_origin: Pose) -> (Fork, F64)? {
  var best: (Fork, F64)? = none
  for i, junction in @course.junctions {
    if not junction.is_near(chain.progress.index) { continue }
    if chain.forks.any(fork => fork.junction == i) { continue }
    spare = chain.finish.then(spare_from_origin)
    (_, miss) = lead_into(junction.branch, spare)
    if miss < (best?.1 else widest_stray) {
      best = (Fork { junction: i, piece: chain.size, spare }, miss)
    }
  }

  best
}

// Curves that are spent on early wiggles are missed at the last corner, so this looks ahead.
fn Search.cost_of_shortage(self, chain: Chain, next: Kind, index: Size) -> F64 {
  curves = chain.stock[Int(Kind.large_curve)] + chain.stock[Int(Kind.small_curve)]
  left = if next.is_curve() { curves - 1 } else { curves }
  needed = @turning_left[index] / curve_degrees + @course.curves_to_save
  short = max(needed - F64(left), 0.0)
  short * (short + 1.0) * @effort.thrift
}

// If this offer could be the last piece, this says how good the result is likely to be.
fn Search.ending(self, offer: Offer) -> Ending? {
  to_go = @course.trail.size() - 1 - offer.progress.index
  if to_go > (if @course.finish is :own_switch(_) { 24 } else { 8 }) { return none }

  chain = @chains[offer.chain]
  target = match @course.finish {
    :anywhere => {
      miss = offer.finish.at.squared_distance(@course.trail.last())
      return Ending { offer, target: none, rank: offer.rank + miss * 200.0 }
    }
    :ring => chain.origin
    :at(pose) => pose
    :own_switch(junction) => {
      (try chain.forks.first_where(fork => fork.junction == junction)).spare.reversed()
    }
  }

  // Easing a chain moves its pieces off the trail, by up to the width of the gap.
  angle = turn_between(offer.finish.heading, target.heading)
  gap = offer.finish.at.distance(target.at).hypot(angle * 5.0)
  if gap > 300.0 { return none }
  Ending { offer, target, rank: offer.rank + gap * gap * @course.trail.length() / 3.0 }
}
