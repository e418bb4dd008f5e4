// The words that say how a railway turned out.
import ./berths { Berth }
import ./changes { Changes }
import ./ends { Obstacle }
import ./layout { Layout }
import ./pieces { length_of }
import ./planner { Role }
import ./railway { Railway, Stretch }
import ./remnants { Reason, Remnant }

pub table role_name(role: Role) -> Str {
  :ring           => "Loop"
  :reversing_loop => "Reversing loop"
  :looped_branch  => "Reversing loop"
  :link           => "Link"
  :branch         => "Branch"
  :open_line      => "Line"
}

// Lines are numbered only if there are several of one name.
pub fn name_of(stretches: [Stretch], index: Size) -> Text {
  name_among(stretches.map(stretch => stretch.role), index)
}

fn name_among(roles: [Role], index: Size) -> Text {
  name = role_name(roles[index])
  if roles.count(role => role_name(role) == name) == 1 { return name }
  "{name} {roles[..=index].count(role => role_name(role) == name)}"
}

pub fn verdict_on(built: Railway, stretch: Stretch) -> Text {
  match stretch.outcome {
    :closed => "closed"
    :linked => "joined at both ends"
    :laid => "laid"
    :lacks_switch => "has no switch"
    :unfinished if stretch.size == 0 => "not started"
    :unfinished => match built.gap(stretch) {
      some((from, to)) => "open by {distance_text(max(stretch.missing, from.distance(to)))}"
      none => "stops short"
    }
  }
}

pub fn advice_on(obstacle: Obstacle) -> Text {
  (name, remedy) = match obstacle {
    :furniture => ("furniture", "Move the furniture")
    :wall => ("a wall", "Make the floor larger")
  }

  "A line can't reach its end, because {name} is in the way. {remedy}, or redraw the line."
}

// A sentence for each kept line that gives way. One that's been rubbed out needs none, and
// those that were moved share one.
pub fn notes_on(remnants: [Remnant], reasons: [Reason?], stretches: [Stretch]) -> List<Text> {
  var notes = List<Text>()
  for i, remnant in remnants {
    why = reason_text(reasons[i] else continue) else continue
    name = if reasons[i] == :moved {
      "Kept track"
    } else if remnant.home is some(home) and home < stretches.size {
      name_of(stretches, home)
    } else {
      "What was kept as {name_among(remnants.map(it => it.line.role), i)}"
    }

    note = "{name} gives way, because {why}."
    if not notes.has(note) { notes.push(note) }
  }

  notes
}

table reason_text(reason: Reason) -> Text? {
  :moved             => "the drawing was moved"
  :rubbed_out        => none
  :partly_rubbed_out => "part of it was rubbed out"
  :host_rubbed_out   => "the line that it branched from was rubbed out"
  :host_gave_way     => "the line that it branches from does"
  :furniture         => "furniture is on it"
  :wall              => "a wall is on it"
  :play              => "the play is too tight for its joints"
  :short_of(kind)    => "the box is short of {kind.plural}"
}

// Why a turntable that was asked for isn't down.
pub table excuse(berth: Berth) -> Str? {
  :no_space           => "there's no space"
  :none_left          => "the box has none left"
  :unfinished         => "the line isn't finished"
  :turntable or :free => none
}

pub fn distance_text(millimeters: F64) -> Text {
  if millimeters < 9.5 { return "{millimeters.to_fixed(0)} mm" }
  if millimeters < 995.0 { return "{(millimeters / 10.0).to_fixed(0)} cm" }
  "{(millimeters / 1000.0).to_fixed(1)} m"
}

pub fn facts_of(laid: Layout) -> Text {
  if laid.pieces.is_empty() { return "0 pieces." }
  size = "{laid.pieces.size.with_noun("piece", "pieces")}, {distance_text(length_of(laid.pieces))} of track."
  bend = laid.sharpest_bend()
  if bend < 0.05 { return size }
  "{size} Joints bend up to {bend.to_fixed(1)}° of the {laid.box.play.bend.to_fixed(0)}° allowed."
}

pub fn tally_of(changes: Changes) -> Text {
  "{changes.kept_count()} kept, {changes.new_count()} new, {changes.to_take_up.size} to take up."
}

expect [4.2, 9.6, 285.7, 996.0, 5240.0].map(distance_text)
  == ["4 mm", "1 cm", "29 cm", "1.0 m", "5.2 m"]
