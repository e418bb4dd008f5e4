// The floor plan, where a person draws and the track appears.
import ./furniture_art { Furniture }
import ./geometry { Point }
import ./hand
import ./joins { mark_radius }
import ./outlines { polyline, xy }
import ./room { Block }
import ./sliding { Shift }
import ./strokes { path_of }
import ./track_art { Spans, Track }
import ./train_art { Decks, Engines }
import ./workshop

pub view Floor() {
  live plan = workshop.room

  <div class="walls" style.--shape={@plan.width() / @plan.depth()}>
    <svg
      class="floor with-{hand.tool.name}"
      class.sliding={hand.slide is not none}
      viewBox="0 0 {@plan.width()} {@plan.depth()}"
      role="group"
      aria-label="Floor plan"
      on.pointerdown={hand.press(event)}
      on.pointermove={hand.drag(event)}
      on.pointerup={hand.release(event)}
      on.pointercancel={hand.abandon(event)}
    >
      <Carpet/>
      <g class.fading={workshop.sketch.is_welcome and hand.is_marking}><Contents/></g>
      if hand.gesture is some(held) { <Unfinished path={held.path}/> }
      <Pen/>
    </svg>
  </div>
}

view Contents() {
  for i, block in workshop.room.furniture key i { <Furniture block={block}/> }
  if hand.tool != :rubber and hand.slide is none { <Strokes/> }
  <g class="railway">
    <Track laid={workshop.built.layout} is_kept={workshop.changes.is_kept}/>
    <Decks/>
    <Engines on_bridges={false}/>
    <Spans laid={workshop.built.layout} is_kept={workshop.changes.is_kept}/>
    <Engines on_bridges={true}/>
    <Gaps/>
    <DeadEnds/>
  </g>

  // Strokes come to the front while they can be rubbed out.
  if hand.tool == :rubber { <Strokes/> }
}

view Strokes() {
  for i, path in workshop.paths key i { <path class="stroke" d={polyline(path)}/> }
}

// What the gesture will make, if it's let go now.
view Unfinished(path: [Point]) {
  match hand.tool {
    :track => <path class="stroke wet" d={polyline(path)}/>
    :furniture => {
      (from, to) = (workshop.room.spot(path[0]), workshop.room.spot(path[path.size - 1]))
      <g opacity="0.7"><Furniture block={Block.between(from, to)}/></g>
    }
    :rubber => {}
    :move => if hand.slide is some(shift) { <HeldStrokes shift={shift}/> }
  }
}

// Those that are set aside are here too, since they may slide into sight.
view HeldStrokes(shift: Shift) {
  <g class="held" transform="translate({xy(shift.point())})">
    for i, stroke in workshop.sketch.strokes key i {
      <path class="stroke wet" d={polyline(path_of(stroke))}/>
    }
  </g>
}

// It shows only while it has the focus.
view Pen() {
  <g
    class="pen"
    transform="translate({xy(hand.pen)})"
    role="application"
    tabindex="0"
    aria-label="Pen"
    aria-describedby="hint"
    on.focus={hand.hold_pen(true)}
    on.blur={hand.hold_pen(false)}
    on.keydown={hand.press_pen_key(event)}
  >
    <circle r="30"/>
    <path d="M -60 0 H -12 M 12 0 H 60 M 0 -60 V -12 M 0 12 V 60"/>
  </g>
}

// The floor hears the taps on these, so that a stroke can also carry on from a dead end.
view DeadEnds() {
  for i, end in workshop.built.dead_ends key i {
    <g
      class="dead-end {end.berth.name}"
      class.left-out={end.is_left_out()}
      transform="translate({xy(end.center())})"
      role="button"
      tabindex="0"
      aria-label="Turntable at dead end {i + 1}"
      aria-pressed={
        if end.is_left_out() { "mixed" } else if end.is_wanted() { "true" } else { "false" }
      }
      on.keydown.enter={hand.toggle_turntable(end)}
      on.keydown.space.prevent={hand.toggle_turntable(end)}
    >
      if end.berth == :turntable {
        <circle r="85"/>
      } else {
        <circle r={mark_radius}/>
        <path
          d={
            if end.is_left_out() {
              "M -15 -15 L 15 15 M 15 -15 L -15 15"
            } else {
              "M -20 0 H 20 M 0 -20 V 20"
            }
          }
        />
      }
    </g>
  }
}

// Marks the two ends of each ring that didn't close.
view Gaps() {
  for i, stretch in workshop.built.stretches key i {
    (from, to) = workshop.built.gap(stretch) else continue
    <circle class="gap" cx={from.x} cy={from.y} r="42"/>
    <circle class="gap" cx={to.x} cy={to.y} r="42"/>
  }
}

// The squares are 10 cm, with a stronger line at each half meter.
pub view Carpet() {
  <defs>
    <pattern id="squares" width="500" height="500" patternUnits="userSpaceOnUse">
      <path
        class="grid"
        d="M 100 0 v 500 M 200 0 v 500 M 300 0 v 500 M 400 0 v 500 M 0 100 h 500 M 0 200 h 500 M 0 300 h 500 M 0 400 h 500"
      />
      <rect class="grid strong" width="500" height="500"/>
    </pattern>
  </defs>
  <rect width="100%" height="100%" fill="url(#squares)"/>
}
