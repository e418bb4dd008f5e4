// The laying guide: a numbered picture, and the steps that go with it.
import icons { Icon }
import extra/zoomable { Zoomable }
import ./changes { Changes }
import ./floor { Carpet }
import ./furniture_art { Furniture }
import ./geometry { Point }
import ./instructions { Chapter, Step, changes_for, label_place, letter_for }
import ./lettering { far_corner, letter_places }
import ./outlines { placement, polyline, xy }
import ./pieces { Kind, Piece }
import ./sighting { Sighting }
import ./track_art { Deck, Sample, Wood }
import ./workshop

live laid = workshop.built.layout

live has_changes = workshop.has_kept
  and (workshop.changes.new_count() > 0 or not workshop.changes.to_take_up.is_empty())

var wants_whole = false
live is_whole = not @has_changes or (@wants_whole and not @laid.pieces.is_empty())

// The whole railway is what would change on a bare floor.
live shown = if @is_whole { Changes([], @laid.pieces) } else { workshop.changes }
live corner = far_corner(workshop.room, @shown.to_take_up)
live chapters = changes_for(workshop.built, @shown)
live steps = @chapters.flat_map(chapter => chapter.steps)

// This is none while all the steps are shown at once.
var position: Size? = none
live current: Step? = if @position is some(index) { @steps.get(index) } else { none }

task start_over {
  restart on @steps

  @position = none
}

// The guide opens on the changes, if there are any.
pub fn open() { @wants_whole = false }

// Going off either end shows all the steps again.
fn go(by: Int) {
  from: Int = if @position is some(index) { index } else { -1 }
  @position = if 0 <= from + by < @steps.size { from + by } else { none }
}

pub view Guide() {
  // The last plan may be for another record, and would have kept pieces taken up for nothing.
  if workshop.has_kept and workshop.is_fitting {
    <p class="empty">"Trying the pieces…"</p>
  } else if @steps.is_empty() {
    <p class="empty">"There's nothing to lay yet. Draw a railway first."</p>
  } else {
    <div class="desk guide">
      <div class="stage">
        <Controls/>
        <div class="sheet" style.--shape={@corner.x / @corner.y}>
          <Zoomable label="Numbered picture"><Picture/></Zoomable>
        </div>
        <Parts/>
      </div>
      <aside class="panel steps" aria-label="Steps">
        for i, chapter in @chapters key i { <Steps chapter={chapter}/> }
        if @shown.new_count() == 0 { <p>"There's nothing to lay."</p> }
        <small class="muted">
          "A blue arrow marks a start, and points at its spot. Measure to the middle of the piece's end. A curve sets off toward the spot, and then bends away."
        </small>
        <small class="muted">"Where two pegs or two sockets meet, use an adapter."</small>
      </aside>
    </div>
  }
}

view Controls() {
  <div class="toolbar">
    <div class="actions">
      <button disabled={@position is none} on.click={go(-1)}>
        <Icon name={icons.arrow_left}/>"Back"
      </button>
      <button class="primary" on.click={go(1)}>
        match @position {
          none => "Step through"
          some(index) => if index + 1 == @steps.size { "Finish" } else { "Next" }
        }
        <Icon name={icons.arrow_right}/>
      </button>
    </div>
    <p class="hint" id="current-step" role="status">
      if @current is some(step) {
        <b>"{lead_for(step)} {step.numbers()}:"</b>
        " {step.text}"
      } else if @is_whole {
        "Lay the pieces in order. Each small square is 10 cm."
      } else {
        "The pale pieces stay where they are. Each small square is 10 cm."
      }
    </p>
    if @has_changes and not @laid.pieces.is_empty() {
      <div class="segmented" role="group" aria-label="What to show">
        <button aria-pressed={not @is_whole} on.click={@wants_whole = false}>"Changes"</button>
        <button aria-pressed={@is_whole} on.click={@wants_whole = true}>"Whole railway"</button>
      </div>
    }
    <button class="ghost" on.click={Window.print()}><Icon name={icons.printer}/>"Print"</button>
  </div>
}

fn lead_for(step: Step) -> Str {
  if step.is_take_up { "Take up" } else if step.first == step.last { "Piece" } else { "Pieces" }
}

// Where a piece that's to be taken up is in the work, as a class.
fn old_stage_of(index: Size) -> Literal {
  step = @current else return "there"
  if not step.is_take_up or index < step.first { return "gone" }
  if index == step.first { "now" } else { "there" }
}

// Where a piece is in the laying, as a class.
fn stage_of(index: Size) -> Literal {
  if @shown.is_kept.get(index) == true { return "kept" }
  step = @current else return "down"
  if step.is_take_up { return "later" }
  if index < step.first { "down" } else if index <= step.last { "now" } else { "later" }
}

view Picture() {
  live floor_plan = workshop.room

  // Bridges are drawn last, to be on top.
  live order =
    List.filled_by(@laid.pieces.size, i => i).sorted_by(i => @laid.pieces[i].shape.kind == :bridge)

  <svg
    viewBox="0 0 {@corner.x} {@corner.y}"
    role="img"
    aria-label="The railway, with its pieces numbered"
  >
    <Carpet/>
    if @corner != Point { x: @floor_plan.width(), y: @floor_plan.depth() } {
      <rect class="wall" width={@floor_plan.width()} height={@floor_plan.depth()}/>
    }
    for i, block in @floor_plan.furniture key i { <Furniture block={block}/> }
    for i in @order {
      piece = @laid.pieces.get(i) else continue
      <g class={stage_of(i)}>
        <g transform={placement(piece.start)}><Wood shape={piece.shape}/></g>
        if piece.shape.kind == :turntable { <g transform={placement(piece.middle())}><Deck/></g> }
      </g>
    }
    for i, piece in @shown.to_take_up key i {
      <g class="old {old_stage_of(i)}" transform={placement(piece.start)}>
        <Wood shape={piece.shape}/>
      </g>
    }
    for i, chapter in @chapters key i {
      sighting = chapter.sighting else continue
      <g class="start {stage_of(chapter.steps[0].first)}"><Start sighting={sighting}/></g>
    }
    for i, piece in @laid.pieces key i {
      <g class="tag {stage_of(i)}" transform="translate({xy(label_place(piece, @laid))})">
        <circle r="25"/>
        <text y="10">"{i + 1}"</text>
      </g>
    }
    for i, place in letter_places(@shown.to_take_up, @laid.pieces, @corner) key i {
      <Letter index={i} piece={@shown.to_take_up[i]} place={place}/>
    }
  </svg>
}

view Letter(index: Size, piece: Piece, place: Point) {
  // The pointer stops short of the middle, where a new piece may have its number.
  middle = piece.middle().at
  tip = middle + (place - middle) * min(24.0 / middle.distance(place), 1.0)

  <g class="letter {old_stage_of(index)}">
    <path d={polyline([tip, place])}/>
    <g transform="translate({xy(place)})">
      <rect x="-26" y="-25" width="52" height="50" rx="7"/>
      <text y="11">{letter_for(index)}</text>
    </g>
  </g>
}

// The arrow's notch is at the start. It's wider than a number, which may be on top of it.
view Start(sighting: Sighting) {
  <path class="sight" d={polyline([sighting.start.at, sighting.aim])}/>
  <circle class="aim" cx={sighting.aim.x} cy={sighting.aim.y} r="13"/>
  <path class="arrow" transform={placement(sighting.start)} d="M 0 0 L -34 -48 L 76 0 L -34 48 Z"/>
}

view Parts() {
  live new_pieces = @shown.new_among(@laid.pieces)

  <ul class="parts" aria-label="Pieces to take out">
    for kind in Kind.all {
      count = @new_pieces.count(piece => piece.shape.kind == kind)
      if count > 0 { <li><Sample kind={kind}/>{kind.counted(count)}</li> }
    }
  </ul>
}

view Steps(chapter: Chapter) {
  <section>
    <h2>{chapter.title}</h2>
    if chapter.opening != "" { <p>{chapter.opening}</p> }
    <ol>
      for step in chapter.steps key step.first {
        <li>
          <button
            class="plain"
            aria-pressed={@current == step}
            on.click={@position = @steps.find(step)}
          >
            <b>{step.numbers()}</b>
            " "
            <span>{step.text}</span>
          </button>
        </li>
      }
    </ol>
    if chapter.closing != "" { <p>{chapter.closing}</p> }
  </section>
}
