// The laying guide: a numbered picture, and the steps that go with it.
import icons { Icon }
import extra/zoomable { Zoomable }
import ./floor { Carpet }
import ./furniture_art { Furniture }
import ./instructions { Chapter, Step, chapters_for, label_place }
import ./outlines { placement, polyline, xy }
import ./pieces { Kind }
import ./sighting { Sighting }
import ./track_art { Deck, Sample, Wood }
import ./workshop

live laid = workshop.built.layout
live chapters = chapters_for(workshop.built)
live steps = @chapters.flat_map(chapter => chapter.steps)

// This is none while the whole railway is shown.
var position: Size? = none
live current: Step? = if @position is some(index) { @steps.get(index) } else { none }

task start_over {
  restart on @steps

  @position = none
}

// Going off either end shows the whole railway again.
fn go(by: Int) {
  from: Int = if @position is some(index) { index } else { -1 }
  @position = if 0 <= from + by < @steps.size { from + by } else { none }
}

pub view Guide() {
  if @steps.is_empty() {
    <p class="empty">"There's nothing to lay yet. Draw a railway first."</p>
  } else {
    <div class="desk guide">
      <div class="stage">
        <Controls/>
        <div class="sheet" style.--shape={workshop.room.width() / workshop.room.depth()}>
          <Zoomable label="Numbered picture"><Picture/></Zoomable>
        </div>
        <Parts/>
      </div>
      <aside class="panel steps" aria-label="Steps">
        for i, chapter in @chapters key i { <Steps chapter={chapter}/> }
        <small class="muted">
          "A blue arrow marks a start, and points at its spot. Measure to the middle of the piece's end. A curve sets off toward the spot, and then bends away."
        </small>
        <small class="muted">"Where two pegs or two sockets meet, use an adapter."</small>
      </aside>
    </div>
  }
}

view Controls() {
  <div class="toolbar">
    <div class="actions">
      <button disabled={@position is none} on.click={go(-1)}>
        <Icon name={icons.arrow_left}/>"Back"
      </button>
      <button class="primary" on.click={go(1)}>
        match @position {
          none => "Step through"
          some(index) => if index + 1 == @steps.size { "Finish" } else { "Next" }
        }
        <Icon name={icons.arrow_right}/>
      </button>
    </div>
    <p class="hint" id="current-step" role="status">
      if @current is some(step) {
        <b>"{if step.first == step.last { "Piece" } else { "Pieces" }} {step.numbers()}:"</b>
        " {step.text}"
      } else {
        "Lay the pieces in order. Each small square is 10 cm."
      }
    </p>
    <button class="ghost" on.click={Window.print()}><Icon name={icons.printer}/>"Print"</button>
  </div>
}

// Where a piece is in the laying, as a class.
fn stage_of(index: Size) -> Literal {
  step = @current else return "down"
  if index < step.first { "down" } else if index <= step.last { "now" } else { "later" }
}

view Picture() {
  live floor_plan = workshop.room

  // Bridges are drawn last, to be on top.
  live order =
    List.filled_by(@laid.pieces.size, i => i).sorted_by(i => @laid.pieces[i].shape.kind == :bridge)

  <svg
    viewBox="0 0 {@floor_plan.width()} {@floor_plan.depth()}"
    role="img"
    aria-label="The railway, with its pieces numbered"
  >
    <Carpet/>
    for i, block in @floor_plan.furniture key i { <Furniture block={block}/> }
    for i in @order {
      piece = @laid.pieces.get(i) else continue
      <g class={stage_of(i)}>
        <g transform={placement(piece.start)}><Wood shape={piece.shape}/></g>
        if piece.shape.kind == :turntable { <g transform={placement(piece.middle())}><Deck/></g> }
      </g>
    }
    for i, chapter in @chapters key i {
      sighting = chapter.sighting else continue
      <g class="start {stage_of(chapter.steps[0].first)}"><Start sighting={sighting}/></g>
    }
    for i, piece in @laid.pieces key i {
      <g class="tag {stage_of(i)}" transform="translate({xy(label_place(piece, @laid))})">
        <circle r="25"/>
        <text y="10">"{i + 1}"</text>
      </g>
    }
  </svg>
}

// The arrow's notch is at the start. It's wider than a number, which may be on top of it.
view Start(sighting: Sighting) {
  <path class="sight" d={polyline([sighting.start.at, sighting.aim])}/>
  <circle class="aim" cx={sighting.aim.x} cy={sighting.aim.y} r="13"/>
  <path class="arrow" transform={placement(sighting.start)} d="M 0 0 L -34 -48 L 76 0 L -34 48 Z"/>
}

view Parts() {
  <ul class="parts" aria-label="Pieces to take out">
    for kind in Kind.all {
      count = @laid.used(kind)
      if count > 0 { <li><Sample kind={kind}/>{kind.counted(count)}</li> }
    }
  </ul>
}

view Steps(chapter: Chapter) {
  <section>
    <h2>{chapter.title}</h2>
    if chapter.opening != "" { <p>{chapter.opening}</p> }
    <ol>
      for step in chapter.steps key step.first {
        <li>
          <button
            class="plain"
            aria-pressed={@current == step}
            on.click={@position = @steps.find(step)}
          >
            <b>{step.numbers()}</b>
            " "
            <span>{step.text}</span>
          </button>
        </li>
      }
    </ol>
    if chapter.closing != "" { <p>{chapter.closing}</p> }
  </section>
}
