// The side panel, where a parent says what the family owns and how much floor there is.
import icons { Icon }
import ./pieces { Kind }
import ./room { Centimeters }
import ./toy_box { Count, Play, most_of_a_kind }
import ./track_art { Sample }
import ./workshop

pub view BoxPanel() {
  <aside class="panel" aria-label="Toy box and floor">
    <section>
      <header>
        <h2>"Your toy box"</h2>
        <span class="muted" id="box-total">
          "{workshop.built.layout.pieces.size} of {workshop.box.total()} in use"
        </span>
      </header>
      <ul class="kinds">
        for kind in Kind.all { <KindRow kind={kind}/> }
      </ul>
    </section>
    <PlayPicker/>
    <section>
      <h2>"Your floor"</h2>
      <div class="floor-size">
        <Length
          label="Width"
          centimeters={workshop.room.width_cm}
          on.set={workshop.redraw(it => it.room.width_cm = value)}
        />
        <Length
          label="Depth"
          centimeters={workshop.room.depth_cm}
          on.set={workshop.redraw(it => it.room.depth_cm = value)}
        />
      </div>
    </section>
  </aside>
}

view KindRow(kind: Kind) {
  live owned = workshop.box.count(kind)
  live used = workshop.built.layout.used(kind)

  fn step(by: Int) {
    if Count.of(@owned + by) is some(count) { workshop.set_count(kind, count) }
  }

  <li data-kind={kind.name} class.all-used={@used > 0 and @used == @owned}>
    <Sample kind={kind}/>
    <div class="name">
      <span>{kind.plural}</span>
      <small>"{kind.size_note()} · " <span class="used">"{@used} used"</span></small>
    </div>
    <div class="stepper">
      <button
        class="ghost icon"
        aria-label="Fewer {kind.plural}"
        disabled={@owned == 0}
        on.click={step(-1)}
      >
        <Icon name={icons.minus}/>
      </button>
      <input
        inputmode="numeric"
        aria-label="Number of {kind.plural}"
        value={@owned}
        on.change={workshop.set_count(kind, value)}
      />
      <button
        class="ghost icon"
        aria-label="More {kind.plural}"
        disabled={@owned == most_of_a_kind}
        on.click={step(1)}
      >
        <Icon name={icons.plus}/>
      </button>
    </div>
  </li>
}

view PlayPicker() {
  live chosen = workshop.box.play

  <section>
    <h2 id="play">"Play in the joints"</h2>
    <div class="segmented" role="group" aria-labelledby="play">
      for play in Play.all {
        <button aria-pressed={play == @chosen} on.click={workshop.set_play(play)}>
          {play.label}
        </button>
      }
    </div>
    <small class="muted">
      "Each joint bends {@chosen.bend.to_fixed(0)}° and opens {@chosen.gap.to_fixed(0)} mm."
    </small>
  </section>
}

view Length(label: Str, centimeters: Centimeters, on.set: Centimeters) {
  <label>
    "{label} (cm)"
    <input inputmode="numeric" value={centimeters} on.change={on.set(value)}/>
  </label>
}
