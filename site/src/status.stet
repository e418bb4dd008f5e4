// The bar under the floor plan, which says how the search went.
import icons { Icon }
import ./berths { Berth }
import ./depot
import ./report
import ./shopping
import ./workshop

table Mood | headline: Str {
  blank    | "Scribble a railway"
  fitting  | "Trying the pieces…"
  ready    | "It fits!"
  partial  | "No full fit found"
}

live mood: Mood = if workshop.is_fitting {
  :fitting
} else if workshop.built.stretches.is_empty() {
  :blank
} else if workshop.built.is_complete() {
  :ready
} else {
  :partial
}

pub view Status() {
  <div class="status-bar">
    <Verdict/>
    if not depot.engines.is_empty() { <TestRun/> }
  </div>
}

view TestRun() {
  live total = depot.track.pieces.size

  <div class="test-run">
    <div>
      <small id="tested">
        "Test run: {depot.pieces_tested} of {@total.with_noun("piece", "pieces")}"
      </small>
      <progress aria-labelledby="tested" max={@total} value={depot.pieces_tested}></progress>
    </div>
    <button on.click={depot.toggle()}>
      if depot.is_running {
        <Icon name={icons.pause}/>
        "Stop the train"
      } else {
        <Icon name={icons.play}/>
        "Run the train"
      }
    </button>
  </div>
}

view Verdict() {
  <div class="verdict {@mood.name}" role="status">
    <div class="row">
      <h2>
        match @mood {
          :blank => <Icon name={icons.pencil}/>
          :fitting => <span class="spinner"></span>
          :ready => <Icon name={icons.circle_check}/>
          :partial => <Icon name={icons.triangle_alert}/>
        }
        {@mood.headline}
      </h2>
      if @mood is :ready | :partial { <Verdicts/> }
    </div>
    <p id="facts">
      match @mood {
        :blank => "Come back to your start to make a loop. A stroke that starts on the track gets a switch."
        :partial => "The best so far: {report.facts_of(workshop.built.layout)}"
        :fitting | :ready => "{report.facts_of(workshop.built.layout)}"
      }
    </p>
    if @mood == :partial { <Advice/> }
    if @mood is :ready | :partial { <LeftOut/> }
    if @mood == :ready and workshop.built.dead_ends.any(end => end.berth == :free) {
      <p>"Press the + at a dead end to give it a turntable."</p>
    }
    if @mood != :fitting {
      for note in report.notes_on(workshop.remnants, workshop.reasons, workshop.built.stretches) {
        <p class="advice gives-way">{note}</p>
      }
    }
    if @mood == :ready or workshop.has_kept { <Keeping/> }
  </div>
}

view Keeping() {
  <p class="advice">
    if workshop.has_kept and @mood != :fitting {
      <span id="tally">{report.tally_of(workshop.changes)}</span>
    }
    if @mood == :ready {
      <button class="small" on.click={workshop.keep_track()}>"Keep this track"</button>
    }
    if workshop.has_kept {
      <button class="small" on.click={workshop.redraw(it => it.release())}>"Release"</button>
    }
  </p>
}

view Verdicts() {
  live built = workshop.built

  for i, stretch in @built.stretches key i {
    <span class="badge" class.success={stretch.is_done()} class.warning={not stretch.is_done()}>
      "{report.name_of(@built.stretches, i)} {report.verdict_on(@built, stretch)}"
    </span>
  }
}

view Advice() {
  live obstacles = workshop.built.obstacles
  live words: Text = match workshop.remedy {
    // No pieces would make it fit.
    _ if not @obstacles.is_empty() => @obstacles.map(report.advice_on).join(" ")
    :looking => "Looking for pieces that would help…"
    :add(extras) => "It would fit if you added {shopping.in_words(extras)}."
    :furniture_stops_loop =>
      "A loop can't close, because furniture is in the way. Move the furniture, or redraw the loop."
    :furniture_stops_line => report.advice_on(:furniture)
    :unknown => "Try a shorter stroke, with wider bends and more room around it."
  }

  <p class="advice">
    <span id="advice">
      {@words}
      if workshop.has_kept { " Releasing the kept track may help." }
    </span>
    if @obstacles.is_empty() and workshop.remedy is :add(_) {
      <button class="small" on.click={workshop.add_missing()}>"Add to my box"</button>
    }
  </p>
}

view LeftOut() {
  for berth in Berth.all {
    ends = workshop.built.dead_ends.filter(end => end.is_wanted() and end.berth == berth)
    excuse = report.excuse(berth) else continue
    if ends.is_empty() { continue }
    <p class="advice left-out">
      <span>
        "{ends.size.with_noun("turntable was", "turntables were")} left out, because {excuse}."
      </span>
      <button class="small" on.click={workshop.redraw(it => it.withdraw_turntables(ends))}>
        if ends.size == 1 { "Withdraw the request" } else { "Withdraw the requests" }
      </button>
    </p>
  }
}
