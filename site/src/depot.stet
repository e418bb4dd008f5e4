// The engines that are out on the floor.
import ./layout { Layout }
import ./train { Engine }
import ./workshop

// The engines keep the layout that they were put on, so that they never look for a piece that's
// gone.
pub var track: Layout = workshop.built.layout
pub var engines = List<Engine>()
pub var is_running = not Window.matches_media("(prefers-reduced-motion: reduce)")

pub live pieces_tested = train.pieces_tested(@engines, @track)

task put_engines_on {
  restart on workshop.built.layout

  @track = workshop.built.layout
  @engines = train.engines_for(@track)
}

task drive {
  run while @is_running and not @engines.is_empty()

  var last_frame = await Window.next_frame()
  loop {
    now = await Window.next_frame()

    // A hidden tab gets no frames, so a long gap counts as a short one.
    seconds = min(now - last_frame, 100.0) / 1000.0
    last_frame = now
    for edit engine in @engines { engine.advance(seconds, @track) }
  }
}

pub fn toggle() { @is_running = not @is_running }
