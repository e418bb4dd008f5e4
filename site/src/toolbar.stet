// The buttons above the floor plan, and their keys.
import icons { Icon }
import widgets/menus
import widgets/shortcuts { Command }
import ./examples { Example }
import ./hand { Tool }
import ./workshop

type Order = pick_up(Tool) | cancel | undo | redo

const commands: List<Command<Order>> = [
  Command { id: Order.cancel, label: "Cancel the stroke or the move", keys: "escape" },
  Command { id: Order.undo, label: "Undo", keys: "mod+z" },
  Command { id: Order.redo, label: "Redo", keys: "mod+shift+z" },
] + Tool.all.map(tool => Command { id: Order.pick_up(tool), label: tool.label, keys: tool.keys })

var listener = shortcuts.Listener()

pub fn press_key(event: KeyEvent) {
  order = @listener.press(event, commands) else return
  match order {
    :pick_up(tool) => hand.pick_up(tool)
    :cancel => hand.cancel()
    :undo => workshop.step_back()
    :redo => workshop.step_forward()
  }
}

live hint: Str = match hand.tool {
  :rubber if hand.is_holding_pen => "Arrows move, faster with Shift. Enter rubs out."
  :move if hand.is_holding_pen => "Space takes hold, arrows slide, Enter lets go."
  _ if hand.is_holding_pen => "Arrows move. Space sets a corner, Enter ends."
  :track if workshop.sketch.is_welcome => "Draw anywhere to replace this example."
  :track if workshop.paths.is_empty() => "Draw a line or a loop on the floor."
  :track => "Start on the track to add a branch."
  :furniture => "Drag out a box for the track to avoid."
  :rubber => "Press a stroke or a piece of furniture."
  :move if workshop.has_kept => "Drag to slide it. Kept track has to be laid again."
  :move => "Drag anywhere to slide the drawing."
}

pub view Toolbar() {
  <div class="toolbar">
    <div class="segmented tools" role="group" aria-label="Tool">
      for tool in Tool.all {
        <button
          aria-pressed={tool == hand.tool}
          aria-keyshortcuts={tool.keys}
          on.click={hand.pick_up(tool)}
        >
          match tool {
            :track => <Icon name={icons.pencil}/>
            :furniture => <Icon name={icons.sofa}/>
            :rubber => <Icon name={icons.eraser}/>
            :move => <Icon name={icons.move}/>
          }
          {tool.label}
        </button>
      }
    </div>
    <p class="hint" id="hint">{@hint}</p>
    <div class="actions">
      <Examples/>
      <button
        class="ghost icon"
        aria-label="Undo"
        disabled={not workshop.can_undo}
        on.click={workshop.step_back()}
      >
        <Icon name={icons.undo_2}/>
      </button>
      <button
        class="ghost icon"
        aria-label="Redo"
        disabled={not workshop.can_redo}
        on.click={workshop.step_forward()}
      >
        <Icon name={icons.redo_2}/>
      </button>
      <button
        class="ghost"
        disabled={workshop.sketch.is_blank()}
        on.click={workshop.redraw(it => it.clear())}
      >
        <Icon name={icons.trash_2}/>
        "Clear"
      </button>
    </div>
  </div>
}

view Examples() {
  <menus.Menu class="ghost">
    view label() {
      "Examples"
      <Icon name={icons.chevron_down}/>
    }
    for example in Example.all {
      <menus.MenuItem on.click={workshop.redraw(it => it = example.drawing(floor: it.room))}>
        {example.label}
      </menus.MenuItem>
    }
  </menus.Menu>
}
