// The page, and the design that all its panels share.
import icons { Icon }
import extra/undo
import widgets/shortcuts
import widgets/toasts
import ./art/strip { Strip }
import ./held_key
import ./links
import ./player
import ./rules/design { Design, Role }
import ./rules/runners { Runners }
import ./saves
import ./touch
import ./views/animal_panel { AnimalPanel }
import ./views/drawings { Definitions }
import ./views/drum_panel { DrumPanel }
import ./views/gait_panel { GaitPanel }
import ./views/herd { Herd }
import ./views/print_panel { PrintPanel }
import ./views/stage { Stage }

var design = saves.latest()
live runners = Runners(@design)
live strip = Strip(@runners, @design.drum)

// Which animal the controls show. That's the leader if there's no follower.
var chosen = Role.leader

// The design as it was when the last click or drag ended, so that a whole drag is one step to undo.
var settled = saves.latest()
var history = history_before(saves.latest(), saves.earlier())

fn history_before(current: Design, earlier: [Design]) -> undo.History<Design> {
  var steps = undo.History<Design>.new()
  for replaced in earlier {
    if replaced != current { steps.record(replaced) }
  }

  steps
}

// A linked herd isn't saved until it's changed, so looking at a friend's doesn't lose your own.
task open_link {
  linked = links.read_address() else return
  @history.change(edit @design, it => it = linked)
  @settled = linked
}

fn save() {
  // A held key saves at each repeat, but the designs that it passes through aren't kept.
  saves.save(@design, superseded: if held_key.continues_step { @settled } else { none })
  @settled = @design

  // A reload would otherwise bring the linked herd back.
  links.clear_address()
}

fn settle() {
  if @design == @settled { return }

  if not held_key.continues_step { @history.record(@settled) }
  save()
  held_key.note_step()
}

// While a finger is down, what it has changed may yet turn out to be part of a scroll.
fn settle_unless_touched() {
  if not touch.is_down { settle() }
}

fn cancel_touch() {
  if touch.may_be_scroll { @design = @settled } else { settle() }
  touch.cancel()
}

type Retrace = undo | redo

fn retrace(way: Retrace) {
  held_key.interrupt()
  settle()
  has_moved = match way {
    :undo => @history.undo(edit @design)
    :redo => @history.redo(edit @design)
  }

  if has_moved { save() }
}

const commands = [
  shortcuts.Command { id: Retrace.undo, label: "Undo", keys: "mod+z" },
  shortcuts.Command { id: Retrace.redo, label: "Redo", keys: "mod+shift+z" },
]

view Page() {
  var listener = shortcuts.Listener()

  // A finger's drag sends no change if it's interrupted, or if it ends where it began.
  <main
    class="coat-{@design.animal.species.name}"
    on.keydown={
      touch.forget_cancel()
      held_key.press(event)
      if @listener.press(event, commands) is some(way) { retrace(way) }
    }
    on.keyup={held_key.release()}
    on.focusout={held_key.interrupt()}
    on.pointerdown={
      held_key.interrupt()
      touch.land(event)
    }
    on.pointerup={
      touch.lift(event)
      settle_unless_touched()
    }
    on.pointercancel={cancel_touch()}
    on.touchend={touch.end(event.handle)}
    on.touchcancel={touch.end(event.handle)}
  >
    <Masthead/>
    <Definitions strip={@strip}/>
    <Herd strip={@strip}/>

    // If one element heard both pointerdown and pointermove, it would capture the pointer.
    <div
      class="bench"
      role="presentation"
      on.pointermove={touch.move(event)}
      on.input={if touch.is_canceled { @design = @settled }}
      on.click={settle_unless_touched()}
      on.change={settle_unless_touched()}
    >
      <div class="studio">
        <Stage runners={@runners} facing={@design.drum.facing} on.step={player.step(@design.drum)}/>
        <AnimalPanel design={edit @design} role={edit @chosen}/>
        <GaitPanel design={edit @design} role={@chosen} runners={@runners}/>
      </div>
      <DrumPanel drum={edit @design.drum} strip={@strip}/>
    </div>
    <PrintPanel strip={@strip}/>
    <toasts.ToastList/>
  </main>
}

view Masthead() {
  <header class="masthead">
    <h1>"A Herd on a Drum"</h1>
    <p>"Shape an animal, time its feet, and print a zoetrope that sets it running."</p>
    <div class="row">
      <button
        class="ghost icon"
        aria-label="Undo"
        disabled={not @history.can_undo()}
        on.click={retrace(:undo)}
      >
        <Icon name={icons.undo_2}/>
      </button>
      <button
        class="ghost icon"
        aria-label="Redo"
        disabled={not @history.can_redo()}
        on.click={retrace(:redo)}
      >
        <Icon name={icons.redo_2}/>
      </button>
      <button class="ghost" on.click={links.copy_link(@design)}>
        <Icon name={icons.link}/> "Copy link"
      </button>
      <button on.click={print_panel.go_to_sheets()}>
        <Icon name={icons.scissors}/> "See the sheets"
      </button>
    </div>
  </header>
}
