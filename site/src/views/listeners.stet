// The two elements that hear the browser's events, and pass each on as a gesture's input.
import browser
import widgets/shortcuts
import ../history { Retrace }
import ../rules/gesture { Input, Press }
import ../rules/point { Point }

const commands = [
  shortcuts.Command { id: Retrace.undo, label: "Undo", keys: "mod+z" },
  shortcuts.Command { id: Retrace.redo, label: "Redo", keys: "mod+shift+z" },
]

fn place(pointer: PointerEvent) -> Point { Point(pointer.client_x, pointer.client_y) }

fn landing(pointer: PointerEvent) -> Input {
  if pointer.touch or pointer.pen { :finger_down(pointer.id, place(pointer)) } else { :mouse_down }
}

// A canceled touch sends no more pointer events, so only a touch event tells when it's over.
fn is_last_finger(event: EventHandle) -> Bool {
  browser.event_of(event)?.as<TouchEvent>() is some(touch) and touch.touches.is_empty()
}

// This has to be the page's outermost element, so that it hears keys when nothing has the focus.
pub view Main(children: view(), on.hear: Input, on.retrace: Retrace, ...main) {
  var listener = shortcuts.Listener()

  <main
    ...
    on.keydown={
      on.hear(:key_down(Press { key: event.key, is_repeat: event.repeat }))
      if @listener.press(event, commands) is some(way) { on.retrace(way) }
    }
    on.keyup={on.hear(:key_up)}
    on.focusout={on.hear(:focus_moved)}
    on.pointerdown={on.hear(landing(event))}
    on.pointerup={on.hear(:pointer_up(event.id))}
    on.pointercancel={on.hear(:pointer_canceled)}
    on.touchend={if is_last_finger(event.handle) { on.hear(:last_finger_up) }}
    on.touchcancel={if is_last_finger(event.handle) { on.hear(:last_finger_up) }}
  >
    children()
  </main>
}

// This goes round the design's controls. It hears pointermove in Main's place, since an element
// that heard both that and pointerdown would capture the pointer.
pub view Bench(children: view(), on.hear: Input) {
  <div
    class="bench"
    role="presentation"
    on.pointermove={on.hear(:pointer_moved(event.id, place(event)))}
    on.input={on.hear(:control_moved)}
    on.click={on.hear(:control_released)}
    on.change={on.hear(:control_released)}
  >
    children()
  </div>
}
