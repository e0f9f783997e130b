// When a change to the design becomes a step to undo.
//
// A control changes the design at once, so that the pictures follow it, but a step is a whole
// gesture: a click, a tap, a drag, or a key that's pressed or held. A slider also jumps to a finger
// that lands on it, before anyone knows whether the touch will be a scroll, which is no step at
// all.
import ./point { Point }

// In pixels. Within this of where it landed, a finger may yet set off in any direction.
const wobble = 15.0

pub data Press { key: Text, is_repeat: Bool }

// What the page hears. A pen counts as a finger.
pub type Input =
  | control_moved
  | control_released
  | undo_or_redo
  | key_down(Press)
  | key_up
  | focus_moved
  | mouse_down
  | finger_down(id: Int, at: Point)
  | pointer_moved(id: Int, at: Point)
  | pointer_up(id: Int)
  | pointer_canceled
  | last_finger_up

// What's to become of the changes that have been made since the last step.
pub type Verdict = wait | new_step | same_step | put_back

// A touch is canceled when a scroll or an interruption takes it from the page.
type Touch = undecided | dragging | canceled

pub type Gesture {
  // Where each finger that's down landed.
  fingers: Map<Int, Point>,
  touch: Touch = :undecided,
  // The latest press or repeat, until the key is let go.
  press: Press? = none,
  // The key that made the latest step, if one did.
  step_key: Text? = none,
}

pub fn Gesture.new() -> Gesture { Gesture { fingers: Map() } }

// `has_changed` is whether the design differs from the last step's.
pub fn Gesture.hear(edit self, input: Input, has_changed: Bool) -> Verdict {
  match input {
    // A slider may go on following a touch that's been canceled.
    :control_moved => if @touch == :canceled { return :put_back }

    // While a finger is down, what it has changed may yet turn out to be part of a scroll.
    :control_released => if @fingers.is_empty() { return @end_step(has_changed) }

    // Whatever is under way becomes a step first, so that there's nothing left over.
    :undo_or_redo => {
      @interrupt_key()
      return @end_step(has_changed)
    }

    :key_down(press) => {
      // The end of a touch goes unheard if its element is removed.
      if @touch == :canceled { @touch = :undecided }
      @press = press
    }
    :key_up => @press = none
    :focus_moved => @interrupt_key()
    :mouse_down => @begin_pointing()
    :finger_down(id, at) => {
      @begin_pointing()
      @fingers[id] = at
    }
    :pointer_moved(id, at) => if @fingers.get(id) is some(start) and is_sideways(at - start) {
      @touch = :dragging
    }

    // A finger's drag doesn't release its control if it ends where it began.
    :pointer_up(id) => {
      _ = @fingers.swap_remove(id)
      if @fingers.is_empty() { return @end_step(has_changed) }
    }

    // A drag that's interrupted is still a step, but any other touch may have been a scroll.
    :pointer_canceled => {
      if @fingers.is_empty() { return @end_step(has_changed) }

      verdict = if @touch == :dragging { @end_step(has_changed) } else { Verdict.put_back }
      @fingers.clear()
      @touch = :canceled
      return verdict
    }
    :last_finger_up => {
      @fingers.clear()
      @touch = :undecided
    }
  }

  :wait
}

// A held key's repeats join the step that it began.
fn Gesture.end_step(edit self, has_changed: Bool) -> Verdict {
  if not has_changed { return :wait }

  is_held = @press is some(press) and press.is_repeat and @step_key == press.key
  @step_key = @press?.key
  if is_held { :same_step } else { :new_step }
}

// A key that's still down will begin a new step.
fn Gesture.interrupt_key(edit self) {
  @press = none
  @step_key = none
}

fn Gesture.begin_pointing(edit self) {
  @interrupt_key()
  if @fingers.is_empty() { @touch = :undecided }
}

// A diagonal scrolls, so rounding mustn't tip it.
fn is_sideways(move: Point) -> Bool { move.length() > wobble and move.x.abs() > move.y.abs() + 0.1 }
