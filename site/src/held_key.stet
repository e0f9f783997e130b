// Tells a key's repeats from its first press, so that a whole hold is one step to undo.

// The latest press or repeat, until the key is let go.
var pressed: KeyEvent? = none

// The key that made the latest step, if one did.
var step_key: Text? = none

pub live continues_step = @pressed is some(press) and press.repeat and @step_key == press.key

pub fn press(key: KeyEvent) { @pressed = key }
pub fn release() { @pressed = none }
pub fn note_step() { @step_key = @pressed?.key }

// A key that's still down will begin a new step.
pub fn interrupt() {
  release()
  @step_key = none
}
