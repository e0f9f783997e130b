// Every verdict but `wait`, for some inputs that each find the design changed.
fn verdicts(inputs: [Input]) -> List<Verdict> {
  var gesture = Gesture(), heard = List<Verdict>()
  for input in inputs { heard.push(gesture.hear(input, true)) }
  heard.filter(verdict => verdict != :wait)
}

fn left_arrow(is_repeat: Bool) -> List<Input> {
  [:key_down(Press { key: "ArrowLeft", is_repeat }), :control_moved, :control_released]
}

test "a key's repeats join its step, and another press begins one" {
  expect verdicts(left_arrow(false) + left_arrow(true) + [:key_up] + left_arrow(false))
    == [:new_step, :same_step, :new_step]
}

test "a held key begins a new step after a click or a move of the focus" {
  interruption = each(Input.mouse_down, :focus_moved)
  expect verdicts(left_arrow(false) + [interruption] + left_arrow(true) + left_arrow(true))
    == [:new_step, :new_step, :same_step]
}

test "a touch that's interrupted is a step only if it went over 15 pixels sideways" {
  (x, y, verdict) = each(
    (16.0, 0.0, Verdict.new_step),
    (15.0, 0.0, Verdict.put_back),
    (40.0, -40.0, Verdict.put_back),
  )
  expect verdicts([:finger_down(1, Point {}), :pointer_moved(1, Point(x, y)), :pointer_canceled])
    == [verdict]
}

test "a touch is no step until its last finger lifts" {
  touch: List<Input> = [
    :finger_down(1, Point {}),
    :finger_down(2, Point {}),
    :pointer_up(2),
    :control_released,
  ]
  expect verdicts(touch) == []
  expect verdicts(touch + [:pointer_up(1)]) == [:new_step]
}
