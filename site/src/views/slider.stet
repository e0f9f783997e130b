// A slider, with its name on one side and its value on the other.
pub view Slider(
  label: Str,
  amount: Int,
  on.slide: Int,
  low: Int = 0,
  high: Int = 100,
  unit: Str = "",
) {
  <label class="slider">
    <span>{label}</span>
    <input
      type="range"
      aria-label={label}
      aria-valuetext="{amount}{unit}"
      min={low}
      max={high}
      value={amount}
      on.input={on.slide(value)}
    />
    <span class="reading" aria-hidden="true">"{amount}{unit}"</span>
  </label>
}
