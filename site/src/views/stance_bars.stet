// Shows when a foot is down, on the gait's panel and on the footprint chart.
import ../rules/gait { Foot, Gait, Strides }

// The bars fit a lane that's 100 wide for each stride, and 10 high.
pub view StanceBars(gait: Gait, foot: Foot, strides: Strides = 1) {
  for i, (start, end) in gait.stance_spans(foot, strides: strides) key i {
    <rect class="stance" x={start} width={end - start} height="10"/>
  }
}
