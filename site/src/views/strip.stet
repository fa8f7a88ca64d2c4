import ../rules/reasons { Reason, stretches }
import ../rules/schedule { Timeline }
import ../rules/system { System }
import ../rules/week { Level }

// Draws some slots of a timeline. Small size fills the lower half, and full size both halves.
pub view Strip(system: System, timeline: Timeline, from: Int, slots: Int) {
  <svg class="strip" viewBox="{from} 0 {slots} 2" preserveAspectRatio="none" aria-hidden="true">
    for level in [Level.small, Level.full] {
      for stretch in stretches(system, timeline, level, from, from + slots) {
        <rect
          class="{stretch.reason.name}"
          x={stretch.start}
          y={2 - level.rank}
          width={stretch.end - stretch.start}
          height="1"
        />
      }
    }
  </svg>
}

pub view StripLegend() {
  <ul class="legend">
    for reason in Reason.all {
      <li><span class="swatch {reason.name}"></span>{reason.label}</li>
    }
  </ul>
}
