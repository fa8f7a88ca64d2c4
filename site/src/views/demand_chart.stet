// The week's demand for one machine size, stacked by system.
import ../rules/pool { Demand, Pool }
import ../rules/slots { slots_in_week }
import ../rules/system { System }
import ../rules/week { short_day_name }

data Layer { key id: Int, name: Text, outline: Text }

pub view DemandChart(pool: Pool, systems: [System], reserved: Int) {
  var picked_id: Int? = none

  live layers = layers_of(pool, systems)
  live has_pick = @layers.any(layer => layer.id == @picked_id)
  live step = (max(pool.peak(), reserved) + 1).ceil_div(6)
  live top = (max(pool.peak(), reserved) / @step + 1) * @step

  <figure class="demand" aria-label="Machines that are on through the week, {pool.peak()} at most">
    <div class="plot">
      for line in 0..=@top / @step {
        <span class="tick" style.bottom="{percent(line * @step, @top)}%">
          <span>{line * @step}</span>
        </span>
      }
      // The drawing is flipped, so that its heights are numbers of machines.
      <svg viewBox="0 {-@top} {slots_in_week} {@top}" preserveAspectRatio="none" aria-hidden="true">
        for at, layer in @layers.reversed() {
          <path
            class="series-{(@layers.size - 1 - at) % 8}"
            class.faded={@has_pick and layer.id != @picked_id}
            d={layer.outline}
            transform="scale(1 -1)"
          >
            <title>{layer.name}</title>
          </path>
        }
      </svg>
      <div class="reserved" style.height="{percent(reserved, @top)}%">
        <span>"{reserved} reserved"</span>
      </div>
    </div>
    <div class="days" aria-hidden="true">
      for day in 0..7 { <span>{short_day_name(day)}</span> }
    </div>
    <ul class="legend">
      for at, layer in @layers {
        is_picked = layer.id == @picked_id
        <li>
          <button
            class="plain"
            aria-pressed={is_picked}
            on.click={@picked_id = if is_picked { none } else { layer.id }}
          >
            <span class="swatch series-{at % 8}"></span>{layer.name}
          </button>
        </li>
      }
    </ul>
  </figure>
}

fn percent(part: Int, whole: Int) -> F64 { F64(part) * 100.0 / F64(whole) }

// Each layer reaches from the axis to the top of its system, so the later ones are drawn behind.
fn layers_of(pool: Pool, systems: [System]) -> List<Layer> {
  var layers = List<Layer>()
  var heights = List.filled(slots_in_week, 0)
  for at in steadiest_first(pool.uses) {
    use = pool.uses[at]
    if use.all(on => on == 0) { continue }
    for slot, on in use { heights[slot] += on }
    layers.push(Layer {
      id: systems[at].id,
      name: systems[at].details.name,
      outline: outline_of(heights),
    })
  }

  layers
}

// The systems that are on longest go at the bottom, since they're what fills the reservations.
fn steadiest_first(uses: [Demand]) -> List<Int> {
  List.filled_by(uses.size, at => at).sorted_by(at => uses[at].count(on => on == 0))
}

fn outline_of(heights: [Int]) -> Text {
  var outline = "M0 0", previous = 0
  for slot, height in heights {
    if height != previous { outline.add(" H{slot} V{height}") }
    previous = height
  }

  "{outline} H{slots_in_week} V0 Z"
}
