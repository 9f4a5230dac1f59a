// The key to the plan.
import icons { Icon }
import ../../share/floor { Tile }
import ../../share/reach { Reach }
import ./shading { shade_of }

// `children` are any further entries.
pub view Legend(reach: Reach, children: view()) {
  <ul class="legend" aria-label="Key">
    <li>
      "Noise"
      <span class="scale">
        for least in shading.thresholds {
          <span class="shade-{shade_of(least)}">
            "{least}" if least > 0 { "+" }
          </span>
        }
      </span>
    </li>
    <li><Swatch tile={:entrance}/>"Entrance"</li>
    <li><Swatch tile={:walkway}/>"Walkway"</li>
    <li><Swatch tile={:partition}/>"Partition"</li>
    <li><span class="excess">"+2"</span>"Over its tolerance"</li>
    if reach.has_entrance {
      <li><span class="swatch shade-0 square-out-of-reach"></span>"Out of visitors' reach"</li>
    }
    if not reach.leaves_none_out() {
      <li>
        <span class="swatch exhibit-out-of-reach"></span>"An exhibit that would be out of reach"
      </li>
    }
    children()
  </ul>
}

pub view Swatch(tile: Tile) {
  if tile == :entrance {
    <span class="swatch door"><Icon name={icons.door_open}/></span>
  } else {
    <span class="swatch shade-0 {tile.name}"></span>
  }
}
