// A picture of one machine's noise finding its way around a partition.
import ../../share/floor { Dab, Floor }
import ../../share/spread { Spread }
import ../../share/square { Square }
import ./shading { shade_of }

const machine = Square { column: 2, row: 1 }

fn room() -> Floor {
  wall =
    List.filled_by(4, row => Dab { square: Square { column: 5, row }, was: :open, now: :partition })
  Floor { width: 12, depth: 6 }.painted(wall)
}

pub view Poster() {
  live ground = room()
  live sound = Spread(@ground, machine, 14)

  <div class="poster" aria-hidden="true">
    for spot in @ground.squares() key spot.index() {
      level = @sound.at(spot)
      <span class="square shade-{shade_of(level)}" class.partition={not @ground.is_open(spot)}>
        if level > 0 {
          <span class={if spot == machine { "token mine" }}>
            "{level}"
          </span>
        }
      </span>
    }
  </div>
}
