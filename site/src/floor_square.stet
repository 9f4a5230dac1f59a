// One square of the plan: what it shows, and what it says to a screen reader.
import icons { Icon }
import ../../share/soundscape { Reading, Soundscape }
import ../../share/square { Square }
import ./marks { Marks }
import ./previewing { Offer }
import ./shading { shade_of }
import ./token { Token }

// A preview has moved its exhibit away from the square that `is_left`.
pub view FloorSquare(
  scape: Soundscape,
  marks: Marks,
  spot: Square,
  mine: [Text],
  offer: Offer?,
  is_left: Bool,
  is_square_out_of_reach: Bool,
  is_exhibit_out_of_reach: Bool,
  ...button,
) {
  live tile = scape.ground.tile(spot) else :open
  live level = scape.level_at(spot)
  live occupant = scape.reading_on(spot)
  live contents = match (@occupant, @tile) {
    (some(reading), _) => describe(reading)
    (none, :partition) => "partition"
    (none, :walkway) => "walkway, noise {@level}"
    (none, :entrance) => "entrance, noise {@level}"
    (none, :open) if is_left => "noise {@level}, the square that it's leaving"
    (none, :open) => if offer is some(Offer { fit, hears }) {
      "noise {@level}, would hear {hears}, {fit.words}"
    } else {
      "noise {@level}"
    }
  }

  live label = if is_square_out_of_reach or is_exhibit_out_of_reach {
    "{@contents}, out of reach"
  } else {
    @contents
  }

  <button
    id="square-{spot.index()}"
    class="plain square {@tile.name} shade-{shade_of(@level)}"
    aria-label="{spot.name()}: {@label}"
    data-tip={if @occupant is not none { @label }}
    ...
  >
    if is_square_out_of_reach { <span class="square-out-of-reach"></span> }
    if is_exhibit_out_of_reach { <span class="exhibit-out-of-reach"></span> }
    if @occupant is some(reading) {
      placed = reading.exhibit
      <Token mark={marks.of(placed.id, placed.details.name)} is_mine={mine.has(placed.id)}/>
      if reading.is_drowned() { <span class="excess">"+{reading.excess()}"</span> }
    } else if @tile == :entrance {
      <span class="door">
        <Icon name={icons.door_open}/> if @level > 0 { "{@level}" }
      </span>
    } else if offer is some(Offer { fit, hears }) {
      <span class="offer {fit.name}">"{hears}"</span>
    } else if @level > 0 {
      <span class="level">"{@level}"</span>
    }
    if is_left { <span class="leaving"></span> }
  </button>
}

fn describe(reading: Reading) -> Text {
  details = reading.exhibit.details
  "{details.name} hears {reading.hears} and tolerates {details.tolerance}"
}
