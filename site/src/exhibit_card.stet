// The top of the panel for the exhibit that's selected.
import icons { Icon }
import ../../share/exhibit { Details }
import ./marks { Mark }
import ./token { Token }

// `whereabouts` says whose it is and where it stands, and `children` are what can be done with it.
// In a preview, `walk` is to the square that has been picked.
pub view ExhibitCard(
  details: Details,
  mark: Mark,
  walk: Int?,
  whereabouts: Str,
  is_mine: Bool,
  children: view(),
  on.close,
) {
  <section class="card panel" id="selected">
    <div class="heading">
      <Token mark={mark} is_mine={is_mine}/>
      <div class="words"><h2>{details.name}</h2><small>{whereabouts}</small></div>
      <button class="ghost icon" aria-label="Close {details.name}" on.click={on.close()}>
        <Icon name={icons.x}/>
      </button>
    </div>
    <p class="scores">
      <span><Icon name={icons.volume_2}/>"Makes {details.noise}"</span>
      <span><Icon name={icons.ear}/>"Tolerates {details.tolerance}"</span>
      if walk is some(steps) {
        <span id="walk">
          <Icon name={icons.footprints}/>"Walk of {steps.with_noun("step", "steps")}"
        </span>
      }
    </p>
    children()
  </section>
}
