// How the gallery is doing as a whole.
import ../../share/soundscape { Soundscape }
import ../../src/exhibits { OwnExhibit }
import ./token { StatusBadge, Token }

pub view Verdict(scape: Soundscape) {
  live count = scape.exhibits.size.with_noun("exhibit", "exhibits")
  live drowned = scape.readings.count(reading => reading.is_drowned())

  if scape.exhibits.is_empty() {
    <p class="verdict">"Nothing is on the floor yet."</p>
  } else if @drowned == 0 {
    <p class="verdict status success">"Quiet enough: {@count}, none drowned out"</p>
  } else {
    <p class="verdict status danger">"{@drowned} of {@count} drowned out"</p>
  }
}

pub view OwnExhibits(scape: Soundscape, mine: [OwnExhibit]) {
  <section class="card panel" id="own-exhibits">
    <h2>"Your exhibits"</h2>
    if mine.is_empty() {
      <p class="muted">
        "You have none yet. Add one, and the floor will show where it would bother nobody."
      </p>
    }
    <ul class="entries">
      for own in mine {
        <li class="entry">
          <Token name={own.details.name} is_mine={true}/>
          <span class="words">
            <strong>{own.details.name}</strong>
            <small>{own.square?.name() else "In your workshop"}</small>
          </span>
          if scape.reading_of(own.id) is some(reading) { <StatusBadge reading={reading}/> }
        </li>
      }
    </ul>
  </section>
}
