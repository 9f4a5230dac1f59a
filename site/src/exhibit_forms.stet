// The dialogs in which a builder describes an exhibit.
import editing { Draft }
import widgets/dialog
import ../../share/exhibit { Details, Placed, Points, names_of }
import ../../share/forecast
import ../../share/noise_rule { would_bother }
import ../../share/soundscape { Soundscape }
import ../../src/exhibits { OwnExhibit }
import ./layout { Field }

// `on.add` is given the new exhibit's id.
pub view NewExhibitDialog(on.add: Text, on.close) {
  var draft = Draft<Details>.blank()

  <dialog.Dialog aria-label="Add an exhibit" on.close={on.close()}>
    <h2>"Add an exhibit"</h2>
    <form
      edits={edit @draft}
      key={1}
      on.submit={
        id = await Server.exhibits.add(form)
        await on.add(id)
      }
    >
      <DetailFields draft={edit @draft}/>
      <footer>
        <button type="button" on.click={on.close()}>"Cancel"</button>
        <button class="primary">"Add exhibit"</button>
      </footer>
    </form>
  </dialog.Dialog>
}

// `others` is the noise of the rest of the floor.
pub view EditExhibitDialog(own: OwnExhibit, others: Soundscape, on.close) {
  var draft = Draft.of(own.details)

  // The warning only needs the score, so it shows even while another field is blank.
  live noise: Points = @draft.noise.value() else own.details.noise
  live bothered = to_warn_of(own, @noise, others)

  <dialog.Dialog aria-label="Edit exhibit" on.close={on.close()}>
    <h2>"Edit exhibit"</h2>
    <form
      edits={edit @draft}
      key={own.id}
      on.submit={
        await Server.exhibits.update(own.id, form, warned_of: @bothered.map(it => it.id))
        on.close()
      }
    >
      <DetailFields draft={edit @draft}>
        if not @bothered.is_empty() {
          <p class="alert danger" role="alert">
            "At {@noise} it would bother {names_of(@bothered)}."
          </p>
        }
      </DetailFields>
      <footer>
        <button type="button" on.click={on.close()}>"Cancel"</button>
        <button class={if @bothered.is_empty() { "primary" } else { "danger" }}>
          if @bothered.is_empty() { "Save" } else { "Save anyway" }
        </button>
      </footer>
    </form>
  </dialog.Dialog>
}

// Those that an exhibit would bother at a new score, if it's on the floor and that's a higher one.
fn to_warn_of(own: OwnExhibit, noise: Points, others: Soundscape) -> List<Placed> {
  claim if own.square is some(spot) and noise > own.details.noise {
    result == others.exhibits.filter(
      other => would_bother(others.ground, others.exhibits, noise, spot, other)
    )
  } else {
    result.is_empty()
  }

  spot = own.square else return []
  if noise > own.details.noise { forecast.bothered(others, noise, spot) } else { [] }
}

// `children` go just under the score, where a phone's keyboard won't hide them.
view DetailFields(edit draft: Draft<Details>, children: view()) {
  <Field label="Name" value={edit @draft.name} required autofocus autocomplete="off"/>
  <Field
    id="noise"
    label="Noise score"
    hint="It loses a point for each square, so a score of 8 is heard as 1 from seven squares away."
    type="number"
    value={edit @draft.noise}
    required
  />
  children()
  <Field
    id="tolerance"
    label="Tolerance"
    hint="The most noise that it can put up with, from all the other exhibits together."
    type="number"
    value={edit @draft.tolerance}
    required
  />
}
