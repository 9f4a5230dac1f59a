// The dialogs in which a builder describes an exhibit.
import editing { Draft }
import widgets/dialog
import ../../share/exhibit { Details }
import ../../src/exhibits { OwnExhibit }
import ./layout { Field }

// `on.add` is given the new exhibit's id.
pub view NewExhibitDialog(on.add: Text, on.close) {
  var draft = Draft<Details>.blank()

  <dialog.Dialog aria-label="Add an exhibit" on.close={on.close()}>
    <h2>"Add an exhibit"</h2>
    <form
      edits={edit @draft}
      key={1}
      on.submit={
        id = await Server.exhibits.add(form)
        await on.add(id)
      }
    >
      <DetailFields draft={edit @draft}/>
      <footer>
        <button type="button" on.click={on.close()}>"Cancel"</button>
        <button class="primary">"Add exhibit"</button>
      </footer>
    </form>
  </dialog.Dialog>
}

pub view EditExhibitDialog(own: OwnExhibit, on.close) {
  var draft = Draft.of(own.details)

  <dialog.Dialog aria-label="Edit exhibit" on.close={on.close()}>
    <h2>"Edit exhibit"</h2>
    <form
      edits={edit @draft}
      key={own.id}
      on.submit={
        await Server.exhibits.update(own.id, form)
        on.close()
      }
    >
      <DetailFields draft={edit @draft}/>
      <footer>
        <button type="button" on.click={on.close()}>"Cancel"</button>
        <button class="primary">"Save"</button>
      </footer>
    </form>
  </dialog.Dialog>
}

view DetailFields(edit draft: Draft<Details>) {
  <Field label="Name" value={edit @draft.name} required autofocus autocomplete="off"/>
  <Field
    id="noise"
    label="Noise score"
    hint="It loses a point for each square, so a score of 8 is heard as 1 from seven squares away."
    type="number"
    value={edit @draft.noise}
    required
  />
  <Field
    id="tolerance"
    label="Tolerance"
    hint="The most noise that it can put up with, from all the other exhibits together."
    type="number"
    value={edit @draft.tolerance}
    required
  />
}
