// What can be done with the selected exhibit, besides moving it.
import calls
import widgets/dialog
import ../../share/exhibit { Placed }
import ../../share/soundscape { Soundscape }
import ../../src/design
import ../../src/exhibits { OwnExhibit }
import ../../src/placing
import ./exhibit_forms { EditExhibitDialog }
import ./layout { Field }

// `children` go in the row of buttons, after Edit.
pub view BuilderActions(own: OwnExhibit, others: Soundscape, children: view()) {
  live decision = calls.deciding_on(own)
  var is_editing = false

  fn delete() {
    is_sure = await dialog.confirm(
      "Delete {own.details.name}?",
      detail: "This can't be undone.",
      accept: "Delete exhibit",
      is_destructive: true,
    )
    if is_sure { await Server.exhibits.delete(@decision.seen) }
  }

  <div class="row actions">
    <button class="small" on.click={@is_editing = true}>"Edit"</button>
    children()
    if own.square is some(spot) {
      <button class="small" on.click={await Server.placing.take_off(own.id, spot)}>
        "Take off the floor"
      </button>
    }
    <button class="small ghost end" on.click={await delete()}>"Delete"</button>
  </div>
  if @is_editing {
    <EditExhibitDialog own={own} others={others} on.close={@is_editing = false}/>
  }
}

pub view DesignerActions(placed: Placed) {
  live decision = calls.deciding_on(placed)
  var is_asking = false

  <div class="row actions">
    <button class="small" on.click={@is_asking = true}>"Send back to its builder"</button>
  </div>
  if @is_asking {
    <dialog.Dialog aria-label="Send an exhibit back" on.close={@is_asking = false}>
      <h2>"Send {placed.details.name} back?"</h2>
      <form on.submit={await Server.design.send_back(@decision.seen, form)}>
        <p class="muted">
          "It leaves the floor. {placed.builder} will see why, and can place it again."
        </p>
        <Field label="Reason" name="reason" required autofocus autocomplete="off"/>
        <footer>
          <button type="button" on.click={@is_asking = false}>"Cancel"</button>
          <button class="primary">"Send back"</button>
        </footer>
      </form>
    </dialog.Dialog>
  }
}
