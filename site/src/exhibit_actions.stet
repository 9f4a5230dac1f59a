// What can be done with the selected exhibit, besides moving it.
import calls
import widgets/dialog
import ../../src/exhibits { OwnExhibit }
import ../../src/placing
import ./exhibit_forms { EditExhibitDialog }

pub view BuilderActions(own: OwnExhibit) {
  live decision = calls.deciding_on(own)
  var is_editing = false

  fn delete() {
    is_sure = await dialog.confirm(
      "Delete {own.details.name}?",
      detail: "This can't be undone.",
      accept: "Delete exhibit",
      is_destructive: true,
    )
    if is_sure { await Server.exhibits.delete(@decision.seen) }
  }

  <div class="row actions">
    <button class="small" on.click={@is_editing = true}>"Edit"</button>
    if own.square is some(spot) {
      <button class="small" on.click={await Server.placing.take_off(own.id, spot)}>"Take off the floor"</button>
    }
    <button class="small ghost end" on.click={await delete()}>"Delete"</button>
  </div>
  if @is_editing { <EditExhibitDialog own={own} on.close={@is_editing = false}/> }
}
