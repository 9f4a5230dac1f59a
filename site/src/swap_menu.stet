// Lets a builder have the selected exhibit trade squares with another of theirs.
import widgets/dialog
import widgets/menus
import widgets/toasts
import ../../share/exhibit { Placed, names_of }
import ../../share/forecast
import ../../src/gallery { Plan }
import ../../src/placing { Sighting }
import ./marks { Marks }
import ./previewing { previewing }
import ./token { Token }

// `id` is the selected exhibit's, and `mine` has the ids of all the builder's own.
pub view SwapMenu(id: Str, mine: [Text], plan: Plan, marks: Marks, preview: previewing) {
  live partners = plan.exhibits.filter(placed => placed.id != id and mine.has(placed.id))

  fn swap(one: Placed, other: Placed) {
    (name, other_name) = (one.details.name, other.details.name)
    bothered = forecast.bothered_by_swap(plan.floor, plan.exhibits, one, other)
    if not bothered.is_empty() {
      is_sure = await dialog.confirm(
        "Swap {name} with {other_name}?",
        detail: "That would bother {names_of(bothered)}.",
        accept: "Swap anyway",
        is_destructive: true,
      )
      if not is_sure { return }
    }

    await Server.placing.swap(sighting_of(one), sighting_of(other), bothered.map(it => it.id))

    // A preview that began meanwhile has lapsed, and mustn't come back if they're swapped again.
    preview.finish(one.id)
    toasts.show(
      "{name} is now on {other.square.name()}, and {other_name} is on {one.square.name()}.",
      kind: :success,
    )
  }

  selected = plan.exhibits.first_where(placed => placed.id == id) else return

  if @partners.is_empty() or preview.is_on { return }
  <menus.Menu class="small" popup_class="swaps">
    view label() { "Swap with…" }
    for partner in @partners {
      <menus.MenuItem on.click={await swap(selected, partner)}>
        <Token mark={marks.of(partner.id, partner.details.name)} is_mine={true}/>
        <span class="words">
          <strong>{partner.details.name}</strong>
          <small>{partner.square.name()}</small>
        </span>
      </menus.MenuItem>
    }
  </menus.Menu>
}

fn sighting_of(placed: Placed) -> Sighting {
  Sighting { id: placed.id, name: placed.details.name, square: placed.square }
}
