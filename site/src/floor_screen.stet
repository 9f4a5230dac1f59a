// The first screen.
import ../../src/exhibits
import ./exhibit_forms { NewExhibitDialog }
import ./layout { Shell }

view FloorScreen() at "/" in Shell {
  live mine = await Server.exhibits.mine()
  var is_adding = false

  <header>
    <h1>"Your exhibits"</h1>
    <button class="primary" on.click={@is_adding = true}>"New exhibit"</button>
  </header>
  <ul class="list">
    for own in @mine { <li>{own.details.name}</li> }
  </ul>
  if @is_adding {
    <NewExhibitDialog on.add={@is_adding = false} on.close={@is_adding = false}/>
  }
}
