// The first screen has the floor, and a panel beside it.
import icons { Icon }
import ../../share/soundscape { Soundscape }
import ../../src/exhibits
import ../../src/gallery
import ./exhibit_forms { NewExhibitDialog }
import ./floor_plan { FloorPlan, Legend }
import ./layout { Shell }
import ./overview { OwnExhibits, Verdict }

view FloorScreen() at "/" in Shell {
  live plan = await Server.gallery.plan()
  live mine = await Server.exhibits.mine()
  live scape = Soundscape(@plan.floor, @plan.exhibits)
  var is_adding = false

  <header>
    <hgroup><h1>"Gallery floor"</h1><Verdict scape={@scape}/></hgroup>
    <button class="primary" on.click={@is_adding = true}>
      <Icon name={icons.plus}/>"New exhibit"
    </button>
  </header>
  <div class="workspace">
    <div class="stack">
      <FloorPlan scape={@scape} mine={@mine.map(own => own.id)}/>
      <Legend><li><span class="swatch token mine"></span>"Yours"</li></Legend>
    </div>
    <aside class="stack"><OwnExhibits scape={@scape} mine={@mine}/></aside>
  </div>
  if @is_adding {
    <NewExhibitDialog on.add={@is_adding = false} on.close={@is_adding = false}/>
  }
}
