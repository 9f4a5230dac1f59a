// The first screen has the floor, and a panel about the exhibit that's selected.
import icons { Icon }
import ../../share/soundscape { Soundscape }
import ../../share/square { Square }
import ../../src/exhibits
import ../../src/gallery
import ./exhibit_card { ExhibitCard }
import ./exhibit_forms { NewExhibitDialog }
import ./floor_plan { FloorPlan, Legend }
import ./layout { Shell }
import ./overview { Conflicts, OwnExhibits, Verdict }
import ./sources { Sources }

// The selected exhibit's id is in the address, so a builder can send a neighbor a link to it.
view FloorScreen(edit selected: Text = "") at "/" in Shell {
  live plan = await Server.gallery.plan()
  live mine = await Server.exhibits.mine()
  live own_ids = @mine.map(own => own.id)
  live scape = Soundscape(@plan.floor, @plan.exhibits)
  var is_adding = false

  fn select(id: Str) { @selected = id }

  fn pick(spot: Square) { select(@scape.reading_on(spot)?.exhibit.id else "") }

  <header>
    <hgroup><h1>"Gallery floor"</h1><Verdict scape={@scape}/></hgroup>
    <button class="primary" on.click={@is_adding = true}><Icon name={icons.plus}/>"New exhibit"</button>
  </header>
  <div class="workspace">
    <div class="stack">
      <FloorPlan scape={@scape} mine={@own_ids} selected={@selected} on.pick={pick(value)}/>
      <Legend><li><span class="swatch token mine"></span>"Yours"</li></Legend>
    </div>
    <aside class="stack" tabindex="-1">
      if @scape.reading_of(@selected) is some(reading) {
        placed = reading.exhibit
        <ExhibitCard
          details={placed.details}
          whereabouts="{placed.builder} · {placed.square.name()}"
          is_mine={@own_ids.has(placed.id)}
          on.close={select("")}
        />
        <Sources scape={@scape} reading={reading} mine={@own_ids} on.select={select(value)}/>
      } else {
        <OwnExhibits scape={@scape} mine={@mine} on.select={select(value)}/>
        <Conflicts scape={@scape}/>
      }
    </aside>
  </div>
  if @is_adding { <NewExhibitDialog on.add={@is_adding = false} on.close={@is_adding = false}/> }
}
