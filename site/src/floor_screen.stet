// The first screen has the floor, and a panel about the exhibit that's selected.
import icons { Icon }
import ../../share/soundscape { Soundscape }
import ../../share/square { Square }
import ../../src/account
import ../../src/exhibits
import ../../src/gallery
import ../../src/news
import ./exhibit_actions { BuilderActions, DesignerActions }
import ./exhibit_card { ExhibitCard }
import ./exhibit_forms { NewExhibitDialog }
import ./floor_plan { FloorPlan, Legend, LinesLegend }
import ./layout { Shell }
import ./marks { Marks }
import ./move_prompt { MovePrompt }
import ./overview { Conflicts, LatestChanges, OwnExhibits, Verdict }
import ./sources { Sources }
import ./swap_menu { SwapMenu }
import ./trial { trial }

// The selected exhibit's id is in the address, so a builder can send a neighbor a link to it.
view FloorScreen(edit selected: Text = "") at "/" in Shell {
  live plan = await Server.gallery.plan()
  live mine = await Server.exhibits.mine()
  live latest = await Server.news.latest()
  live my_name = await Server.account.my_name()
  live is_designer = await Server.account.is_designer()
  live own_ids = @mine.map(it => it.id)
  live own = @mine.first_where(it => it.id == @selected)
  live trying = trial(@plan, @own, @my_name)
  live scape = Soundscape(@plan.floor, @trying.shown)
  live marks = Marks(@plan.exhibits)
  live reading = @scape.reading_of(@selected)
  live walk: Int? = if @reading is some(reading) {
    @trying.reach.walk_to(reading.exhibit.square)
  } else {
    none
  }

  var is_adding = false
  var held: Text? = none  // The id of the exhibit that's being dragged.

  fn select(id: Str) {
    if id != @selected { @trying.cancel() }
    @selected = id
  }

  fn pick(spot: Square) {
    if @scape.reading_on(spot) is some(occupant) {
      select(occupant.exhibit.id)
    } else if @own is some(own) {
      @trying.try_on(own.id, spot)
    } else {
      select("")
    }
  }

  fn grab(spot: Square) {
    id = @scape.reading_on(spot)?.exhibit.id else return
    if not @own_ids.has(id) { return }
    select(id)
    @held = id
  }

  <header>
    <hgroup>
      <h1>
        "Gallery floor"
        if @trying.moved is not none { <span class="badge primary">"Preview"</span> }
      </h1>
      <Verdict scape={@scape} reach={@trying.reach}/>
    </hgroup>
    <button class="primary" on.click={@is_adding = true}>
      <Icon name={icons.plus}/>"New exhibit"
    </button>
  </header>
  <div class="workspace" on.keydown.escape={select("")}>
    <div class="stack">
      <FloorPlan
        scape={@scape}
        reach={@trying.reach}
        marks={@marks}
        mine={@own_ids}
        selected={@selected}
        offers={@trying.offers}
        leaving={@trying.leaving}
        is_picked={@trying.target is not none}
        on.pick={pick(value)}
        on.grab={grab(value)}
        on.drag={if @held is some(id) { @trying.try_on(id, value.to) }}
        on.drop={@held = none}
        on.escape={@trying.cancel()}
      />
      <Legend reach={@trying.reach}>
        <li><span class="swatch token mine"></span>"Yours"</li>
        if @own is some(own) {
          <li><span class="offer good"></span>"Bothers nobody"</li>
          <li><span class="offer too_loud"></span>"Bothers nobody, but too loud for it"</li>
          <li>"The number in each is what {own.details.name} would hear there."</li>
        }
        if @trying.leaving is not none {
          <li><span class="swatch leaving"></span>"The square that it's leaving"</li>
        }
        if @reading is not none { <LinesLegend has_route={@walk is not none}/> }
      </Legend>
    </div>
    <aside class="stack" tabindex="-1">
      if @own is some(own) {
        <ExhibitCard
          key={own.id}
          details={own.details}
          mark={@marks.of(own.id, own.details.name)}
          walk={@walk}
          whereabouts="Yours · {own.square?.name() else "in your workshop"}"
          is_mine={true}
          on.close={select("")}
        >
          if own.sent_back is some(reason) {
            <p class="alert warning">"A designer sent it back: {reason}"</p>
          }
          <MovePrompt own={own} trying={@trying}/>
          <BuilderActions own={own} others={@trying.others}>
            <SwapMenu id={own.id} mine={@own_ids} plan={@plan} marks={@marks} trying={@trying}/>
          </BuilderActions>
        </ExhibitCard>
      } else if @reading?.exhibit is some(placed) {
        <ExhibitCard
          key={placed.id}
          details={placed.details}
          mark={@marks.of(placed.id, placed.details.name)}
          walk={@walk}
          whereabouts="{placed.builder} · {placed.square.name()}"
          is_mine={false}
          on.close={select("")}
        >
          if @is_designer { <DesignerActions placed={placed}/> }
        </ExhibitCard>
      } else {
        <OwnExhibits scape={@scape} marks={@marks} mine={@mine} on.select={select(value)}/>
        <Conflicts scape={@scape}/>
        <LatestChanges items={@latest}/>
      }
      if @reading is some(reading) {
        <Sources
          scape={@scape}
          marks={@marks}
          reading={reading}
          mine={@own_ids}
          is_trial={@trying.moved is not none}
          on.select={select(value)}
        />
      }
    </aside>
  </div>
  if @is_adding {
    <NewExhibitDialog
      on.add={
        @is_adding = false
        select(value)
      }
      on.close={@is_adding = false}
    />
  }
}
