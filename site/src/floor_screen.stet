// The first screen has the floor, and a panel about the exhibit that's selected.
import icons { Icon }
import ../../share/exhibit { Details, Placed }
import ../../share/soundscape { Soundscape }
import ../../share/square { Square }
import ../../src/account
import ../../src/exhibits { OwnExhibit }
import ../../src/gallery
import ../../src/news
import ./dragging { dragging }
import ./escape { EscapeCancels }
import ./exhibit_actions { BuilderActions, DesignerActions }
import ./exhibit_card { ExhibitCard }
import ./exhibit_forms { NewExhibitDialog }
import ./floor_plan { FloorPlan }
import ./layout { Shell }
import ./legend { Legend }
import ./lines { LinesLegend }
import ./marks { Marks }
import ./move_prompt { MovePrompt }
import ./overview { Conflicts, LatestChanges, OwnExhibits, Verdict }
import ./previewing { previewing }
import ./sources { Sources }
import ./swap_menu { SwapMenu }

// The selected exhibit's id is in the address, so a builder can send a neighbor a link to it.
view FloorScreen(edit selected: Text = "") at "/" in Shell {
  live plan = await Server.gallery.plan()
  live mine = await Server.exhibits.mine()
  live latest = await Server.news.latest()
  live my_name = await Server.account.my_name()
  live is_designer = await Server.account.is_designer()
  live own_ids = @mine.map(it => it.id)
  live own = @mine.first_where(it => it.id == @selected)
  live preview = previewing(@plan, @own, @my_name)
  live scape = Soundscape(@plan.floor, @preview.shown)
  live marks = Marks(@plan.exhibits)
  live reading = @scape.reading_of(@selected)
  live walk: Int? = if @reading is some(reading) {
    @preview.reach.walk_to(reading.exhibit.square)
  } else {
    none
  }

  live card = card_for(@own, @reading?.exhibit)

  var is_adding = false
  var held: Text? = none  // The id of the exhibit that's being dragged.
  live drag = dragging(
    on.grab: grab(value),
    on.drag: if @held is some(id) { @preview.pick(id, value.to) },
    on.drop: @held = none,
  )

  fn select(id: Str) {
    if id != @selected { @preview.cancel() }
    @selected = id
  }

  fn pick(spot: Square) {
    if @scape.reading_on(spot) is some(occupant) {
      select(occupant.exhibit.id)
    } else if @own is some(own) {
      @preview.pick(own.id, spot)
    } else {
      select("")
    }
  }

  fn grab(spot: Square) {
    id = @scape.reading_on(spot)?.exhibit.id else return
    if not @own_ids.has(id) { return }
    select(id)
    @held = id
  }

  <header>
    <hgroup class="floor-title">
      <h1>
        "Gallery floor"
        if @preview.is_on { <span class="badge primary">"Preview"</span> }
      </h1>
      <Verdict scape={@scape} reach={@preview.reach}/>
    </hgroup>
    <button class="primary" on.click={@is_adding = true}>
      <Icon name={icons.plus}/>"New exhibit"
    </button>
  </header>

  // One Escape cancels the drag and the picked square together. With neither, it closes the card.
  <EscapeCancels
    can_cancel={() => @drag.is_on or @preview.picked_square is not none}
    on.cancel={
      @drag.cancel()
      @preview.cancel()
    }
  />
  <div class="workspace" on.keydown.escape={select("")}>
    <div class="stack">
      <FloorPlan
        scape={@scape}
        reach={@preview.reach}
        marks={@marks}
        drag={@drag}
        mine={@own_ids}
        selected={@selected}
        offers={@preview.offers}
        leaving={@preview.leaving}
        on.pick={pick(value)}
      />
      <Legend reach={@preview.reach}>
        <li><span class="swatch token mine"></span>"Yours"</li>
        if @own is some(own) {
          <li><span class="offer good"></span>"Bothers nobody"</li>
          <li><span class="offer too_loud"></span>"Bothers nobody, but too loud for it"</li>
          <li>"The number in each is what {own.details.name} would hear there."</li>
        }
        if @preview.leaving is not none {
          <li><span class="swatch leaving"></span>"The square that it's leaving"</li>
        }
        if @reading is not none { <LinesLegend has_route={@walk is not none}/> }
      </Legend>
    </div>
    <aside class="stack" tabindex="-1">
      if @card is some(Card { details, whereabouts }) {
        <ExhibitCard
          key={@selected}
          details={details}
          mark={@marks.of(@selected, details.name)}
          walk={@walk}
          whereabouts={whereabouts}
          is_mine={@own is not none}
          on.close={select("")}
        >
          if @own is some(own) {
            if own.sent_back is some(reason) {
              <p class="alert warning">"A designer sent it back: {reason}"</p>
            }
            <MovePrompt own={own} preview={@preview}/>
            <BuilderActions own={own} others={@preview.others}>
              <SwapMenu id={own.id} mine={@own_ids} plan={@plan} marks={@marks} preview={@preview}/>
            </BuilderActions>
          } else if @is_designer and @reading?.exhibit is some(placed) {
            <DesignerActions placed={placed}/>
          }
        </ExhibitCard>
      } else {
        <OwnExhibits scape={@scape} marks={@marks} mine={@mine} on.select={select(value)}/>
        <Conflicts scape={@scape}/>
        <LatestChanges items={@latest}/>
      }
      if @reading is some(reading) {
        <Sources
          scape={@scape}
          marks={@marks}
          reading={reading}
          mine={@own_ids}
          is_preview={@preview.is_on}
          on.select={select(value)}
        />
      }
    </aside>
  </div>
  if @is_adding {
    <NewExhibitDialog
      on.add={
        @is_adding = false
        select(value)
      }
      on.close={@is_adding = false}
    />
  }
}

data Card { details: Details, whereabouts: Text }

// The selected exhibit has a card if it's the user's own, or is on the floor.
fn card_for(own: OwnExhibit?, placed: Placed?) -> Card? {
  if own is some(OwnExhibit { details, square, .. }) {
    return Card { details, whereabouts: "Yours · {square?.name() else "in your workshop"}" }
  }

  Placed { details, builder, square, .. } = try placed
  Card { details, whereabouts: "{builder} · {square.name()}" }
}
