// What one exhibit hears, and who hears it.
import ../../share/exhibit { Placed }
import ../../share/soundscape { Reading, Share, Soundscape }
import ./marks { Marks }
import ./token { StatusBadge, Token }

// `on.select` is given the id of an exhibit that's picked from either list.
pub view Sources(
  scape: Soundscape,
  marks: Marks,
  reading: Reading,
  mine: [Text],
  is_preview: Bool,
  on.select: Text,
) {
  live incoming = scape.shares_to(reading)
  live outgoing = scape.shares_from(reading.exhibit.id)

  <section class="card panel" id="incoming">
    <div class="row">
      <h2>
        if is_preview { "It would hear {reading.hears}" } else { "It hears {reading.hears}" }
      </h2>
      <span class="end"><StatusBadge excess={reading.excess()}/></span>
    </div>
    <Gauge reading={reading} shares={@incoming}/>
    if @incoming.is_empty() {
      <p class="muted">"No other exhibit's noise gets this far."</p>
    }
    <ul class="entries">
      for share in @incoming key share.from.id {
        <ShareRow
          share={share}
          other={share.from}
          marks={marks}
          mine={mine}
          on.click={on.select(share.from.id)}
        />
      }
    </ul>
  </section>
  <section class="card panel" id="outgoing">
    <h2>
      if is_preview { "Who would hear it" } else { "Who hears it" }
    </h2>
    if @outgoing.is_empty() { <p class="muted">"Its noise reaches no other exhibit."</p> }
    <ul class="entries">
      for share in @outgoing key share.to.exhibit.id {
        listener = share.to.exhibit
        <ShareRow
          share={share}
          other={listener}
          marks={marks}
          mine={mine}
          on.click={on.select(listener.id)}
        >
          if share.to.is_drowned() { <StatusBadge excess={share.to.excess()}/> }
        </ShareRow>
      }
    </ul>
  </section>
}

// A bar with a part for each source, and a line at the tolerance.
view Gauge(reading: Reading, shares: [Share]) {
  live tolerance = reading.exhibit.details.tolerance
  live whole = F64(max(1, max(reading.hears, @tolerance)))

  <div class="gauge" class.drowned={reading.is_drowned()} aria-hidden="true">
    for share in shares key share.from.id {
      <span style.width="{100.0 * F64(share.amount) / @whole}%"></span>
    }
    <i style.left="{100.0 * F64(@tolerance) / @whole}%"></i>
  </div>
}

// `other` is the exhibit at the far end of the share.
view ShareRow(
  share: Share,
  other: Placed,
  marks: Marks,
  mine: [Text],
  children: view(),
  ...button,
) {
  <li>
    <button class="plain entry" ...>
      <Token mark={marks.of(other.id, other.details.name)} is_mine={mine.has(other.id)}/>
      <span class="words">
        <span><strong>{other.details.name}</strong><small>" · {other.builder}"</small></span>
        <small class="working">
          "Makes {share.from.details.noise}, goes {share.steps().with_noun("square", "squares")}"
          if share.is_detoured() { " around a partition" }
        </small>
      </span>
      children()
      <span class="amount">"{share.amount}"</span>
    </button>
  </li>
}
