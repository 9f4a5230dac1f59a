// How the gallery is doing as a whole.
import widgets/relative_time { RelativeTime }
import ../../share/reach { Reach }
import ../../share/soundscape { Share, Soundscape }
import ../../src/exhibits { OwnExhibit }
import ../../src/news
import ./marks { Marks }
import ./token { StatusBadge, Token }

pub view Verdict(scape: Soundscape, reach: Reach) {
  live count = scape.exhibits.size.with_noun("exhibit", "exhibits")
  live drowned = scape.readings.count(reading => reading.is_drowned())

  <p class="verdict">
    if scape.exhibits.is_empty() {
      <span>"Nothing is on the floor yet."</span>
    } else if @drowned == 0 {
      <span class="status success">"Quiet enough: {@count}, none drowned out"</span>
    } else {
      <span class="status danger">"{@drowned} of {@count} drowned out"</span>
    }
    if not reach.has_entrance {
      " " <span class="status warning">"There's no entrance"</span>
    }
  </p>
}

pub view OwnExhibits(scape: Soundscape, marks: Marks, mine: [OwnExhibit], on.select: Text) {
  <section class="card panel" id="own-exhibits">
    <h2>"Your exhibits"</h2>
    if mine.is_empty() {
      <p class="muted">
        "You have none yet. Add one, and the floor will show where it would bother nobody."
      </p>
    }
    <ul class="entries">
      for own in mine {
        <li>
          <button class="plain entry" on.click={on.select(own.id)}>
            <Token mark={marks.of(own.id, own.details.name)} is_mine={true}/>
            <span class="words">
              <strong>{own.details.name}</strong>
              <small>{own.square?.name() else "In your workshop"}</small>
            </span>
            if own.sent_back is not none { <span class="badge warning">"Sent back"</span> }
            if scape.reading_of(own.id) is some(reading) {
              <StatusBadge excess={reading.excess()}/>
            }
          </button>
        </li>
      }
    </ul>
  </section>
}

// Each exhibit that's drowned out, worst first, and whose machines are doing it.
pub view Conflicts(scape: Soundscape) {
  live drowned = scape.readings.filter(it => it.is_drowned()).sorted_by(it => -it.excess())

  <section class="card panel" id="conflicts">
    <h2>"Who is drowning out whom"</h2>
    if @drowned.is_empty() {
      <p class="muted">"Nobody. No exhibit hears more than it can tolerate."</p>
    }
    <ul class="entries">
      for reading in @drowned key reading.exhibit.id {
        <li>
          <a class="entry" href="/?selected={reading.exhibit.id}">
            <span class="words">
              <strong>{reading.exhibit.full_name()}</strong>
              <Culprits shares={scape.shares_to(reading)}/>
            </span>
            <StatusBadge excess={reading.excess()}/>
          </a>
        </li>
      }
    </ul>
  </section>
}

// Names the loudest three, and adds up the rest.
view Culprits(shares: [Share]) {
  named = min(shares.size, 3)
  rest = shares[named..]

  for share in shares[..named] key share.from.id {
    <small>"{share.amount} from {share.from.full_name()}"</small>
  }
  if not rest.is_empty() {
    <small>"{rest.sum(share => share.amount)} from {rest.size.with_noun("other", "others")}"</small>
  }
}

pub view LatestChanges(items: [news.Item]) {
  if items.is_empty() { return }
  <section class="card panel" id="news">
    <h2>"Latest changes"</h2>
    <ul class="news">
      for item in items {
        <li><span>{item.text}</span>" "<RelativeTime at={item.at} is_past={true}/></li>
      }
    </ul>
  </section>
}
