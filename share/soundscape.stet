// The noise of all the exhibits together.
import ./exhibit { Placed }
import ./floor { Floor }
import ./noise_rule { contribution, heard, reaching }
import ./spread { Spread }
import ./square { Square }

// An exhibit, and the noise that reaches it from the others.
pub data Reading { exhibit: Placed, hears: Int }

// How far it's over its tolerance. That's negative if it has points to spare.
pub fn Reading.excess(self) -> Int { @hears - @exhibit.details.tolerance }

pub fn Reading.is_drowned(self) -> Bool {
  claim result == (@hears > @exhibit.details.tolerance)

  @excess() > 0
}

data Source { exhibit: Placed, sound: Spread }

pub type Soundscape {
  pub readonly ground: Floor,
  pub readonly exhibits: List<Placed>,
  pub readonly readings: List<Reading>,
  sources: List<Source>,
}
  // Every exhibit has a reading, which is just what the brief says.
  claim @readings.map(reading => reading.exhibit) == @exhibits
  claim every reading in @readings { reading.hears == heard(@ground, @exhibits, reading.exhibit) }
  // Every exhibit is a source, whose noise has spread as the brief says.
  claim @sources.map(source => source.exhibit) == @exhibits
  claim every source in @sources {
    every spot: Square {
      source.sound.at(spot)
        == reaching(@ground, source.exhibit.square, source.exhibit.details.noise, spot)
    }
  }

pub fn Soundscape.new(ground: Floor, exhibits: [Placed]) -> Soundscape {
  claim result.ground == ground and result.exhibits == exhibits

  sources = exhibits.map(placed => Source {
    exhibit: placed,
    sound: Spread(ground, placed.square, placed.details.noise),
  })

  readings = exhibits.map(placed => Reading { exhibit: placed, hears: total(sources, placed) })
  Soundscape { ground, exhibits, readings, sources }
}

fn total(sources: [Source], listener: Placed) -> Int {
  sources.sum(source => source.amount_at(listener))
}

fn Source.amount_at(self, listener: Placed) -> Int {
  if @exhibit.id == listener.id { 0 } else { @sound.at(listener.square) }
}

// What a visitor would hear on a square, from every exhibit.
pub fn Soundscape.level_at(self, spot: Square) -> Int {
  claim result
    == @exhibits.sum(placed => reaching(@ground, placed.square, placed.details.noise, spot))

  @sources.sum(source => source.sound.at(spot))
}

pub fn Soundscape.reading_of(self, id: Str) -> Reading? {
  claim (result is none) == every placed in @exhibits { placed.id != id }
  claim if result is some(found) { @readings.has(found) and found.exhibit.id == id }

  @readings.first_where(reading => reading.exhibit.id == id)
}

pub fn Soundscape.reading_on(self, spot: Square) -> Reading? {
  claim (result is none) == every placed in @exhibits { placed.square != spot }
  claim if result is some(found) { @readings.has(found) and found.exhibit.square == spot }

  @readings.first_where(reading => reading.exhibit.square == spot)
}

// The part of one exhibit's noise that reaches another.
pub data Share { from: Placed, to: Reading, amount: Int }

// The length of its shortest path.
pub fn Share.steps(self) -> Int { @from.details.noise - @amount }

pub fn Share.is_detoured(self) -> Bool { @steps() > @from.square.distance_to(@to.exhibit.square) }

// Whether some noise gets there, and it's just that much.
spec fn Share.is_true(self, ground: Floor) -> Bool {
  @amount > 0 and @amount == contribution(ground, @from, @to.exhibit)
}

spec fn is_loudest_first(listed: [Share]) -> Bool {
  every i in 1..listed.size { listed[i - 1].amount >= listed[i].amount }
}

// Where the noise at an exhibit comes from, loudest first.
pub fn Soundscape.shares_to(self, listener: Reading) -> List<Share> {
  claim every share: Share {
    result.count_of(share)
      == if share.to == listener and share.is_true(@ground) {
        @exhibits.count_of(share.from)
      } else {
        0
      }
  }

  claim result.sum(share => share.amount) == heard(@ground, @exhibits, listener.exhibit)
  claim is_loudest_first(result)

  shares(@sources, [listener])
}

// Where an exhibit's own noise is heard, loudest first.
pub fn Soundscape.shares_from(self, id: Str) -> List<Share> {
  claim every share: Share {
    result.count_of(share)
      == if share.from.id == id and share.is_true(@ground) {
        @exhibits.count_of(share.from) * @readings.count_of(share.to)
      } else {
        0
      }
  }

  claim is_loudest_first(result)

  shares(@sources.filter(source => source.exhibit.id == id), @readings)
}

spec fn Source.gives(self, share: Share) -> Bool {
  share.from == @exhibit and share.amount > 0 and share.amount == @amount_at(share.to.exhibit)
}

fn shares(sources: [Source], listeners: [Reading]) -> List<Share> {
  claim every share: Share {
    result.count_of(share) == sources.count(it => it.gives(share)) * listeners.count_of(share.to)
  }

  claim is_loudest_first(result)

  var found = List<Share>()
  for sources_done, source in sources {
    // Each source so far has given its share to every listener.
    invariant every share: Share {
      found.count_of(share)
        == sources[..sources_done].count(it => it.gives(share)) * listeners.count_of(share.to)
    }

    spec earlier = found
    for listeners_done, listener in listeners {
      invariant every share: Share {
        found.count_of(share)
          == earlier.count_of(share)
            + if source.gives(share) { listeners[..listeners_done].count_of(share.to) } else { 0 }
      }

      amount = source.amount_at(listener.exhibit)
      if amount > 0 {
        found.push(Share { from: source.exhibit, to: listener, amount })
      }
    }
  }

  found.sorted_by(share => -share.amount)
}

pub fn Soundscape.path_of(self, share: Share) -> List<Square> {
  source = @sources.first_where(it => it.exhibit.id == share.from.id)
    else panic("the share is from this soundscape")
  source.sound.path_to(share.to.exhibit.square)
}
