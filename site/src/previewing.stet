// A builder picks a square for an exhibit, and if that's free, sees a preview of the move before
// they make it. Nobody else sees that.
import ../../share/exhibit { Placed }
import ../../share/floor_rule { can_stand_on }
import ../../share/forecast
import ../../share/noise_rule { reaching, would_bother }
import ../../share/reach { Reach, exhibits_out_of_reach }
import ../../share/soundscape { Soundscape }
import ../../share/square { Square }
import ../../src/exhibits { OwnExhibit }
import ../../src/gallery { Plan }
import ../../src/placing

// What a square that bothers nobody would be like for the exhibit itself.
pub table Fit | words: Str {
  good        | "bothers nobody"
  too_loud    | "bothers nobody, but too loud for it"
}

// `hears` is the noise of the others there, which leaves out the exhibit's own.
pub data Offer { fit: Fit, hears: Int }

pub type Offers = Map<Square, Offer>

// A pick lapses once its exhibit is no longer where it started `from`.
data Pick { id: Text, from: Square?, to: Square }

// `own` is the selected exhibit, if that's one of the user's.
pub helper previewing(plan: Plan, own: OwnExhibit?, builder: Str) {
  var last_pick: Pick? = none

  // The noise of every exhibit on the floor but that one.
  pub live others = forecast.without(own?.id else "", plan.floor, plan.exhibits)

  // The square that they've picked for it, even if that isn't free.
  pub live picked_square: Square? = if @last_pick is some(Pick { id, from, to })
      and own?.id == id
      and own?.square == from
      and from != to {
    to
  } else {
    none
  }

  // The exhibit as it would stand there.
  pub live moved: Placed? = if own is some(mover)
      and @picked_square is some(spot)
      and forecast.is_free(@others, spot) {
    Placed { id: mover.id, builder, details: mover.details, square: spot }
  } else {
    none
  }

  pub live is_on = @moved is not none

  // The square that it would leave, unless it's coming from a workshop.
  pub live leaving: Square? = if @is_on { own?.square } else { none }

  // What to draw on the floor.
  pub live shown: List<Placed> = if @moved is some(placed) {
    @others.exhibits + [placed]
  } else {
    plan.exhibits
  }

  // Where visitors could go among those, and which of them they couldn't reach.
  pub live reach = Reach.among(plan.floor, @shown)
  pub live out_of_reach = exhibits_out_of_reach(plan.floor, @shown)

  pub live bothered: List<Placed> =
    @moved.map(placed => forecast.bothered(@others, placed.details.noise, placed.square)) else []

  pub live offers: Offers = own.map(mover => offers_for(mover, @others)) else Map()

  // A move that has been sent can't be called back, so its preview stays until that's over.
  pub fn is_saving(id: Str) -> Bool { Server.placing.move.pending_for(id) is not none }

  pub fn pick(id: Str, spot: Square) {
    if is_saving(id) { return }
    from = plan.exhibits.first_where(placed => placed.id == id)?.square
    @last_pick = Pick { id, from, to: spot }
  }

  pub fn cancel() {
    if not is_saving(@last_pick?.id else return) { @last_pick = none }
  }

  // By the time that a move has been saved, they may be previewing another exhibit.
  pub fn finish(id: Str) {
    if @last_pick?.id == id { @last_pick = none }
  }
}

// The quiet squares that leave every exhibit in reach, apart from the one that this is on.
fn offers_for(own: OwnExhibit, others: Soundscape) -> Offers {
  claim every spot: Square {
    result.has(spot)
      == (own.square != spot
        and can_stand_on(others.ground, spot)
        and forecast.keeps_reach(others, spot)
        and every other in others.exhibits {
          other.square != spot
            and not would_bother(others.ground, others.exhibits, own.details.noise, spot, other)
        })
  }

  claim every spot, offer in result {
    offer.hears == others.exhibits.sum(
      other => reaching(others.ground, other.square, other.details.noise, spot)
    ) and (offer.fit == :good) == (offer.hears <= own.details.tolerance)
  }

  quiet = forecast.quiet_squares(others, own.details.noise).filter(spot => own.square != spot)
  Map.of(forecast.keeping_reach(others, quiet), spot => {
    hears = others.level_at(spot)
    (spot, Offer { fit: if hears <= own.details.tolerance { :good } else { :too_loud }, hears })
  })
}
