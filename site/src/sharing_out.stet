// What the grower can send from a variety that she has counted.
import calls { Seen }
import widgets/dialog
import widgets/toasts
import ../../share/bed { Bed }
import ../../share/forecast
import ../../src/catalog { Place }
import ../../src/digging { Plot }
import ../../src/handovers
import ../../src/offers
import ./offer_note { OfferNote }
import ./places { wishes }
import ./words

// The orders that the spare bulbs can fill, and those among them that sit out.
fn within_reach(plot: Plot) -> List<Place> {
  plot.line[..forecast.within_reach(plot.tally.bed, wishes(plot.line))]
}

fn fillable(plot: Plot) -> List<Place> {
  within_reach(plot).filter(place => place.offer is not :sat_out(_))
}

// An unanswered offer holds up its order, and those behind it.
pub fn sendable(plot: Plot) -> List<Place> {
  places = fillable(plot)
  places[..places.find_where(place => place.offer is :open(_)) else places.size]
}

pub view SharingOut(plot: Plot) {
  live name = plot.profile.name
  live reached = within_reach(plot)
  live ready = sendable(plot)
  live decision = calls.deciding_on(plot.tally)

  // Each order is confirmed by itself, so a refusal leaves the ones before it confirmed.
  action confirm(places: List<Place>) {
    skip if running

    left = plot.tally.bed.bulbs - places.sum(place => Int(place.ticket.quantity))
    detail = "{places.map(wish).join("; ")}. That leaves you {words.bulbs(left)}."
    if not await dialog.confirm("Send {@name}?", detail: detail, accept: "Set them aside") {
      return
    }

    // allow(unchecked-edit): The question has just listed these very orders.
    for place in places { await Server.handovers.confirm(Seen.of(place.ticket)) }
    toasts.show("{words.orders(places.size)} confirmed, and ready to pack.", kind: :success)
  }

  action replant() {
    skip if running

    (delayed, offered) = (fillable(plot).size, plot.line.count(place => place.offer.stands()))
    var detail: Text = "{words.orders(delayed)} that you could send would wait another year."
    if offered > 0 {
      detail = "{words.offers(offered)} will be withdrawn. {detail}"
    }

    if delayed + offered == 0
        or await dialog.confirm("Plant {@name}?", detail: detail, accept: "Plant anyway") {
      await Server.digging.replant(@decision.seen, offered)
    }
  }

  action make_offers() {
    skip if running

    made = await Server.offers.make(plot.tally.variety_id)
    if made == 0 {
      toasts.show("There are no new offers to make.")
    } else {
      toasts.show("{words.offers(made)} made.", kind: :success)
    }
  }

  <div class="stack sharing">
    <p><strong>{spare_bulbs(plot.tally.bed)}</strong></p>
    if not @reached.is_empty() {
      <ol class="list">
        for place in @reached key place.ticket.number {
          <li>
            <div>"{place.place}. {wish(place)}"<OfferNote place={place}/></div>
            if place.place == @ready.first()?.place {
              <button
                class="small"
                aria-label="Confirm {wish(place)} of {@name}"
                on.click={confirm([place])}
              >
                "Confirm"
              </button>
            }
          </li>
        }
      </ol>
    }
    if plot.line.get(@reached.size) is some(next) {
      <p class="muted">"Has to wait: {wish(next)}. {outlook(next)}"</p>
    } else if @reached.is_empty() {
      <p class="muted">"Nobody is waiting."</p>
    }
    <div class="row">
      if @ready.size > 1 {
        <button
          class="primary"
          aria-label="Confirm all {@ready.size} for {@name}"
          on.click={confirm(@ready)}
        >
          "Confirm all {@ready.size}"
        </button>
      }
      if not plot.line.is_empty() {
        <button aria-label="Make offers of {@name}" on.click={make_offers()}>"Make offers"</button>
      }
      <button aria-label="Mark as planted: {@name}" on.click={replant()}>"Mark as planted"</button>
    </div>
  </div>
}

fn spare_bulbs(bed: Bed) -> Text {
  if bed.bulbs < bed.keep {
    return "{words.bulbs(bed.keep - bed.bulbs)} short of the number to keep"
  }

  if bed.spare() == 0 { "No bulbs to spare" } else { "{words.bulbs(bed.spare())} to spare" }
}

fn wish(place: Place) -> Text {
  "{place.collector else "A collector"}, {words.bulbs(place.ticket.quantity)}"
}

fn outlook(place: Place) -> Text {
  year = place.likely_year else return "No year is in sight."
  "Likely in {year}."
}
