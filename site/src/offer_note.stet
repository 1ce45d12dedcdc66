// What a line says about an order's offer. The server only sends what the reader may know.
import locale
import ../../src/catalog { Place }

pub view OfferNote(place: Place) {
  match place.offer {
    :open(day) => <small class="offer-note">"No answer yet. Last day {locale.date(day)}"</small>
    :accepted(day) => <small class="offer-note">"Accepted. Last day {locale.date(day)}"</small>
    :accepted_late(_) => <small class="offer-note">"Accepted late"</small>
    :sat_out(year) => <small class="offer-note">"Sits out {year}"</small>
    :not_made => {}
  }
  if not place.lapsed_in.is_empty() {
    <small class="offer-note">
      "Offer lapsed in {place.lapsed_in.map(year => Text("{year}")).join(", ")}"
    </small>
  }
}
