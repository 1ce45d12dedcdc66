// What several screens work out from a line.
import ../../share/forecast { Wish }
import ../../src/catalog { Place }

pub fn wishes(line: [Place]) -> List<Wish> {
  line.map(place => Wish {
    quantity: place.ticket.quantity,
    sits_out_in: place.offer.sits_out_in(),
  })
}
