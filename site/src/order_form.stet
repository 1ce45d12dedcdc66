// Where a collector joins a variety's line, and sees the likely year before they do.
import calls
import widgets/toasts
import ../../share/forecast { Quantity, max_quantity }
import ../../src/catalog { Overview }
import ../../src/orders
import ./places { wishes }
import ./words

pub view OrderForm(variety_id: Str, variety: Overview) {
  var quantity: Quantity = 1
  live waiting = variety.line.filter(place => place.is_own).sum(place => Int(place.ticket.quantity))
  live decision = calls.deciding_on(@waiting)
  live line = wishes(variety.line)

  // An order from another device can take their choice off the list.
  task drop_impossible_choice {
    run while @waiting + @quantity > max_quantity

    @quantity = 1
  }

  action join() {
    skip if running

    placed = await Server.orders.place(variety_id, @decision.seen, @quantity)
    @quantity = 1
    outlook =
      placed.first_estimate.map(year => Text("likely in {year}")) else "with no year in sight"
    toasts.show(
      "You're in line for {words.bulbs(placed.ticket.quantity)}, {outlook}.",
      kind: :success,
    )
  }

  if @waiting >= max_quantity {
    <p class="alert">"You're waiting for {@waiting} of these, and can't ask for more just now."</p>
    return
  }
  <form class="card" on.submit={join()}>
    <div class="row">
      <label>
        if @waiting > 0 { "How many more?" } else { "How many?" }
        <select value={edit @quantity}>
          for count in 1..=max_quantity - @waiting {
            <option value="{count}">{words.bulbs(count)}</option>
          }
        </select>
      </label>
      <output>
        <span>"Likely year"</span>
        <strong class="year">
          {words.year(forecast.year_if_ordered(variety.bed, @line, @quantity))}
        </strong>
      </output>
      <button class="primary end">
        if @waiting > 0 { "Ask for more" } else { "Join the line" }
      </button>
    </div>
    <small class="muted">
      if @waiting > 0 {
        "You keep your place for " <a href="/orders">{words.bulbs(@waiting)}</a>
        ". The extra bulbs join the back of the line."
      } else {
        "You can take fewer or cancel at any time while you wait."
      }
    </small>
  </form>
}
