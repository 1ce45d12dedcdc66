// A collector's own orders, with the soonest first.
import calls
import locale
import widgets/dialog
import ../../share/forecast { Quantity, horizon }
import ../../src/account
import ../../src/orders { OwnOrder, Standing }
import ./layout { Shell }
import ./offer_answer { OfferAnswer }
import ./portrait { Portrait }
import ./words

view OrdersScreen() at "/orders" in Shell {
  live mine = await Server.orders.mine()
  live contact = await Server.account.contact()
  live waiting = @mine
    .filter(order => order.status is :waiting)
    .sorted_by(order => order.standing?.likely_year else Int.max_value())
  live ready = @mine.filter(order => order.status is :confirmed(_))
  live past =
    @mine.filter(order => order.status is :posted(_) | :canceled | :declined(_)).reversed()
  live is_expecting = not (@waiting.is_empty() and @ready.is_empty())

  <title>"My orders"</title>
  <hgroup>
    <h1>"My orders"</h1>
    <p>"The years are estimates, and can move after each summer's count."</p>
  </hgroup>
  if @is_expecting and @contact.address.is_empty() {
    <p class="alert warning">
      <span>
        <a href="/account">"Add your postal address"</a>", so that your bulbs can find you."
      </span>
    </p>
  }
  if not @is_expecting {
    <div class="empty">
      <p>"You aren't waiting for any bulbs."</p>
      <a class="button" href="/">"See the tulips"</a>
    </div>
  } else {
    <ul class="orders">
      for order in @ready key order.ticket.number { <ReadyOrder order={order}/> }
      for order in @waiting key order.ticket.number {
        if order.standing is some(standing) {
          <WaitingOrder order={order} standing={standing} address={@contact.address}/>
        }
      }
    </ul>
  }
  if not @past.is_empty() {
    <section>
      <h2>"Earlier orders"</h2>
      <ul class="list past">
        for order in @past key order.ticket.number { <PastOrder order={order}/> }
      </ul>
    </section>
  }
}

fn describe(order: OwnOrder) -> Text {
  "{words.bulbs(order.ticket.quantity)} of {order.profile.name}"
}

view Heading(order: OwnOrder) {
  <a href="/tulips/{order.variety_id}">{order.profile.name}</a>
  <span class="muted">", {words.bulbs(order.ticket.quantity)}"</span>
}

view ReadyOrder(order: OwnOrder) {
  <li class="card ready">
    <div class="plate"><Portrait profile={order.profile}/></div>
    <div class="stack">
      <h2><Heading order={order}/></h2>
      <p>"The wait is over. Your bulbs have been dug, and set aside for you."</p>
      <small class="muted">"Ordered {locale.date(order.placed_on)}"</small>
    </div>
    <p class="estimate"><span class="badge success">"Being packed"</span></p>
  </li>
}

view WaitingOrder(order: OwnOrder, standing: Standing, address: Str) {
  <li class="card waiting">
    <div class="plate"><Portrait profile={order.profile}/></div>
    <div class="stack">
      <h2><Heading order={order}/></h2>
      <p>
        if standing.place == 1 {
          "You're first in line."
        } else {
          "You're number {standing.place} in line, with {words.bulbs(standing.bulbs_ahead)} ahead of you."
        }
      </p>
      <small class="muted">"Ordered {locale.date(order.placed_on)}"</small>
      if standing.offer is :sat_out(year) {
        <p><strong>"You're sitting out {year}, and keep your place."</strong></p>
      }
      if standing.offer.stands() or standing.has_lapsed {
        <OfferAnswer
          ticket={order.ticket}
          standing={standing}
          what={describe(order)}
          address={address}
        />
      }
      <OrderButtons order={order}/>
    </div>
    <Estimate likely_year={standing.likely_year} first_estimate={order.first_estimate}/>
  </li>
}

view Estimate(likely_year: Int?, first_estimate: Int?) {
  <p class="estimate">
    if likely_year is some(year) {
      <small>"Likely in summer"</small>
      <strong class="year">"{year}"</strong>
    } else {
      <strong>"No year in sight"</strong>
      <small>"It would take over {horizon} summers at this pace"</small>
    }
    if first_estimate is some(first) and first_estimate != likely_year {
      <small>"{first} when you ordered"</small>
    }
  </p>
}

view OrderButtons(order: OwnOrder) {
  live decision = calls.deciding_on(order.ticket)
  live what = describe(order)
  var is_reducing = false

  action cancel() {
    skip if running

    detail = "You give up your place. If you order again, you start from the back."
    is_sure = await dialog.confirm(
      "Cancel {@what}?",
      detail: detail,
      accept: "Cancel order",
      decline: "Keep waiting",
      is_destructive: true,
    )
    if is_sure { await Server.orders.cancel(@decision.seen) }
  }

  <div class="row">
    if order.ticket.quantity > 1 {
      <button class="small" aria-label="Take fewer than {@what}" on.click={@is_reducing = true}>
        "Take fewer"
      </button>
    }
    <button class="small" aria-label="Cancel {@what}" on.click={cancel()}>"Cancel"</button>
  </div>
  if @is_reducing and order.ticket.quantity > 1 {
    <dialog.Dialog aria-label="Take fewer" on.close={@is_reducing = false}>
      <form
        on.submit={
          await Server.orders.take_fewer(@decision.seen, form)
          @is_reducing = false
        }
      >
        <h2>"Take fewer {order.profile.name}"</h2>
        <FewerField quantity={order.ticket.quantity}/>
        <footer>
          <button type="button" on.click={@is_reducing = false}>"Back"</button>
          <button class="primary">"Save"</button>
        </footer>
      </form>
    </dialog.Dialog>
  }
}

view FewerField(quantity: Quantity) {
  <label>
    "How many?"
    <select name="quantity">
      for count in reverse 1..quantity { <option value="{count}">{words.bulbs(count)}</option> }
    </select>
  </label>
  <p class="muted">"You keep your place. If you want the rest again, they join the back."</p>
}

view PastOrder(order: OwnOrder) {
  <li>
    <div>
      <span><Heading order={order}/></span>
      <small>"Ordered {locale.date(order.placed_on)}"</small>
      if order.status is :declined(reason) { <small>"The grower says: “{reason}”"</small> }
    </div>
    match order.status {
      :posted(year) => <span class="badge success">"Posted in {year}"</span>
      :declined(_) => <span class="badge warning">"Declined"</span>
      else => <span class="badge">"Canceled"</span>
    }
  </li>
}
