// Where a collector accepts an offer, or sits this summer out.
import calls
import locale
import widgets/dialog
import ../../src/offers
import ../../src/orders { Choice }

// `what` names the order, as in "3 bulbs of Absalon".
pub view OfferAnswer(choice: Choice, is_accepted: Bool, what: Str, address: Str) {
  live decision = calls.deciding_on(choice)
  var is_accepting = false

  action sit_out() {
    skip if running

    outlook = choice.year_if_sitting_out.map(year => Text("Your likely year would be {year}."))
      else "You would have no year in sight."
    is_sure = await dialog.confirm(
      "Sit this summer out?",
      detail: "{outlook} You keep your place for {what}, but later orders may go first. This can't be undone.",
      accept: "Sit out",
      decline: "Back",
    )
    if is_sure { await Server.offers.sit_out(@decision.seen) }
  }

  <div class="stack offer">
    if is_accepted {
      <p><strong>"You've accepted. The grower will confirm your order."</strong></p>
    } else if choice.last_day is some(last_day) {
      <p>
        <strong>"These bulbs are on offer. Do you still want them?"</strong>
        " The last day to answer is {locale.date(last_day)}, until midnight in the Netherlands. After that, you sit this summer out."
      </p>
    }
    <div class="row">
      if not is_accepted {
        <button class="primary small" aria-label="Accept {what}" on.click={@is_accepting = true}>
          "Accept"
        </button>
      }
      <button class="small" aria-label="Sit this summer out for {what}" on.click={sit_out()}>
        "Sit this summer out"
      </button>
    </div>
  </div>
  if @is_accepting and not is_accepted {
    <Acceptance
      ticket={choice.ticket}
      what={what}
      address={address}
      on.close={@is_accepting = false}
    />
  }
}

view Acceptance(ticket: orders.Ticket, what: Str, address: Str, on.close) {
  live decision = calls.deciding_on(ticket)

  <dialog.Dialog aria-label="Accept an offer" on.close={on.close()}>
    <form
      on.submit={
        await Server.offers.accept(@decision.seen)
        await on.close()
      }
    >
      <h2>"Accept {what}?"</h2>
      if address.is_empty() {
        <p class="alert warning">
          <span><a href="/account">"Add your postal address"</a>" before you accept."</span>
        </p>
      } else {
        <p class="muted">"They'll be posted to this address."</p>
        <address>{address}</address>
        <p><a href="/account">"Change your address"</a></p>
      }
      <footer>
        <button type="button" on.click={on.close()}>"Back"</button>
        <button class="primary" disabled={address.is_empty()}>"Accept the offer"</button>
      </footer>
    </form>
  </dialog.Dialog>
}
