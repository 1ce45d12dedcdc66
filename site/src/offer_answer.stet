// Where a collector accepts an offer, on time or late, or sits this summer out.
import calls
import locale
import widgets/dialog
import ../../src/offers
import ../../src/orders { Choice, Standing, Ticket }

// This is for an offer that stands or has lapsed, so its dialog stays open as the last day goes by.
// `what` names the order, as in "3 bulbs of Absalon".
pub view OfferAnswer(ticket: Ticket, standing: Standing, what: Str, address: Str) {
  live is_accepted = standing.offer is :accepted(_) | :accepted_late(_)
  live label = if standing.has_lapsed { "Accept late" } else { "Accept" }
  var is_accepting = false

  <div class="stack offer">
    if @is_accepted {
      <p><strong>"You've accepted. The grower will confirm your order."</strong></p>
    } else if standing.offer is :open(last_day) {
      <p>
        <strong>"These bulbs are on offer. Do you still want them?"</strong>
        " The last day to answer is {locale.date(last_day)}, until midnight in the Netherlands. After that, you sit this summer out."
      </p>
    } else {
      <p>
        <strong>"The last day to answer your offer went by."</strong>
        " You can still accept this year, while the bulbs are lifted and there are enough to spare."
      </p>
    }
    <div class="row">
      if not @is_accepted {
        <button class="primary small" aria-label="{@label} {what}" on.click={@is_accepting = true}>
          {@label}
        </button>
      }
      if standing.choice is some(choice) { <SitOutButton choice={choice} what={what}/> }
    </div>
  </div>
  if @is_accepting and not @is_accepted {
    <Acceptance ticket={ticket} what={what} address={address} on.close={@is_accepting = false}/>
  }
}

view SitOutButton(choice: Choice, what: Str) {
  live decision = calls.deciding_on(choice)

  action sit_out() {
    skip if running

    outlook = choice.year_if_sitting_out.map(year => Text("Your likely year would be {year}."))
      else "You would have no year in sight."
    is_sure = await dialog.confirm(
      "Sit this summer out?",
      detail: "{outlook} You keep your place for {what}, but later orders may go first. This can't be undone.",
      accept: "Sit out",
      decline: "Back",
    )
    if is_sure { await Server.offers.sit_out(@decision.seen) }
  }

  <button class="small" aria-label="Sit this summer out for {what}" on.click={sit_out()}>
    "Sit this summer out"
  </button>
}

view Acceptance(ticket: Ticket, what: Str, address: Str, on.close) {
  live decision = calls.deciding_on(ticket)

  <dialog.Dialog aria-label="Accept an offer" on.close={on.close()}>
    <form
      on.submit={
        await Server.offers.accept(@decision.seen)
        await on.close()
      }
    >
      <h2>"Accept {what}?"</h2>
      if address.is_empty() {
        <p class="alert warning">
          <span><a href="/account">"Add your postal address"</a>" before you accept."</span>
        </p>
      } else {
        <p class="muted">"They'll be posted to this address."</p>
        <address>{address}</address>
        <p><a href="/account">"Change your address"</a></p>
      }
      <footer>
        <button type="button" on.click={on.close()}>"Back"</button>
        <button class="primary" disabled={address.is_empty()}>"Accept the offer"</button>
      </footer>
    </form>
  </dialog.Dialog>
}
