// How the grower declines an order, from a line or from a parcel.
import calls
import icons { Icon }
import widgets/dialog
import ../../src/handovers
import ../../src/orders { Ticket }

// `what` names the order, as in "Ann's order for 3 bulbs". One that's overdue was confirmed in an
// earlier year.
pub view DeclineButton(ticket: Ticket, what: Str, is_overdue: Bool = false) {
  live decision = calls.deciding_on(ticket)
  var is_asking = false

  <button
    class="ghost icon small"
    aria-label="Decline {what}"
    title="Decline"
    on.click={@is_asking = true}
  >
    <Icon name={icons.x}/>
  </button>
  if @is_asking {
    <dialog.Dialog class="declining" aria-label="Decline an order" on.close={@is_asking = false}>
      <form on.submit={await Server.handovers.decline(@decision.seen, form)}>
        <h2>"Decline {what}?"</h2>
        <p class="muted">"It loses its place for good, and they see your reason."</p>
        if is_overdue {
          <p class="alert warning">
            "These bulbs are from an earlier year, and don't go back on any count. If you planted them, edit the bed's number."
          </p>
        }
        <input
          type="hidden"
          name="expects_bulbs_back"
          value="{ticket.is_confirmed and not is_overdue}"
        />
        <div><label>"Reason" <textarea name="reason" required autofocus></textarea></label></div>
        <footer>
          <button type="button" on.click={@is_asking = false}>"Back"</button>
          <button class="danger">"Decline order"</button>
        </footer>
      </form>
    </dialog.Dialog>
  }
}
