// The grower's packing list, which she can print and take to the shed.
import calls
import icons { Icon }
import extra/data_table { DataTable }
import widgets/dialog
import widgets/toasts
import ../../src/handovers
import ../../src/holds { Hold }
import ../../src/parcels { Packet, Parcel, Posted }
import ./decline_button { DeclineButton }
import ./layout { Shell }
import ./words

view ParcelsScreen() at "/parcels" in Shell {
  live to_post = await Server.parcels.list()
  live posted = await Server.parcels.posted()

  <title>"Parcels"</title>
  <header>
    <hgroup>
      <h1>"Parcels"</h1>
      <p>"The orders that you've confirmed, with one parcel for each collector."</p>
    </hgroup>
    if not @to_post.is_empty() {
      <button on.click={Window.print()}><Icon name={icons.printer}/>"Print"</button>
    }
  </header>
  if @to_post.is_empty() { <p class="empty">"There's nothing to post."</p> }
  <ul class="parcels">
    for parcel in @to_post { <ParcelCard parcel={parcel}/> }
  </ul>
  if not @posted.is_empty() { <PostedOrders posted={@posted}/> }
}

view ParcelCard(parcel: Parcel) {
  live going = parcel.packets.filter(packet => packet.hold is none).map(packet => packet.ticket)
  live decision = calls.deciding_on(@going)
  live total = @going.sum(ticket => Int(ticket.quantity))

  action mark_posted() {
    skip if running

    question = "Has {parcel.collector}'s parcel gone?"
    if await dialog.confirm(question, detail: "This can't be undone.", accept: "It's posted") {
      await Server.parcels.mark_posted(@decision.seen)
    }
  }

  <li class="card stack">
    <div>
      <h2>{parcel.collector}</h2>
      if parcel.address is some(address) {
        <address>{address}</address>
      } else {
        <p class="status warning">"No address yet"</p>
      }
    </div>
    <ul class="list">
      for packet in parcel.packets key packet.ticket.number {
        <PacketRow packet={packet} collector={parcel.collector}/>
      }
    </ul>
    if not @going.is_empty() {
      <div class="row total">
        <strong>"{words.bulbs(@total)} in all"</strong>
        <button
          class="end"
          aria-label="Mark as posted to {parcel.collector}"
          on.click={mark_posted()}
        >
          "Mark as posted"
        </button>
      </div>
    }
  </li>
}

view PacketRow(packet: Packet, collector: Str) {
  live decision = calls.deciding_on(packet.ticket)
  live what = "{collector}'s {packet.ticket.quantity} {packet.variety}"

  <li>
    <div>
      "{packet.ticket.quantity} × {packet.variety}"
      if packet.hold is some(hold) {
        <small class="held danger">"Don't post these. {why_held(hold, packet.variety)}"</small>
      }
    </div>
    if packet.can_take_back {
      <button
        class="ghost small"
        aria-label="Take back {@what}"
        on.click={
          await Server.handovers.take_back(@decision.seen)
          toasts.show("That order is back in its place in the line.")
        }
      >
        "Take back"
      </button>
    }
    if packet.can_decline {
      <DeclineButton ticket={packet.ticket} what={@what} is_overdue={packet.is_overdue}/>
    }
  </li>
}

fn why_held(hold: Hold, variety: Str) -> Text {
  match hold {
    :short_harvest => "Their harvest was short, and left {variety} below the number to keep."
    :short_bed => "{variety} is below the number to keep."
  }
}

// If she ever loses a variety, this tells her who may still have it.
view PostedOrders(posted: List<Posted>) {
  live columns = [
    data_table.column("collector", "Collector"),
    data_table.column("variety", "Variety", filter: true),
    data_table.column("quantity", "Bulbs"),
    data_table.column("year", "Summer"),
  ]
  live table = data_table.table(posted, order => "{order.number}", @columns, default_sort: "-year")

  <section class="posted">
    <h2>"Where your bulbs have gone"</h2>
    <DataTable table={@table} label="Posted orders">
      view cell(order, field) {
        if field == "year" { "{order.year}" } else { "{@table.cell_text(order, field)}" }
      }
    </DataTable>
  </section>
}
