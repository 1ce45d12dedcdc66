// Held orders: what holds one and what releases it, and what the grower can do meanwhile.
import test_tabs { css }
import server/scenarios { checkpoint, wait }
import ./account { joined, signed_in }
import ./catalog
import ./garden {
  ask, dig, first_lines, give_address, outlook, packed, plant, plant_again, post, serve, set_bulbs,
  set_keep, skip_to, tally, the_grower, two_orders_for,
}
import ./handovers
import ./main { play }
import ./orders { Ticket }
import ./parcels
import ./variety { Harvest }

with scenarios, test_tabs

const short_harvest = "Their harvest was short, and left Absalon below the number to keep."
const short_bed = "Absalon is below the number to keep."
const still_held = "An order for Absalon is held. Take it back or decline it first, under Parcels."

// Absalon has 12 to keep, and Ann's order for 5 is confirmed from this count.
fn confirmed_from(counted: Int) -> (Text, Ticket) {
  skip_to("2027-07-01T12:00:00Z")
  id = plant(the_grower())
  ticket = ask(joined("ann"), id, 5)
  dig(the_grower(), id, counted)
  serve(the_grower(), [ticket])
  (id, ticket)
}

// The corrected count leaves 9.
fn held_order() -> (Text, Ticket) {
  (id, ticket) = confirmed_from(20)
  dig(the_grower(), id, 14)
  (id, ticket)
}

fn bulbs(id: Str) -> Int { tally(the_grower(), id).bed.bulbs }

fn check_is_held(ticket: Ticket, reason: Str) {
  expect post(the_grower(), [ticket]) fails e and e.message.contains("below the number to keep")
  tab = the_grower().open_tab("/parcels")
  expect tab.texts(css(".held")) == ["Don't post these. {reason}"]
  expect not tab.is_visible("Mark as posted to ann")
  tab.close()
}

// ## Posting

test "a parcel isn't posted if a corrected count leaves too few to keep" {
  play(() => {
    grower = the_grower()
    id = plant(grower, bulbs: 51, is_lifted: true)
    ticket = ask(joined("ann"), id, 4)
    serve(grower, [ticket])
    dig(grower, id, 15)
    expect post(grower, [ticket]) fails e and e.message.contains("below the number to keep")
    dig(grower, id, 16)
    post(grower, [ticket])
  })
}

test "a parcel that would leave too few is still held after New Year, whatever is counted" {
  play(() => {
    id = plant(the_grower(), bulbs: 51, is_lifted: true)
    ticket = ask(joined("ann"), id, 4)
    serve(the_grower(), [ticket])
    dig(the_grower(), id, 15)
    skip_to("2028-01-01T12:00:00Z")
    grower = the_grower()
    expect post(grower, [ticket]) fails e and e.message.contains("below the number to keep")
    dig(grower, id, each(11, 12, 40))
    expect post(grower, [ticket]) fails e and e.message.contains("below the number to keep")
  })
}

test "setting the clock back into last year doesn't release a held order" {
  play(() => {
    skip_to("2027-12-31T23:01:00Z")
    grower = the_grower()
    id = plant(grower, bulbs: 51, is_lifted: true)
    ticket = ask(joined("ann"), id, 4)
    serve(grower, [ticket])
    dig(grower, id, 15)
    skip_to("2027-12-31T22:59:00Z")
    expect post(grower, [ticket]) fails e and e.message.contains("below the number to keep")
  })
}

test "neither an edit nor next year's count releases an order whose harvest was short" {
  play(() => {
    (id, anns) = held_order()
    skip_to("2028-01-02T12:00:00Z")
    set_bulbs(the_grower(), id, 14)
    check_is_held(anns, short_harvest)

    skip_to("2028-07-01T12:00:00Z")
    dig(the_grower(), id, 18)
    check_is_held(anns, short_harvest)

    bos = ask(joined("bo"), id, 6)
    serve(the_grower(), [bos])
    post(the_grower(), [bos])
    expect bulbs(id) == 12
    plant_again(the_grower(), id)
    the_grower().send(Server.handovers.decline(packed(anns), "I counted too many."))
    expect bulbs(id) == 12
  })
}

test "keeping more holds a planted bed's order, and only keeping fewer releases it" {
  play(() => {
    (id, ticket) = confirmed_from(21)
    plant_again(the_grower(), id)
    set_keep(the_grower(), id, 17)
    check_is_held(ticket, short_harvest)
    set_bulbs(the_grower(), id, 21)
    check_is_held(ticket, short_harvest)
    set_keep(the_grower(), id, 16)
    post(the_grower(), [ticket])
  })
}

test "a loss after planting only holds an order in its own year" {
  play(() => {
    (id, ticket) = confirmed_from(21)
    plant_again(the_grower(), id)
    set_bulbs(the_grower(), id, 11)
    check_is_held(ticket, short_bed)
    skip_to("2028-07-01T12:00:00Z")
    dig(the_grower(), id, 5)
    post(the_grower(), [ticket])
  })
}

test "a poor summer doesn't stop last year's parcel from being ticked off" {
  play(() => {
    id = plant(the_grower(), bulbs: 30, is_lifted: true)
    ticket = ask(joined("ann"), id, 4)
    serve(the_grower(), [ticket])
    skip_to("2028-07-01T12:00:00Z")
    grower = the_grower()
    dig(grower, id, 5)
    shown = grower.send(Server.parcels.list())[0].packets[0]
    expect shown.hold is none and shown.can_decline and not shown.can_take_back
    post(grower, [ticket])
  })
}

test "a parcel with a held order is refused whole, until the planted bed has enough again" {
  play(() => {
    skip_to("2027-07-01T12:00:00Z")
    (grower, ann) = (the_grower(), joined("ann"))
    give_address(ann, "Heereweg 1, Lisse")
    (absalon, mabel) = (plant(grower), plant(grower, "Mabel"))
    both: List<Ticket> = [ask(ann, absalon, 5), ask(ann, mabel, 2)]
    dig(grower, absalon, 21)
    dig(grower, mabel, 20)
    serve(grower, both)
    plant_again(grower, mabel)
    set_bulbs(grower, mabel, 11)

    expect post(grower, both) fails e and e.message == "Mabel is now below the number to keep."
    expect outlook(ann) == ["5 confirmed", "2 confirmed"]
    expect grower.open_tab("/parcels").texts(css(".total strong")) == ["5 bulbs in all"]
    set_bulbs(grower, mabel, 12)
    post(grower, both)
    expect outlook(ann) == ["5 posted", "2 posted"]
  })
}

// ## The packing list

test "the packing list says what to hold back, and the rest of the parcel can go" {
  play(() => {
    (grower, ann) = (the_grower(), joined("ann"))
    absalon = plant(grower, bulbs: 51, is_lifted: true)
    insulinde = plant(grower, "Insulinde", bulbs: 30, is_lifted: true)
    serve(grower, [ask(ann, absalon, 4), ask(ann, insulinde, 2)])
    dig(grower, absalon, 15)

    tab = grower.open_tab("/parcels")
    expect tab.texts(css(".held"))
      == ["Don't post these. Their harvest was short, and left Absalon below the number to keep."]
    expect tab.texts(css(".total strong")) == ["2 bulbs in all"]
    tab.click("Mark as posted to ann")
    tab.click("It's posted")
    expect outlook(ann) == ["4 confirmed", "2 posted"]
    expect not tab.is_visible("Mark as posted to ann")

    dig(grower, absalon, 16)
    tab.reload()
    expect tab.count(css(".held")) == 0 and tab.is_visible("Mark as posted to ann")
  })
}

test "the whole warning about a held order shows, however long the name is" {
  set_time_limit(2m)
  play(() => {
    grower = the_grower()
    id = plant(grower, "Second Duke of {"Lisse".repeat(9)}", bulbs: 51, is_lifted: true)
    serve(grower, [ask(joined("ann"), id, 4)])
    dig(grower, id, 15)
    tab = grower.open_tab("/parcels")
    for width in [1280, 390] {
      tab.resize(width, 800)
      expect not tab.overflows_horizontally(css(".held, .parcels .card, html"))
    }
  })
}

// ## Planting

test "a variety isn't marked as planted until its held order is taken back or declined" {
  play(() => {
    (id, ticket) = held_order()
    grower = the_grower()
    tab = grower.open_tab("/digging")
    tab.click("Mark as planted: Absalon")
    expect tab.is_visible(still_held)
    expect tally(grower, id).bed.is_lifted and bulbs(id) == 9

    is_taken_back = each(true, false)
    if is_taken_back {
      grower.send(Server.handovers.take_back(packed(ticket)))
    } else {
      grower.send(Server.handovers.decline(packed(ticket), "I counted too many."))
    }

    expect bulbs(id) == 14
    plant_again(the_grower(), id)
    expect outlook(signed_in("ann"))
      == [if is_taken_back { "5 at 1 in 2028" } else { "5 declined" }]
  })
}

test "a count that's corrected again releases the order, and lets the rest be planted" {
  play(() => {
    (id, ticket) = held_order()
    dig(the_grower(), id, 17)
    plant_again(the_grower(), id)
    post(the_grower(), [ticket])
    expect bulbs(id) == 12
  })
}

test "a short bed can be planted if none of this year's orders for it is held" {
  play(() => {
    (id, ticket) = confirmed_from(20)
    grower = the_grower()
    other = plant(grower, "Insulinde", bulbs: 20, is_lifted: true)
    serve(grower, [ask(signed_in("ann"), other, 5)])
    dig(grower, other, 14)
    if each(true, false) { post(the_grower(), [ticket]) } else { skip_to("2028-07-01T12:00:00Z") }
    dig(the_grower(), id, 11)
    plant_again(the_grower(), id)
  })
}

// ## Taking back and declining

test "a held order goes back to its place, even though a later one has been posted" {
  play(() => {
    skip_to("2027-07-15T12:00:00Z")
    (grower, ann, bo) = (the_grower(), joined("ann"), joined("bo"))
    id = plant(grower)
    (anns, bos) = (ask(ann, id, 5), ask(bo, id, 3))
    dig(grower, id, 20)
    serve(grower, [anns, bos])
    post(grower, [bos])
    tab = grower.open_tab("/parcels")
    expect not tab.is_visible("Take back ann's 5 Absalon")
    expect grower.send(Server.handovers.take_back(packed(anns))) fails e
      and e.message.contains("A later order has been served")

    dig(grower, id, 17)
    expect tally(grower, id).bed.bulbs == 9
    wait(10s)
    since = checkpoint()
    tab.reload()
    tab.click("Take back ann's 5 Absalon")
    expect tab.is_visible("There's nothing to post.")
    expect tally(grower, id).bed.bulbs == 14
    expect tally(grower, id).harvest == Harvest { year: 2027, planted: 10, counted: 17, sent: 3 }
    expect outlook(ann) == ["5 at 1 in 2028"] and outlook(bo) == ["3 posted"]
    wait(10s)
    expect first_lines(since, "ann")
      == ["Your order for 5 bulbs of Absalon can't be sent yet. It has kept its place."]
  })
}

test "keeping more holds an order for posting, planting and taking back alike" {
  play(() => {
    skip_to("2027-07-01T12:00:00Z")
    grower = the_grower()
    id = plant(grower)
    (anns, bos) = two_orders_for(id)
    dig(grower, id, 21)
    serve(grower, [anns, bos])
    post(grower, [bos])
    tab = grower.open_tab("/parcels")
    expect not tab.is_visible("Take back ann's 5 Absalon")

    set_keep(grower, id, 14)
    tab.reload()
    expect tab.is_visible("Take back ann's 5 Absalon")
    expect post(grower, [anns]) fails e
      and e.message == "That order's harvest was short, and left Absalon below the number to keep."
    expect plant_again(grower, id) fails e and e.message == still_held
    tab.click("Take back ann's 5 Absalon")
    expect bulbs(id) == 18 and outlook(signed_in("ann")) == ["5 at 1 in 2028"]
  })
}

// Its harvest left 13, so the order is held in each of these cases but the last.
test "a planted bed takes no order back, and the bed's own number decides which reason is given" {
  (keep, edited, reason) = each(
    (14, 13, "Absalon has been planted again"),
    (14, 14, "A later order has been served"),
    (12, 11, "Absalon has been planted again"),
    (12, 13, "A later order has been served"),
  )

  play(() => {
    grower = the_grower()
    id = plant(grower, bulbs: 21, is_lifted: true)
    (anns, bos) = two_orders_for(id)
    serve(grower, [anns, bos])
    post(grower, [bos])
    plant_again(grower, id)
    set_keep(grower, id, keep)
    set_bulbs(grower, id, edited)
    expect grower.send(Server.handovers.take_back(packed(anns))) fails e
      and e.message.starts_with(reason)
  })
}

test "a held order can't go back past one that's confirmed and hasn't been posted" {
  play(() => {
    grower = the_grower()
    id = plant(grower)
    (anns, bos) = (ask(joined("ann"), id, 5), ask(joined("bo"), id, 3))
    dig(grower, id, 20)
    serve(grower, [anns, bos])
    dig(grower, id, 17)
    expect grower.send(Server.handovers.take_back(packed(anns))) fails e
      and e.message.contains("A later order has been served")
  })
}

test "last summer's held order can be declined, and none of its bulbs go back" {
  play(() => {
    skip_to("2027-07-15T12:00:00Z")
    id = plant(the_grower())
    ticket = ask(joined("ann"), id, 5)
    dig(the_grower(), id, 20)
    serve(the_grower(), [ticket])
    dig(the_grower(), id, 14)
    wait(10s)

    skip_to("2028-01-02T12:00:00Z")
    (grower, ann, since) = (the_grower(), signed_in("ann"), checkpoint())
    expect post(grower, [ticket]) fails e and e.message.contains("below the number to keep")
    expect grower.send(Server.handovers.take_back(packed(ticket))) fails e
      and e.message.contains("can't go back")
    tab = grower.open_tab("/parcels")
    expect not tab.is_visible("Take back ann's 5 Absalon")
    tab.click("Decline ann's 5 Absalon")
    expect tab.has_text(css(".declining"), "If you planted them, edit the bed's number.")
    tab.type("Reason", "I counted too many.")
    tab.click("Decline order")

    expect tab.is_visible("There's nothing to post.")
    expect ann.open_tab("/orders").is_visible("The grower says: “I counted too many.”")
    shown = ann.send(Server.catalog.overview(id))
    expect shown.bed.bulbs == 9
    expect shown.harvests == [Harvest { year: 2027, planted: 10, counted: 14, sent: 5 }]
    wait(10s)
    expect first_lines(since, "ann")
      == ["Your order for 5 bulbs of Absalon was declined: I counted too many."]
  })
}
