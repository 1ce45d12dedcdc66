// Which confirmed orders are held back, and what releases them.
import calls { Seen }
import test_tabs { css }
import server/scenarios
import ./account { joined, signed_in }
import ./garden {
  ask, dig, outlook, packed, plant, plant_again, post, serve, set_bulbs, set_keep, skip_to, tally,
  the_grower,
}
import ./handovers
import ./main { play }
import ./orders { Ticket }

with scenarios, test_tabs

const short_harvest = "Their harvest was short, and left Absalon below the number to keep."
const short_bed = "Absalon is below the number to keep."
const still_held = "An order for Absalon is held. Take it back or decline it first, under Parcels."

// Absalon has 12 to keep, and Ann's order for 5 is confirmed from this count.
fn confirmed_from(counted: Int) -> (Text, Ticket) {
  skip_to("2027-07-01T12:00:00Z")
  id = plant(the_grower())
  ticket = ask(joined("ann"), id, 5)
  dig(the_grower(), id, counted)
  serve(the_grower(), [ticket])
  (id, ticket)
}

// The corrected count leaves 9.
fn held_order() -> (Text, Ticket) {
  (id, ticket) = confirmed_from(20)
  dig(the_grower(), id, 14)
  (id, ticket)
}

fn bulbs(id: Str) -> Int { tally(the_grower(), id).bed.bulbs }

fn check_is_held(ticket: Ticket, reason: Str) {
  expect post(the_grower(), [ticket]) fails e and e.message.contains("below the number to keep")
  tab = the_grower().open_tab("/parcels")
  expect tab.texts(css(".held")) == ["Don't post these. {reason}"]
  expect not tab.is_visible("Mark as posted to ann")
  tab.close()
}

test "a variety isn't marked as planted until its held order is taken back or declined" {
  play(() => {
    (id, ticket) = held_order()
    grower = the_grower()
    tab = grower.open_tab("/digging")
    tab.click("Mark as planted: Absalon")
    expect tab.is_visible(still_held)
    expect tally(grower, id).bed.is_lifted and bulbs(id) == 9

    is_taken_back = each(true, false)
    if is_taken_back {
      grower.send(Server.handovers.take_back(packed(ticket)))
    } else {
      grower.send(Server.handovers.decline(packed(ticket), "I counted too many."))
    }

    expect bulbs(id) == 14
    plant_again(the_grower(), id)
    expect outlook(signed_in("ann"))
      == [if is_taken_back { "5 at 1 in 2028" } else { "5 declined" }]
  })
}

test "a count that's corrected again releases the order, and lets the rest be planted" {
  play(() => {
    (id, ticket) = held_order()
    dig(the_grower(), id, 17)
    plant_again(the_grower(), id)
    post(the_grower(), [ticket])
    expect bulbs(id) == 12
  })
}

test "neither an edit nor next year's count releases an order whose harvest was short" {
  play(() => {
    (id, anns) = held_order()
    skip_to("2028-01-02T12:00:00Z")
    set_bulbs(the_grower(), id, 14)
    check_is_held(anns, short_harvest)

    skip_to("2028-07-01T12:00:00Z")
    dig(the_grower(), id, 18)
    check_is_held(anns, short_harvest)

    bos = ask(joined("bo"), id, 6)
    serve(the_grower(), [bos])
    post(the_grower(), [bos])
    expect bulbs(id) == 12
    plant_again(the_grower(), id)
    the_grower().send(Server.handovers.decline(packed(anns), "I counted too many."))
    expect bulbs(id) == 12
  })
}

test "keeping more holds a planted bed's order, and only keeping fewer releases it" {
  play(() => {
    (id, ticket) = confirmed_from(21)
    plant_again(the_grower(), id)
    set_keep(the_grower(), id, 17)
    check_is_held(ticket, short_harvest)
    set_bulbs(the_grower(), id, 21)
    check_is_held(ticket, short_harvest)
    set_keep(the_grower(), id, 16)
    post(the_grower(), [ticket])
  })
}

test "a loss after planting only holds an order in its own year" {
  play(() => {
    (id, ticket) = confirmed_from(21)
    plant_again(the_grower(), id)
    set_bulbs(the_grower(), id, 11)
    check_is_held(ticket, short_bed)
    skip_to("2028-07-01T12:00:00Z")
    dig(the_grower(), id, 5)
    post(the_grower(), [ticket])
  })
}

test "a short bed can be planted if none of this year's orders for it is held" {
  play(() => {
    (id, ticket) = confirmed_from(20)
    grower = the_grower()
    other = plant(grower, "Insulinde", bulbs: 20, is_lifted: true)
    serve(grower, [ask(signed_in("ann"), other, 5)])
    dig(grower, other, 14)
    if each(true, false) { post(the_grower(), [ticket]) } else { skip_to("2028-07-01T12:00:00Z") }
    dig(the_grower(), id, 11)
    plant_again(the_grower(), id)
  })
}
