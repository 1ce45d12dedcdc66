import calls { Seen }
import server/scenarios
import ./account { joined }
import ./catalog
import ./garden {
  ask, dig, outlook, packed, plant, plant_again, post, serve, set_bulbs, skip_to, tally, the_grower,
  undo_dig,
}
import ./handovers
import ./main { play }
import ./parcels
import ./varieties
import ./orders

fn day(year: Int, month: Int, number: Int) -> time.Date {
  time.Date.of(year, month, number) else panic("that's a date")
}

fn last_sunday(year: Int, month: Int) -> time.Date {
  last_week = day(year, month, 25).through(day(year, month, 31))
  last_week.first_where(date => date.weekday() == 7) else panic("a week has a Sunday")
}

// The clocks change a few hours after midnight, so each of those Sundays begins in the old time.
test "every day begins at Dutch midnight, in summer time and in winter time" {
  for year in 2026..=2060 {
    (spring, autumn) = (last_sunday(year, 3), last_sunday(year, 10))
    for date in day(year, 1, 1).through(day(year, 12, 31)) {
      midnight = date.start_of_day() - (if spring < date <= autumn { 2h } else { 1h })
      expect today(midnight) == date and today(midnight - 1ms) == date.plus_days(-1)
    }
  }
}

test "every screen gives up on a summer at Dutch midnight on 1 October" with scenarios {
  (moment, date, summer) = each(("21:59", "2027-09-30", 2027), ("22:01", "2027-10-01", 2028))
  play(() => {
    skip_to("2027-09-30T12:00:00Z")
    (grower, ann, bo) = (the_grower(), joined("ann"), joined("bo"))
    (id, other_id) = (plant(grower), plant(grower, "Insulinde"))
    _ = ask(ann, id, 1)

    skip_to("2027-09-30T{moment}:00Z")
    expect outlook(ann) == ["1 at 1 in {summer}"]
    expect ann.send(Server.catalog.overview(id)).line[0].likely_year == summer
    expect ann.send(Server.catalog.list())[1].soonest_year == summer
    placed = bo.send(Server.orders.place(other_id, Seen.of(0), 1))
    expect "{placed.placed_on}" == date and placed.first_estimate == summer
    expect "{grower.send(Server.varieties.listing_date())}" == date
    expect tally(grower, id).bed.summer == summer
    expect tally(grower, plant(grower, "Viceroy")).bed.summer == summer
  })
}

test "the grower's year ends at Dutch midnight, for everything that she does" with scenarios {
  play(() => {
    skip_to("2027-12-31T22:58:00Z")
    (grower, ann) = (the_grower(), joined("ann"))
    id = plant(grower, bulbs: 30, is_lifted: true)
    (first, second, third) = (ask(ann, id, 1), ask(ann, id, 2), ask(ann, id, 3))
    serve(grower, [first, second])

    skip_to("2027-12-31T23:01:00Z")
    expect grower.send(Server.parcels.list())[0].packets.all(packet => packet.is_overdue)
    expect grower.send(Server.handovers.take_back(packed(second))) fails e and e.kind is :invalid
    expect serve(grower, [third]) fails e and e.message.contains("enter the count first")
    expect plant_again(grower, id) fails e and e.kind is :invalid
    grower.send(Server.handovers.decline(packed(second), "No."))
    expect tally(grower, id).bed.bulbs == 27

    set_bulbs(grower, id, 5)
    post(grower, [first])
    dig(grower, id, 6)
    expect tally(grower, id).harvest?.year == 2028
    undo_dig(grower, id)
    expect tally(grower, id).bed.bulbs == 5
    expect tally(grower, plant(grower, "Viceroy", is_lifted: true)).harvest?.year == 2028
  })
}
