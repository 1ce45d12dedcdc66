import calls { Edit, Seen }
import time
import server/access_test { Customer }
import server/request_search
import server/scenarios { TestClient, anonymous, checkpoint }
import server/two_worlds
import ./account { Contact, joined, mailed_code, signed_in }
import ./garden { ask, dig, give_address, packed, plant, plant_again, post, serve, undo_dig }
import ./main { play }
import ./offers
import ./orders { Choice, Ticket }
import ./people { id_of, invited }
import ./handovers
import ./varieties { Details }
import ./reset
import ./catalog

// This fails if a collector can see or change what's another's, or use what's only for a grower. It
// finds each export by itself, and the list is of what's meant to be shared.
test "each route keeps users apart" with scenarios {
  set_time_limit(5m)
  access_test.run(play, set_up_users, [
    :shared("/_calls/account/join"),
    :shared("/_calls/reset/*"),
    :shared("/_calls/catalog/*"),
    :shared_input("POST /_calls/orders/place", "variety_id"),
  ])
}

// Each of these two searches lists the routes that only the other gets to save a change.
test "no request makes the server panic" (seed: request_search.Seed) with scenarios {
  set_time_limit(5m)
  request_search.run(play, seed, set_up_users, except: [
    "POST /_calls/digging/count",
    "POST /_calls/digging/replant",
    "POST /_calls/digging/undo_count",
    "POST /_calls/people/withdraw",
    "POST /_calls/reset/set_password",
    "POST /_calls/varieties/remove",
  ])
}

test "no request about a bed or an invitation makes the server panic" (seed: request_search.Seed)
    with scenarios {
  set_time_limit(5m)
  elsewhere: [Str] = [
    "POST /_calls/handovers/confirm",
    "POST /_calls/handovers/decline",
    "POST /_calls/handovers/take_back",
    "POST /_calls/offers/accept",
    "POST /_calls/offers/make",
    "POST /_calls/offers/sit_out",
    "POST /_calls/orders/cancel",
    "POST /_calls/orders/place",
    "POST /_calls/orders/take_fewer",
    "POST /_calls/parcels/mark_posted",
    "POST /_calls/people/set_disabled",
    "POST /_calls/people/set_role",
  ]

  request_search.run(play, seed, set_up_one_bed, except: elsewhere, requests: 150)
}

// The first test lets a `:shared` route send anything. This one plays a scene twice, changing only
// a secret, and fails if any route then sends an outsider something different.
test "only a grower can tell what a member's email address is" with scenarios {
  set_time_limit(5m)
  two_worlds.run(play, worlds => {
    (grower, (bo, _)) = (signed_in("grower"), invited("bo"))
    try_with_a_ticket(bo, plant(grower))
    _ = worlds.secretly_either(
      owner: grower,
      outsiders: [bo, anonymous()],
      () => grower.post_call(Server.people.invite("Ann", "ann@example.com", :collector)),
      () => grower.post_call(Server.people.invite("Ann", "amy@example.com", :collector)),
    )
  })
}

test "a collector can't tell who else is in the line" with scenarios {
  set_time_limit(5m)
  two_worlds.run(play, worlds => {
    (grower, ann, bo, cy) = (signed_in("grower"), joined("ann"), joined("bo"), invited("cy").0)
    id = plant(grower)
    ordering = Server.orders.place(id, Seen.of(0), 3)
    _ = worlds.secretly_either(
      owner: grower,
      outsiders: [cy, anonymous()],
      () => ann.post_call(ordering),
      () => bo.post_call(ordering),
    )

    // Everyone sees the order's ticket, so a refusal of it mustn't say whose it is.
    theirs = Seen.of(cy.send(Server.catalog.overview(id)).line[0].ticket)
    for call in [
      Server.orders.cancel(theirs),
      Server.orders.take_fewer(theirs, 1),
      Server.offers.accept(theirs),
      Server.offers.sit_out(any_choice(theirs.value)),
      Server.handovers.confirm(theirs),
      Server.handovers.take_back(theirs),
      Server.handovers.decline(theirs, "No."),
    ] {
      _ = cy.post_call(call)
    }

    try_with_a_ticket(cy, id)
  })
}

test "a collector can't tell another's address, even while the grower can" with scenarios {
  set_time_limit(5m)
  two_worlds.run(play, worlds => {
    (grower, ann, bo) = (signed_in("grower"), joined("ann"), invited("bo").0)
    id = plant(grower, bulbs: 20, is_lifted: true)
    serve(grower, [ask(ann, id, 3)])
    saved = ann.send(Server.account.contact())
    _ = worlds.secretly_either(
      owner: ann,
      outsiders: [bo, anonymous()],
      () => ann.post_call(moving(saved, "Heereweg 1")),
      () => ann.post_call(moving(saved, "Kanaalstraat 22")),
    )

    try_with_a_ticket(bo, id)
  })
}

test "a collector can't tell whether another has answered their offer" with scenarios {
  set_time_limit(5m)
  two_worlds.run(play, worlds => {
    (grower, ann, bo) = (signed_in("grower"), joined("ann"), invited("bo").0)
    id = plant(grower, bulbs: 20, is_lifted: true)
    give_address(ann, "Heereweg 1")
    (first, second) = (ask(ann, id, 3), ask(ann, id, 2))
    _ = grower.send(Server.offers.make(id))
    _ = worlds.secretly_either(
      owner: ann,
      outsiders: [bo, anonymous()],
      () => ann.post_call(Server.offers.accept(Seen.of(first))),
      () => ann.post_call(Server.offers.accept(Seen.of(second))),
    )

    try_with_a_ticket(bo, id)
  })
}

fn any_choice(ticket: Ticket) -> Seen<Choice> {
  Seen.of(Choice { ticket, last_day: time.date(Clock.now()), year_if_sitting_out: none })
}

fn moving(saved: Contact, address: Str) -> calls.ExportCall<Contact> {
  Server.account.update_contact(Edit.of(saved, Contact { ..saved, address }))
}

// These are the calls that two_worlds can't make up by itself.
fn try_with_a_ticket(outsider: TestClient, variety_id: Str) {
  seen = Seen.of(ask(outsider, variety_id, 2))
  _ = outsider.post_call(Server.handovers.confirm(seen))
  _ = outsider.post_call(Server.handovers.take_back(seen))
  _ = outsider.post_call(Server.offers.make(variety_id))
  ahead = Ticket { number: seen.value.number - 1, quantity: 2 }
  _ = outsider.post_call(Server.offers.accept(Seen.of(ahead)))
  _ = outsider.post_call(Server.offers.sit_out(any_choice(ahead)))
  outsider.send(Server.orders.take_fewer(seen, 1))
}

// This is called for each of two users, on one server. If the test can't make an export work, it
// prints a line to add here, and a release waits for that.
fn set_up_users(name: Str) -> Customer {
  (user, signed_out, grower) = (joined(name), joined("old-{name}"), signed_in("grower"))
  expect signed_out.post("/_calls/sign_out", "").status() == 204
  (leaver, leaver_id) = invited("left-{name}", :grower)
  give_address(user, "1 {name} Street")

  // Everyone sees a variety, so one that had the user's name would look like a leak.
  play_a_summer(grower, user, "Tulip {name.size}")
  Customer {
    people: [user],
    staff: [copy grower],  // They may see every user's data.
    staff_only: [
      "/_calls/digging/*", "/_calls/handovers/*", "/_calls/offers/make", "/_calls/parcels/*",
      "/_calls/people/*", "/_calls/varieties/*",
    ],
    refused: [(signed_out, "/_calls/account/my_name")],
    leavers: [(leaver, grower.new_call(Server.people.set_disabled(leaver_id, true)))],
  }
}

// This takes orders through every status, and leaves one confirmed and three waiting. Of those,
// one has accepted its offer, one sits out and one hasn't answered.
fn play_a_summer(grower: TestClient, collector: TestClient, variety_name: Str) {
  id = plant(grower, variety_name, bulbs: 20, is_lifted: true)
  plant_again(grower, id)
  undo_dig(grower, id)
  dig(grower, id, 18)

  tickets = List.filled_by(6, _ => ask(collector, id, 1))
  collector.send(Server.orders.cancel(Seen.of(tickets[0])))
  grower.send(Server.handovers.decline(Seen.of(tickets[1]), "Sorry."))
  serve(grower, tickets[2..5])
  post(grower, [tickets[2]])
  grower.send(Server.handovers.take_back(packed(tickets[4])))
  collector.send(Server.orders.take_fewer(Seen.of(ask(collector, id, 2)), 1))

  _ = grower.send(Server.offers.make(id))
  collector.send(Server.offers.accept(Seen.of(tickets[4])))
  own = collector.send(Server.orders.mine()).first_where(it => it.ticket == tickets[5])
  collector.send(
    Server.offers.sit_out(Seen.of(own?.standing?.choice else panic("it has an offer")))
  )
}

// A request about a bed has to describe it exactly, and the search replays these once they've all
// been sent. So this leaves the bed as it began, the removed variety's name free, and an invitation
// open.
fn set_up_one_bed(name: Str) -> Customer {
  grower = signed_in("grower")
  mistake = plant(grower, "Not {name}")
  seen = Seen.of(grower.send(Server.varieties.details(mistake)))
  grower.send(Server.varieties.remove(mistake, seen))

  id = plant(grower, name)
  details = grower.send(Server.varieties.details(id))
  _ = grower.send(Server.varieties.update(id, Edit.of(details, Details { ..details, bulbs: 11 })))
  _ = grower.send(Server.varieties.update(id, Edit.of(Details { ..details, bulbs: 11 }, details)))
  for is_replanted in [true, false] {
    dig(grower, id, 13)
    if is_replanted { plant_again(grower, id) }

    undo_dig(grower, id)
  }

  inviting = Server.people.invite(name, "{name}@example.com", :collector)
  grower.send(inviting)
  grower.send(Server.people.withdraw(id_of(grower, name)))
  grower.send(Server.reset.set_password(invite_with_known_code(grower, "new-{name}"), "a-password"))
  _ = invite_with_known_code(grower, name)
  Customer { people: [grower] }
}

// The search doesn't read mail. So this saves the code as the grower's address, where it can find
// it.
fn invite_with_known_code(grower: TestClient, name: Str) -> Text {
  since = checkpoint()
  grower.send(Server.people.invite(name, "{name}@example.com", :collector))
  give_address(grower, mailed_code(name, since))
  grower.send(Server.account.contact()).address
}
