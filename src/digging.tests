// What the server does as the grower counts a bed, undoes a count and plants the bed again.
import server/scenarios
import ./account { joined, signed_in }
import ./garden {
  ask, dig, outlook, plant, plant_again, serve, set_bulbs, skip_to, tally, the_grower, undo_dig,
}
import ./main { play }

with scenarios

test "the real count replaces the estimate, for better or worse" {
  play(() => {
    (grower, ann) = (the_grower(), joined("ann"))
    id = plant(grower)
    _ = ask(ann, id, 3)
    dig(grower, id, 15)
    expect outlook(ann) == ["3 at 1 in 2027"]

    // Eight bulbs become 10, 13 and then 17.
    dig(grower, id, 8)
    expect outlook(ann) == ["3 at 1 in 2030"]
    expect tally(grower, id).harvest == Harvest { year: 2027, planted: 10, counted: 8 }
  })
}

test "a count can't be corrected while the replanted bed's number has been edited" {
  play(() => {
    skip_to("2027-07-15T12:00:00Z")
    (grower, ann) = (the_grower(), joined("ann"))
    id = plant(grower)
    _ = ask(ann, id, 5)
    dig(grower, id, 20)
    plant_again(grower, id)

    for (bulbs, year) in [(12, 2029), (25, 2028)] {
      set_bulbs(grower, id, bulbs)
      expect dig(grower, id, 19) fails e
        and e.message
          == "The number of bulbs has been edited since planting. Edit that number instead, or put it back to 20 first."
      expect tally(grower, id).bed == Bed { bulbs, keep: 12, growth: 1.35, summer: 2028 }
      expect tally(grower, id).harvest?.counted == 20
      expect outlook(ann) == ["5 at 1 in {year}"]
    }

    set_bulbs(grower, id, 20)
    dig(grower, id, 19)
    expect tally(grower, id).bed
      == Bed { bulbs: 19, keep: 12, growth: 1.35, summer: 2027, is_lifted: true }
    expect outlook(ann) == ["5 at 1 in 2027"]
  })
}

test "an edited number doesn't stop a count from being undone, or next year's count" {
  play(() => {
    grower = the_grower()
    (undone, kept) = (plant(grower), plant(grower, "Insulinde"))
    before = tally(grower, undone)
    for id in [copy undone, copy kept] {
      dig(grower, id, 20)
      plant_again(grower, id)
      set_bulbs(grower, id, 12)
    }

    undo_dig(grower, undone)
    expect tally(grower, undone) == before
    skip_to("2028-07-01T12:00:00Z")
    dig(the_grower(), kept, 16)
    expect tally(the_grower(), kept).harvest == Harvest { year: 2028, planted: 12, counted: 16 }
  })
}

test "undoing a count puts the bed back as it was" {
  play(() => {
    grower = the_grower()
    id = plant(grower)
    before = tally(grower, id)
    dig(grower, id, 40)
    undo_dig(grower, id)
    expect tally(grower, id) == before
    expect grower.send(Server.digging.undo_count(Seen.of(before))) fails e
      and e.message == "There's no count for this year."
    expect grower.send(Server.digging.replant(Seen.of(before))) fails e
      and e.message == "These bulbs are already in the ground."
  })
}

test "undoing a count of a variety that was planted in the autumn brings back its own number" {
  play(() => {
    skip_to("2027-10-15T12:00:00Z")
    grower = the_grower()
    id = plant(grower)
    before = tally(grower, id)
    dig(grower, id, 40)
    undo_dig(grower, id)
    expect tally(grower, id) == before

    // It still wasn't in the ground this summer, so a count says nothing of how it multiplies.
    dig(grower, id, 11)
    expect tally(grower, id).harvest == Harvest { year: 2027, planted: none, counted: 11 }
  })
}

test "undoing the count that a variety was listed with is like listing it in the ground" {
  play(() => {
    skip_to(each("2027-07-15T12:00:00Z", "2027-10-15T12:00:00Z"))
    grower = the_grower()
    (lifted, planted) = (plant(grower, is_lifted: true), plant(grower, "Insulinde"))
    if each(false, true) { dig(grower, lifted, 40) }
    undo_dig(grower, lifted)
    expect tally(grower, lifted) == Tally { ..tally(grower, planted), variety_id: lifted }
  })
}

test "a later year's count is undone too, even once it's been corrected and planted" {
  play(() => {
    id = plant(the_grower(), bulbs: 20, is_lifted: true)
    serve(the_grower(), [ask(joined("ann"), id, 3)])
    skip_to(each("2028-07-15T12:00:00Z", "2030-11-15T12:00:00Z"))
    grower = the_grower()
    before = grower.send(Server.catalog.overview(id))
    dig(grower, id, 40)
    dig(grower, id, 41)
    plant_again(grower, id)
    undo_dig(grower, id)
    expect grower.send(Server.catalog.overview(id)) == before
  })
}

test "a clock that's set back a year can't start a second harvest for that year" {
  play(() => {
    id = plant(the_grower(), bulbs: 20, is_lifted: true)
    skip_to("2027-12-31T23:01:00Z")
    grower = the_grower()
    dig(grower, id, 25)
    skip_to("2027-12-31T22:59:00Z")
    expect dig(grower, id, 20) fails e and e.message == "Absalon has already been counted in 2028."
  })
}

test "an order that wasn't sent moves to next summer once the bed is planted again" {
  play(() => {
    (grower, ann) = (the_grower(), joined("ann"))
    id = plant(grower, bulbs: 15, is_lifted: true)
    _ = ask(ann, id, 3)
    expect outlook(ann) == ["3 at 1 in 2027"]
    plant_again(grower, id)
    expect outlook(ann) == ["3 at 1 in 2028"]
  })
}

test "nobody is shown a year that has passed, however long the grower stays away" {
  play(() => {
    _ = ask(joined("ann"), plant(the_grower()), 3)
    skip_to("2031-03-01T12:00:00Z")
    expect outlook(signed_in("ann")) == ["3 at 1 in 2032"]
  })
}

test "the year turns at midnight in the Netherlands, and last year's screen can't count" {
  play(() => {
    id = plant(the_grower(), is_lifted: true)
    skip_to("2027-12-31T22:30:00Z")
    grower = the_grower()
    last_year = tally(grower, id)
    expect last_year.year == 2027 and last_year.bed.is_lifted

    skip_to("2027-12-31T23:30:00Z")
    expect "{grower.send(Server.digging.season()).today}" == "2028-01-01"
    expect not tally(grower, id).bed.is_lifted
    expect grower.send(Server.digging.count(Seen.of(last_year), 11)) fails e
      and e.code == "changed_elsewhere"
  })
}

test "a variety that's listed in the autumn has done its growing for that year" {
  play(() => {
    skip_to("2027-10-15T12:00:00Z")
    grower = the_grower()
    (planted, lifted) = (plant(grower), plant(grower, "Insulinde", is_lifted: true))
    expect tally(grower, planted).bed.summer == 2028 and tally(grower, lifted).bed.summer == 2027
    dig(grower, planted, 10)
    expect tally(grower, planted).harvest == Harvest { year: 2027, planted: none, counted: 10 }
  })
}

test "a collector can't see the digging, or do any of it" {
  play(() => {
    (grower, ann) = (the_grower(), joined("ann"))
    seen = Seen.of(tally(grower, plant(grower, is_lifted: true)))
    expect ann.send(Server.digging.season()) fails e and e.kind is :forbidden
    expect ann.send(Server.digging.count(seen, 99)) fails e and e.kind is :forbidden
    expect ann.send(Server.digging.undo_count(seen)) fails e and e.kind is :forbidden
    expect ann.send(Server.digging.replant(seen)) fails e and e.kind is :forbidden
  })
}
