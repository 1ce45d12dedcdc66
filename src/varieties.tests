import server/scenarios { anonymous }
import ./account { joined }
import ./catalog
import ./garden { plant, the_grower }
import ./main { play }

with scenarios

test "a collector sees the varieties by name, and a visitor doesn't see them" {
  play(() => {
    grower = the_grower()
    for name in ["Zomerschoon", "absalon", "Insulinde"] { _ = plant(grower, name) }
    listings = joined("ann").send(Server.catalog.list())
    expect listings.map(it => Text(it.profile.name)) == ["absalon", "Insulinde", "Zomerschoon"]
    expect anonymous().send(Server.catalog.list()) fails e and e.kind is :signed_out
  })
}

test "two varieties can't share a name" {
  play(() => {
    grower = the_grower()
    (_, id) = (plant(grower), plant(grower, "Insulinde"))
    expect plant(grower, " ABSALON") fails e and e.message == "You already list Absalon."
    saved = grower.send(Server.varieties.details(id))
    renaming = Edit.of(saved, Details { ..saved, profile: Profile { name: "Absalon" } })
    expect grower.send(Server.varieties.update(id, renaming)) fails e
      and e.message == "You already list Absalon."
  })
}

test "a listing's number of bulbs can be edited until they've been counted" {
  play(() => {
    (grower, is_lifted) = (the_grower(), each(false, true))
    id = plant(grower, is_lifted: is_lifted)
    saved = grower.send(Server.varieties.details(id))
    editing = Server.varieties.update(id, Edit.of(saved, Details { ..saved, bulbs: 11 }))
    expect (grower.send(editing) fails _) == is_lifted
    expect grower.send(Server.varieties.details(id)).bulbs == (if is_lifted { 10 } else { 11 })
  })
}

test "a collector can't list, edit or remove a variety" {
  play(() => {
    (grower, ann) = (the_grower(), joined("ann"))
    id = plant(grower)
    saved = grower.send(Server.varieties.details(id))
    editing = Server.varieties.update(id, Edit.of(saved, Details { ..saved, keep: 0 }))
    expect plant(ann, "Viceroy") fails e and e.kind is :forbidden
    expect ann.send(editing) fails e and e.kind is :forbidden
    expect ann.send(Server.varieties.remove(id, Seen.of(saved))) fails e and e.kind is :forbidden
  })
}
