// Who is offered a postal address and My orders, which a grower may or may not need.
import calls { Seen }
import test_tabs { css }
import server/scenarios
import ./account { joined }
import ./garden { ask, dig, give_address, plant, serve, skip_to, the_grower }
import ./main { play }
import ./orders { Ticket }
import ./parcels
import ./people { id_of }

with scenarios, test_tabs

test "a collector who was made a grower can give her address for a parcel, and erase it after" {
  play(() => {
    skip_to("2027-07-01T12:00:00Z")
    (grower, ann) = (the_grower(), joined("ann"))
    id = plant(grower)
    give_address(ann, "Heereweg 1, Lisse")
    ticket = ask(ann, id, 5)
    give_address(ann, "")
    _ = grower.send(Server.people.set_role(id_of(grower, "ann"), :grower))
    dig(grower, id, 21)
    serve(grower, [ticket])

    tab = ann.open_tab("/")
    tab.click("My orders")
    tab.click("Add your postal address")
    tab.type("Postal address", "Kanaalstraat 22")
    tab.click("Save")
    growers = grower.open_tab("/parcels")
    expect growers.texts(css("address")) == ["Kanaalstraat 22"]

    grower.send(Server.parcels.mark_posted(Seen<List<Ticket>>.of([ticket])))
    tab.reload()
    expect tab.value("Postal address") == "Kanaalstraat 22" and not tab.is_visible("My orders")
    tab.type("Postal address", "")
    tab.click("Save")
    expect ann.send(Server.account.contact()).address == "" and not tab.is_visible("Postal address")

    growers.visit("/account")
    expect not growers.is_visible("Postal address") and not growers.is_visible("My orders")
  })
}
