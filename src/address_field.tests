// Who is offered a postal address and My orders, which a grower may or may not need.
import calls { Seen }
import test_tabs { css }
import server/scenarios
import ./account { joined, signed_in }
import ./garden { ask, dig, give_address, plant, post, serve, skip_to, the_grower }
import ./handovers
import ./main { play }
import ./people { id_of }
import ./orders

with scenarios, test_tabs

test "a collector who was made a grower can give her address for a parcel, and erase it after" {
  play(() => {
    skip_to("2027-07-01T12:00:00Z")
    (grower, ann) = (the_grower(), joined("ann"))
    id = plant(grower)
    give_address(ann, "Heereweg 1, Lisse")
    ticket = ask(ann, id, 5)
    give_address(ann, "")
    _ = grower.send(Server.people.set_role(id_of(grower, "ann"), :grower))
    dig(grower, id, 21)
    serve(grower, [ticket])

    tab = ann.open_tab("/")
    tab.click("My orders")
    tab.click("Add your postal address")
    tab.type("Postal address", "Kanaalstraat 22")
    tab.click("Save")
    growers = grower.open_tab("/parcels")
    expect growers.texts(css("address")) == ["Kanaalstraat 22"]

    post(grower, [ticket])
    tab.reload()
    expect tab.value("Postal address") == "Kanaalstraat 22" and not tab.is_visible("My orders")
    tab.type("Postal address", "")
    tab.click("Save")
    expect ann.send(Server.account.contact()).address == "" and not tab.is_visible("Postal address")

    growers.visit("/account")
    expect not growers.is_visible("Postal address") and not growers.is_visible("My orders")
  })
}

type Progress = unordered | waiting | confirmed | overdue | posted | canceled | declined

test "whoever may yet be sent bulbs can follow them and give an address, and anyone can erase one" {
  set_time_limit(2m)
  (progress, is_grower, has_address) = (each(Progress.all), each(false, true), each(false, true))
  play(() => {
    (grower, ann) = (the_grower(), joined("ann"))
    id = plant(grower, bulbs: 30, is_lifted: true)

    // Neither someone else's parcel nor an order that she has canceled should count.
    serve(grower, [ask(joined("bo"), id, 1)])
    if progress is not :unordered {
      ann.send(Server.orders.cancel(Seen.of(ask(ann, id, 1))))
      ticket = ask(ann, id, 5)
      if progress is :confirmed | :overdue | :posted { serve(grower, [ticket]) }
      match progress {
        :posted => post(grower, [ticket])
        :canceled => ann.send(Server.orders.cancel(Seen.of(ticket)))
        :declined => grower.send(Server.handovers.decline(Seen.of(ticket), "No."))
        else => {}
      }
    }

    if has_address { give_address(ann, "Heereweg 1, Lisse") }
    if is_grower {
      _ = grower.send(Server.people.set_role(id_of(grower, "ann"), :grower))
    }

    if progress is :overdue { skip_to("2028-07-01T12:00:00Z") }

    may_get_bulbs = not is_grower or progress is :waiting | :confirmed | :overdue
    tab = signed_in("ann").open_tab("/account")
    expect tab.is_visible("My orders") == may_get_bulbs
    expect tab.is_visible("Postal address") == (may_get_bulbs or has_address)

    // Nobody is sent to a field that isn't there.
    tab.visit("/orders")
    expect may_get_bulbs or not tab.is_visible("Add your postal address")
  })
}
