// What the server does as a collector places, reduces and cancels orders.
import calls { Edit }
import tasks
import server/scenarios { anonymous, kill, start }
import ./account { joined }
import ./catalog
import ./garden { ask, outlook, plant, the_grower }
import ./main { play }
import ./varieties { Details }

with scenarios

test "a collector who asks for more keeps their place, and the extra joins the back" {
  play(() => {
    (id, ann, bo) = (plant(the_grower()), joined("ann"), joined("bo"))
    _ = (ask(ann, id, 3), ask(bo, id, 2), ask(ann, id, 4))
    expect outlook(ann) == ["3 at 1 in 2028", "4 at 3 in 2029"]
    expect outlook(bo) == ["2 at 2 in 2028"]
    expect bo.send(Server.catalog.list())[0].soonest_year == 2030
  })
}

test "an order that shrinks keeps its place, and can't grow back" {
  play(() => {
    (id, ann, bo) = (plant(the_grower()), joined("ann"), joined("bo"))
    (ticket, _) = (ask(ann, id, 3), ask(bo, id, 2))
    ann.send(Server.orders.take_fewer(Seen.of(ticket), 1))
    expect outlook(ann) == ["1 at 1 in 2027"]

    growing = Server.orders.take_fewer(Seen.of(Ticket { ..ticket, quantity: 1 }), 2)
    expect ann.send(growing) fails e and e.message.contains("An order can't grow.")
    expect ann.send(Server.orders.cancel(Seen.of(ticket))) fails e and e.code == "changed_elsewhere"
  })
}

test "a collector who cancels and orders again starts from the back" {
  play(() => {
    (id, ann, bo) = (plant(the_grower()), joined("ann"), joined("bo"))
    (canceling, _) = (Server.orders.cancel(Seen.of(ask(ann, id, 3))), ask(bo, id, 1))
    ann.send(canceling)
    _ = ask(ann, id, 3)
    expect outlook(bo) == ["1 at 1 in 2027"]
    expect outlook(ann) == ["3 canceled", "3 at 2 in 2028"]
    expect ann.send(canceling) fails e and e.message == "That order has been canceled."
  })
}

test "a collector can wait for ten bulbs of each variety" {
  play(() => {
    (grower, ann) = (the_grower(), joined("ann"))
    id = plant(grower)
    _ = (ask(ann, plant(grower, "Insulinde"), 10), ask(ann, id, 6))
    expect ask(ann, id, 5) fails e and e.message.contains("already waiting for 6")
    _ = ask(ann, id, 4)
  })
}

test "nobody else can change an order, and only a collector can place one" {
  play(() => {
    (grower, ann) = (the_grower(), joined("ann"))
    id = plant(grower)
    seen = Seen.of(ask(ann, id, 3))
    for other in [joined("bo"), copy grower] {
      expect other.send(Server.orders.cancel(seen)) fails e and e.kind is :not_found
      expect other.send(Server.orders.take_fewer(seen, 1)) fails e and e.kind is :not_found
    }

    ordering = Server.orders.place(id, Seen.of(0), 1)
    expect grower.send(ordering) fails e and e.kind is :forbidden
    expect anonymous().send(ordering) fails e and e.kind is :signed_out
  })
}

test "a variety that has orders can be closed, which keeps its line, but not removed" {
  play(() => {
    (grower, ann) = (the_grower(), joined("ann"))
    id = plant(grower)
    (saved, _) = (grower.send(Server.varieties.details(id)), ask(ann, id, 3))
    expect grower.send(Server.varieties.remove(id, Seen.of(saved))) fails e
      and e.message.contains("Close it to new orders instead.")
    _ = grower.send(Server.varieties.update(id, Edit.of(saved, Details {
      ..saved,
      is_open: false,
    })))

    expect ask(ann, id, 1) fails e and e.message == "Absalon is closed to new orders."
    expect outlook(ann) == ["3 at 1 in 2028"]
  })
}

test "collectors who order at once each get a place of their own, and just one" {
  play(() => {
    id = plant(the_grower())
    collectors = ["ann", "bo", "cy"].map(name => joined(name))
    simulate(only: [], () => {
      // Each of them orders from two devices.
      _ = tasks.map_index(
        6,
        i => collectors[i % 3].post_call(Server.orders.place(id, Seen.of(0), 2)),
      )
    })

    expect collectors.flat_map(collector => outlook(collector)).sorted()
      == ["2 at 1 in 2028", "2 at 2 in 2028", "2 at 3 in 2029"]
  })
}

test "an order is saved once through a crash, and the line carries on after a restart" {
  play(() => {
    (id, ann, bo) = (plant(the_grower()), joined("ann"), joined("bo"))
    same_call = ann.with_header("idempotency-key", "first-order")
    ordering = Server.orders.place(id, Seen.of(0), 3)
    _ = simulate(() => same_call.post_call(ordering))
    _ = same_call.send(ordering)
    kill()
    start([])
    _ = ask(bo, id, 2)
    expect outlook(ann) == ["3 at 1 in 2028"] and outlook(bo) == ["2 at 2 in 2028"]
  })
}
