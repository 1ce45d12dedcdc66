import calls { Seen }
import server/scenarios { Checkpoint, checkpoint, kill, set_peer, start, wait }
import ./account { joined }
import ./garden { ask, packed, plant, serve, the_grower }
import ./handovers
import ./main { play }

with scenarios

pub fn first_lines(since: Checkpoint, name: Str) -> List<Text> {
  since.outgoing_calls("MAIL {name}@example.com").map(sent => Text(sent.body.lines()[0]))
}

test "a collector is mailed each decision about their order, and nobody else is" {
  play(() => {
    (grower, ann, bo) = (the_grower(), joined("ann"), joined("bo"))
    id = plant(grower, bulbs: 15, is_lifted: true)
    (anns, bos, since) = (ask(ann, id, 3), ask(bo, id, 1), checkpoint())
    expect serve(grower, [anns, bos]) fails e and e.message.contains("that you keep")
    wait(10s)
    grower.send(Server.handovers.take_back(packed(anns)))
    wait(10s)
    grower.send(Server.handovers.decline(Seen.of(anns), "They have a virus."))
    wait(10s)
    expect first_lines(since, "ann") == [
      "Your order for 3 bulbs of Absalon is ready. Please check your postal address.",
      "Your order for 3 bulbs of Absalon can't be sent yet. It has kept its place.",
      "Your order for 3 bulbs of Absalon was declined: They have a virus.",
    ]
    expect first_lines(since, "bo").is_empty()
  })
}

test "the news outlasts a relay that's down, and a restart" {
  play(() => {
    grower = the_grower()
    ticket = ask(joined("ann"), plant(grower, bulbs: 15, is_lifted: true), 3)
    set_peer("smtp", :down)
    serve(grower, [ticket])
    wait(10s)
    kill()
    set_peer("smtp", :ok)
    since = checkpoint()
    start([])
    wait(15m)
    expect first_lines(since, "ann").size == 1
  })
}
