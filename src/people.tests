import calls
import tasks
import test_tabs { css, open_tab }
import server/scenarios { TestClient, anonymous, checkpoint, move_clock }
import ./account { joined, mailed_code, signed_in }
import ./main { play }
import ./people
import ./reset
import ./roles { Role }

// Returns someone whom the grower has invited, and their account's id.
pub fn invited(name: Str, role: Role = :collector) -> (TestClient, Text) {
  grower = signed_in("grower")
  accept(send_invitation(grower, name, role))
  (signed_in(name), id_of(grower, name))
}

// Returns the code in its link.
fn send_invitation(grower: TestClient, name: Str, role: Role) -> Text {
  since = checkpoint()
  grower.send(Server.people.invite(name, "{name}@example.com", role))
  mailed_code(name, since)
}

fn accept(code: Str) {
  anonymous().send(Server.reset.set_password(code, "a-password"))
}

fn names(grower: TestClient) -> List<Text> {
  grower.send(Server.people.list()).map(person => person.name).sorted()
}

pub fn id_of(grower: TestClient, name: Str) -> Text {
  everyone = grower.send(Server.people.list())
  copy (everyone.first_where(it => it.email == "{name}@example.com") else panic("not listed")).id
}

test "a grower invites another, demotes them, and disables them" with scenarios, test_tabs {
  play(() => {
    (office, since) = (signed_in("grower").open_tab("/account"), checkpoint())
    office.click("People")
    office.type("Their name", "ann")
    office.type("Their email", "ann@example.com")
    office.type("Their role", "grower")
    office.click("Invite")
    anonymous().send(Server.reset.set_password(mailed_code("ann", since), "a-password"))

    ann = signed_in("ann")
    expect ann.send(Server.people.list()).size == 2
    office.click("Manage ann@example.com")
    office.click("Make collector")
    office.click("Change role")
    expect ann.send(Server.people.list()) fails e and e.kind is :forbidden
    office.click("Manage ann@example.com")
    office.click("Disable")
    expect ann.send(Server.people.list()) fails e and e.kind is :signed_out
  })
}

test "withdrawing an invitation ends its link, and frees its address" with scenarios, test_tabs {
  play(() => {
    (grower, since) = (signed_in("grower"), checkpoint())
    grower.send(Server.people.invite("Annie", "ann@example.com", :grower))
    (office, code) = (grower.open_tab("/people"), mailed_code("ann", since))
    office.click("Manage ann@example.com")
    office.click("Withdraw invitation")
    expect not office.is_visible("ann@example.com")
    expect anonymous().send(Server.reset.set_password(code, "a-password")) fails e
      and e.kind is :invalid

    // Whoever joins with that address gets neither the invitation's name nor its role.
    ann = joined("ann")
    expect ann.send(Server.account.my_name()) == "ann" and not ann.send(Server.account.is_grower())
  })
}

test "only a grower withdraws an invitation, and only until it's accepted" with scenarios {
  play(() => {
    (grower, (ann, ann_id)) = (signed_in("grower"), invited("ann"))
    grower.send(Server.people.invite("bo", "bo@example.com", :collector))
    before = grower.send(Server.people.list())
    expect ann.send(Server.people.withdraw(id_of(grower, "bo"))) fails e and e.kind is :forbidden
    expect grower.send(Server.people.withdraw(ann_id)) fails e and e.kind is :invalid
    expect grower.send(Server.people.list()) == before
    expect ann.send(Server.account.my_name()) == "ann"
  })
}

test "a collector can't give a role, or change anyone's account" with scenarios {
  play(() => {
    ((ann, _), _) = (invited("ann"), invited("bo"))
    inviting = Server.people.invite("cy", "cy@example.com", :grower)
    expect ann.send(inviting) fails e and e.kind is :forbidden
    for person in signed_in("grower").send(Server.people.list()) {
      expect ann.send(Server.people.set_disabled(person.id, true)) fails e and e.kind is :forbidden
      expect ann.send(Server.people.set_role(person.id, :grower)) fails e and e.kind is :forbidden
    }
  })
}

test "a grower can disable another, even the first, but not herself" with scenarios {
  play(() => {
    ((ann, ann_id), first) = (invited("ann", :grower), signed_in("grower"))
    _ = ann.send(Server.people.set_disabled(id_of(ann, "grower"), true))
    expect first.send(Server.people.list()) fails e and e.kind is :signed_out
    expect ann.send(Server.people.set_disabled(ann_id, true)) fails e and e.kind is :forbidden
  })
}

test "disabling or demoting a grower ends the invitations to be one, whoever sent them"
    with scenarios {
  play(() => {
    (first, (second, second_id)) = (signed_in("grower"), invited("ann", :grower))
    hers = send_invitation(second, "bo", :grower)
    collectors = send_invitation(second, "cy", :collector)
    own = send_invitation(first, "di", :grower)
    if each(true, false) {
      _ = first.send(Server.people.set_disabled(second_id, true))
      _ = first.send(Server.people.set_disabled(second_id, false))
    } else {
      _ = first.send(Server.people.set_role(second_id, :collector))
      _ = first.send(Server.people.set_role(second_id, :grower))
    }

    expect names(first) == ["Grower", "ann", "cy"]
    for code in [hers, own] { expect accept(code) fails e and e.kind is :invalid }
    accept(collectors)
    expect not signed_in("cy").send(Server.account.is_grower())
  })
}

test "People says that the invitations will be withdrawn, and then how many were"
    with scenarios, test_tabs {
  play(() => {
    (grower, _) = (signed_in("grower"), invited("ann", :grower))
    for name in ["bo", "cy"] { _ = send_invitation(grower, name, :grower) }
    warning = "withdraws every other unaccepted invitation to be a grower"
    office = grower.open_tab("/people")
    expect office.has_text(css("main"), warning)
    office.click("Manage ann@example.com")
    if each(true, false) {
      office.click("Disable")
    } else {
      office.click("Make collector")
      expect office.has_text(css("dialog"), warning)
      office.click("Change role")
    }

    expect office.is_visible("Withdrew 2 invitations to be a grower.")
    expect not office.is_visible("bo@example.com") and not office.is_visible("cy@example.com")
  })
}

test "disabling a collector withdraws nothing" with scenarios {
  play(() => {
    (grower, (_, ann_id)) = (signed_in("grower"), invited("ann"))
    code = send_invitation(grower, "bo", :grower)
    _ = grower.send(Server.people.set_disabled(ann_id, true))
    accept(code)
    expect signed_in("bo").send(Server.account.is_grower())
  })
}

type AccountChange = disable | enable | demote | promote

fn changing(change: AccountChange, id: Str) -> calls.ExportCall<Int> {
  match change {
    :disable => Server.people.set_disabled(id, true)
    :enable => Server.people.set_disabled(id, false)
    :demote => Server.people.set_role(id, :collector)
    :promote => Server.people.set_role(id, :grower)
  }
}

// Returns the names of those who could become growers, each by a different way.
fn invite_in_every_way(grower: TestClient) -> List<Text> {
  _ = send_invitation(grower, "expired", :grower)
  move_clock(24h * 8)  // They could still ask for a new link.
  _ = send_invitation(grower, "direct", :grower)
  for name in ["collector", "promoted", "disabled"] {
    _ = send_invitation(grower, name, :collector)
  }

  _ = grower.send(changing(:disable, id_of(grower, "disabled")))
  for name in ["promoted", "disabled"] { _ = grower.send(changing(:promote, id_of(grower, name))) }
  ["expired", "direct", "promoted", "disabled"]
}

test "any change that takes a grower's power leaves no other way in, and removes nobody else"
    with scenarios {
  set_time_limit(2m)
  (role, has_accepted, is_disabled) = (each(Role.all), each(true, false), each(false, true))
  change = each(AccountChange.all)
  play(() => {
    grower = signed_in("grower")
    code = send_invitation(grower, "ann", role)
    if has_accepted { accept(code) }
    ann_id = id_of(grower, "ann")
    if is_disabled { _ = grower.send(changing(:disable, ann_id)) }
    _ = invited("accepted", :grower)
    would_be_growers = invite_in_every_way(grower)

    before = grower.send(Server.people.list())
    withdrawn = grower.send(changing(change, ann_id))
    gone: List<Text> = if role is :grower and change is :disable | :demote {
      would_be_growers
    } else {
      []
    }

    after = grower.send(Server.people.list())
    expect withdrawn == gone.size and after.any(it => it.id == ann_id)
    expect after.filter(it => it.id != ann_id)
      == before.filter(it => it.id != ann_id and not gone.has(it.name))
  })
}

test "an invitation that's sent or accepted as its grower is removed isn't left open"
    with scenarios {
  play(() => {
    (first, (second, second_id)) = (signed_in("grower"), invited("ann", :grower))
    racers = [
      anonymous()
        .new_call(Server.reset.set_password(send_invitation(second, "bo", :grower), "a-password")),
      second.new_call(Server.people.invite("cy", "cy@example.com", :grower)),
      first.new_call(changing(each(:disable, :demote), second_id)),
    ]

    replies = simulate(only: [], () => tasks.map_index(3, i => racers[i].send().status()))
    expect replies[2] == 200
    expect names(first)
      == (if replies[0] == 200 { ["Grower", "ann", "bo"] } else { ["Grower", "ann"] })
    expect not first.send(Server.people.list()).any(it => it.is_invited)
  })
}

test "a long list of people is complete, and the last invitation is withdrawn like the first"
    with scenarios, test_tabs {
  set_time_limit(2m)
  play(() => {
    (grower, (_, ann_id)) = (signed_in("grower"), invited("ann", :grower))
    invitees = List.filled_by(250, i => Text("guest{i.zero_pad(3)}"))
    for name in invitees {
      grower.send(Server.people.invite(name, "{name}@example.com", :grower))
    }

    expect names(grower) == ["Grower", "ann"] + invitees
    expect grower.open_tab("/people").has_text(css("main"), "of 252")
    expect grower.send(changing(:disable, ann_id)) == 250
    expect names(grower) == ["Grower", "ann"]
  })
}
