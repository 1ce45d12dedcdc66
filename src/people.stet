// What a grower does to other people's accounts. Growers can demote or disable each other. Nobody
// can change their own account, so a grower is always left.
//
// Nothing here sets a password or an address, since whoever can do that can sign in as anyone, and
// read what's private to them. People choose their own passwords, by a link that's mailed to them.
import fields
import server/backend { After, Staff, Tx }
import server/members
import server/password_reset
import ./account { UserName }
import ./account_mail
import ./roles { Role }
import ./state { database, State }

// If the role went to whoever joined first, a stranger could take over a new server. If no grower
// can sign in, a new ADMIN_EMAIL adds another, who can then disable the old ones.
pub fn add_first_grower() {
  members.add_admin_from_env_with(
    "ADMIN_EMAIL",
    "ADMIN_PASSWORD",
    database,
    Role.grower.rank(),
    (draft, grower) => { draft.state.names.insert(grower.id, "Grower") },
  )
}

pub data Person {
  key id: Text,
  name: Text,
  email: Text,
  role: Role,
  is_invited: Bool,
  is_disabled: Bool,
  may_change: Bool,
}

pub Person is fields.Fields

export query list(staff: Staff) -> List<Person> {
  database.members().list().items.map(member => Person {
    id: member.id,
    name: account.name_of(database.state(), member.id),
    email: member.name,
    role: roles.with_rank(member.role),
    is_invited: member.invited,
    is_disabled: member.disabled,
    may_change: member.id != staff.id,
  })
}

// Adds a member, and mails them a link. Until they've used it, inviting them again sends a new one.
// Checking the mail settings needs a port, which a transaction can't use. So this returns `After`,
// and Invitation's `save` is the transaction.
export mutation invite(_: Staff, name: UserName, email: Text, role: Role) -> After<Invitation, ()> {
  account_mail.check_can_send()
  After(Invitation { name, email, role })
}

data Invitation { name: UserName, email: Text, role: Role }

Invitation is backend.Change {
  fn save(self, staff: Staff, edit db: State, edit tx: Tx) {
    member = password_reset.invite(edit tx, @email, members.as_staff(staff), database)
    members.set_role(edit tx, member.id, @role.rank(), members.as_staff(staff), database)
    db.names.put(member.id, @name)
  }
}

// Removes someone who hasn't accepted, which ends their link and frees their address.
export mutation withdraw(staff: Staff, edit db: State, edit tx: Tx, id: Text) {
  members.withdraw_invitation(edit tx, id, members.as_staff(staff), database)
  db.names.remove(id)
}

// This and `set_disabled` return how many invitations they withdrew.
export mutation set_role(staff: Staff, edit db: State, edit tx: Tx, id: Text, role: Role) -> Int {
  is_demoted = role is not :grower and is_grower(tx, id)
  members.set_role(edit tx, id, role.rank(), members.as_staff(staff), database)
  if is_demoted { withdraw_other_growers(staff, edit db, edit tx, id) } else { 0 }
}

// For someone who has left. They're signed out and can't sign in, and their rows stay.
export mutation set_disabled(
  staff: Staff,
  edit db: State,
  edit tx: Tx,
  id: Text,
  is_disabled: Bool,
) -> Int {
  if not is_disabled {
    members.enable(edit tx, id, members.as_staff(staff), database)
    return 0
  }

  members.disable(edit tx, id, members.as_staff(staff), database)
  if is_grower(tx, id) { withdraw_other_growers(staff, edit db, edit tx, id) } else { 0 }
}

fn is_grower(tx: Tx, id: Str) -> Bool {
  tx.members.get(id) is some(member) and roles.with_rank(member.role) is :grower
}

// Any open invitation to be a grower could be her way back in, and nothing records who sent one.
// That includes one that has expired, since its holder can ask for a new link.
fn withdraw_other_growers(staff: Staff, edit db: State, edit tx: Tx, leaver_id: Str) -> Int {
  invitees = tx.members.list().items.filter(member => {
    member.invited and member.id != leaver_id and is_grower(tx, member.id)
  })

  for invitee in invitees { withdraw(staff, edit db, edit tx, invitee.id) }
  invitees.size
}
