// What the server saves, and the rules that it follows. Rows are held in memory, and each change is
// synced to a log on disk before the reply is sent.
import unicode
import server/members
import server/private_rows { Private }
import server/saved_state
import server/store
import ./calendar { today }
import ./order { Order }
import ./roles { Role }
import ./rules
import ./variety { Variety }

// A form shows the message that follows each `where`.
pub type UserName = Text
  where not it.is_blank() and it.char_count() <= 100, "Enter a name of up to 100 characters."

pub type Address = Text where it.char_count() <= 300, "Keep the address to 300 characters."

pub data VarietyIndexes { name: store.Index<Text> }

pub VarietyIndexes is store.Indexes<Text, Variety> {
  fn add_keys(edit self, _id: Text, variety: Variety) {
    @name.add_unique(unicode.name_key(variety.profile.name))
  }
}

// `line` has just the waiting orders, `offered` those that were saved with an offer, and `served`
// the confirmed and posted ones, all by their variety. `awaited` has the waiting orders by their
// collector.
pub data OrderIndexes {
  line: store.Index<Text>,
  offered: store.Index<Text>,
  served: store.Index<Text>,
  awaited: store.Index<Text>,
  variety: store.Index<Text>,
  collector: store.Index<Text>,
}

pub OrderIndexes is store.Indexes<Int, Order> {
  fn add_keys(edit self, _number: Int, order: Order) {
    if order.status is :waiting {
      @line.add(order.variety_id)
      @awaited.add(order.collector_id)
    }

    if order.offer.stands() { @offered.add(order.variety_id) }
    if order.is_served() { @served.add(order.variety_id) }
    @variety.add(order.variety_id)
    @collector.add(order.collector_id)
  }
}

pub type State {
  pub names: store.Table<Text, UserName> = store.Table(),              // by user id
  pub addresses: store.Table<Text, Private<Address>> = store.Table(),  // by user id
  pub varieties: store.Table<Text, Variety, store.InMemory, VarietyIndexes> = store.Table(),
  pub orders: store.Table<Int, Order, store.InMemory, OrderIndexes> = store.Table(),  // by number
  pub last_order_number: Int = 0,
}

pub State is store.Tables

pub const database = saved_state.Database<State>.new()

// Users sign in with an email address that they've shown is theirs. Their session is in a cookie.
pub const store_options: saved_state.Options = saved_state.Options {
  members: members.Options {
    token_transport: :cookie,
    names: :confirmed_emails,
    // So that a grower who leaves can be removed by another.
    top_role: Role.grower.rank(),
  },
}

pub State is saved_state.Stored {
  keeps_members = true
  keeps_jobs = true
  staff_role = Role.grower.rank()  // The lowest rank for an export that takes `Staff`.

  // This runs after every change, and if a rule is broken, nothing is saved. The groups are those
  // of rules.stet. When a change breaks several rules, the log and state.tests see only the first.
  // So the line comes before the bulbs, whose sums are also upset by an order that's out of step.
  // The order can sway the search for a proof too, so run `stet prove --thorough` if you change it.
  fn rules(before: State, after: State, edit tx: saved_state.Tx) {
    // A new table won't compile until it's listed here, which is a reminder to give it a rule.
    State { names: _, addresses: _, varieties: _, orders: _, last_order_number: _ } = after

    date = today(tx.now)
    year = date.year

    // ## The line

    orders_are_served_in_sequence = tx.keeps_rule(
      "orders are served in sequence",
      rules.orders_are_served_in_sequence(before, after, date),
    )
    proved require orders_are_served_in_sequence

    new_orders_join_the_back = tx.keeps_rule(
      "a new order joins the back of the line",
      rules.new_orders_join_the_back(before, after),
    )
    proved require new_orders_join_the_back

    closed_varieties_take_no_orders = tx.keeps_rule(
      "a closed variety takes no new order",
      rules.closed_varieties_take_no_orders(before, after),
    )
    proved require closed_varieties_take_no_orders

    nobody_waits_for_too_many = tx.keeps_rule(
      "nobody waits for more than ten of a variety",
      rules.nobody_waits_for_too_many(before, after),
    )
    proved require nobody_waits_for_too_many

    orders_never_grow =
      tx.keeps_rule("an order never grows or changes hands", rules.orders_never_grow(before, after))
    proved require orders_never_grow

    closed_orders_stay_closed =
      tx.keeps_rule("a closed order stays closed", rules.closed_orders_stay_closed(before, after))
    proved require closed_orders_stay_closed

    orders_go_step_by_step = tx.keeps_rule(
      "an order goes step by step, and keeps its year",
      rules.orders_go_step_by_step(before, after, year),
    )
    proved require orders_go_step_by_step

    // ## The bulbs

    handovers_leave_enough = tx.keeps_rule(
      "no handover goes below the number to keep",
      rules.handovers_leave_enough(before, after),
    )
    proved require handovers_leave_enough

    handovers_come_from_the_count = tx.keeps_rule(
      "a handover comes off this year's count",
      rules.handovers_come_from_the_count(before, after, year),
    )
    proved require handovers_come_from_the_count

    confirmed_orders_leave_enough = tx.keeps_rule(
      "an order is only confirmed from spare bulbs",
      rules.confirmed_orders_leave_enough(before, after, year),
    )
    proved require confirmed_orders_leave_enough

    parcels_leave_enough = tx.keeps_rule(
      "a parcel leaves the number to keep",
      rules.parcels_leave_enough(before, after, year),
    )
    proved require parcels_leave_enough

    beds_match_their_counts = tx.keeps_rule(
      "a bed has what was counted and hasn't gone",
      rules.beds_match_their_counts(before, after, year),
    )
    proved require beds_match_their_counts

    corrections_keep_edits = tx.keeps_rule(
      "a correction never wipes out a loss or a gain",
      rules.corrections_keep_edits(before, after, year),
    )
    proved require corrections_keep_edits

    past_harvests_are_fixed = tx.keeps_rule(
      "only this year's harvest changes",
      rules.past_harvests_are_fixed(before, after, year),
    )
    proved require past_harvests_are_fixed

    harvests_stay_in_order = tx.keeps_rule(
      "each harvest is later than the last",
      rules.harvests_stay_in_order(before, after),
    )
    proved require harvests_stay_in_order

    harvests_match_their_orders = tx.keeps_rule(
      "a harvest's handovers match the orders of its year",
      rules.harvests_match_their_orders(before, after, year),
    )
    proved require harvests_match_their_orders

    // ## Offers

    offers_go_step_by_step =
      tx.keeps_rule("an offer goes step by step", rules.offers_go_step_by_step(before, after, date))
    proved require offers_go_step_by_step

    choices_are_remembered = tx.keeps_rule(
      "a choice to sit out is remembered",
      rules.choices_are_remembered(before, after, date),
    )
    proved require choices_are_remembered

    // This is the only rule that's checked without being proved.
    tx.guard_rule(
      "the spare bulbs can fill every offer",
      rules.offers_can_be_filled(before, after, date),
    )

    // ## Who may do what

    is_permitted =
      tx.keeps_rule("nobody decides for someone else", rules.is_permitted(before, after, tx))
    proved require is_permitted
  }

  fn invariants(before: State, after: State, edit checks: saved_state.Checks) {
    // This ties the rules about bulbs to the orders, so that none is served without its bulbs.
    adds_up = after.orders.totals_match(
      before.orders,
      key: order => order.variety_id,
      amount: order => if order.is_served() { order.quantity } else { 0 },
      totals: after.varieties,
      totals_before: before.varieties,
      total: variety => variety.total_sent,
    )
    totals_match_their_orders =
      checks.keeps_rule("the bulbs that were sent match the orders", adds_up)
    proved require totals_match_their_orders

    orders_have_varieties =
      checks.keeps_rule("an order's variety is listed", rules.orders_have_varieties(before, after))
    proved require orders_have_varieties
  }
}
