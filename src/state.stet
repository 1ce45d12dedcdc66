// What the server saves, and the rules that it follows. Rows are held in memory, and each change is
// synced to a log on disk before the reply is sent.
import unicode
import server/members
import server/private_rows { Private }
import server/saved_state
import server/store
import ./calendar { today }
import ./order { Order }
import ./roles { Role }
import ./rules
import ./variety { Variety }

// A form shows the message that follows each `where`.
pub type UserName = Text
  where not it.is_blank() and it.char_count() <= 100, "Enter a name of up to 100 characters."

pub type Address = Text where it.char_count() <= 300, "Keep the address to 300 characters."

pub data VarietyIndexes { name: store.Index<Text> }

pub VarietyIndexes is store.Indexes<Text, Variety> {
  fn add_keys(edit self, _id: Text, variety: Variety) {
    @name.add_unique(unicode.name_key(variety.profile.name))
  }
}

// `line` has just the waiting orders, `offered` those that were saved with an offer, and `served`
// the confirmed and posted ones, all by their variety. `awaited` has the waiting orders by their
// collector.
pub data OrderIndexes {
  line: store.Index<Text>,
  offered: store.Index<Text>,
  served: store.Index<Text>,
  awaited: store.Index<Text>,
  variety: store.Index<Text>,
  collector: store.Index<Text>,
}

pub OrderIndexes is store.Indexes<Int, Order> {
  fn add_keys(edit self, _number: Int, order: Order) {
    if order.status is :waiting {
      @line.add(order.variety_id)
      @awaited.add(order.collector_id)
    }

    if order.offer.stands() { @offered.add(order.variety_id) }
    if order.is_served() { @served.add(order.variety_id) }
    @variety.add(order.variety_id)
    @collector.add(order.collector_id)
  }
}

pub type State {
  pub names: store.Table<Text, UserName> = store.Table(),              // by user id
  pub addresses: store.Table<Text, Private<Address>> = store.Table(),  // by user id
  pub varieties: store.Table<Text, Variety, store.InMemory, VarietyIndexes> = store.Table(),
  pub orders: store.Table<Int, Order, store.InMemory, OrderIndexes> = store.Table(),  // by number
  pub last_order_number: Int = 0,
}

pub State is store.Tables

pub const database = saved_state.Database<State>.new()

// Users sign in with an email address that they've shown is theirs. Their session is in a cookie.
pub const store_options: saved_state.Options = saved_state.Options {
  members: members.Options {
    token_transport: :cookie,
    names: :confirmed_emails,
    // So that a grower who leaves can be removed by another.
    top_role: Role.grower.rank(),
  },
}

pub State is saved_state.Stored {
  keeps_members = true
  keeps_jobs = true
  staff_role = Role.grower.rank()  // The lowest rank for an export that takes `Staff`.

  // This runs after every change. If a rule is broken, nothing is saved.
  fn rules(before: State, after: State, edit tx: saved_state.Tx) {
    // A new table won't compile until it's listed here, which is a reminder to give it a rule.
    State { names: _, addresses: _, varieties: _, orders: _, last_order_number: _ } = after

    date = today(tx.now)
    year = date.year
    leaves_enough = rules.handovers_leave_enough(before, after)
    kept_bulbs = tx.keeps_rule("no handover goes below the number to keep", leaves_enough)
    proved require kept_bulbs

    is_counted = rules.handovers_come_from_the_count(before, after, year)
    kept_count = tx.keeps_rule("a handover comes off this year's count", is_counted)
    proved require kept_count

    in_sequence = rules.orders_are_served_in_sequence(before, after, date)
    kept_sequence = tx.keeps_rule("orders are served in sequence", in_sequence)
    proved require kept_sequence

    joins_the_back = rules.new_orders_join_the_back(before, after)
    kept_joining = tx.keeps_rule("a new order joins the back of the line", joins_the_back)
    proved require kept_joining

    is_open = rules.closed_varieties_take_no_orders(before, after)
    kept_open = tx.keeps_rule("a closed variety takes no new order", is_open)
    proved require kept_open

    within_limit = rules.nobody_waits_for_too_many(before, after)
    kept_limit = tx.keeps_rule("nobody waits for more than ten of a variety", within_limit)
    proved require kept_limit

    never_grows = rules.orders_never_grow(before, after)
    kept_sizes = tx.keeps_rule("an order never grows or changes hands", never_grows)
    proved require kept_sizes

    stays_closed = rules.closed_orders_stay_closed(before, after)
    kept_closed = tx.keeps_rule("a closed order stays closed", stays_closed)
    proved require kept_closed

    step_by_step = rules.orders_go_step_by_step(before, after, year)
    kept_steps = tx.keeps_rule("an order goes step by step, and keeps its year", step_by_step)
    proved require kept_steps

    can_be_spared = rules.confirmed_orders_leave_enough(before, after, year)
    kept_spare = tx.keeps_rule("an order is only confirmed from spare bulbs", can_be_spared)
    proved require kept_spare

    can_leave = rules.parcels_leave_enough(before, after, year)
    kept_parcels = tx.keeps_rule("a parcel leaves the number to keep", can_leave)
    proved require kept_parcels

    is_permitted = rules.is_permitted(before, after, tx)
    kept_roles = tx.keeps_rule("nobody decides for someone else", is_permitted)
    proved require kept_roles

    beds_match = rules.beds_match_their_counts(before, after, year)
    kept_beds = tx.keeps_rule("a bed has what was counted and hasn't gone", beds_match)
    proved require kept_beds

    keeps_edits = rules.corrections_keep_edits(before, after, year)
    kept_edits = tx.keeps_rule("a correction never wipes out a loss or a gain", keeps_edits)
    proved require kept_edits

    past_is_fixed = rules.past_harvests_are_fixed(before, after, year)
    kept_past = tx.keeps_rule("only this year's harvest changes", past_is_fixed)
    proved require kept_past

    in_order = rules.harvests_stay_in_order(before, after)
    kept_order = tx.keeps_rule("each harvest is later than the last", in_order)
    proved require kept_order

    harvests_match = rules.harvests_match_their_orders(before, after, year)
    kept_harvests =
      tx.keeps_rule("a harvest's handovers match the orders of its year", harvests_match)
    proved require kept_harvests

    offers_in_step = rules.offers_go_step_by_step(before, after, date)
    kept_offers = tx.keeps_rule("an offer goes step by step", offers_in_step)
    proved require kept_offers

    are_remembered = rules.choices_are_remembered(before, after, date)
    kept_choices = tx.keeps_rule("a choice to sit out is remembered", are_remembered)
    proved require kept_choices

    // This is the only rule that's checked without being proved.
    tx.guard_rule(
      "the spare bulbs can fill every offer",
      rules.offers_can_be_filled(before, after, date),
    )
  }

  fn invariants(before: State, after: State, edit checks: saved_state.Checks) {
    // This ties the rules about bulbs to the orders, so that none is served without its bulbs.
    adds_up = after.orders.totals_match(
      before.orders,
      key: order => order.variety_id,
      amount: order => if order.is_served() { order.quantity } else { 0 },
      totals: after.varieties,
      totals_before: before.varieties,
      total: variety => variety.total_sent,
    )
    kept_totals = checks.keeps_rule("the bulbs that were sent match the orders", adds_up)
    proved require kept_totals

    has_variety = rules.orders_have_varieties(before, after)
    kept_varieties = checks.keeps_rule("an order's variety is listed", has_variety)
    proved require kept_varieties
  }
}
