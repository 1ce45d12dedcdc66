// The rules that every change has to follow, whichever mutation makes it. Each is tested before a
// change is saved, and for all but `offers_can_be_filled`, `stet prove` shows that no mutation can
// break it.
import time
import server/saved_state { Tx }
import ../share/offer { Offer, last_day_to_answer }
import ./calendar { today }
import ./line
import ./order { Order }
import ./roles { Role }
import ./served
import ./state { State }
import ./variety { Harvest, Variety }

// ## The bulbs

pub fn handovers_leave_enough(before: State, after: State) -> Bool {
  after.varieties.all_changes(before.varieties, (_, old_variety, new_variety) => {
    now = new_variety else return true
    was = old_variety else return now.total_sent == 0
    now.total_sent <= was.total_sent or now.bed.bulbs >= max(was.bed.keep, now.bed.keep)
  })
}

// The bulbs that are handed over come off this year's real count, and go back on if they're
// returned. Declining an earlier year's order lowers the total alone, and
// `harvests_match_their_orders` keeps one of this year's from doing that.
pub fn handovers_come_from_the_count(before: State, after: State, year: Int) -> Bool {
  after.varieties.all_changes(before.varieties, (_, old_variety, new_variety) => {
    (some(was), some(now)) = (old_variety, new_variety) else return true
    sent = now.total_sent - was.total_sent
    is_written_off = sent < 0 and now.bed == was.bed and now.harvests == was.harvests
    sent == 0
      or is_written_off
      or (was.is_lifted_in(year) and now.bed.bulbs == was.bed.bulbs - sent)
  })
}

// The two rules above go by a variety's total, which wouldn't move if one order were confirmed as
// another was declined. This one goes by the orders.
pub fn confirmed_orders_leave_enough(before: State, after: State, year: Int) -> Bool {
  after.orders.all_changes(before.orders, (_, old_order, new_order) => {
    now = new_order else return true
    if old_order?.is_served() == true or not now.is_served() { return true }
    after.varieties.get(now.variety_id) is some(variety)
      and variety.is_lifted_in(year)
      and variety.bed.bulbs >= variety.bed.keep
  })
}

// The bulbs only really leave when they're posted, and the count may be corrected before then. It's
// their own harvest that has to spare them, since any later number may include those very bulbs.
// Until their year is over, the bed has to have enough too.
pub fn parcels_leave_enough(before: State, after: State, year: Int) -> Bool {
  after.orders.all_changes(before.orders, (_, _, new_order) => {
    now = new_order else return true
    :posted(dug_in) = now.status else return true
    Variety { bed, harvests, .. } = after.varieties.get(now.variety_id) else return false
    harvests.any(harvest => harvest.year == dug_in and harvest.counted - harvest.sent >= bed.keep)
      and (dug_in < year or bed.bulbs >= bed.keep)
  })
}

// A count, a correction, a handover and replanting each leave just the bulbs that were counted and
// haven't gone. Only a bed that stays in the ground is free of its count.
pub fn beds_match_their_counts(before: State, after: State, year: Int) -> Bool {
  after.varieties.all_changes(before.varieties, (_, old_variety, new_variety) => {
    now = new_variety else return true
    was = old_variety else return not now.bed.is_lifted or matches_its_count(now)

    // The first release could leave last year's bed like this, by editing its bulbs.
    if was.bed.is_lifted and not matches_its_count(was) { return true }

    stays_planted = not was.bed.is_lifted and now.harvests == was.harvests
    matches_its_count(now)
      or (not now.bed.is_lifted and (stays_planted or now.current_harvest(year) is none))
  })
}

fn matches_its_count(variety: Variety) -> Bool {
  harvest = variety.harvests.last() else return false
  variety.bed.bulbs == harvest.counted - harvest.sent
    and variety.bed.summer == (if variety.bed.is_lifted { harvest.year } else { harvest.year + 1 })
}

// A loss or a gain that she has entered since replanting outlasts any change to this year's count,
// short of undoing it.
pub fn corrections_keep_edits(before: State, after: State, year: Int) -> Bool {
  after.varieties.all_changes(before.varieties, (_, old_variety, new_variety) => {
    (some(was), some(now)) = (old_variety, new_variety) else return true
    (some(old_gain), some(new_gain)) =
      (gain_since_count(was, year), gain_since_count(now, year)) else return true
    is_recounted = now.bed.is_lifted or now.harvests != was.harvests
    was.bed.is_lifted or not is_recounted or new_gain == old_gain
  })
}

fn gain_since_count(variety: Variety, year: Int) -> Int? {
  harvest = try variety.current_harvest(year)
  variety.bed.bulbs - (harvest.counted - harvest.sent)
}

// Only this year's harvest is ever added, changed or removed.
pub fn past_harvests_are_fixed(before: State, after: State, year: Int) -> Bool {
  after.varieties.all_changes(before.varieties, (_, old_variety, new_variety) => {
    now = new_variety else return true
    was = old_variety else return other_harvests(now, year).is_empty()
    other_harvests(now, year) == other_harvests(was, year)
  })
}

fn other_harvests(variety: Variety, year: Int) -> List<Harvest> {
  variety.harvests.filter(harvest => harvest.year != year)
}

pub fn harvests_stay_in_order(before: State, after: State) -> Bool {
  after.varieties.all_changes(before.varieties, (_, old_variety, new_variety) => {
    now = new_variety else return true
    are_in_order(now.harvests) or (old_variety is some(was) and not are_in_order(was.harvests))
  })
}

fn are_in_order(harvests: [Harvest]) -> Bool {
  claim result == every i in 0..harvests.size {
    every earlier in 0..i { harvests[earlier].year < harvests[i].year }
  }

  for i in 1..harvests.size {
    if harvests[i - 1].year >= harvests[i].year { return false }
  }

  true
}

// Once the year is over, neither its harvest nor the bulbs in its orders can change.
pub fn harvests_match_their_orders(before: State, after: State, year: Int) -> Bool {
  after.orders.totals_match(
    before.orders,
    key: order => order.variety_id,
    amount: order => if order.status == :confirmed(year) or order.status == :posted(year) {
      order.quantity
    } else {
      0
    },
    totals: after.varieties,
    totals_before: before.varieties,
    total: variety => variety.current_harvest(year)?.sent else 0,
  )
}

// ## The line

pub fn orders_are_served_in_sequence(before: State, after: State, date: time.Date) -> Bool {
  after.orders.all_changes(before.orders, (number, old_order, new_order) => {
    now = new_order else return true
    was_served = old_order?.is_served() == true
    if now.is_served() and not was_served {
      return not line.is_behind_another(after, now.variety_id, number, date)
    }

    is_taken_back = was_served and now.status is :waiting
    if not is_taken_back { return true }

    is_held = before.varieties.get(now.variety_id) is some(it) and it.bed.bulbs < it.bed.keep
    not served.has_later_confirmed(after, now.variety_id, number, date.year)
      and (is_held or not served.has_later_served(after, now.variety_id, number, date.year))
  })
}

pub fn new_orders_join_the_back(before: State, after: State) -> Bool {
  after.last_order_number >= before.last_order_number
    and after.orders.all_changes(before.orders, (number, old_order, _) => {
      old_order is not none or before.last_order_number < number <= after.last_order_number
    })
}

pub fn closed_varieties_take_no_orders(before: State, after: State) -> Bool {
  after.orders.all_changes(before.orders, (_, old_order, new_order) => {
    (none, some(placed)) = (old_order, new_order) else return true
    before.varieties.get(placed.variety_id)?.is_open == true
  })
}

// An order never grows, so the limit only needs testing when one joins the line or goes back in it.
pub fn nobody_waits_for_too_many(before: State, after: State) -> Bool {
  after.orders.all_changes(before.orders, (_, old_order, new_order) => {
    now = new_order else return true
    if now.status is not :waiting or old_order?.status == :waiting { return true }
    line.bulbs_awaited(after, now.variety_id, now.collector_id) <= 10
  })
}

// An order isn't erased either, or moved to another collector or variety.
pub fn orders_never_grow(before: State, after: State) -> Bool {
  after.orders.all_changes(before.orders, (_, old_order, new_order) => {
    was = old_order else return true
    now = new_order else return false
    now.quantity <= was.quantity
      and now.collector_id == was.collector_id
      and now.variety_id == was.variety_id
  })
}

pub fn closed_orders_stay_closed(before: State, after: State) -> Bool {
  after.orders.all_old_rows(before.orders, order => not order.is_closed())
}

// An order is confirmed with this year on it, and is then posted with that same year, which is what
// `parcels_leave_enough` goes by. It can only be taken back in that year, and declined in that or
// a later one.
pub fn orders_go_step_by_step(before: State, after: State, year: Int) -> Bool {
  after.orders.all_changes(before.orders, (_, old_order, new_order) => {
    now = new_order else return true
    was = old_order else return now.status is :waiting
    if now.status == was.status { return true }
    match now.status {
      :confirmed(confirmed_in) => was.status is :waiting and confirmed_in == year
      :posted(confirmed_in) => was.status == :confirmed(confirmed_in)
      :canceled => was.status is :waiting
      :waiting => was.status == :confirmed(year)
      :declined(_) =>
        was.status is :waiting or (was.status is :confirmed(confirmed_in) and confirmed_in <= year)
    }
  })
}

pub fn orders_have_varieties(before: State, after: State) -> Bool {
  State { varieties, orders, .. } = after
  orders.all_new_values(before.orders, order => order.variety_id, id => varieties.has(id))
    and varieties.all_changes(before.varieties, (id, _, _) => {
      varieties.has(id) or orders.count_by(it => it.variety, id) == 0
    })
}

// ## Offers

// An offer is made with its last day, and its order can't be confirmed while it's open or sits out.
// Only time makes it lapse. Only New Year ends the sitting out, or after a lapse, accepting late.
pub fn offers_go_step_by_step(before: State, after: State, date: time.Date) -> Bool {
  after.orders.all_changes(before.orders, (_, old_order, new_order) => {
    now = new_order else return true
    was = old_order else return now.offer is :not_made and now.lapsed_in.is_empty()
    if now.lapses(date) != was.lapses(date) { return false }
    (had, has) = (was.offer.as_of(date), now.offer.as_of(date))
    match (was.status is :waiting, now.status is :waiting) {
      (true, true) =>
        has == had or is_next_step(was, has, date, after.addresses.has(now.collector_id))
      (true, false) => has is :not_made and not (now.is_served() and had is :open(_) | :sat_out(_))
      (false, true) => has is :not_made
      (false, false) => true
    }
  })
}

fn is_next_step(order: Order, now: Offer, date: time.Date, has_address: Bool) -> Bool {
  was = order.offer.as_of(date)
  match now {
    :open(last_day) => was is :not_made and last_day == last_day_to_answer(date)
    :accepted(last_day) => was == :open(last_day) and has_address
    :accepted_late(year) => order.has_lapsed(date) and year == date.year and has_address
    :sat_out(year) => was.stands() and year == date.year
    :not_made => was.stands()
  }
}

// A choice to sit out is saved as one, and stays so. Otherwise it could pass for a lapse.
pub fn choices_are_remembered(before: State, after: State, date: time.Date) -> Bool {
  after.orders.all_changes(before.orders, (_, old_order, new_order) => {
    now = new_order else return true
    was = old_order else return now.chose_to_sit_out_in is none
    is_chosen = was.offer.as_of(date).stands() and now.offer.as_of(date) is :sat_out(_)
    now.chose_to_sit_out_in
      == (if is_chosen { some(Int(date.year)) } else { was.chose_to_sit_out_in })
  })
}

// The spare bulbs can fill each offer along with every earlier order that isn't sitting out. A line
// that's already short, as it may be once the clock has been set back, can still be changed.
pub fn offers_can_be_filled(before: State, after: State, date: time.Date) -> Bool {
  varieties_at_risk(before, after).all(id => {
    can_fill_offers(after, id, date) or not can_fill_offers(before, id, date)
  })
}

// Given the other rules, only a change to the variety, a new offer or a late acceptance can leave
// an offer without its bulbs. The store has no loop over the rows that changed, so `all_changes`
// serves as one here, and each `true` just tells it to go on.
fn varieties_at_risk(before: State, after: State) -> Set<Text> {
  var ids = Set<Text>()
  _ = after.varieties.all_changes(before.varieties, (id, _, _) => {
    ids.add(id)
    true
  })

  _ = after.orders.all_changes(before.orders, (_, old_order, new_order) => {
    if new_order is some(now)
        and now.offer is :open(_) | :accepted_late(_)
        and now.offer != old_order?.offer {
      ids.add(now.variety_id)
    }

    true
  })

  ids
}

// This adds the bulbs up by itself, so that it doesn't share a mistake with the forecast.
fn can_fill_offers(db: State, variety_id: Str, date: time.Date) -> Bool {
  if not line.may_have_offers(db, variety_id) { return true }
  bed = db.varieties.get(variety_id)?.bed.as_of(date) else return true
  var left = if bed.is_lifted { bed.bulbs - bed.keep } else { 0 }
  for (_, order) in line.waiting(db, variety_id) {
    offer = order.offer.as_of(date)
    if offer != :sat_out(bed.summer) { left -= order.quantity }
    if offer.stands() and left < 0 { return false }
  }

  true
}

// ## Who may do what

pub fn is_permitted(before: State, after: State, tx: Tx) -> Bool {
  may_change_names(before, after, tx)
    and after.addresses.all_changes(before.addresses, (id, _, _) => id == tx.user_id)
    and may_change_varieties(before, after, tx)
    and may_change_orders(before, after, tx)
}

fn is_by_grower(tx: Tx) -> Bool { tx.role >= Role.grower.rank() }

fn may_change_names(before: State, after: State, tx: Tx) -> Bool {
  is_by_grower(tx) or after.names.all_changes(before.names, (id, _, _) => id == tx.user_id)
}

fn may_change_varieties(before: State, after: State, tx: Tx) -> Bool {
  after.varieties.all_changes(before.varieties, (_, _, _) => is_by_grower(tx))
}

// Its collector places, reduces or cancels an order, and answers its offer. Every other decision is
// the grower's.
fn may_change_orders(before: State, after: State, tx: Tx) -> Bool {
  date = today(tx.now)
  after.orders.all_changes(before.orders, (_, old_order, new_order) => {
    now = new_order else return false
    is_own = now.collector_id == tx.user_id
    was = old_order else return is_own and now.status is :waiting
    if was.status is :waiting and now.status is :canceled { return is_own }
    if was.status is :waiting and now.status is :waiting {
      (had, has) = (was.offer.as_of(date), now.offer.as_of(date))
      is_answered = has != had and has is :accepted(_) | :accepted_late(_) | :sat_out(_)
      is_made_or_withdrawn = has != had and not is_answered
      is_for_grower = is_by_grower(tx)
        and not is_answered
        and now == Order { ..was, offer: now.offer, lapsed_in: now.lapsed_in }
      return is_for_grower or (is_own and not is_made_or_withdrawn)
    }

    is_by_grower(tx) and now.quantity == was.quantity and now.status is not :canceled
  })
}
