// A collector may have waited for years without looking, so the grower's decisions go by mail too.
import error
import json { Json }
import smtp
import time
import zone
import server/backend { Tx }
import server/jobs
import server/mail
import ./calendar { today }
import ./mail_settings { Mailer }
import ./order { Order, Status }
import ./state { State, database }

type Topic = decision | offer | withdrawal

// The first release only mailed decisions, and saved no topic.
data News { order_number: Int, topic: Topic = :decision }

News is Json { is_saved = true }

fn News.order(self, db: State) -> Order {
  db.orders.get(@order_number) else panic("an order is never erased")
}

data NewsQueue {}

NewsQueue is jobs.Queue {
  name = "order_news"
  Value = News
}

data OfferQueue {}

OfferQueue is jobs.Queue {
  name = "offers"
  Value = News
}

// Each of these mails is only sent if the change is saved.
pub fn tell_of_decision(edit tx: Tx, number: Int, order: Order) {
  NewsQueue {}.add(edit tx, order.collector_id, News { order_number: number, topic: :decision })
}

pub fn tell_of_offer(edit tx: Tx, number: Int, order: Order) {
  OfferQueue {}.add(edit tx, order.collector_id, News { order_number: number, topic: :offer })
}

pub fn tell_of_withdrawal(edit tx: Tx, number: Int, order: Order) {
  NewsQueue {}.add(edit tx, order.collector_id, News { order_number: number, topic: :withdrawal })
}

// The library's own limits would give a mail up after three days, or at the first refusal.
const persistent: jobs.Options = jobs.Options { give_up: :not_ever }

// Sends the decisions and withdrawals. An address that's gone for good shouldn't be tried for ever.
pub fn send_news() { send_queued(NewsQueue {}, time_to_keep_trying: 24h * 31) }

// A collector who misses this mail is passed over, so it's tried until they answer or it's too
// late.
pub fn send_offers() { send_queued(OfferQueue {}, time_to_keep_trying: none) }

// Runs until the server stops. account_mail logs what's wrong with the settings.
fn send_queued<Q: jobs.Queue of News>(queue: Q, time_to_keep_trying: Duration?) {
  (mailer, site_url) = (mail_settings.mailer(), mail_settings.site_url()) catch _ { return }
  queue.run_calls(database, :one_peer, options: persistent, job => {
    send(mailer, site_url, job.value) catch e {
      if time_to_keep_trying is some(limit) and Clock.now() - job.added_at > limit {
        fail jobs.give_up(e)
      }

      fail e
    }
  })
}

fn send(mailer: Mailer, site_url: Href, news: News) {
  Letter { subject, body } = current_letter(news) else return
  collector = database.members().get(news.order(database.state()).collector_id) else return
  address = smtp.Address.parse_international(collector.name)
    else fail jobs.give_up(error.other("bad address"))

  link: Href = "{site_url}/orders"
  message = smtp.Mail {
    sender: smtp.Mailbox { name: "Tulips Worth Waiting For", address: mailer.sender },
    to: [smtp.Mailbox { name: "", address }],
    subject,
    text: "{body}\n\n{link}\n",
  }

  // The collector may answer while a slow relay is still taking the mail.
  jobs.require_sent(
    mail.try_send_smtp_if(mailer.relay, "", message, () => current_letter(news) is not none)
  )
}

data Letter { subject: Text, body: Text }

// This describes the order as it is now, so a mail that's late doesn't bring stale news.
fn current_letter(news: News) -> Letter? {
  db = database.state()
  order = news.order(db)
  variety = db.varieties.get(order.variety_id) else panic("an order's variety is listed")
  letter(order, variety.profile.name, news.topic, today(Clock.now()))
}

// Returns none if there's no longer anything to tell.
fn letter(order: Order, variety_name: Str, topic: Topic, date: time.Date) -> Letter? {
  // Only an offer that's still unanswered is asked about, and always with its own last day.
  claim before offer_letter(_, last_day) { order.offer == :open(last_day) and date <= last_day }
  claim if topic is :offer {
    (result is not none) == (order.offer is :open(day) and date <= day)
  }

  yours = "Your order for {order.quantity.with_noun("bulb", "bulbs")} of {variety_name}"
  offer = order.offer.as_of(date)

  // A decision or a withdrawal leaves an order with no offer, so one that stands was made since.
  // That has a mail of its own, which the older news would contradict.
  has_newer_offer = offer.stands()
  match topic {
    :offer => if offer is :open(last_day) { offer_letter(yours, last_day) } else { none }
    :decision => if has_newer_offer { none } else { decision_letter(yours, order.status) }
    :withdrawal => if has_newer_offer { none } else { withdrawal_letter(yours, order.status) }
  }
}

fn offer_letter(yours: Str, last_day: time.Date) -> Letter {
  day = zone.format("%-d %B %Y", last_day.start_of_day())
  paragraphs: List<Text> = [
    "{yours} can be filled this summer. Do you still want it? The last day to answer is {day}, until midnight in the Netherlands.",
    "Accept it under My orders, or sit this summer out. If you don't answer, your order sits out. It then keeps its place, but later orders may go first.",
  ]

  Letter { subject: "Do you still want your bulbs?", body: paragraphs.join("\n\n") }
}

// A collector who has canceled since doesn't need telling.
fn decision_letter(yours: Str, status: Status) -> Letter? {
  match status {
    :confirmed(_) => Letter {
      subject: "Your bulbs are ready",
      body: "{yours} is ready. Please check your postal address.",
    }
    :posted(_) => Letter {
      subject: "Your bulbs are on their way",
      body: "{yours} has been posted.",
    }
    :waiting => Letter {
      subject: "Your order is waiting again",
      body: "{yours} can't be sent yet. It has kept its place.",
    }
    :declined(reason) => Letter {
      subject: "Your order was declined",
      body: "{yours} was declined: {reason}",
    }
    :canceled => none
  }
}

// An order that has left the line since has no place to keep.
fn withdrawal_letter(yours: Str, status: Status) -> Letter? {
  if status is not :waiting { return none }
  Letter {
    subject: "Your offer was withdrawn",
    body: "{yours} can't be filled just now, so its offer has been withdrawn. It has kept its place.",
  }
}
