// A collector may have waited for years without looking, so the grower's decisions go by mail too.
import error
import json { Json }
import smtp
import time
import zone
import server/backend { Tx }
import server/jobs
import server/mail
import ./calendar { today }
import ./mail_settings { Mailer }
import ./order { Order, Status }
import ./state { database }

type Topic = decision | offer | withdrawal

data News { order_number: Int, topic: Topic = :decision }

News is Json { is_saved = true }

data NewsQueue {}

NewsQueue is jobs.Queue {
  name = "order_news"
  Value = News
}

data OfferQueue {}

OfferQueue is jobs.Queue {
  name = "offers"
  Value = News
}

// The mail is only sent if the change is saved.
pub fn tell_collector(edit tx: Tx, number: Int, order: Order) {
  NewsQueue {}.add(edit tx, order.collector_id, News { order_number: number })
}

pub fn tell_of_offer(edit tx: Tx, number: Int, order: Order) {
  OfferQueue {}.add(edit tx, order.collector_id, News { order_number: number, topic: :offer })
}

pub fn tell_of_withdrawal(edit tx: Tx, number: Int, order: Order) {
  NewsQueue {}.add(edit tx, order.collector_id, News { order_number: number, topic: :withdrawal })
}

// The library's own limits would give a mail up after three days, or at the first refusal.
const persistent: jobs.Options = jobs.Options { give_up: :not_ever }

// An address that's gone for good shouldn't be tried for ever.
const time_to_keep_trying = 24h * 31

// Sends the news until the server stops. account_mail logs what's wrong with the settings.
pub fn send_news() {
  (mailer, site_url) = (mail_settings.mailer(), mail_settings.site_url()) catch _ { return }
  NewsQueue {}.run_calls(database, :one_peer, options: persistent, job => {
    send(mailer, site_url, job.value) catch e {
      if Clock.now() - job.added_at > time_to_keep_trying { fail jobs.give_up(e) }
      fail e
    }
  })
}

// A collector who misses this mail is passed over, so it's tried until they answer or it's too
// late.
pub fn send_offers() {
  (mailer, site_url) = (mail_settings.mailer(), mail_settings.site_url()) catch _ { return }
  OfferQueue {}.run_calls(database, :one_peer, options: persistent, job => {
    send(mailer, site_url, job.value)
  })
}

fn send(mailer: Mailer, site_url: Href, news: News) {
  (collector_id, (subject, body)) = current_letter(news) else return
  collector = database.members().get(collector_id) else return
  address = smtp.Address.parse_international(collector.name)
    else fail jobs.give_up(error.other("bad address"))

  link: Href = "{site_url}/orders"
  message = smtp.Mail {
    sender: smtp.Mailbox { name: "Tulips Worth Waiting For", address: mailer.sender },
    to: [smtp.Mailbox { name: "", address }],
    subject,
    text: "{body}\n\n{link}\n",
  }

  // The collector may answer while a slow relay is still taking the mail.
  jobs.require_sent(
    mail.try_send_smtp_if(mailer.relay, "", message, () => current_letter(news) is not none)
  )
}

// Returns the collector's id and their letter. That describes the order as it is now, so a mail
// that's late doesn't bring stale news.
fn current_letter(news: News) -> (Text, (Text, Text))? {
  db = database.state()
  order = db.orders.get(news.order_number) else panic("an order is never erased")
  variety = db.varieties.get(order.variety_id) else panic("an order's variety is listed")
  (order.collector_id, try letter(order, variety.profile.name, news.topic, today(Clock.now())))
}

fn letter(order: Order, variety_name: Str, topic: Topic, date: time.Date) -> (Text, Text)? {
  // Only an offer that's still unanswered is asked about, and always with its own last day.
  claim before offer_letter(_, last_day) { order.offer == :open(last_day) and date <= last_day }
  claim if topic is :offer {
    (result is not none) == (order.offer is :open(day) and date <= day)
  }

  yours = "Your order for {order.quantity.with_noun("bulb", "bulbs")} of {variety_name}"
  offer = order.offer.as_of(date)
  match topic {
    :offer if offer is :open(last_day) => offer_letter(yours, last_day)
    :offer => none
    _ if offer.stands() => none
    :decision => decision_letter(yours, order.status)
    :withdrawal if order.status is not :waiting => none
    :withdrawal => (
      "Your offer was withdrawn",
      "{yours} can't be filled just now, so its offer has been withdrawn. It has kept its place.",
    )
  }
}

fn offer_letter(yours: Str, last_day: time.Date) -> (Text, Text) {
  day = zone.format("%-d %B %Y", last_day.start_of_day())
  paragraphs: List<Text> = [
    "{yours} can be filled this summer. Do you still want it? The last day to answer is {day}, until midnight in the Netherlands.",
    "Accept it under My orders, or sit this summer out. If you don't answer, your order sits out. It then keeps its place, but later orders may go first.",
  ]

  ("Do you still want your bulbs?", paragraphs.join("\n\n"))
}

fn decision_letter(yours: Str, status: Status) -> (Text, Text)? {
  match status {
    :confirmed(_) => ("Your bulbs are ready", "{yours} is ready. Please check your postal address.")
    :posted(_) => ("Your bulbs are on their way", "{yours} has been posted.")
    :waiting => ("Your order is waiting again", "{yours} can't be sent yet. It has kept its place.")
    :declined(reason) => ("Your order was declined", "{yours} was declined: {reason}")
    :canceled => none
  }
}
