// A collector may have waited for years without looking, so the grower's decisions go by mail too.
import error
import json { Json }
import smtp
import server/backend { Tx }
import server/jobs
import server/mail
import ./mail_settings { Mailer }
import ./order { Order }
import ./state { database }

data News { order_number: Int }

News is Json { is_saved = true }

data NewsQueue {}

NewsQueue is jobs.Queue {
  name = "order_news"
  Value = News
}

// The mail is only sent if the change is saved.
pub fn tell_collector(edit tx: Tx, number: Int, order: Order) {
  NewsQueue {}.add(edit tx, order.collector_id, News { order_number: number })
}

// Sends the news until the server stops. account_mail logs what's wrong with the settings.
pub fn send_news() {
  (mailer, site_url) = (mail_settings.mailer(), mail_settings.site_url()) catch _ { return }
  NewsQueue {}.run_calls(database, :one_peer, job => send(mailer, site_url, job.value))
}

// This describes the order as it is now, so a mail that's late doesn't bring stale news.
fn send(mailer: Mailer, site_url: Href, news: News) {
  db = database.state()
  order = db.orders.get(news.order_number) else panic("an order is never erased")
  variety = db.varieties.get(order.variety_id) else panic("an order's variety is listed")
  (subject, body) = letter(order, variety.profile.name) else return
  collector = database.members().get(order.collector_id) else return
  address = smtp.Address.parse_international(collector.name)
    else fail jobs.give_up(error.other("bad address"))

  link: Href = "{site_url}/orders"
  message = smtp.Mail {
    sender: smtp.Mailbox { name: "Tulips Worth Waiting For", address: mailer.sender },
    to: [smtp.Mailbox { name: "", address }],
    subject,
    text: "{body}\n\n{link}\n",
  }

  with mail.Transport = mailer.relay { jobs.require_sent(mail.try_send("", message)) }
}

fn letter(order: Order, variety_name: Str) -> (Text, Text)? {
  yours = "Your order for {order.quantity.with_noun("bulb", "bulbs")} of {variety_name}"
  match order.status {
    :confirmed(_) => ("Your bulbs are ready", "{yours} is ready. Please check your postal address.")
    :posted(_) => ("Your bulbs are on their way", "{yours} has been posted.")
    :waiting => ("Your order is waiting again", "{yours} can't be sent yet. It has kept its place.")
    :declined(reason) => ("Your order was declined", "{yours} was declined: {reason}")
    :canceled => none
  }
}
