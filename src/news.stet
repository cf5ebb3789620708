// Tells the family by email when a thread needs them, since a pause only lasts a day. A mail has
// the thread's question and a link, and never anything that was said in it.
import json { Json }
import smtp
import server/jobs
import server/mail
import server/saved_state { Tx }
import ./calendar
import ./mail_settings { Mailer }
import ./state { database, State, Thread }

pub type Event = started | paused(until: Moment) | resumed | two_days_left | closed

data Letter { recipient_id: Text, thread_id: Int, subject: Text, text: Text }
Letter is Json { is_saved = true }

data Letters {}

Letters is jobs.Queue {
  name = "news"
  Value = Letter
}

// Call this in the change that causes the event. It writes to everyone but whoever made that.
pub fn tell(db: State, edit tx: Tx, thread_id: Int, event: Event) {
  thread = db.threads.get(thread_id) else panic("an event is in a thread")
  (headline, text) = wording(event, thread, db.settings.time_zone)
  subject = "{headline}: {thread.title.words().list().join(" ")}"  // A subject is one line.
  for id in db.people.all().keys() {
    if id != tx.user_id {
      Letters {}.add(edit tx, id, Letter { recipient_id: id, thread_id, subject, text })
    }
  }
}

fn wording(event: Event, thread: Thread, time_zone: Str) -> (Text, Text) {
  deadline = calendar.in_words(time_zone, thread.deadline - 1m)
  match event {
    :started => ("To decide", "There's a new thread, which closes on {deadline}.")
    :paused(until) => (
      "Time-out",
      "This thread is paused until {calendar.in_words(time_zone, until)}. Meanwhile, each sibling may write one private statement.",
    )
    :resumed => ("The pause is over", "Any statements have appeared, and replies are open again.")
    :two_days_left => ("Two days left", "This thread closes on {deadline}.")
    :closed => ("Closed", "This thread has closed. You can see how it came out.")
  }
}

// A job calls this as a thread's last two days begin.
pub fn remind(edit db: State, edit tx: Tx, thread_id: Int) {
  db.reminders.remove(thread_id)
  if db.threads.get(thread_id) is some(thread) and not thread.is_closed(tx.now) {
    tell(db, edit tx, thread_id, :two_days_left)
  }
}

// Sends the letters until the server stops. account_mail logs what's wrong with the settings.
pub fn send_letters() {
  (mailer, site_url) = (mail_settings.mailer(), mail_settings.site_url()) catch _ { return }
  Letters {}.run_calls(database, :one_peer, job => send(mailer, site_url, job))
}

// If this fails, it's called again later.
fn send(mailer: Mailer, site_url: Href, job: jobs.Job<Letter>) {
  letter = job.value
  address = address_of(letter.recipient_id) else return
  link: Href = "{site_url}/threads/{letter.thread_id}"
  message = smtp.Mail {
    sender: smtp.Mailbox { name: "", address: mailer.sender },
    to: [smtp.Mailbox { name: "", address }],
    subject: letter.subject,
    text: "{letter.text}\n\n{link}\n\nYou can turn these emails off under Your account.\n",
  }

  jobs.require_sent(mail.try_send_smtp(mailer.relay, job.idempotency_key, message))
}

// Returns none if they shouldn't be written to. Until someone has accepted their invitation, their
// address may be a mistyped one that belongs to a stranger.
fn address_of(person_id: Str) -> smtp.Address? {
  person = try database.state().people.get(person_id)
  member = try database.members().get(person_id)
  if member.invited or person.is_removed or not person.wants_mail { return none }
  smtp.Address.parse_international(member.name)
}
