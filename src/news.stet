// Tells the family by email when a thread needs them, since a pause only lasts a day. A mail has
// the thread's question and a link, and never anything that was said in it. They're also told of
// each change to who's in the family, since that changes who decides.
import json { Json }
import smtp
import server/jobs
import server/mail
import server/saved_state { Tx }
import ./calendar
import ./mail_settings { Mailer }
import ./state { database, Person, State, Thread }

pub type Event =
  | started
  | paused(until: Moment)
  | resumed
  | two_days_left
  | closed(is_in_force: Bool)

data Letter { recipient_id: Text, thread_id: Int, subject: Text, text: Text }
Letter is Json { is_saved = true }

data Letters {}

Letters is jobs.Queue {
  name = "news"
  Value = Letter
}

const something_is_asked = "Something is asked of you, which only you can accept or decline."

// Call this in the change that causes the event. It writes to everyone but whoever made that.
pub fn tell(db: State, edit tx: Tx, thread_id: Int, event: Event) {
  thread = db.threads.get(thread_id) else panic("an event is in a thread")
  (headline, text) = wording(event, thread, db.settings.time_zone)
  subject = "{headline}: {one_line(thread.title)}"
  for id in db.people.all().keys() {
    if id != tx.user_id {
      is_asked = event is :closed(true) and db.asks(thread_id, id)
      body = if is_asked { "{text} {something_is_asked}" } else { copy text }
      Letters {}.add(edit tx, id, Letter { recipient_id: id, thread_id, subject, text: body })
    }
  }
}

fn wording(event: Event, thread: Thread, time_zone: Str) -> (Text, Text) {
  deadline = calendar.in_words(time_zone, thread.deadline - 1m)
  match event {
    :started if thread.is_urgent() => (
      "To decide urgently",
      "There's a new thread, which closes on {deadline}. It's urgent, so it needs everyone to back the same proposal.",
    )
    :started => ("To decide", "There's a new thread, which closes on {deadline}.")
    :paused(until) => (
      "Time-out",
      "This thread is paused until {calendar.in_words(time_zone, until)}. Meanwhile, each sibling may write one private statement.",
    )
    :resumed => ("The pause is over", "Any statements have appeared, and replies are open again.")
    :two_days_left => ("Two days left", "This thread closes on {deadline}.")
    :closed(_) => ("Closed", "This thread has closed. You can see how it came out.")
  }
}

// A job calls this as a thread's last two days begin.
pub fn remind(edit db: State, edit tx: Tx, thread_id: Int) {
  db.reminders.remove(thread_id)
  if db.threads.get(thread_id) is some(thread) and not thread.is_closed(tx.now) {
    tell(db, edit tx, thread_id, :two_days_left)
  }
}

// ## Changes to the family

data Notice { recipient_id: Text, subject: Text, text: Text }
Notice is Json { is_saved = true }

data Notices {}

Notices is jobs.Queue {
  name = "family news"
  Value = Notice
}

// Call this as a moderator changes someone's row, which is none while they have no invitation. The
// readers are chosen now, so that removing one can't stop a notice that's on its way to them.
pub fn tell_of_change(db: State, edit tx: Tx, person_id: Str, was: Person?, person: Person?) {
  deed = deed_in_words(was, person) else return
  sentence = "{db.person(tx.user_id).name} {deed}"
  subject = "Family: {one_line(sentence)}"
  text = "On {calendar.in_words(db.settings.time_zone, tx.now)}, {sentence}."
  for (id, reader) in db.people.all().to_list() {
    was_in_family = id == person_id and was?.is_removed == false
    has_accepted = tx.members.get(id)?.invited == false
    if id != tx.user_id and has_accepted and (was_in_family or not reader.is_removed) {
      Notices {}.add(edit tx, id, Notice { recipient_id: id, subject, text })
    }
  }
}

// Returns none if their place in the family is as it was.
fn deed_in_words(before: Person?, after: Person?) -> Text? {
  claim (result is none)
    == (before?.role == after?.role and before?.is_removed == after?.is_removed)

  person = after else return "took back {(try before).name}'s invitation"
  (name, role) = (person.name, person.role.name)
  was = before else return "invited {name} as a {role}"
  if person.is_removed != was.is_removed {
    return if person.is_removed { "removed {name}" } else { "let {name} back in as a {role}" }
  }

  if person.role != was.role { "made {name} a {role}" } else { none }
}

// ## Sending

// A subject can't have a line break.
fn one_line(text: Str) -> Text { text.words().list().join(" ") }

// Sends the letters until the server stops. account_mail logs what's wrong with the settings.
pub fn send_letters() {
  (mailer, site_url) = (mail_settings.mailer(), mail_settings.site_url()) catch _ { return }
  Letters {}.run_calls(database, :one_peer, job => {
    Letter { recipient_id, thread_id, subject, text } = job.value
    if database.state().role_of(recipient_id) is none { return }
    link: Href = "{site_url}/threads/{thread_id}"
    send(mailer, job.idempotency_key, recipient_id, subject, text, link)
  })
}

// A notice has to arrive, so it's tried for as long as the relay is down.
pub fn send_notices() {
  (mailer, site_url) = (mail_settings.mailer(), mail_settings.site_url()) catch _ { return }
  Notices {}.run_calls(
    database,
    :one_peer,
    job => {
      Notice { recipient_id, subject, text } = job.value
      send(mailer, job.idempotency_key, recipient_id, subject, text, site_url)
    },
    options: jobs.Options { give_up: :not_ever },
  )
}

// If this fails, it's called again later with the same key.
fn send(mailer: Mailer, key: Str, recipient_id: Str, subject: Str, text: Str, link: Href) {
  address = address_of(recipient_id) else return
  message = smtp.Mail {
    sender: smtp.Mailbox { name: "", address: mailer.sender },
    to: [smtp.Mailbox { name: "", address }],
    subject,
    text: "{text}\n\n{link}\n\nYou can turn these emails off under Your account.\n",
  }

  jobs.require_sent(mail.try_send_smtp(mailer.relay, key, message))
}

// Returns none if they shouldn't be written to. Until someone has accepted their invitation, their
// address may be a mistyped one that belongs to a stranger.
fn address_of(person_id: Str) -> smtp.Address? {
  person = try database.state().people.get(person_id)
  member = try database.members().get(person_id)
  if member.invited or not person.wants_mail { return none }
  smtp.Address.parse_international(member.name)
}
