// Gets an email to the mail relay, in order and only while it's still wanted. Whether it's wanted
// is for notices.stet to say.
import error
import smtp
import server/jobs
import server/mail
import server/slots
import ./letters { Letter, Screen }
import ./mail_settings

// A letter, the address that it goes to, and the circle that it links to.
pub data Envelope { letter: Letter, to: Text, circle_id: Text }

// Emails in one `lane` go one at a time, so that a slow one can't be overtaken and have the last
// word. `wanted_now` gives the email as it would be worded now, or none if it should be dropped.
// It's asked while the email waits, when its turn comes, and just before the relay has all of it.
// If this fails, its job is tried again later, for about three days.
pub fn send_in_order(lane: Str, wanted_now: readonly fn() -> Envelope?) {
  // A lane has 1 slot, and `none` gives up the wait for it. The queue tries only eight emails at a
  // time, so unwanted ones that stayed behind a slow one would hold up everyone else's.
  is_sent = slots.run_when_free(lane, () => if wanted_now() is none { none } else { 1 }, 1m, () => {
    envelope = wanted_now() else return false
    hand_to_relay(envelope, () => wanted_now() == envelope)
  })

  if is_sent != true and wanted_now() is not none {
    fail error.other("the email was kept waiting, or its words changed as it was being sent")
  }
}

// Returns false, with nothing sent, if `is_unchanged` says no when the relay has all but the last
// line.
fn hand_to_relay(envelope: Envelope, is_unchanged: fn() -> Bool) -> Bool {
  Envelope { letter, to, circle_id } = envelope
  mailer = mail_settings.mailer()
  address = smtp.Address.parse_international(to) else fail jobs.give_up(error.other("bad address"))
  message = smtp.Mail {
    sender: smtp.Mailbox { name: "Ask Once", address: mailer.sender },
    to: [smtp.Mailbox { name: "", address }],
    subject: letter.subject,
    text: "{letter.text}\n\n{link_to(letter.screen, circle_id)}\n",
  }

  var is_wanted = true
  verdict = mail.try_send_smtp_if(mailer.relay, "", message, () => {
    is_wanted = is_unchanged()
    is_wanted
  })

  if not is_wanted { return false }

  // A full mailbox or a spent quota sounds as final as a bad address, so any refusal is tried
  // again.
  if verdict is :give_up(refusal, _) { fail refusal }
  jobs.require_sent(verdict)
  true
}

fn link_to(screen: Screen, circle_id: Str) -> Href {
  site = mail_settings.site_url()
  match screen {
    :board => "{site}/family/{circle_id}"
    :roster => "{site}/family/{circle_id}/people"
    :helping => "{site}/helping/{circle_id}"
    :offer => "{site}/helping/{circle_id}/offer"
  }
}
