// Mails a household when something has happened that it should look at. A mail names nobody, since
// phones and mailboxes are often shared. A household without an account is visited instead.
import error
import json { Json }
import smtp
import server/backend { Tx }
import server/jobs
import server/mail
import server/rate
import ./mail_settings { Mailer }
import ./state { Pairing, State, database }

pub table Notice | subject: Str {
  confirmed      | "You can now ask for a host"
  asked          | "A household has asked to shelter with you"
  changed        | "One of your arrangements has changed"
  same_cluster   | "One of your arrangements is no longer safe"
}

pub Notice is Json { is_saved = true }

data Job { account_id: Text, notice: Notice }
Job is Json { is_saved = true }

// Each kind of mail to each household is queued and counted by itself, so that a warning never
// waits behind lesser news.
fn Job.line(self) -> Text { "{@account_id} {@notice.name}" }

// This keeps one household from flooding another, and still lets a host hear at once of a request
// for each of 30 beds.
const allowance = rate.Rate { name: "notices", n: 1, per: 1h, burst: 30 }

data Notices {}

Notices is jobs.Queue {
  name = "notices"
  Value = Job
}

// Nobody is mailed about what they've just done themselves.
pub fn mail_to(edit tx: Tx, household_id: Str, notice: Notice) {
  if household_id != tx.user_id and tx.members.get(household_id) is not none {
    job = Job { account_id: household_id, notice }

    // One that's still waiting would say just the same.
    Notices {}.remove_for(edit tx, job.line())
    Notices {}.add(edit tx, job.line(), job)
  }
}

// Gives a household news of an arrangement, by mail if it has an account, and else by a visit.
// Leave out the household in whose name the step was taken.
pub fn tell(edit db: State, edit tx: Tx, household_id: Str, notice: Notice) {
  mail_to(edit tx, household_id, notice)
  db.add_news(tx.now, household_id, is_warning: notice is :same_cluster)
}

pub fn tell_each(edit db: State, edit tx: Tx, household_ids: [Text], notice: Notice) {
  for id in household_ids {
    invariant db.keeps_turns_of(old db)

    tell(edit db, edit tx, id, notice)
  }
}

// Tells both households of each of these arrangements.
pub fn tell_both(edit db: State, edit tx: Tx, pairings: [Pairing], notice: Notice) {
  for pairing in pairings {
    invariant db.keeps_turns_of(old db)

    tell(edit db, edit tx, pairing.guest_id, notice)
    tell(edit db, edit tx, pairing.host_id, notice)
  }
}

// Sends the notices until the server stops. account_mail.stet logs what's wrong with the settings.
pub fn send_all() {
  (mailer, site_url) = (mail_settings.mailer(), mail_settings.site_url()) catch _ { return }
  Notices {}.run_calls(
    database,
    :one_peer,
    job => send_if_allowed(mailer, site_url, job.value, job.idempotency_key),

    // A full mailbox or a sending limit can look like a refusal that's final.
    options: jobs.Options { give_up: :not_ever },
  )
}

// A mail that's over the allowance is put off, and never dropped.
fn send_if_allowed(mailer: Mailer, site_url: Href, job: Job, key: Str) {
  receipt = rate.try_charge(allowance, job.line(), 1) else fail jobs.again_in(10m)
  send(mailer, site_url, job, key) catch problem {
    rate.refund(allowance, take receipt)
    fail problem
  }

  rate.commit(take receipt)
}

// If this fails, it's called again later.
fn send(mailer: Mailer, site_url: Href, job: Job, key: Str) {
  member = database.members().get(job.account_id) else return
  if member.disabled { return }
  address =
    smtp.Address.parse_international(member.name) else fail jobs.give_up(error.other("bad address"))
  message = smtp.Mail {
    sender: smtp.Mailbox { name: "A Bed Across the Firebreak", address: mailer.sender },
    to: [smtp.Mailbox { name: "", address }],
    subject: job.notice.subject,
    text: "{job.notice.subject}.\n\nSign in to see more: {site_url}\n",
  }

  with mail.Transport = mailer.relay { jobs.require_sent(mail.try_send(key, message)) }
}
