// The mail that tells a contributor that the council would like to quote them, has recorded what
// they said, or has published its report. An inbox may be shared, so a mail only has a link, and
// never anyone's words or where they spoke.
import error
import json { Json }
import smtp
import server/jobs
import server/mail
import server/saved_state { Tx }
import ./access
import ./mail_settings { Mailer }
import ./saved_rows { PointKey }
import ./state { State, database }

// Mail that's waiting to be sent is saved under these names.
type News = quotation_to_answer(number: Int) | report_published | record_to_confirm(number: Int)
data Notice { user_id: Text, consultation_id: Text, news: News }

News is Json { is_saved = true }
Notice is Json { is_saved = true }

data Notices {}

Notices is jobs.Queue {
  name = "notices"
  Value = Notice
}

pub fn ask_for_approval(db: State, edit tx: Tx, key: PointKey) {
  author_id = db.points.get(key)?.author_id else panic("a quoted point has an author")
  Notices {}.add(edit tx, author_id, Notice {
    user_id: author_id,
    consultation_id: key.0,
    news: :quotation_to_answer(key.1),
  })
}

pub fn ask_for_confirmation(edit tx: Tx, speaker_id: Text, key: PointKey) {
  Notices {}.add(edit tx, speaker_id, Notice {
    user_id: speaker_id,
    consultation_id: key.0,
    news: :record_to_confirm(key.1),
  })
}

// Any request that's still queued is replaced, so that they get one for each quotation or record.
pub fn ask_for_each_waiting(db: State, edit tx: Tx, author_id: Text) {
  Notices {}.remove_for(edit tx, author_id)
  for key in db.points.all_with_key(it => it.author, author_id).keys() {
    if db.quotations.get(key)?.consent == :waiting { ask_for_approval(db, edit tx, key) }
  }

  for key in access.records_to_confirm(db, author_id) {
    ask_for_confirmation(edit tx, author_id, key)
  }
}

// Each person is told once, however many points they raised or confirmed.
pub fn announce_report(db: State, edit tx: Tx, consultation_id: Str) {
  points = db.points.all().under(consultation_id).values()
  authors = points
    .filter(point => point.place is not :withdrawn)
    .filter_map(point => point.contributor_id())
  for user_id in Set.of(authors) {
    Notices {}.add(edit tx, consultation_id, Notice {
      user_id,
      consultation_id,
      news: :report_published,
    })
  }
}

// Sends the notices until the server stops. account_mail.stet logs it if the settings are wrong.
pub fn send_all() {
  mailer = mail_settings.mailer() catch _ { return }
  site_url = mail_settings.site_url() catch _ { return }
  Notices {}.run_calls(database, :one_peer, job => send(mailer, site_url, job))
}

fn send(mailer: Mailer, site_url: Href, job: jobs.Job<Notice>) {
  member = database.members().get(job.value.user_id) else return

  // They couldn't sign in to approve or confirm. They're asked when their account is enabled.
  if member.disabled and job.value.news is not :report_published { return }
  address =
    smtp.Address.parse_international(member.name) else fail jobs.give_up(error.other("bad address"))
  (subject, text) = wording(site_url, job.value)
  message = smtp.Mail {
    sender: smtp.Mailbox { name: "", address: mailer.sender },
    to: [smtp.Mailbox { name: "", address }],
    subject,
    text,
  }

  jobs.require_sent(mail.try_send_smtp(mailer.relay, job.idempotency_key, message))
}

// Returns a mail's subject and its text.
fn wording(site_url: Href, notice: Notice) -> (Text, Text) {
  match notice.news {
    :quotation_to_answer(number) => {
      link: Href = "{site_url}/my-points/{notice.consultation_id}/{number}"
      (
        "May the council quote you?",
        "Kia ora,\n\nThe council would like to quote you in a report, and won't unless you approve. Please read the paragraph, and give your answer:\n\n{link}\n",
      )
    }
    :record_to_confirm(number) => {
      link: Href = "{site_url}/my-points/{notice.consultation_id}/{number}/record"
      (
        "Is this what you said?",
        "Kia ora,\n\nCouncil staff have recorded a point as yours, and won't quote it unless you confirm it. Please read it, and confirm it, correct it or say that it wasn't you:\n\n{link}\n\nIf you've been invited and have no password yet, open your invitation first.\n",
      )
    }
    :report_published => {
      link: Href = "{site_url}/reports/{notice.consultation_id}"
      (
        "The council has published its report",
        "Kia ora,\n\nThank you for your kōrero. The report says what became of every point that was raised:\n\n{link}\n",
      )
    }
  }
}
