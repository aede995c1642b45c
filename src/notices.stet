// Mail about a file. It's in fixed words, so nothing private leaves the site, and no resident can
// put words in the village's mail. It has a link unless its reader may be unable to open that.
import error
import json { Json }
import smtp
import server/jobs
import server/mail
import server/saved_state { Tx }
import ../share/section { Resident }
import ./account
import ./mail_settings { Mailer }
import ./state { database }

pub table Topic      | subject: Str {
  asked              | "A fence next to you needs your answer"
  objected           | "A neighbor has objected to your fence"
  completed          | "Your fence file is complete"
  set_aside          | "A clerk has set aside your objection to a fence"
  reminder           | "Reminder: a fence next to you still needs your answer"
  dropped            | "A fence section that you objected to has left the plan"
  referred           | "Your fence file has been referred to the village board"
  referred_next_door | "A fence next to you has been referred to the village board"
  replaced           | "A clerk has taken your name off a fence section"
  withdrawn          | "A fence application that you objected to has been withdrawn"
}

data Notice { user_id: Text, file_id: Text, topic: Topic }
Notice is Json { is_saved = true }

data Notices {}

Notices is jobs.Queue {
  name = "notices"
  Value = Notice
}

// The mail is sent once this change has been saved, unless the account is disabled now or then.
pub fn add(edit tx: Tx, user_id: Str, file_id: Str, topic: Topic) {
  if account.is_disabled(tx.members, user_id) { return }
  Notices {}.add(edit tx, user_id, Notice { user_id, file_id, topic })
}

pub fn add_each(edit tx: Tx, residents: [Resident], file_id: Str, topic: Topic) {
  // For the rules' proofs (state_rules.stet).
  claim identical(tx.members, old tx.members)

  for resident in residents { add(edit tx, resident.id, file_id, topic) }
}

// Sends notices until the server stops. `account_mail.send_links` logs any fault in the settings.
pub fn send_all() {
  mailer = mail_settings.mailer() catch _ { return }
  site_url = mail_settings.site_url() catch _ { return }
  Notices {}.run_calls(database, :one_peer, job => send(mailer, site_url, job))
}

fn send(mailer: Mailer, site_url: Href, job: jobs.Job<Notice>) {
  Notice { user_id, file_id, topic } = job.value
  member = database.members().get(user_id) else return
  if member.disabled { return }
  address =
    smtp.Address.parse_international(member.name) else fail jobs.give_up(error.other("bad address"))
  details = match topic {
    :reminder if member.invited => "To answer, accept your invitation, or ask the clerk's office for a new one if it has expired."
    :asked | :reminder | :referred_next_door => sign_in_at("{site_url}/requests/{file_id}")
    :objected | :completed | :referred => sign_in_at("{site_url}/files/{file_id}")

    // They may no longer be able to open the file.
    :set_aside | :replaced => "The clerk's office can say why."
    :dropped => "It was removed, renamed or moved. The clerk's office can say more."
    :withdrawn => "Your objection wouldn't carry over to a new application."
  }

  message = smtp.Mail {
    sender: smtp.Mailbox { name: "Consent Along the Fence", address: mailer.sender },
    to: [smtp.Mailbox { name: "", address }],
    subject: topic.subject,
    text: "{topic.subject}. {details}\n",
  }

  with mail.Transport = mailer.relay {
    jobs.require_sent(mail.try_send(job.idempotency_key, message))
  }
}

fn sign_in_at(link: Href) -> Text { "Sign in to see the details:\n\n{link}" }
