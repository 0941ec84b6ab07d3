// The notice that goes to a paused user's fallback address.
import smtp
import ./addresses
import ./grace { Grace }
import ./instant { Instant }
import ./notice { Notice }

pub table Unusable | message: Str {
  missing          | "the list has no fallback address"
  invalid          | "the fallback address isn't a valid one"
  bounced          | "mail to the fallback address has bounced, so it needs another"
}

// A relay would accept more mail for an address that has bounced, and that would restart the clock
// of a user who still hadn't been told.
pub fn choose_address(period: Grace, listed: Text?) -> smtp.Address {
  claim if succeeds {
    listed == result.as_str() and every sent in period.notices {
      not (addresses.are_same(sent.recipient, result.as_str()) and sent.has(:failed))
    }
  }

  text = listed else fail Unusable.missing
  if period.notices.any(sent => sent.is_to(text) and sent.has(:failed)) { fail Unusable.bounced }
  smtp.Address.parse_international(text) else fail Unusable.invalid
}

pub spec fn is_draft(record: Notice) -> Bool {
  record.kind is :fallback and record.accepted_at is none and record.events.is_empty()
}

pub spec fn is_only_to(message: smtp.Mail, address: Str) -> Bool {
  message.to.size == 1
    and message.to[0].address.as_str() == address
    and message.cc.is_empty()
    and message.bcc.is_empty()
}

// Whether a report on this mail would name this record.
pub spec fn is_record_of(record: Notice, message: smtp.Mail) -> Bool {
  message.message_id == record.message_id and is_only_to(message, record.recipient)
}

// Returns the ledger's record of a notice that's about to be sent.
pub fn draft(sender: smtp.Address, to: smtp.Address, unique_id: Str, now: Instant) -> Notice {
  claim result.told_at() is none
  claim is_draft(result) and result.recipient == to.as_str() and result.sent_at == now

  domain = sender.as_str().cut_last('@').1 else panic("the sender's address has a domain")
  Notice {
    kind: :fallback,
    message_id: "{unique_id}@{domain}",
    recipient: to.as_str(),
    sent_at: now,
  }
}

// The clock stays paused until this is accepted, so it can only give the earliest deadline.
pub fn compose(
  period: Grace,
  sender: smtp.Address,
  to: smtp.Address,
  message_id: Str,
) -> smtp.Mail {
  claim result.message_id == message_id and is_only_to(result, to.as_str())

  smtp.Mail {
    sender: smtp.Mailbox { name: "", address: sender },
    to: [smtp.Mailbox { name: "", address: to }],
    subject: "Storage quota deadline for {period.user}",
    message_id,
    headers: [smtp.Header { name: "Auto-Submitted", value: "auto-generated" }],
    text: """
      The account {period.user} is over its storage quota.

      We sent a warning, but couldn't confirm that it reached you, so we paused
      your grace period. It starts again with this notice.

      Old deadline: {instant.format(period.deadline)}
      New deadline: {instant.format(period.new_deadline())} at the earliest

      These times are in UTC. Please get back under your quota before the new
      deadline.

      """,
  }
}
