// Decides which of a run's new receipts and statements are kept for the files, and not mailed.
import ./cancellations
import ./contacts { Contacts }
import ./receipts { Receipt }
import ./statements { Statement }

// `after` is `before` as today's run leaves it, followed by the new ones.
pub fn keep_receipts(before: [Receipt], edit after: List<Receipt>, contacts: Contacts) {
  // A new one is kept only if its own donor wants no mail.
  claim every new in after[before.size..] {
    if new.is_kept { contacts.wants_no_mail(new.donor) }
  }

  needed = cancellations.must_be_mailed(before, after, contacts)
  for edit new in after[before.size..] {
    new.is_kept = contacts.wants_no_mail(new.donor) and not needed.has(new.number)
  }
}

pub fn keep_statements(before: [Statement], edit after: List<Statement>, contacts: Contacts) {
  // A new one is kept only if its own donor wants no mail.
  claim every new in after[before.size..] {
    if new.is_kept { contacts.wants_no_mail(new.donor) }
  }

  needed = cancellations.must_be_mailed(before, after, contacts)
  for edit new in after[before.size..] {
    new.is_kept = contacts.wants_no_mail(new.donor) and not needed.has(new.number)
  }
}
