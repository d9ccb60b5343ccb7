// Decides which of a run's new receipts are kept for the files, and not mailed.
import ./cancellations
import ./contacts { Contacts }
import ./receipts { Receipt }

// `after` is `before` as today's run leaves it, followed by the new ones.
pub fn keep_receipts(before: [Receipt], edit after: List<Receipt>, contacts: Contacts) {
  needed = cancellations.receipts_needed(before, after, contacts)
  for edit new in after[before.size..] {
    new.is_kept = contacts.wants_no_mail(new.donor) and not needed.has(new.number)
  }
}
