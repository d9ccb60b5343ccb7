// Decides which of a run's new receipts and statements are kept for the files, and not mailed.
import ./cancellations
import ./contacts { Contacts }
import ./papers { Paper }

// `after` is `before` as today's run leaves it, followed by the new papers.
pub fn keep_papers<P: Paper>(before: [P], edit after: List<P>, contacts: Contacts) {
  // A new one is kept only if its own donor wants no mail.
  claim every new in after[before.size..] {
    if new.header().is_kept { contacts.wants_no_mail(new.header().donor) }
  }

  needed = cancellations.must_be_mailed(before, after, contacts)
  for edit new in after[before.size..] {
    header = new.header()
    new.set_kept(contacts.wants_no_mail(header.donor) and not needed.has(header.number))
  }
}
