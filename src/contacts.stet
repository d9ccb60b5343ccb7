// Where to reach each donor. The export repeats this on every row, and the rows may disagree.
import ./gifts { Addressee, DonorId, Gift, asks_for_no_mail }

pub data Contact { addressee: Addressee, phone: Text = "" }

pub type Contacts { by_donor: Map<DonorId, Contact>, no_mail: Set<DonorId> }

// A donor's latest gift has the last word, unless it leaves a detail blank. A row on which no
// payment was ever made may be a mistake, so it only fills in what the others leave out.
pub fn Contacts.new(gifts: [Gift]) -> Contacts {
  claim every donor: DonorId {
    result.wants_no_mail(donor) == asks_for_no_mail(donor, gifts)
  }

  var by_donor = Map<DonorId, Contact>()
  for gift in gifts.sorted_by(
    each => (each.stands() or each.status is :bounced | :refunded, each.date)
  ) {
    edit contact = by_donor.get_or_insert(gift.donor, Contact { addressee: gift.addressee })
    contact.addressee.name = gift.addressee.name
    if not gift.addressee.address.is_empty() { contact.addressee.address = gift.addressee.address }
    if not gift.phone.is_empty() { contact.phone = gift.phone }
  }

  marked = gifts.filter(gift => gift.wants_no_mail)
  Contacts { by_donor, no_mail: Set.of(marked.map(gift => gift.donor)) }
}

pub fn Contacts.of_giver(self, gift: Gift) -> Contact {
  @by_donor.get(gift.donor) else panic("the contacts come from the same export as the gift")
}

// Returns none for a donor who's no longer in the export.
pub fn Contacts.get(self, donor: DonorId) -> Contact? { @by_donor.get(donor) }

// Any one of the donor's rows can say so, whatever its date or status.
pub fn Contacts.wants_no_mail(self, donor: DonorId) -> Bool { @no_mail.has(donor) }
