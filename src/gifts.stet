// A gift, as one row of the export describes it.
import time { Date }
import ./money { Money }

pub type GiftId = Text
pub type DonorId = Text

pub type Status = paid | pending | bounced | refunded | void

// A name, and an address that may be empty or have several lines.
pub data Addressee { name: Text, address: Text = "" }

pub data Gift {
  id: GiftId,
  date: Date,
  amount: Money,
  status: Status = :paid,
  donor: DonorId,
  addressee: Addressee,
}

// A gift stands if the charity has the money.
pub fn Gift.stands(self) -> Bool { @status == :paid and @amount > 0 }
