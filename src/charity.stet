// The settings that a charity edits by hand, in its office's settings.json.
import json { Json }
import time { Date }
import ./layout
import ./money { Money }

pub type Name = Text where not it.is_blank(), "can't be blank"

pub data Charity {
  name: Name,
  address: Text = "",
  registration: Text = "",
  signed_by: Text = "",
  receipt_statement: Text = "No goods or services were provided in return.",
  currency: Text = "$",
  appeal_start: Date? = none,  // Earlier gifts were dealt with by other means.
  combine_days: Size = 3,
  lapsed_months: Size = 18,
  call_from: Money = 1000,
}

pub Charity is Json {
  is_saved = true
  writes_null = true
}

pub fn Charity.show(self, amount: Money) -> Text { money.show(amount, @currency) }

pub fn Charity.letterhead(self) -> Text { layout.lines([@name, @address, @registration]) }

pub fn Charity.signature(self) -> Text { layout.lines(["Sincerely,", @signed_by, @name]) }
