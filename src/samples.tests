// Sample values that the tests share.
import time { Date }
import ./charity { Charity }
import ./gifts { Addressee, Gift, Memorial }
import ./money { Money }

pub fn date(text: Str) -> Date { Date.parse(text) else panic("the test's date is valid") }

// Day 1 is the first of December 2026, so day 32 is New Year's Day.
pub fn day(number: Int) -> Date {
  date("2026-11-30").plus_days(number) else panic("the test's day is in range")
}

pub fn shelter() -> Charity { Charity { name: "Shelter", appeal_start: day(1) } }

// A paid gift from a donor whose name and address follow from their id.
pub fn gift(id: Str, donor: Str, on: Int, dollars: Int) -> Gift {
  Gift {
    id,
    date: day(on),
    amount: Money.units(dollars * 100),
    donor,
    addressee: Addressee { name: "Name of {donor}", address: "Home of {donor}" },
  }
}

// The same gift, made in memory of someone whose family is to be told.
pub fn in_memory(of: Str, plain: Gift, family: Str = "Sue") -> Gift {
  Gift {
    ..plain,
    memorial: Memorial { honoree: of, family: Addressee { name: family, address: "Elm St" } },
  }
}

pub fn bounced(paid: Gift) -> Gift { Gift { ..paid, status: :bounced } }

// The same gift from another address, and under another name if one is given.
pub fn readdressed(row: Gift, address: Str, name: Str? = none) -> Gift {
  Gift { ..row, addressee: Addressee { name: name else row.addressee.name, address } }
}
