// The rules that take two runs to state. They're the donors' and the families' side of what
// `Ledger.advance` claims of one.
part of ledger

// After a letter, the next run doesn't thank its gifts again, or welcome whoever has them by then,
// or any record that's linked to its donor's.
pub proof fn nobody_hears_twice(
  ledger: Ledger,
  monday: [Gift],
  tuesday: [Gift],
  charity: Charity,
  one: Day,
  next: Day,
) {
  require has_distinct_ids(monday)

  claim if ledger.advance(monday, charity, one) returns first
      and first.ledger.advance(tuesday, charity, next) returns second {
    every sent in first.work.letters {
      every thanked in sent.gifts {
        every letter in second.work.letters {
          not letter.gifts.any(gift => gift.id == thanked.id)
            and if letter.kind == :welcome {
              not second.ledger.links.joins(letter.donor, sent.donor)
                and every gift in tuesday { gift.id != thanked.id or gift.donor != letter.donor }
            }
        }
      }
    }
  }

  if ledger.advance(monday, charity, one) returns first {
    prove every sent in first.work.letters {
      every thanked in sent.gifts { first.ledger.letters.times_thanked(thanked.id) > 0 }
    } by {
      prove times_in(thanked.id, first.work.letters) > 0
    }

    // Whoever has a thanked gift on Tuesday is linked to this owner, who is known.
    prove every sent in first.work.letters {
      every thanked in sent.gifts { first.ledger.letters.owner_of(thanked.id) == sent.donor }
    }
  }
}

// A check that was pending gets its receipt when it clears, whatever its date or the appeal's.
pub proof fn cleared_checks_are_receipted(
  ledger: Ledger,
  monday: [Gift],
  tuesday: [Gift],
  charity: Charity,
  changed: Charity,
  one: Day,
  next: Day,
) {
  claim if ledger.advance(monday, charity, one) returns first
      and first.ledger.advance(tuesday, changed, next) returns second {
    every check in monday {
      every gift in tuesday {
        if check.status == :pending and gift.id == check.id and gift.stands() {
          audit.times_receipted(gift, second.ledger.receipts) == 1
        }
      }
    }
  }
}

// A donor who asked not to be named isn't named on the next run, under any record that has shared a
// gift with theirs. Only a blank or no in that gift's own cell, under the same donor, undoes their
// wish.
pub proof fn anonymity_outlasts_its_row(
  ledger: Ledger,
  monday: [Gift],
  tuesday: [Gift],
  charity: Charity,
  one: Day,
  next: Day,
) {
  require has_distinct_ids(monday)

  claim if ledger.advance(monday, charity, one) returns first
      and first.ledger.advance(tuesday, charity, next) returns second {
    every notice in second.work.memorial_notices {
      every name in notice.givers {
        any gift in tuesday {
          gift.addressee.name == name and every asked in monday {
            if asked.anonymous == :yes
                and (is_same_donor(asked.donor, monday, gift.donor, tuesday)
                  or second.ledger.links.joins(asked.donor, gift.donor)) {
              is_corrected(asked, tuesday)
            }
          }
        }
      }
    }
  }

  if ledger.advance(monday, charity, one) returns first
      and first.ledger.advance(tuesday, charity, next) returns second {
    prove every notice in second.work.memorial_notices {
      every name in notice.givers {
        any gift in tuesday {
          gift.addressee.name == name and not second.ledger.is_unnamed(gift.donor, tuesday)
        }
      }
    }

    prove every asked in monday {
      every gift in tuesday {
        if is_same_donor(asked.donor, monday, gift.donor, tuesday) {
          second.ledger.links.joins(asked.donor, gift.donor)
        }
      }
    }

    prove every asked in monday {
      if asked.anonymous == :yes and Mark { gift: asked.id, donor: asked.donor }.is_lost(tuesday) {
        second.ledger.anonymity.for_good.has(asked.donor)
      }
    }

    prove every asked in monday {
      every row in tuesday {
        if row.id == asked.id { second.ledger.links.joins(asked.donor, row.donor) }
      }
    }

    prove every asked in monday {
      every gift in tuesday {
        if asked.anonymous == :yes and second.ledger.links.joins(asked.donor, gift.donor) {
          second.ledger.is_unnamed(gift.donor, tuesday) or is_corrected(asked, tuesday)
        }
      }
    }
  }
}

spec fn is_corrected(asked: Gift, after: [Gift]) -> Bool {
  any row in after {
    row.id == asked.id and row.donor == asked.donor and row.anonymous == :no
  }
}

spec fn is_same_donor(was: DonorId, before: [Gift], now: DonorId, after: [Gift]) -> Bool {
  was == now or any old_row in before {
    any row in after {
      row.id == old_row.id and old_row.donor == was and row.donor == now
    }
  }
}

// Two exports bring the same notices if they differ only in what was given, and in who the
// anonymous donors are.
pub proof fn notices_hide_amounts_and_anonymous_donors(
  ledger: Ledger,
  one: [Gift],
  other: [Gift],
  charity: Charity,
  day: Day,
) {
  require one.size == other.size
  require every at, gift in one {
    gift.id == other[at].id
      and gift.date == other[at].date
      and gift.memorial == other[at].memorial
      and gift.stands() == other[at].stands()
  }

  claim if ledger.advance(one, charity, day) returns first
      and ledger.advance(other, charity, day) returns second
      and name_the_same_donors(first.ledger, one, second.ledger, other) {
    first.work.memorial_notices == second.work.memorial_notices
  }

  if ledger.advance(one, charity, day) returns first
      and ledger.advance(other, charity, day) returns second
      and name_the_same_donors(first.ledger, one, second.ledger, other) {
    prove every at, gift in one {
      first.ledger.tribute_in(one, gift) == second.ledger.tribute_in(other, other[at])
        and if gift.stands() {
          ledger.is_in_appeal(gift, charity) == ledger.is_in_appeal(other[at], charity)
        }
    }

    prove every n in 0..=one.size {
      one[..n]
          .filter(gift => ledger.is_in_appeal(gift, charity))
          .filter_map(gift => first.ledger.tribute_in(one, gift))
        == other[..n]
          .filter(gift => ledger.is_in_appeal(gift, charity))
          .filter_map(gift => second.ledger.tribute_in(other, gift))
    }

    prove identical(one[..one.size], one) and identical(other[..one.size], other)
    prove identical(
      ledger.tributes(one, charity, first.ledger),
      ledger.tributes(other, charity, second.ledger),
    )
  }
}

// Row by row, the donor is anonymous in both exports, or else has the same name in both.
spec fn name_the_same_donors(first: Ledger, one: [Gift], second: Ledger, other: [Gift]) -> Bool {
  one.size == other.size and every at, gift in one {
    first.is_unnamed(gift.donor, one) == second.is_unnamed(other[at].donor, other)
      and (first.is_unnamed(gift.donor, one) or gift.addressee.name == other[at].addressee.name)
  }
}
