// Brings the year-end statements into line with the export. Like a receipt, a statement is never
// edited: if it would now read differently, it's cancelled, and its donor gets a new one.
import time { Date, Year }
import ./contacts { Contacts }
import ./gifts { Addressee, DonorId, Gift, GiftId }
import ./money { Money }
import ./receipts { Number, Receipt }

// `receipt` is none for a gift that's only history.
pub data Line { gift: GiftId, date: Date, amount: Money, receipt: Number? = none }

pub data Statement {
  number: Number,  // Its position in the list of all statements, counting from 1.
  year: Year,
  issued: Date,
  donor: DonorId,
  addressee: Addressee,
  lines: List<Line>,
  replaces: List<Number> = [],
  cancelled: Date? = none,
  is_kept: Bool = false,  // It went in the files and not the mail, so nobody holds it.
}

pub fn Statement.is_valid(self) -> Bool { @cancelled is none }

pub fn Statement.total(self) -> Money { @lines.sum(line => line.amount) }

// What one donor's statement for one year should say today.
data Draft { addressee: Addressee, lines: List<Line> }

// Returns every statement, old and new, as it should be after today's run. `receipts` has to be
// as that run leaves it.
pub fn reconcile(
  earlier: [Statement],
  open_years: Set<Year>,
  export: [Gift],
  receipts: [Receipt],
  contacts: Contacts,
  today: Date,
) -> List<Statement> {
  drafts = draft_all(open_years, export, receipts, contacts)

  var statements = copy earlier
  var latest = Map<(Year, DonorId), Number>()
  var just_cancelled = Map<(Year, GiftId), Number>()
  for edit statement in statements {
    latest[(statement.year, statement.donor)] = statement.number
    if statement.is_valid() and not statement.is_true_of(drafts) {
      statement.cancelled = today
      for line in statement.lines {
        just_cancelled[(statement.year, line.gift)] = statement.number
      }
    }
  }

  for (year, donor), draft in drafts {
    var replaces = draft.lines.filter_map(line => just_cancelled.get((year, line.gift)))
    if latest.get((year, donor)) is some(number) {
      if statements[number - 1].is_valid() { continue }
      replaces.push(number)
    }

    replaces.sort()
    replaces.dedup()
    statements.push(Statement {
      number: statements.size + 1,
      year,
      issued: today,
      donor,
      addressee: draft.addressee,
      lines: draft.lines,
      replaces,
    })
  }

  statements
}

// The drafts are in order of year and then of donor.
fn draft_all(
  open_years: Set<Year>,
  export: [Gift],
  receipts: [Receipt],
  contacts: Contacts,
) -> Map<(Year, DonorId), Draft> {
  var standing = export.filter(gift => gift.stands() and open_years.has(gift.date.year))
  standing.sort_by(gift => (gift.date.year, gift.donor[..], gift.date, gift.id[..]))
  numbers = valid_numbers(receipts, open_years)

  var drafts = Map<(Year, DonorId), Draft>()
  for gift in standing {
    edit draft = drafts.get_or_insert_by((gift.date.year, gift.donor), () => Draft {
      addressee: contacts.of_giver(gift).addressee,
      lines: [],
    })

    draft.addressee.name = gift.addressee.name  // The last line's name is the one that stays.
    receipt = numbers.get(gift.id)
    draft.lines.push(Line { gift: gift.id, date: gift.date, amount: gift.amount, receipt })
  }

  drafts
}

// The valid receipt that each gift of those years is on.
fn valid_numbers(receipts: [Receipt], years: Set<Year>) -> Map<GiftId, Number> {
  var numbers = Map<GiftId, Number>()
  for receipt in receipts {
    if not receipt.is_valid() { continue }
    for line in receipt.lines {
      if years.has(line.date.year) { numbers[line.gift] = receipt.number }
    }
  }

  numbers
}

// A new address doesn't make a statement untrue.
fn Statement.is_true_of(self, drafts: Map<(Year, DonorId), Draft>) -> Bool {
  drafts.get((@year, @donor)) is some(draft)
    and draft.lines == @lines
    and draft.addressee.name == @addressee.name
}
