// Reads the charity's gift list. One bad row refuses the whole file, because a row that was skipped
// would look like a gift that had been withdrawn.
import csv
import time { Date }
import unicode
import ./gifts { Addressee, AnonymousCell, Gift, GiftId, Memorial, Status }
import ./money { Money }

// Every mistake that was found, so that they can all be mended at once.
pub data BadExport { mistakes: List<Text> }

data BadCell { column: Text, reason: Text }

const required_columns: List<Text> = ["gift_id", "date", "amount", "status", "donor_id", "name"]

const optional_columns: List<Text> = [
  "address", "phone", "anonymous", "no_mail", "in_memory_of", "family_name", "family_address",
]

// `columns` has the position of each column that's read.
data Row { columns: read Map<Text, Size>, cells: [Text] }

// The gifts have distinct ids, and their total fits in a Money, so any total of some of them does.
pub fn parse(text: Str, currency: Str, today: Date) -> List<Gift> {
  claim if succeeds { gifts.has_distinct_ids(result) }

  read_rows(text, currency, today) catch csv.ParseError(e) { fail BadExport { mistakes: ["{e}"] } }
}

fn read_rows(text: Str, currency: Str, today: Date) -> List<Gift> {
  claim if succeeds { gifts.has_distinct_ids(result) }

  // A named reader would refuse two columns of one name, even if they're to be ignored.
  var reader = csv.reader(text, ',')
  headings = if reader.next() { copy reader.row } else { [] }
  columns = find_columns(headings)

  var found = List<Gift>()
  var mistakes = List<Text>()
  var lines = Map<GiftId, Int>()
  var total = Money.units(0)
  while reader.next() {
    invariant every id: GiftId {
      gifts.times_listed(id, found) == if lines.has(id) { 1 } else { 0 }
    }

    if reader.row.size != headings.size {
      fail csv.ParseError { line: reader.line, kind: :wrong_cell_count }
    }

    if reader.row.all(value => value.is_blank()) { continue }
    gift = read_gift(Row { columns, cells: reader.row }, currency, today) catch bad {
      mistakes.push("line {reader.line}: {bad.column} {bad.reason}")
      continue
    }

    if lines.get(gift.id) is some(first) {
      mistakes.push("line {reader.line}: gift {gift.id} is already on line {first}")
    } else if total.checked_add(gift.amount) is some(sum) {
      total = sum
      lines[gift.id] = reader.line
      found.push(gift)
    } else {
      mistakes.push("line {reader.line}: amount makes the total too large to count")
    }
  }

  if not mistakes.is_empty() { fail BadExport { mistakes } }
  found
}

fn find_columns(headings: [Text]) -> Map<Text, Size> {
  var columns = Map<Text, Size>()
  for at, heading in headings {
    name = heading.trim().lower_ascii().replace(" ", "_")
    if not required_columns.has(name) and not optional_columns.has(name) { continue }
    if columns.has(name) {
      fail BadExport { mistakes: ["there are two columns called {name}"] }
    }

    columns[name] = at
  }

  var missing = required_columns.filter(column => not columns.has(column))

  // Otherwise a misspelled heading would name every anonymous donor to the families.
  if columns.has("in_memory_of") and not columns.has("anonymous") { missing.push("anonymous") }
  if not missing.is_empty() {
    fail BadExport { mistakes: missing.map(column => "there's no column called {column}") }
  }

  columns
}

fn read_gift(row: Row, currency: Str, today: Date) -> Gift {
  gift = Gift {
    id: filled_cell(row, "gift_id"),
    date: Date.parse(cell(row, "date")) else fail expected("date", "a date such as 2026-12-31"),
    amount: money.parse(cell(row, "amount"), currency)
      else fail expected("amount", "an amount such as 25.00 or {currency}1,250.00"),
    status: Status.from_name(cell(row, "status").lower_ascii())
      else fail expected("status", "paid, pending, bounced, refunded or void"),
    donor: filled_cell(row, "donor_id"),
    addressee: Addressee { name: filled_cell(row, "name"), address: address_cell(row, "address") },
    phone: cell(row, "phone"),
    anonymous: anonymous_cell(row),
    wants_no_mail: yes_or_no_cell(row, "no_mail"),
    memorial: read_memorial(row),
  }

  if gift.stands() and gift.date > today {
    fail BadCell { column: "date", reason: "is after today, {today}, but the gift is marked paid" }
  }

  gift
}

fn read_memorial(row: Row) -> Memorial? {
  honoree = cell(row, "in_memory_of")
  name = cell(row, "family_name")
  address = address_cell(row, "family_address")
  has_family = not name.is_empty() or not address.is_empty()
  if honoree.is_empty() {
    if has_family {
      fail BadCell { column: "in_memory_of", reason: "is empty, but there's a family to notify" }
    }

    return none
  }

  family = Addressee { name: if name.is_empty() { "Family of {honoree}" } else { name }, address }
  Memorial { honoree, family: if has_family { some(family) } else { none } }
}

fn expected(column: Str, what: Str) -> BadCell { BadCell { column, reason: "must be {what}" } }

// A column that the export doesn't have reads as empty.
fn Row.get(self, column: Str) -> Str {
  at = @columns.get(column) else return ""
  @cells[at]
}

fn cell(row: Row, column: Str) -> Text { tidy(row.get(column), column) }

fn filled_cell(row: Row, column: Str) -> Text {
  text = cell(row, column)
  if text.is_empty() { fail BadCell { column, reason: "is empty" } }
  text
}

fn yes_or_no_cell(row: Row, column: Str) -> Bool {
  match cell(row, column).lower_ascii() {
    "yes" | "y" | "true" | "1" => true
    "no" | "n" | "false" | "0" | "" => false
    else => fail expected(column, "yes or no")
  }
}

fn anonymous_cell(row: Row) -> AnonymousCell {
  if not row.columns.has("anonymous") { return :no_column }
  if yes_or_no_cell(row, "anonymous") { :yes } else { :no }
}

fn address_cell(row: Row, column: Str) -> Text {
  lines = row.get(column).lines().map(line => tidy(line, column))
  lines.filter(line => not line.is_empty()).join("\n")
}

// Puts text on one line with single spaces, so that a stray space isn't taken for a change.
fn tidy(text: Str, column: Str) -> Text {
  line = unicode.words(text).join(" ")
  if line.bytes.any(byte => byte < ' ' or byte == 0x7f) {
    fail BadCell { column, reason: "has a control character" }
  }

  unicode.nfc(line)
}
