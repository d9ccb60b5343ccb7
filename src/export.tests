import tasks
import ./samples { day }

const header = "gift_id,date,amount,status,donor_id,name\n"

fn mistakes_in(text: Str) -> List<Text> {
  _ = parse(text, "$", day(10)) catch bad { return bad.mistakes }
  []
}

test "columns are found by name, and cells are tidied" {
  text = "\u{feff}Name,Fund,Gift ID,Donor ID,Date,Amount,Status,Address\r\n"
    + "  Ann   Lee ,roof,g1,d1,2026-12-01,\"$1,250.50\",Paid,\" 1 Elm St \r\n\r\nSalem\"\r\n"
    + ",,,,,,,\r\n"

  expect parse(text, "$", day(10)) == [
    Gift {
      id: "g1",
      date: day(1),
      amount: Money.units(125_050),
      donor: "d1",
      addressee: Addressee { name: "Ann Lee", address: "1 Elm St\nSalem" },
      anonymous: :no_column,
    },
  ]
}

test "other columns are ignored even if they share a name" {
  text =
    header.replace("\n", ",Notes,{each("Notes", "notes")}\n") + "g1,2026-12-01,5,paid,d1,Ann,a,b"
  expect mistakes_in(text) == []
}

test "an accent is the same however it was typed, so it isn't taken for a corrected name" {
  row = "g1,2026-12-01,5,paid,d1,{each("Ren\u{e9}", "Rene\u{301}")}"
  expect parse(header + row, "$", day(10))[0].addressee.name == "Ren\u{e9}"
}

test "only a paid gift of some money stands" {
  rows = ["5,paid", "0,paid", "5,pending", "5,bounced", "5,refunded", "5,void"]
  var text = copy header
  for index, row in rows { text += "g{index},2026-12-01,{row},d1,Ann\n" }

  expect parse(text, "$", day(10)).filter(gift => gift.stands()).map(gift => gift.id) == ["g0"]
}

test "every bad row is reported" {
  rows = """
    g1,2026-12-10,5,paid,d1,Ann
    g1,2026-12-01,5,paid,d1,Ann
    g2,2026-02-30,5,paid,d1,Ann
    g3,2026-12-01,-5,paid,d1,Ann
    g4,2026-12-01,5,,d1,Ann
    g5,2026-12-01,5,paid, ,Ann
    g6,2026-12-11,5,paid,d1,Ann
    g7,2026-12-11,5,pending,d1,Ann
    g8,2026-12-01,5,paid,d1,A\u{1b}nn
    g9,2026-12-01,92233720368547758.00,paid,d1,Ann
    """

  expect mistakes_in(header + rows) == [
    "line 3: gift g1 is already on line 2",
    "line 4: date must be a date such as 2026-12-31",
    "line 5: amount must be an amount such as 25.00 or $1,250.00",
    "line 6: status must be paid, pending, bounced, refunded or void",
    "line 7: donor_id is empty",
    "line 8: date is after today, 2026-12-10, but the gift is marked paid",
    "line 10: name has a control character",
    "line 11: amount makes the total too large to count",
  ]
}

test "a file that isn't a gift list is refused" {
  expect mistakes_in("gift_id,date,amount,donor_id,name\n") == ["there's no column called status"]
  expect mistakes_in(header + "g1,2026-12-01,5").size == 1
  expect mistakes_in(header + "g1,2026-12-01,5,paid,d1,Lee, Ann").size == 1
  expect not mistakes_in("").is_empty()
}

test "a damaged export is read or refused, without a panic" (position: u16, new_byte: u8?) {
  var input = (header + "g1,2026-12-01,\"$1,250.50\",paid,d1,Ann\n").into_bytes()
  index = Int(position) % input.size
  if new_byte is some(byte) { input[index] = byte } else { input.truncate(index) }
  _ = tasks.isolated(
    limits: tasks.Limits { cpu: :total(1s) },
    () => mistakes_in(input.utf8_lossy()),
  )
}

const memorial_header =
  "gift_id,date,amount,status,donor_id,name,anonymous,in_memory_of,family_name,family_address\n"

fn with_memorial(cells: Str) -> Text { "{memorial_header}g1,2026-12-01,5,paid,d1,Ann,{cells}" }

fn memorial_in(cells: Str) -> Memorial? { parse(with_memorial(cells), "$", day(10))[0].memorial }

test "a memorial may give the family's name, their address, both or neither" {
  expect memorial_in(",,,") is none
  expect memorial_in(",Joe,,") == Memorial { honoree: "Joe", family: none }
  expect memorial_in(",Joe,Sue,Elm St")?.family == Addressee { name: "Sue", address: "Elm St" }
  expect memorial_in(",Joe,,Elm St")?.family
    == Addressee { name: "Family of Joe", address: "Elm St" }
  expect mistakes_in(with_memorial(",,Sue,"))
    == ["line 2: in_memory_of is empty, but there's a family to notify"]
}

test "anonymity is never guessed" {
  expect parse(with_memorial("{each("Yes", "y", "TRUE", "1")},,,"), "$", day(10))[0].anonymous
    == :yes
  expect parse(with_memorial("{each("No", "")},,,"), "$", day(10))[0].anonymous == :no
  expect parse(header + "g1,2026-12-01,5,paid,d1,Ann", "$", day(10))[0].anonymous == :no_column
  expect mistakes_in(with_memorial("x,,,")) == ["line 2: anonymous must be yes or no"]
  expect mistakes_in(memorial_header.replace("anonymous", "anon"))
    == ["there's no column called anonymous"]
}

fn with_no_mail(value: Str) -> Text {
  header.replace("\n", ",No Mail\n") + "g1,2026-12-01,5,paid,d1,Ann,{value}"
}

test "no_mail is read as anonymous is, and may be left out" {
  expect parse(with_no_mail(each("YES", " y", "True", "1")), "$", day(10))[0].wants_no_mail
  unmarked = parse(header + "g1,2026-12-01,5,paid,d1,Ann", "$", day(10))
  expect not unmarked[0].wants_no_mail
  expect parse(with_no_mail(each("No", "n", "false", "0", "")), "$", day(10)) == unmarked
  expect mistakes_in(with_no_mail("maybe")) == ["line 2: no_mail must be yes or no"]
}

table Ignored | heading: Str {
  notes       | "Notes"
  loud_notes  | " NOTES"
  fund        | "Fund"
  blank       | ""
}

const every_column = "{memorial_header.trim()},address,phone,no_mail"
const full_row = "g1,2026-12-01,5,paid,d1,Ann,yes,Joe,Sue,Elm St,Oak Ave,555-0101,yes"

test "any number of other columns changes nothing" (others: List<Ignored>) {
  headings = others.map(other => "{other.heading},").join("")
  expect parse("{headings}{every_column}\n{"x,".repeat(others.size)}{full_row}", "$", day(10))
    == parse("{every_column}\n{full_row}", "$", day(10))
}

test "a column that's read can't be given twice" {
  at = each(0..13)
  heading = every_column.split(',').list()[at].upper_ascii()
  value = full_row.split(',').list()[at]
  expect mistakes_in("{every_column},{heading}\n{full_row},{value}").size == 1
}
