// Lists every receipt or statement that has been issued, for a bookkeeper's spreadsheet.
import csv
import ./receipts { Receipt }
import ./statements { Statement }
import ./wording { receipt_number, statement_number, statement_numbers }

const receipt_columns: List<Text> = [
  "receipt", "issued", "donor_id", "name", "gift_id", "date", "amount", "replaces", "cancelled",
]

const statement_columns: List<Text> = [
  "statement", "year", "issued", "donor_id", "name", "gift_id", "date", "amount", "receipt",
  "replaces", "cancelled",
]

// Each gift on each receipt has a row, so the rows that aren't cancelled add up to what stands.
pub fn receipts_csv(all: [Receipt]) -> Text {
  var out = csv.Writer.for_people(',', line_ending: :lf)
  out.write_row(receipt_columns)
  for receipt in all {
    for line in receipt.lines {
      out.write_row([
        receipt_number(receipt.number),
        "{receipt.issued}",
        receipt.donor,
        receipt.addressee.name,
        line.gift,
        "{line.date}",
        line.amount.text(),
        receipt.replaces.map(number => receipt_number(number)) else "",
        receipt.cancelled.map(date => "{date}") else "",
      ])
    }
  }

  out.take_text()
}

pub fn statements_csv(all: [Statement]) -> Text {
  var out = csv.Writer.for_people(',', line_ending: :lf)
  out.write_row(statement_columns)
  for statement in all {
    replaces = statement_numbers(statement.replaces)
    for line in statement.lines {
      out.write_row([
        statement_number(statement.number),
        "{statement.year}",
        "{statement.issued}",
        statement.donor,
        statement.addressee.name,
        line.gift,
        "{line.date}",
        line.amount.text(),
        line.receipt.map(number => receipt_number(number)) else "",
        replaces,
        statement.cancelled.map(date => "{date}") else "",
      ])
    }
  }

  out.take_text()
}
