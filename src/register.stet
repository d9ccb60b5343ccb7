// Lists every receipt that has been issued, for a bookkeeper's spreadsheet.
import csv
import ./receipts { Receipt }
import ./wording { receipt_number }

const columns: List<Text> = [
  "receipt", "issued", "donor_id", "name", "gift_id", "date", "amount", "replaces", "cancelled",
]

// Each gift on each receipt has a row, so the rows that aren't cancelled add up to what stands.
pub fn to_csv(all: [Receipt]) -> Text {
  var out = csv.Writer.for_people(',', line_ending: :lf)
  out.write_row(columns)
  for receipt in all {
    for line in receipt.lines {
      out.write_row([
        receipt_number(receipt.number),
        "{receipt.issued}",
        receipt.donor,
        receipt.addressee.name,
        line.gift,
        "{line.date}",
        line.amount.text(),
        receipt.replaces.map(number => receipt_number(number)) else "",
        receipt.cancelled.map(date => "{date}") else "",
      ])
    }
  }

  out.take_text()
}
