// The words of all that goes to a donor.
import time { Date }
import unicode
import ./cancellations { Cancellation }
import ./charity { Charity }
import ./gifts { Addressee }
import ./layout { address_block, in_words, long_date, page, paragraph }
import ./money { Money }
import ./receipts { Line, Number, Receipt }

pub fn receipt_number(number: Number) -> Text { number.zero_pad(6) }

pub fn receipt_text(receipt: Receipt, charity: Charity) -> Text {
  replaces = receipt.replaces.map(number => {
    "This cancels and replaces receipt {receipt_number(number)}, which is no longer valid."
  })

  page([
    charity.letterhead(),
    "RECEIPT {receipt_number(receipt.number)}\nIssued {long_date(receipt.issued)}",
    replaces else "",
    "Received with thanks from:\n{address_block(receipt.addressee)}",
    gift_table(receipt.lines, receipt.total(), charity),
    paragraph(charity.receipt_statement),
    charity.signed_by,
  ])
}

fn gift_table(gifts: [Line], total: Money, charity: Charity) -> Text {
  var rows = List<List<Text>>()
  rows.push(["Date", "Gift", "Amount"])
  for line in gifts {
    rows.push(["{line.date}", line.gift, charity.show(line.amount)])
  }

  rows.push(["Total", "", charity.show(total)])
  unicode.format_table(rows, [:left, :left, :right]).trim_end()
}

pub fn cancellation_text(notice: Cancellation, charity: Charity, today: Date) -> Text {
  reason = if notice.replaced_by.is_empty() {
    "Our records no longer show a completed payment for it."
  } else {
    numbers = in_words(notice.replaced_by.map(number => receipt_number(number)))
    "We have corrected our record of who gave, and issued {numbers} in its place."
  }

  letter(charity, today, notice.to, [
    "We have cancelled receipt {receipt_number(notice.number)}, so please don't use it. {reason}",
    "If this seems wrong, please let us know and we will put it right.",
  ])
}

fn letter(charity: Charity, today: Date, to: Addressee, body: [Text]) -> Text {
  page([
    charity.letterhead(),
    long_date(today),
    address_block(to),
    "Dear {to.name},",
    body.map(text => paragraph(text)).join("\n\n"),
    charity.signature(),
  ])
}
