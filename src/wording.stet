// The words of all that goes to a donor or a family.
import time { Date }
import unicode
import ./cancellations { Cancellation }
import ./charity { Charity }
import ./contacts { Contact }
import ./gifts { Addressee, Gift }
import ./layout { address_block, in_words, long_date, page, paragraph }
import ./letters { Letter }
import ./memorials { MemorialNotice }
import ./money { Money }
import ./papers { Form }
import ./receipts { Line, Number, Receipt }
import ./statements { Statement }

pub fn receipt_number(number: Number) -> Text { number.zero_pad(6) }

pub fn statement_number(number: Number) -> Text { "S{number.zero_pad(6)}" }

pub fn paper_number(form: Form, number: Number) -> Text {
  match form {
    :receipt => receipt_number(number)
    :statement(_) => statement_number(number)
  }
}

pub fn statement_numbers(numbers: [Number]) -> Text {
  numbers.map(number => statement_number(number)).join(" ")
}

pub fn receipt_text(receipt: Receipt, charity: Charity) -> Text {
  replaces = receipt.replaces.map(number => {
    "This cancels and replaces receipt {receipt_number(number)}, which is no longer valid."
  })

  page([
    charity.letterhead(),
    "RECEIPT {receipt_number(receipt.number)}\nIssued {long_date(receipt.issued)}",
    replaces else "",
    "Received with thanks from:\n{address_block(receipt.addressee)}",
    gift_table(receipt.lines, receipt.total(), charity),
    paragraph(charity.receipt_statement),
    charity.signed_by,
  ])
}

fn gift_table(gifts: [Line], total: Money, charity: Charity) -> Text {
  var rows = List<List<Text>>()
  rows.push(["Date", "Gift", "Amount"])
  for line in gifts {
    rows.push(["{line.date}", line.gift, charity.show(line.amount)])
  }

  rows.push(["Total", "", charity.show(total)])
  unicode.format_table(rows, [:left, :left, :right]).trim_end()
}

pub fn cancellation_text(notice: Cancellation, charity: Charity, today: Date) -> Text {
  number = paper_number(notice.form, notice.number)
  news = match notice.form {
    :receipt =>
      "We have cancelled receipt {number}, so please don't use it. {receipt_reason(notice)}"
    // It names no replacement, since that may be someone else's statement.
    :statement(year) => "We have cancelled statement {number} for {year}, so please don't use it. It no longer matches our records."
  }

  letter(charity, today, notice.to, [
    paragraph(news),
    "If this seems wrong, please let us know and we will put it right.",
  ])
}

fn receipt_reason(notice: Cancellation) -> Text {
  if notice.replaced_by.is_empty() {
    return "Our records no longer show a completed payment for it."
  }

  numbers = in_words(notice.replaced_by.map(number => receipt_number(number)))
  corrected = match notice.kind {
    :to_holder | :copy_to_printed => "our record of who gave"
    :replaced_elsewhere => "our records"
  }

  "We have corrected {corrected}, and issued {numbers} in its place."
}

pub fn statement_text(statement: Statement, charity: Charity) -> Text {
  page([
    charity.letterhead(),
    layout.lines([
      "STATEMENT {statement_number(statement.number)}",
      "Gifts in {statement.year}",
      "Issued {long_date(statement.issued)}",
    ]),
    paragraph(replaced_statements(statement.replaces)),
    "Prepared for:\n{address_block(statement.addressee)}",
    statement_table(statement, charity),
    "This is a summary and not a receipt.",
    charity.signature(),
  ])
}

fn replaced_statements(numbers: [Number]) -> Text {
  named = in_words(numbers.map(number => statement_number(number)))
  match numbers.size {
    0 => ""
    1 => "This replaces statement {named}, which is no longer valid."
    else => "This replaces statements {named}, which are no longer valid."
  }
}

fn statement_table(statement: Statement, charity: Charity) -> Text {
  var rows = List<List<Text>>()
  rows.push(["Date", "Gift", "Amount", "Receipt"])
  for line in statement.lines {
    receipt = line.receipt.map(number => receipt_number(number)) else ""
    rows.push(["{line.date}", line.gift, charity.show(line.amount), receipt])
  }

  rows.push(["Total", "", charity.show(statement.total()), ""])
  unicode.format_table(rows, [:left, :left, :right, :left]).trim_end()
}

pub fn thanks_text(thanks: Letter, contact: Contact, charity: Charity, today: Date) -> Text {
  given = describe(thanks.gifts, charity)
  body: List<Text> = match thanks.kind {
    :call => return call_sheet(thanks, contact, charity, today)
    :welcome => [
      "Welcome to {charity.name}, and thank you for {given}.",
      "It means a great deal that you have chosen to join us. We look forward to showing you what your support makes possible.",
    ]
    :welcome_back => [
      "Welcome back! Thank you for {given}.",
      "It has been a while, and we are so glad that you thought of us again.",
    ]
    :thank_you => [
      "Thank you for {given}.",
      "We can only do our work because friends like you keep giving, and we are grateful.",
    ]
  }

  letter(
    charity,
    today,
    contact.addressee,
    body.map(text => paragraph(text))
      + ["We issue receipts separately, for you to keep with your tax records."],
  )
}

fn call_sheet(thanks: Letter, contact: Contact, charity: Charity, today: Date) -> Text {
  history: Text = match thanks.previous {
    some(date) => "They have given before, most recently on {long_date(date)}."
    none if thanks.is_new => "They are a new donor, so please welcome them too."
    none => "They have no earlier gift that stands, but don't need a welcome."
  }

  page([
    "PERSONAL CALL (for staff: don't mail this)\n{long_date(today)}",
    "{address_block(contact.addressee)}\nDonor {thanks.donor}",
    if contact.phone.is_empty() {
      "There's no phone number on file."
    } else {
      "Phone {contact.phone}"
    },
    paragraph("Please call to say: thank you for {describe(thanks.gifts, charity)}."),
    history,
  ])
}

// As in "your gift of $10.00 on December 1, 2026".
fn describe(given: [Gift], charity: Charity) -> Text {
  each_gift = in_words(given.map(gift => {
    dedication = gift.memorial.map(memorial => " in memory of {memorial.honoree}") else ""
    "{charity.show(gift.amount)} on {long_date(gift.date)}{dedication}"
  }))

  if given.size == 1 { return "your gift of {each_gift}" }
  "your gifts of {each_gift}, which come to {charity.show(gifts.total(given))}"
}

pub fn memorial_text(notice: MemorialNotice, charity: Charity, today: Date) -> Text {
  var givers = notice.givers.map(name => "  {name}")
  if notice.has_anonymous {
    givers.push("  One or more friends who asked not to be named")
  }

  letter(charity, today, notice.family, [
    paragraph(
      "We are writing to let you know that {notice.honoree} has been remembered with a gift to {charity.name} from:"
    ),
    givers.join("\n"),
    "We are honored to be a part of this tribute. Our thoughts are with you.",
  ])
}

fn letter(charity: Charity, today: Date, to: Addressee, body: [Text]) -> Text {
  page([
    charity.letterhead(),
    long_date(today),
    address_block(to),
    "Dear {to.name},",
    body.join("\n\n"),
    charity.signature(),
  ])
}
