// Turns a run's work into files to print, and a summary for the staff.
import time { Date }
import ./cancellations { Cancellation }
import ./charity { Charity }
import ./corrections { Correction }
import ./gifts
import ./ledger { Work }
import ./memorials { MemorialNotice }
import ./wording { receipt_number, statement_number, statement_numbers }

// File names hold nothing from the export. The label is the document's line in the summary.
pub data Document {
  file_name: Text,
  label: Text,
  text: Text,
  needs_address: Bool,    // It can't be mailed as it is, since it has no address.
  is_kept: Bool = false,  // It's for the files, and isn't to be mailed.
}

// Where it goes in its batch's folder.
pub fn Document.path(self) -> Text {
  if @is_kept { "keep/{@file_name}" } else { @file_name }
}

pub data Batch { documents: List<Document>, summary: Text }

pub fn prepare(work: Work, charity: Charity, today: Date) -> Batch {
  // There are as many documents as things to send.
  claim result.documents.size
    == work.receipts.size
      + work.cancellations.size
      + work.letters.size
      + work.memorial_notices.size
      + work.statements.size
      + work.statement_cancellations.size

  // A letter is kept just if its own donor wants no mail. Call sheets and memorial notices never
  // are, and any other page is kept just if the work says so.
  claim result.documents.map(document => document.is_kept)
    == work.receipts.map(receipt => receipt.is_kept)
      + work.cancellations.map(notice => notice.is_kept)
      + work.letters.map(
        letter => letter.kind != :call and work.contacts.wants_no_mail(letter.donor)
      )
      + work.memorial_notices.map(_ => false)
      + work.statements.map(statement => statement.is_kept)
      + work.statement_cancellations.map(notice => notice.is_kept)

  documents = receipt_documents(work, charity)
    + cancellation_documents(work.cancellations, charity, today)
    + thanks_documents(work, charity, today)
    + memorial_documents(work.memorial_notices, charity, today)
    + statement_documents(work, charity)
    + cancellation_documents(work.statement_cancellations, charity, today)

  var summary = ""
  for document in documents {
    mark = if document.needs_address and not document.is_kept { " (no address)" } else { "" }
    summary += "{document.path()}: {document.label}{mark}\n"
  }

  for correction in work.thanks_to_check { summary += check_line(correction, charity) }
  for group in work.waiting {
    name = work.contacts.of_giver(group[0]).addressee.name
    summary += "Waiting for more gifts: {name}, {charity.show(gifts.total(group))} since {group[0].date}\n"
  }

  if not work.memorials_without_family.is_empty() {
    summary += "Memorial gifts with no family to notify: {work.memorials_without_family.join(", ")}\n"
  }

  if work.gifts_before_appeal > 0 {
    summary += "Counted only as history: {work.gifts_before_appeal.with_noun("gift", "gifts")} from before the appeal\n"
  }

  Batch { documents, summary }
}

fn check_line(correction: Correction, charity: Charity) -> Text {
  was = "{correction.was.addressee.name}, {charity.show(correction.was.amount)}"
  now = "{correction.now.addressee.name}, {charity.show(correction.now.amount)}"
  "Check the thanks for {correction.gift}: was {was}; now {now}\n"
}

fn receipt_documents(work: Work, charity: Charity) -> List<Document> {
  work.receipts.map(receipt => {
    var label = "{receipt.addressee.name}, {charity.show(receipt.total())}"
    if receipt.replaces is some(number) { label += ", replaces {receipt_number(number)}" }
    Document {
      file_name: "receipt-{receipt_number(receipt.number)}.txt",
      label,
      text: wording.receipt_text(receipt, charity),
      needs_address: receipt.addressee.address.is_empty(),
      is_kept: receipt.is_kept,
    }
  })
}

fn cancellation_documents(
  notices: [Cancellation],
  charity: Charity,
  today: Date,
) -> List<Document> {
  notices.map(notice => {
    suffix = if notice.kind == :copy_to_printed { "-copy" } else { "" }
    Document {
      file_name: "cancelled-{wording.paper_number(notice.form, notice.number)}{suffix}.txt",
      label: notice.to.name,
      text: wording.cancellation_text(notice, charity, today),
      needs_address: notice.to.address.is_empty(),
      is_kept: notice.is_kept,
    }
  })
}

fn thanks_documents(work: Work, charity: Charity, today: Date) -> List<Document> {
  work.letters.map(letter => {
    contact = work.contacts.of_giver(letter.gifts[0])
    Document {
      file_name: "thanks-{letter.number.zero_pad(6)}-{letter.kind.label}.txt",
      label: "{contact.addressee.name}, {charity.show(gifts.total(letter.gifts))}",
      text: wording.thanks_text(letter, contact, charity, today),
      needs_address: letter.kind != :call and contact.addressee.address.is_empty(),
      is_kept: letter.kind != :call and work.contacts.wants_no_mail(letter.donor),
    }
  })
}

// This is given the notices alone, so that it has no amount or hidden name to print.
fn memorial_documents(notices: [MemorialNotice], charity: Charity, today: Date) -> List<Document> {
  var documents = List<Document>()
  for at, notice in notices {
    documents.push(Document {
      file_name: "memorial-{(at + 1).zero_pad(3)}.txt",
      label: "{notice.family.name}, in memory of {notice.honoree}",
      text: wording.memorial_text(notice, charity, today),
      needs_address: notice.family.address.is_empty(),
    })
  }

  documents
}

fn statement_documents(work: Work, charity: Charity) -> List<Document> {
  work.statements.map(statement => {
    var label = "{statement.addressee.name}, {statement.year}, {charity.show(statement.total())}"
    if not statement.replaces.is_empty() {
      label += ", replaces {statement_numbers(statement.replaces)}"
    }

    Document {
      file_name: "statement-{statement_number(statement.number)}.txt",
      label,
      text: wording.statement_text(statement, charity),
      needs_address: statement.addressee.address.is_empty(),
      is_kept: statement.is_kept,
    }
  })
}
