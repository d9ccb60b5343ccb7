// What receipts and statements have in common. Each is a numbered paper that a donor may hold, and
// that a later one may replace.
import time { Year }
import ./gifts { Addressee, DonorId }
import ./receipts { Number, Receipt }
import ./statements { Statement }

pub type Form = receipt | statement(Year)

// As much of a paper as it takes to tell its holder.
pub data Header { form: Form, number: Number, donor: DonorId, addressee: Addressee, is_kept: Bool }

pub trait Paper {
  header(self) -> Header
  is_cancelled(self) -> Bool
  numbers_replaced(self) -> List<Number>
  set_kept(edit self, is_kept: Bool)
}

pub Receipt is Paper {
  fn header(self) -> Header {
    Header {
      form: :receipt,
      number: @number,
      donor: @donor,
      addressee: @addressee,
      is_kept: @is_kept,
    }
  }

  fn is_cancelled(self) -> Bool { not @is_valid() }

  fn numbers_replaced(self) -> List<Number> {
    if @replaces is some(number) { [number] } else { [] }
  }

  fn set_kept(edit self, is_kept: Bool) { @is_kept = is_kept }
}

pub Statement is Paper {
  fn header(self) -> Header {
    Header {
      form: :statement(@year),
      number: @number,
      donor: @donor,
      addressee: @addressee,
      is_kept: @is_kept,
    }
  }

  fn is_cancelled(self) -> Bool { not @is_valid() }

  fn numbers_replaced(self) -> List<Number> { @replaces }

  fn set_kept(edit self, is_kept: Bool) { @is_kept = is_kept }
}

// A claim about any Paper reads it just as the code does, so a slip above would fool both. These
// two tie what's read to the paper's own fields.
pub proof fn receipts_are_read_truly(receipt: Receipt) {
  claim receipt.header() is Header { form: :receipt, number, donor, addressee, is_kept }
    and (number, donor, addressee, is_kept)
      == (receipt.number, receipt.donor, receipt.addressee, receipt.is_kept)
  claim receipt.is_cancelled() == (receipt.cancelled is not none)
  claim every number: Number {
    receipt.numbers_replaced().has(number) == (receipt.replaces == number)
  }
}

pub proof fn statements_are_read_truly(statement: Statement) {
  claim statement.header() is Header { form: :statement(year), number, donor, addressee, is_kept }
    and (year, number, donor, addressee, is_kept)
      == (statement.year, statement.number, statement.donor, statement.addressee, statement.is_kept)
  claim statement.is_cancelled() == (statement.cancelled is not none)
  claim statement.numbers_replaced() == statement.replaces
}
