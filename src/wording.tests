import ./samples { day, gift }

fn shelter() -> Charity {
  Charity {
    name: "Harbor Shelter",
    address: "1 Quay St",
    registration: "EIN 12-345",
    signed_by: "Pat Kim",
  }
}

fn ann() -> Addressee { Addressee { name: "Ann Lee", address: "2 Elm St\nSalem" } }

test "a replacement receipt gives every cent, and names the one that it cancels" {
  receipt = Receipt {
    number: 12,
    issued: day(9),
    donor: "d1",
    addressee: ann(),
    lines: [
      Line { gift: "g1", date: day(1), amount: 1000.07 },
      Line { gift: "g22", date: day(2), amount: 0.5 },
    ],
    replaces: 7,
  }

  expect receipt_text(receipt, shelter()) == """
    Harbor Shelter
    1 Quay St
    EIN 12-345

    RECEIPT 000012
    Issued December 9, 2026

    This cancels and replaces receipt 000007, which is no longer valid.

    Received with thanks from:
    Ann Lee
    2 Elm St
    Salem

    Date        Gift     Amount
    2026-12-01  g1    $1,000.07
    2026-12-02  g22       $0.50
    Total             $1,000.57

    No goods or services were provided in return.

    Pat Kim

    """
}

test "a cancellation names the receipt, and any that took its place" {
  notice = Cancellation { form: :receipt, number: 7, to: ann(), replaced_by: [] }
  expect cancellation_text(notice, shelter(), day(9)) == """
    Harbor Shelter
    1 Quay St
    EIN 12-345

    December 9, 2026

    Ann Lee
    2 Elm St
    Salem

    Dear Ann Lee,

    We have cancelled receipt 000007, so please don't use it. Our records no
    longer show a completed payment for it.

    If this seems wrong, please let us know and we will put it right.

    Sincerely,
    Pat Kim
    Harbor Shelter

    """

  moved = cancellation_text(Cancellation { ..notice, replaced_by: [8, 9] }, shelter(), day(9))
  expect moved.replace("\n", " ").contains("who gave, and issued 000008 and 000009 in its place")

  elsewhere = Cancellation { ..notice, replaced_by: [8, 9], kind: :replaced_elsewhere }
  expect cancellation_text(elsewhere, shelter(), day(9))
    .replace("\n", " ")
    .contains("use it. We have corrected our records, and issued 000008 and 000009 in its place.")
}

test "a statement gives each gift and its receipt, and says that it isn't one" {
  statement = Statement {
    number: 7,
    year: 2026,
    issued: day(41),
    donor: "d1",
    addressee: ann(),
    lines: [
      statements.Line { gift: "g1", date: day(-30), amount: 1000.07 },
      statements.Line { gift: "g22", date: day(2), amount: 0.5, receipt: 12 },
    ],
    replaces: [3, 4],
  }

  expect statement_text(statement, shelter()) == """
    Harbor Shelter
    1 Quay St
    EIN 12-345

    STATEMENT S000007
    Gifts in 2026
    Issued January 10, 2027

    This replaces statements S000003 and S000004, which are no longer valid.

    Prepared for:
    Ann Lee
    2 Elm St
    Salem

    Date        Gift     Amount  Receipt
    2026-10-31  g1    $1,000.07
    2026-12-02  g22       $0.50  000012
    Total             $1,000.57

    This is a summary and not a receipt.

    Sincerely,
    Pat Kim
    Harbor Shelter

    """

  expect statement_text(Statement { ..statement, replaces: [3] }, shelter())
    .contains("\n\nThis replaces statement S000003, which is no longer valid.\n\n")
  expect statement_text(Statement { ..statement, replaces: [] }, shelter())
    .contains("2027\n\nPrepared for:")
}

test "a statement's cancellation names it and its year, and nothing of anyone else's" {
  notice = Cancellation { form: :statement(2025), number: 7, to: ann(), replaced_by: [8] }
  expect cancellation_text(notice, shelter(), day(41)) == """
    Harbor Shelter
    1 Quay St
    EIN 12-345

    January 10, 2027

    Ann Lee
    2 Elm St
    Salem

    Dear Ann Lee,

    We have cancelled statement S000007 for 2025, so please don't use it. It
    no longer matches our records.

    If this seems wrong, please let us know and we will put it right.

    Sincerely,
    Pat Kim
    Harbor Shelter

    """
}

fn thanks_of(kind: letters.Kind, given: List<Gift>, previous: Date? = none) -> Text {
  thanks = Letter { number: 1, kind, donor: "d1", gifts: given, is_new: previous is none, previous }
  thanks_text(thanks, Contact { addressee: ann(), phone: "555-0101" }, shelter(), day(9))
}

test "each kind of letter has its own words, and gives the gifts" {
  (kind, opening) = each(
    (letters.Kind.welcome, "Welcome to Harbor Shelter, and thank"),
    (letters.Kind.welcome_back, "Welcome back! Thank"),
    (letters.Kind.thank_you, "Thank"),
  )

  expect thanks_of(kind, [gift("a", "d1", 1, 10)])
    .replace("\n", " ")
    .contains("Dear Ann Lee,  {opening} you for your gift of $10.00 on December 1, 2026.")
}

test "a call sheet has the number, the gifts and the donor's history" {
  given: List<Gift> = [gift("a", "d1", 1, 600), gift("b", "d1", 2, 500)]
  expect thanks_of(:call, given).contains("They are a new donor")
  expect thanks_of(:call, given, previous: day(-30)) == """
    PERSONAL CALL (for staff: don't mail this)
    December 9, 2026

    Ann Lee
    2 Elm St
    Salem
    Donor d1

    Phone 555-0101

    Please call to say: thank you for your gifts of $600.00 on December 1,
    2026 and $500.00 on December 2, 2026, which come to $1,100.00.

    They have given before, most recently on October 31, 2026.

    """
}
