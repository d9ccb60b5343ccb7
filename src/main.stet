// The command line. ledger.stet decides what's owed, batch.stet words it, and office.stet saves it.
import cli
import io
import system
import time { Date, Year }
import zone
import ./batch
import ./charity { Charity }
import ./export
import ./ledger { Day }
import ./office
import ./register

// Writes the thank-you letters, receipts, statements and memorial notices that a gift list calls
// for.
data Options {
  office: cli.File?,  // the folder for the settings, the ledger and the outbox (default: office)
  command: Command,
}

type Command =
  | init(charity: charity.Name, Init)  // set up an office for the charity of this name
  | run(export: cli.File, Run)         // write all that's owed for this CSV gift list
  | receipts                           // list every receipt, as CSV
  | statements                         // list every year-end statement, as CSV

data Init {
  appeal_start: Date?,  // count gifts before this date only as history
}

data Run {
  dry_run: Bool,  // say what's owed, and change nothing
  today: Date?,  // use this date in place of the clock's
  no_wait: Bool,  // thank recent gifts now, without waiting for more
  missing_are_void: Bool,  // cancel the receipts and statements of gifts that are no longer listed
  allow_earlier_date: Bool,  // run even though a receipt or statement has a later date
  statements: List<Int>,  // open this past year, and keep its statements true from now on
}

data NotAPastYear { asked: Int, today: Date }
data ShortYear { asked: Int }
data EarlierDate { today: Date, latest: Date }

Options is cli.Cli { office as "--office DIR", command as "COMMAND" }
Init is cli.Cli { appeal_start as "--appeal-start DATE" }
Run is cli.Cli { today as "--today DATE", statements as "--statements YEAR" }

// Every command makes or opens just the office that the command line asks for.
claim before office.create(folder, _) {
  last cli.read<Options>(_, _, _, _, _) returned options and options.asks_for(folder)
}

claim before office.open(folder) {
  last cli.read<Options>(_, _, _, _, _) returned options and options.asks_for(folder)
}

spec fn Options.asks_for(self, folder: Path) -> Bool {
  if @office is some(named) { folder == named.path() } else { folder == default_office() }
}

fn default_office() -> Path { "office" }

fn init(folder: Path, name: charity.Name, options: Init) {
  office.create(folder, Charity { name, appeal_start: options.appeal_start })
  Console.print("The office is set up. Look over its settings.json before the first run.")
}

fn past_year(asked: Int, today: Date) -> Year {
  claim succeeds == (1000 <= asked < today.year)
  claim if succeeds { result == asked }

  if asked < 1000 { fail ShortYear { asked } }
  if asked >= today.year { fail NotAPastYear { asked, today } }
  asked
}

fn run(folder: Path, export_file: Path, options: Run) {
  // A dry run neither saves nor publishes anything.
  claim if options.dry_run {
    office.Office.commit never called and office.Office.recover never called
  }

  // The ledger is advanced through the export that was read, so no gift is in it twice.
  claim before ledger.Ledger.advance(_, rows, _, _) {
    last export.parse returned parsed and identical(parsed, rows)
  }

  // What's saved is the ledger that came of that, along with the mail for its work.
  claim before office.Office.commit(_, saved, sent) {
    last ledger.Ledger.advance returned outcome
      and identical(saved, outcome.ledger)
      and last batch.prepare(work, _, _) returned prepared
      and identical(work, outcome.work)
      and identical(sent, prepared)
  }

  claim if succeeds and not options.dry_run { office.Office.commit returned _ }

  // Only a four-digit year that's over is opened, and asking for any other leaves the office
  // untouched.
  claim before ledger.Ledger.advance(_, _, _, day) {
    every year in day.years_to_open {
      1000 <= year < day.today.year and options.statements.has(year)
    }
  }

  claim if fails NotAPastYear(_) or fails ShortYear(_) { office.open never called }

  // No run is dated before a receipt or statement was issued or cancelled, unless the user allows
  // it.
  claim before ledger.Ledger.advance(saved, _, _, day) {
    options.allow_earlier_date or saved.has_no_paper_after(day.today)
  }

  claim if fails EarlierDate(_) {
    office.Office.commit never called and office.Office.recover never called
  }

  today = options.today else zone.local(system.time_zone()).to_local(Clock.now()).date
  years_to_open = options.statements.map(asked => past_year(asked, today))
  var desk = office.open(folder)
  if not options.allow_earlier_date
      and desk.ledger.latest_day() is some(latest)
      and today < latest {
    fail EarlierDate { today, latest }
  }

  if not options.dry_run and desk.recover() is some(name) {
    Console.print("Finished an interrupted run: see outbox/{name}")
  }

  settings = desk.charity()
  gifts = export.parse(io.read_text(export_file), settings.currency, today)
  day = Day {
    today,
    may_wait: not options.no_wait,
    missing_are_void: options.missing_are_void,
    years_to_open,
  }

  outcome = desk.ledger.advance(gifts, settings, day)
  mail = batch.prepare(outcome.work, settings, today)

  count = mail.documents.size.with_noun("document", "documents")
  if options.dry_run { return Console.print("{mail.summary}Would write {count}") }

  ending = match desk.commit(outcome.ledger, mail) {
    some(name) => "Wrote {count} to outbox/{name}"
    none => "Nothing to send"
  }

  Console.print(mail.summary + ending)
}

fn list_receipts(folder: Path) {
  table = register.receipts_csv(office.open(folder).ledger.receipts)
  io.with_stdout(add => add(table))
}

fn list_statements(folder: Path) {
  table = register.statements_csv(office.open(folder).ledger.statements)
  io.with_stdout(add => add(table))
}

fn main() -> u8 {
  options = cli.read<Options>("thanks") catch e { return cli.report(e) }
  folder: Path = if options.office is some(named) { named.path() } else { default_office() }
  match options.command {
    :init(name, init_options) => init(folder, name, init_options)
    :run(file, run_options) => run(folder, file.path(), run_options)
    :receipts => list_receipts(folder)
    :statements => list_statements(folder)
  } catch e {
    return match e {
      NotAPastYear(bad) => report(2, [
        "--statements needs a year that's over, and on {bad.today}, {bad.asked} isn't one",
      ])
      ShortYear(bad) =>
        report(2, ["--statements needs four digits, as in 2026, and not {bad.asked}"])
      EarlierDate(bad) => report(2, [
        "this run is dated {bad.today}, but a receipt or statement was issued or cancelled on {bad.latest}. Check the date, or pass --allow-earlier-date",
      ])
      export.BadExport(bad) => report(1, bad.mistakes)
      ledger.Refusal(:missing_gifts(missing)) => report(1, missing_gifts_messages(missing))
      ledger.Refusal(:failed_audit) => report(2, [
        "the receipts failed their audit, so nothing was written. Was ledger.json edited?",
      ])
      ledger.Refusal(:failed_statement_audit) => report(2, [
        "the statements failed their audit, so nothing was written. Was ledger.json edited?",
      ])
      office.Problem(problem) => report(2, [office_message(problem)])
      io.Error(failure) => report(2, [failure.unquoted()])
      zone.UnknownZone(unknown) => report(2, ["{unknown}"])
    }
  }

  0
}

fn missing_gifts_messages(missing: ledger.Missing) -> List<Text> {
  var papers = List<Text>()
  if not missing.receipted.is_empty() { papers.push("receipts") }
  if not missing.stated.is_empty() { papers.push("statements") }

  missing.receipted.map(id => "gift {id} has a receipt, but isn't in the export")
    + missing.stated.map(id => "gift {id} is on a statement, but isn't in the export")
    + [
      "export the whole list again, or pass --missing-are-void to cancel those {papers.join(" and ")}",
    ]
}

fn office_message(problem: office.Problem) -> Text {
  match problem {
    :not_set_up =>
      "the office has no ledger.json. Check --office, or start a new one with `thanks init`"
    :already_there => "that office is already set up"
    :bad_settings(reason) => "settings.json: {reason}"
    :bad_ledger(reason) => "ledger.json is damaged, so restore it from a backup: {reason}"
    :bad_last_batch => "last-batch.txt is damaged. It should hold the latest outbox folder's number"
    :ledger_is_behind(name) => "ledger.json is older than outbox/{name}, so restore a later one"
    :unwritten(reason) => "couldn't make a folder: {reason}"
  }
}

fn report(exit_code: u8, messages: [Text]) -> u8 {
  for message in messages { Log.line("thanks: {system.unquoted_line(message)}") }
  exit_code
}
