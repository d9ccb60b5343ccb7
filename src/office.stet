// The folder that holds a charity's settings, its ledger and its outgoing mail.
//
// Saving the ledger is what makes a run count. Its mail is written to .staging before that, and is
// moved to the outbox after. So the outbox never has mail that the ledger doesn't know of, and the
// next run can tell from the ledger whether to publish what a crash left behind, or to discard it.
import error
import file_trees
import io
import json
import system
import ./batch { Batch }
import ./charity { Charity }
import ./ledger { Ledger }

pub type Problem =
  | not_set_up
  | already_there
  | bad_settings(Text)
  | bad_ledger(Text)
  | bad_last_batch
  | ledger_is_behind(Text)
  | unwritten(Text)

// Holding one keeps other runs out of the folder.
pub unique type Office { folder: Path, lock: io.Lock, pub readonly ledger: Ledger }

pub fn create(folder: Path, charity: Charity) {
  if io.exists("{folder}/ledger.json") { fail Problem.already_there }
  save_folder(folder, add => {
    add("settings.json", json.pretty(json.encode(charity)) + "\n")
    add("ledger.json", json.encode(Ledger()))
  })
}

// A missing ledger is never taken for an empty one, since every receipt would be issued again.
pub fn open(folder: Path) -> Office {
  if not io.exists("{folder}/ledger.json") { fail Problem.not_set_up }
  lock = io.lock("{folder}/")
  saved = io.read("{folder}/ledger.json")
  ledger = json.decode_saved<Ledger>(saved) catch e { fail Problem.bad_ledger("{e}") }

  // A ledger from an old backup would use receipt numbers a second time.
  noted = last_published(folder)
  if noted > ledger.batches { fail Problem.ledger_is_behind(batch_name(noted)) }

  // The note may have come from that backup too. A name such as 2026 may be the staff's own.
  sent = io.list_names("{folder}/outbox") catch io.Error { reason: :missing, .. } { [] }
  for name in sent {
    is_later = name.to_int() is some(number) and number > ledger.batches
    if is_later and io.exists("{folder}/outbox/{name}/summary.txt") {
      fail Problem.ledger_is_behind(name)
    }
  }

  Office { folder, lock, ledger }
}

// This is noted apart from the ledger and the outbox, since the staff restore one and clear the
// other.
fn last_published(folder: Path) -> Size {
  note = io.read("{folder}/last-batch.txt") catch io.Error { reason: :missing, .. } { return 0 }
  number = note.trim().to_int() else fail Problem.bad_last_batch
  Size.of(number) else fail Problem.bad_last_batch
}

pub fn Office.charity(self) -> Charity {
  text = io.read("{@folder}/settings.json")
  json.decode_strict<Charity>(text) catch e { fail Problem.bad_settings("{e}") }
}

// Finishes or undoes a run that was interrupted. Returns the name of a batch that it published.
pub fn Office.recover(self) -> Text? {
  // Mail is only published once the ledger that counts it would survive a power cut.
  claim before Office.publish(_) {
    any io.sync(synced) returned _ { synced == @folder }
  }

  io.sync(@folder)  // The last run may have died before its ledger was safely on the disk.
  published = if io.exists("{@folder}/.staging/{@last_batch()}") { some(@publish()) } else { none }
  io.remove_tree("{@folder}/.staging")
  published
}

// Returns the name of the batch's folder in the outbox, or none if it has no mail.
pub fn Office.commit(edit self, take ledger: Ledger, batch: Batch) -> Text? {
  // The new ledger is saved even if there's no mail, since it may have seen a merge.
  claim if succeeds { @ledger == Ledger { ..ledger, batches: @ledger.batches } }
  claim if succeeds { @ledger == old @ledger or Office.save returned _ }

  // Mail is staged before the ledger counts it as sent, and only reaches the outbox after that.
  claim before Office.save(_, _) { batch.documents.is_empty() or save_folder returned _ }
  claim before Office.publish(_) { Office.save returned _ }
  claim if succeeds { batch.documents.is_empty() or Office.publish returned _ }

  if batch.documents.is_empty() {
    if ledger != @ledger { @save(ledger) }
    return none
  }

  number = @ledger.batches + 1
  io.make_folders("{@folder}/.staging")
  save_folder("{@folder}/.staging/{batch_name(number)}", add => {
    add("summary.txt", batch.summary)
    for document in batch.documents { add(document.path(), document.text) }
  })

  @save(Ledger { ..ledger, batches: number })
  @publish()
}

fn Office.save(edit self, take ledger: Ledger) {
  claim if succeeds {
    @ledger == ledger and any io.save(_, bytes, _) returned _ { json.spells(bytes, ledger) }
  }

  io.save("{@folder}/ledger.json", json.encode(ledger))
  @ledger = ledger
}

fn Office.publish(self) -> Text {
  name = @last_batch()
  io.save("{@folder}/last-batch.txt", "{name}\n")
  io.make_folders("{@folder}/outbox")
  io.rename_new("{@folder}/.staging/{name}", "{@folder}/outbox/{name}")
  io.remove("{@folder}/.staging")
  name
}

fn Office.last_batch(self) -> Text { batch_name(@ledger.batches) }

fn batch_name(number: Size) -> Text { number.zero_pad(4) }

// Makes a folder that appears whole or not at all.
fn save_folder(folder: Path, fill: fn(fn(Str, Str) fails error.Error) fails error.Error) {
  options = system.TreeOptions {
    max_total_bytes: Size.largest(),
    max_entries: Size.largest(),
    mode: 0o666,
    allow_empty_target: true,
  }

  file_trees.save_tree_with(folder, options, tree => {
    fill((name, text) => tree.add_file(name, fill: write => write(text)))
  }) catch e {
    fail Problem.unwritten("{e.detail()}")
  }
}
