// Decides who is owed a thank-you, and of which kind.
import json { Json }
import time { Date }
import ./charity { Charity }
import ./gifts { DonorId, Gift, GiftId, close_together, times_grouped, times_listed }
import ./money { Money }

pub table Kind | label: Str {
  welcome      | "welcome"
  welcome_back | "welcome-back"
  thank_you    | "thank-you"
  call         | "call"
}

pub data Letter {
  number: Size,
  kind: Kind,
  donor: DonorId,
  gifts: List<Gift>,
  is_new: Bool,     // The donor has no history, and has had no letter or call.
  previous: Date?,  // The date of their latest standing gift that needs no more thanks.
}

data SentLetter { date: Date, kind: Kind, donor: DonorId, gifts: List<GiftId> }

pub type Memory {
  sent: List<SentLetter> = [],
  // The date of each donor's latest thanked gift, including those of records merged into theirs.
  known: Map<DonorId, Date> = Map(),
  // Who each gift belonged to at the last run. A merge shows up as a difference from this.
  owners: Map<GiftId, DonorId> = Map(),
}

pub Memory is Json
pub Memory is Equal

pub fn Memory.new() -> Memory { Memory {} }

// True if the donor has had a letter or a call, under this record or one that was merged into it.
pub spec fn Memory.knows(self, donor: DonorId) -> Bool { @known.has(donor) }

// Who the gift belonged to when it was last seen.
pub fn Memory.owner_of(self, id: GiftId) -> DonorId? { @owners.get(id) }

pub spec fn Memory.knows_owner_of(self, id: GiftId) -> Bool {
  @owner_of(id) is some(owner) and @knows(owner)
}

// How many of the letters that were ever sent have thanked this gift.
pub spec fn Memory.times_thanked(self, id: GiftId) -> Int {
  @sent.sum(letter => letter.gifts.count(each => each == id))
}

pub spec fn Memory.is_unthanked(self, gift: Gift) -> Bool {
  gift.status == :paid and gift.amount > 0 and @times_thanked(gift.id) == 0
}

pub spec fn times_in(id: GiftId, letters: [Letter]) -> Int {
  letters.sum(letter => times_listed(id, letter.gifts))
}

pub spec fn times_standing(id: GiftId, rows: [Gift]) -> Int {
  rows.count(gift => gift.id == id and gift.status == :paid and gift.amount > 0)
}

// The export, split at the start of the appeal. The earlier gifts count only as history.
pub data Rows { appeal: List<Gift>, earlier: List<Gift> }

// Each of `waiting` is a donor's recent gifts, which others may yet join.
pub data Owed { letters: List<Letter>, waiting: List<List<Gift>> }

// Returns the letters that are due, and remembers them as sent.
pub fn Memory.take_owed(
  edit self,
  rows: Rows,
  charity: Charity,
  today: Date,
  may_wait: Bool,
) -> Owed {
  // No welcome goes to a donor who was known, or who has taken over a gift from one who was.
  claim every letter in result.letters {
    if letter.kind == :welcome {
      not (old @known).has(letter.donor) and every gift in rows.appeal + rows.earlier {
        if gift.donor == letter.donor { not was_from_known(gift, old @owners, old @known) }
      }
    }
  }

  // Nor does one go to a donor who has had any letter earlier in this run.
  claim welcomes_come_first(result.letters)

  // Whoever gets a letter or takes over a known donor's gift is known, and nobody is ever
  // forgotten.
  claim every letter in result.letters { @known.has(letter.donor) }
  claim every gift in rows.appeal + rows.earlier {
    if was_from_known(gift, old @owners, old @known) { @known.has(gift.donor) }
  }

  claim every donor: DonorId {
    if (old @known).has(donor) { @known.has(donor) }
  }

  // Each gift's donor is remembered, so that the next run can see a merge.
  claim has_owners(@owners, rows.appeal + rows.earlier)
  claim every gift in rows.appeal + rows.earlier {
    any row in rows.appeal + rows.earlier {
      row.id == gift.id and @owners.get(gift.id) == row.donor
    }
  }

  // So is the last donor of a gift that has left the export, since it may come back.
  claim every id: GiftId {
    (any gift in rows.appeal + rows.earlier { gift.id == id })
      or @owners.get(id) == (old @owners).get(id)
  }

  // Nobody is welcomed who gave before the appeal.
  claim every letter in result.letters {
    every gift in rows.earlier {
      if letter.kind == :welcome and gift.status == :paid and gift.amount > 0 {
        gift.donor != letter.donor
      }
    }
  }

  // Each standing gift that hasn't been thanked is in a letter or is waiting, and no other is.
  claim every id: GiftId {
    times_in(id, result.letters) + times_grouped(id, result.waiting)
      == if (old self).times_thanked(id) == 0 { times_standing(id, rows.appeal) } else { 0 }
  }

  // Just the gifts in those letters are remembered as thanked, and none is forgotten.
  claim every id: GiftId {
    @times_thanked(id) == (old self).times_thanked(id) + times_in(id, result.letters)
  }

  // A gift only waits while it's recent.
  claim every group in result.waiting {
    may_wait and every gift in group { time.days_between(gift.date, today) <= charity.combine_days }
  }

  // A letter thanks a donor only for standing gifts of their own that haven't been thanked.
  claim every letter in result.letters {
    letter.gifts.size > 0 and every gift in letter.gifts {
      gift.donor == letter.donor and rows.appeal.has(gift) and (old self).is_unthanked(gift)
    }
  }

  @follow_merges(rows.appeal + rows.earlier)
  groups = by_donor_and_date(@unthanked(rows.appeal), charity.combine_days)
  var due = List<List<Gift>>(), waiting = List<List<Gift>>()
  for at, group in groups {
    invariant every id: GiftId {
      times_grouped(id, due) + times_grouped(id, waiting) == times_grouped(id, groups[..at])
    }

    invariant every each in due { groups.has(each) }

    is_open = time.days_between(group[0].date, today) <= charity.combine_days
    if may_wait and is_open { waiting.push(group) } else { due.push(group) }
  }

  prove every group in due {
    every gift in group {
      gift.donor == group[0].donor and rows.appeal.has(gift) and (old self).is_unthanked(gift)
    }
  }

  Owed { letters: @thank(due, @history(rows), charity, today), waiting }
}

// Each group is the gifts that one letter would cover.
fn by_donor_and_date(rows: [Gift], days: Size) -> List<List<Gift>> {
  claim every id: GiftId { times_grouped(id, result) == times_listed(id, rows) }
  claim every group in result {
    group.size > 0 and every gift in group {
      rows.has(gift)
        and gift.donor == group[0].donor
        and time.days_between(group[0].date, gift.date) >= 0
    }
  }

  var groups = List<List<Gift>>()
  by_donor = rows.group_by(gift => gift.donor)
  prove every id: GiftId {
    by_donor.entry_list().sum(entry => times_listed(id, entry.value)) == times_listed(id, rows)
  } by {
    sum_by_groups(rows, gift => gift.donor, by_donor, gift => if gift.id == id { 1 } else { 0 })
  }

  for _, own in by_donor {
    invariant every id: GiftId {
      times_grouped(id, groups) + _rest.entry_list().sum(entry => times_listed(id, entry.value))
        == times_listed(id, rows)
    }

    groups.append(close_together(own, days))
  }

  groups
}

spec fn was_from_known(
  gift: Gift,
  owners: Map<GiftId, DonorId>,
  known: Map<DonorId, Date>,
) -> Bool {
  owners.get(gift.id) is some(owner) and known.has(owner)
}

// If an id is listed twice, which no accepted export does, its last row counts.
spec fn has_owners(owners: Map<GiftId, DonorId>, export: [Gift]) -> Bool {
  every at, gift in export {
    owners.get(gift.id) == gift.donor
      or any after in at + 1..export.size { export[after].id == gift.id }
  }
}

pub spec fn welcomes_come_first(letters: [Letter]) -> Bool {
  every at, letter in letters {
    every before in 0..at {
      if letter.kind == :welcome { letters[before].donor != letter.donor }
    }
  }
}

// A donor who takes over a gift takes on the history of the donor that it came from.
fn Memory.follow_merges(edit self, export: [Gift]) {
  claim every gift in export {
    if was_from_known(gift, old @owners, old @known) { @known.has(gift.donor) }
  }

  claim every donor: DonorId {
    if (old @known).has(donor) { @known.has(donor) }
  }

  claim has_owners(@owners, export)
  claim every gift in export {
    any row in export { row.id == gift.id and @owners.get(gift.id) == row.donor }
  }

  claim every id: GiftId {
    (any gift in export { gift.id == id }) or @owners.get(id) == (old @owners).get(id)
  }

  var known = copy @known
  for gift in export {
    if @owners.get(gift.id) is some(owner) and @known.get(owner) is some(date) {
      note_date(edit known, gift.donor, date)
    }
  }

  @known = known
  for gift in export { @owners[gift.id] = gift.donor }
}

fn Memory.unthanked(self, appeal: [Gift]) -> List<Gift> {
  claim every id: GiftId {
    times_listed(id, result) == if @times_thanked(id) == 0 { times_standing(id, appeal) } else { 0 }
  }

  claim every gift in result { appeal.has(gift) and @is_unthanked(gift) }

  thanked = @thanked_ids()
  appeal.filter(gift => gift.stands() and not thanked.has(gift.id))
}

// When each donor last gave, apart from the gifts that are still to be thanked. It's read from the
// export, since a gift may have bounced or had its date corrected after its letter.
fn Memory.history(self, rows: Rows) -> Map<DonorId, Date> {
  claim every gift in rows.earlier {
    if gift.status == :paid and gift.amount > 0 { result.has(gift.donor) }
  }

  thanked = @thanked_ids()
  latest_dates(rows.earlier + rows.appeal.filter(gift => thanked.has(gift.id)))
}

pub fn Memory.thanked_ids(self) -> Set<GiftId> {
  claim every id: GiftId { result.has(id) == (@times_thanked(id) > 0) }

  var thanked = Set<GiftId>()
  for at, letter in @sent {
    invariant every id: GiftId {
      thanked.has(id) == (@sent[..at].sum(sent => sent.gifts.count(each => each == id)) > 0)
    }

    thanked.extend(letter.gifts)
  }

  thanked
}

// Each group is one donor's gifts, in order of date.
fn Memory.thank(
  edit self,
  groups: [List<Gift>],
  history: Map<DonorId, Date>,
  charity: Charity,
  today: Date,
) -> List<Letter> {
  claim every letter in result {
    @known.has(letter.donor) and if letter.kind == :welcome { not (old @known).has(letter.donor) }
  }

  claim every letter in result {
    if letter.kind == :welcome { not history.has(letter.donor) }
  }

  claim welcomes_come_first(result)
  claim every donor: DonorId {
    if (old @known).has(donor) { @known.has(donor) }
  }

  claim result.size == groups.size and every at, letter in result {
    letter.gifts == groups[at] and letter.donor == groups[at][0].donor
  }

  claim every id: GiftId { times_in(id, result) == times_grouped(id, groups) }
  claim every id: GiftId {
    @times_thanked(id) == (old self).times_thanked(id) + times_in(id, result)
  }

  var letters = List<Letter>(), last_given = copy history
  for group in groups {
    invariant every donor: DonorId {
      if (old @known).has(donor) { @known.has(donor) }
    }

    invariant every donor: DonorId {
      if history.has(donor) { last_given.has(donor) }
    }

    invariant every letter in letters { letter.gifts.size > 0 }

    donor = group[0].donor
    previous = last_given.get(donor)
    last_heard = later(@known.get(donor), previous)
    kind = choose(last_heard, group[0].date, gifts.total(group), charity)
    note_date(edit @known, donor, group[group.size - 1].date)
    note_date(edit last_given, donor, group[group.size - 1].date)
    @sent.push(SentLetter { date: today, kind, donor, gifts: group.map(gift => gift.id) })
    letters.push(Letter {
      number: @sent.size,
      kind,
      donor,
      gifts: group,
      is_new: last_heard is none,
      previous,
    })
  }

  letters
}

fn choose(previous: Date?, date: Date, total: Money, charity: Charity) -> Kind {
  // Large gifts always get a call, and any other first gift gets a welcome.
  claim (result == :call) == (total >= charity.call_from)
  claim (result == :welcome) == (previous is none and total < charity.call_from)

  // A donor is welcomed back once they've been away for as long as the settings say.
  claim if total < charity.call_from and previous is some(last) {
    (result == :welcome_back)
      == (last.plus_months(charity.lapsed_months) is some(lapse) and lapse <= date)
  }

  if total >= charity.call_from { return :call }
  last = previous else return :welcome
  has_lapsed = last.plus_months(charity.lapsed_months) is some(lapse) and date >= lapse
  if has_lapsed { :welcome_back } else { :thank_you }
}

fn latest_dates(rows: [Gift]) -> Map<DonorId, Date> {
  claim every gift in rows {
    if gift.status == :paid and gift.amount > 0 { result.has(gift.donor) }
  }

  var dates = Map<DonorId, Date>()
  for gift in rows {
    if gift.stands() { note_date(edit dates, gift.donor, gift.date) }
  }

  dates
}

fn note_date(edit latest: Map<DonorId, Date>, donor: DonorId, date: Date) {
  if not (latest.get(donor) is some(noted) and noted >= date) { latest[donor] = date }
}

fn later(one: Date?, other: Date?) -> Date? {
  if one is some(a) and other is some(b) and a < b { other } else { one else other }
}
