// Decides who is owed a thank-you, and of which kind.
import json { Json }
import time { Date }
import ./charity { Charity }
import ./gifts { DonorId, Gift, GiftId, close_together, times_grouped, times_listed }
import ./links { Links, Move, Person }
import ./money { Money }

pub table Kind | label: Str {
  welcome      | "welcome"
  welcome_back | "welcome-back"
  thank_you    | "thank-you"
  call         | "call"
}

pub data Letter {
  number: Size,
  kind: Kind,
  donor: DonorId,
  gifts: List<Gift>,
  is_new: Bool,     // The donor has no history, and has had no letter or call.
  previous: Date?,  // The date of their latest standing gift that needs no more thanks.
}

data SentLetter { date: Date, kind: Kind, donor: DonorId, gifts: List<GiftId> }

pub type Memory {
  sent: List<SentLetter> = [],
  // The date of each record's latest thanked gift. Before there were links, a merge copied it.
  known: Map<DonorId, Date> = Map(),
  // Who each gift belonged to at the last run. A merge shows up as a difference from this.
  owners: Map<GiftId, DonorId> = Map(),
}

pub Memory is Json
pub Memory is Equal

pub fn Memory.new() -> Memory { Memory {} }

// True if the donor has had a letter or a call under this record.
pub spec fn Memory.knows(self, donor: DonorId) -> Bool { @known.has(donor) }

// Who the gift belonged to when it was last seen.
pub fn Memory.owner_of(self, id: GiftId) -> DonorId? { @owners.get(id) }

pub spec fn Memory.knows_owner_of(self, id: GiftId) -> Bool {
  @owner_of(id) is some(owner) and @knows(owner)
}

// How many of the letters that were ever sent have thanked this gift.
pub spec fn Memory.times_thanked(self, id: GiftId) -> Int {
  @sent.sum(letter => letter.gifts.count(each => each == id))
}

pub spec fn Memory.is_unthanked(self, gift: Gift) -> Bool {
  gift.status == :paid and gift.amount > 0 and @times_thanked(gift.id) == 0
}

pub spec fn times_in(id: GiftId, letters: [Letter]) -> Int {
  letters.sum(letter => times_listed(id, letter.gifts))
}

pub spec fn times_standing(id: GiftId, rows: [Gift]) -> Int {
  rows.count(gift => gift.id == id and gift.status == :paid and gift.amount > 0)
}

// The export, split at the start of the appeal. The earlier gifts count only as history.
pub data Rows { appeal: List<Gift>, earlier: List<Gift> }

// Each of `waiting` is a donor's recent gifts, which others may yet join.
pub data Owed { letters: List<Letter>, waiting: List<List<Gift>> }

// Returns the letters that are due, and remembers them as sent.
pub fn Memory.take_owed(
  edit self,
  rows: Rows,
  links: Links,
  charity: Charity,
  today: Date,
  may_wait: Bool,
) -> Owed {
  // No welcome goes to a donor who was known, under any of their records.
  claim every letter in result.letters {
    every record: DonorId {
      if letter.kind == :welcome and (old @known).has(record) {
        not links.joins(record, letter.donor)
      }
    }
  }

  // Nor does one go to a donor who has a letter for earlier gifts in this run.
  claim welcomes_come_first(result.letters, links)

  // Whoever gets a letter is known, and nobody is ever forgotten.
  claim every letter in result.letters { @known.has(letter.donor) }
  claim every donor: DonorId {
    if (old @known).has(donor) { @known.has(donor) }
  }

  // Nobody is welcomed who gave before the appeal, under any of their records.
  claim every letter in result.letters {
    every gift in rows.earlier {
      if letter.kind == :welcome and gift.status == :paid and gift.amount > 0 {
        not links.joins(gift.donor, letter.donor)
      }
    }
  }

  // Each standing gift that hasn't been thanked is in a letter or is waiting, and no other is.
  claim every id: GiftId {
    times_in(id, result.letters) + times_grouped(id, result.waiting)
      == if (old self).times_thanked(id) == 0 { times_standing(id, rows.appeal) } else { 0 }
  }

  // Just the gifts in those letters are remembered as thanked, and none is forgotten.
  claim every id: GiftId {
    @times_thanked(id) == (old self).times_thanked(id) + times_in(id, result.letters)
  }

  // A gift only waits while it's recent.
  claim every group in result.waiting {
    may_wait and every gift in group { time.days_between(gift.date, today) <= charity.combine_days }
  }

  // A letter thanks a donor only for standing gifts of their own that haven't been thanked.
  claim every letter in result.letters {
    letter.gifts.size > 0 and every gift in letter.gifts {
      gift.donor == letter.donor and rows.appeal.has(gift) and (old self).is_unthanked(gift)
    }
  }

  groups = by_donor_and_date(@unthanked(rows.appeal), charity.combine_days)
  var due = List<List<Gift>>(), waiting = List<List<Gift>>()
  for at, group in groups {
    invariant every id: GiftId {
      times_grouped(id, due) + times_grouped(id, waiting) == times_grouped(id, groups[..at])
    }

    invariant every each in due { groups[..at].has(each) }

    is_open = time.days_between(group[0].date, today) <= charity.combine_days
    if may_wait and is_open { waiting.push(group) } else { due.push(group) }
  }

  Owed { letters: @thank(due, @history(rows, links), links, charity, today), waiting }
}

// Each group is the gifts that one letter would cover.
fn by_donor_and_date(rows: [Gift], days: Size) -> List<List<Gift>> {
  claim every id: GiftId { times_grouped(id, result) == times_listed(id, rows) }
  claim every group in result {
    group.size > 0 and every gift in group {
      rows.has(gift)
        and gift.donor == group[0].donor
        and time.days_between(group[0].date, gift.date) >= 0
    }
  }

  claim is_by_date_within_records(result)

  var groups = List<List<Gift>>()
  by_donor = rows.group_by(gift => gift.donor)
  prove every id: GiftId {
    by_donor.entry_list().sum(entry => times_listed(id, entry.value)) == times_listed(id, rows)
  } by {
    sum_by_groups(rows, gift => gift.donor, by_donor, gift => if gift.id == id { 1 } else { 0 })
  }

  for _, own in by_donor {
    invariant every id: GiftId {
      times_grouped(id, groups) + _rest.entry_list().sum(entry => times_listed(id, entry.value))
        == times_listed(id, rows)
    }

    invariant every group in groups { group.size > 0 and not _rest.has(group[0].donor) }
    invariant is_by_date_within_records(groups)

    groups.append(close_together(own, days))
  }

  groups
}

spec fn is_by_date_within_records(groups: [List<Gift>]) -> Bool {
  every at, group in groups {
    every before in 0..at {
      if groups[before].size > 0 and group.size > 0 and groups[before][0].donor == group[0].donor {
        groups[before][0].date <= group[0].date
      }
    }
  }
}

// A welcome is its person's only one, and is for their earliest gifts. A tie goes to the first
// letter, and it comes before any other letter to its own record.
pub spec fn welcomes_come_first(letters: [Letter], links: Links) -> Bool {
  every at, letter in letters {
    every place, other in letters {
      if letter.kind == :welcome and place != at and links.joins(other.donor, letter.donor) {
        other.kind != :welcome
          and goes_before(letter.gifts, at, other.gifts, place)
          and (other.donor != letter.donor or at < place)
      }
    }
  }
}

spec fn goes_before(one: [Gift], at: Int, other: [Gift], place: Int) -> Bool {
  one.size > 0
    and other.size > 0
    and (one[0].date < other[0].date or (one[0].date == other[0].date and at < place))
}

// Returns `links`, with a link for each gift that has moved since it was last seen.
pub fn Memory.follow_merges(edit self, export: [Gift], links: Links) -> Links {
  claim result.includes(links)
  claim every gift in export {
    if (old @owners).get(gift.id) is some(owner) { result.joins(owner, gift.donor) }
  }

  // Each gift's donor is remembered, so that the next run can see a merge.
  claim has_owners(@owners, export)
  claim every gift in export {
    any row in export { row.id == gift.id and @owners.get(gift.id) == row.donor }
  }

  // So is the last donor of a gift that has left the export, since it may come back.
  claim every id: GiftId {
    (any gift in export { gift.id == id }) or @owners.get(id) == (old @owners).get(id)
  }

  var moves = List<Move>()
  for at, gift in export {
    invariant every row in export[..at] {
      if @owners.get(row.id) is some(owner) and owner != row.donor {
        moves.has(Move { from: owner, to: row.donor })
      }
    }

    if @owners.get(gift.id) is some(owner) and owner != gift.donor {
      moves.push(Move { from: owner, to: gift.donor })
    }
  }

  for gift in export { @owners[gift.id] = gift.donor }
  links.after(moves)
}

// If an id is listed twice, which no accepted export does, its last row counts.
spec fn has_owners(owners: Map<GiftId, DonorId>, export: [Gift]) -> Bool {
  every at, gift in export {
    owners.get(gift.id) == gift.donor
      or any after in at + 1..export.size { export[after].id == gift.id }
  }
}

fn Memory.unthanked(self, appeal: [Gift]) -> List<Gift> {
  claim every id: GiftId {
    times_listed(id, result) == if @times_thanked(id) == 0 { times_standing(id, appeal) } else { 0 }
  }

  claim every gift in result { appeal.has(gift) and @is_unthanked(gift) }

  thanked = @thanked_ids()
  appeal.filter(gift => gift.stands() and not thanked.has(gift.id))
}

// When each person last gave, apart from the gifts that are still to be thanked. It's read from the
// export, since a gift may have bounced or had its date corrected after its letter.
fn Memory.history(self, rows: Rows, links: Links) -> Map<Person, Date> {
  claim every gift in rows.earlier {
    if gift.status == :paid and gift.amount > 0 { result.has(links.person(gift.donor)) }
  }

  thanked = @thanked_ids()
  latest_dates(rows.earlier + rows.appeal.filter(gift => thanked.has(gift.id)), links)
}

pub fn Memory.thanked_ids(self) -> Set<GiftId> {
  claim every id: GiftId { result.has(id) == (@times_thanked(id) > 0) }

  var thanked = Set<GiftId>()
  for at, letter in @sent {
    invariant every id: GiftId {
      thanked.has(id) == (@sent[..at].sum(sent => sent.gifts.count(each => each == id)) > 0)
    }

    thanked.extend(letter.gifts)
  }

  thanked
}

// Each group is one donor's gifts, in order of date.
fn Memory.thank(
  edit self,
  groups: [List<Gift>],
  history: Map<Person, Date>,
  links: Links,
  charity: Charity,
  today: Date,
) -> List<Letter> {
  claim every letter in result {
    @known.has(letter.donor) and every record: DonorId {
      if letter.kind == :welcome and (old @known).has(record) {
        not links.joins(record, letter.donor)
      }
    }
  }

  claim every letter in result {
    if letter.kind == :welcome { not history.has(links.person(letter.donor)) }
  }

  claim if is_by_date_within_records(groups) { welcomes_come_first(result, links) }
  claim every donor: DonorId {
    if (old @known).has(donor) { @known.has(donor) }
  }

  claim result.size == groups.size and every at, letter in result {
    letter.gifts == groups[at] and letter.donor == groups[at][0].donor
  }

  claim every id: GiftId { times_in(id, result) == times_grouped(id, groups) }
  claim every id: GiftId {
    @times_thanked(id) == (old self).times_thanked(id) + times_in(id, result)
  }

  last_thanked = @last_thanked(links)
  last_given = previous_dates(groups, history, links)
  var letters = List<Letter>()
  for at, group in groups {
    invariant every donor: DonorId {
      if (old @known).has(donor) { @known.has(donor) }
    }

    invariant every letter in letters { letter.gifts.size > 0 }
    invariant letters.size == at and every place, letter in letters {
      letter.gifts == groups[place]
        and letter.donor == groups[place][0].donor
        and if letter.kind == :welcome {
          last_given[place] is none and not last_thanked.has(links.person(letter.donor))
        }
    }

    donor = group[0].donor
    previous = last_given[at]
    last_heard = later(last_thanked.get(links.person(donor)), previous)
    kind = choose(last_heard, group[0].date, gifts.total(group), charity)
    note_date(edit @known, donor, group[group.size - 1].date)
    @sent.push(SentLetter { date: today, kind, donor, gifts: group.map(gift => gift.id) })
    letters.push(Letter {
      number: @sent.size,
      kind,
      donor,
      gifts: group,
      is_new: last_heard is none,
      previous,
    })
  }

  letters
}

fn Memory.last_thanked(self, links: Links) -> Map<Person, Date> {
  claim every record: DonorId {
    if @known.has(record) { result.has(links.person(record)) }
  }

  var dates = Map<Person, Date>()
  for record, date in @known { note_date(edit dates, links.person(record), date) }

  dates
}

// For each group, when its person last gave before it. The groups are in order of record, so those
// of linked records have to be put in order of date to make one history.
fn previous_dates(groups: [List<Gift>], history: Map<Person, Date>, links: Links) -> List<Date?> {
  require every group in groups { group.size > 0 }
  claim result.size == groups.size

  // Only a person's first group can have no date, and only if they have no history.
  claim every at, group in groups {
    if result[at] is none { not history.has(links.person(group[0].donor)) }
  }

  claim every at, group in groups {
    every place, other in groups {
      if result[at] is none and place != at and links.joins(other[0].donor, group[0].donor) {
        goes_before(group, at, other, place)
      }
    }
  }

  order = date_order(groups)
  var previous = List<Date?>.filled(groups.size, none), last_given = copy history
  for done, at in order {
    invariant every person: Person {
      if history.has(person) { last_given.has(person) }
    }

    invariant every i in 0..done { last_given.has(links.person(groups[order[i]][0].donor)) }
    invariant every i in 0..done {
      if previous[order[i]] is none {
        not history.has(links.person(groups[order[i]][0].donor)) and every j in 0..i {
          not links.joins(groups[order[j]][0].donor, groups[order[i]][0].donor)
        }
      }
    }

    group = groups[at]
    person = links.person(group[0].donor)
    previous[at] = last_given.get(person)
    note_date(edit last_given, person, group[group.size - 1].date)
  }

  previous
}

// The positions of the groups, in order of their first gifts.
fn date_order(groups: [List<Gift>]) -> List<Int> {
  require every group in groups { group.size > 0 }
  claim every at in result { 0 <= at < groups.size }
  claim every at in 0..groups.size { result.has(at) }
  claim every i in 0..result.size {
    every j in 0..i {
      not goes_before(groups[result[i]], result[i], groups[result[j]], result[j])
    }
  }

  dated = List.filled_by(groups.size, at => (groups[at][0].date, at))
  dated.sorted().map(each => each.1)
}

fn choose(previous: Date?, date: Date, total: Money, charity: Charity) -> Kind {
  // Large gifts always get a call, and any other first gift gets a welcome.
  claim (result == :call) == (total >= charity.call_from)
  claim (result == :welcome) == (previous is none and total < charity.call_from)

  // A donor is welcomed back once they've been away for as long as the settings say.
  claim if total < charity.call_from and previous is some(last) {
    (result == :welcome_back)
      == (last.plus_months(charity.lapsed_months) is some(lapse) and lapse <= date)
  }

  if total >= charity.call_from { return :call }
  last = previous else return :welcome
  has_lapsed = last.plus_months(charity.lapsed_months) is some(lapse) and date >= lapse
  if has_lapsed { :welcome_back } else { :thank_you }
}

fn latest_dates(rows: [Gift], links: Links) -> Map<Person, Date> {
  claim every gift in rows {
    if gift.status == :paid and gift.amount > 0 { result.has(links.person(gift.donor)) }
  }

  var dates = Map<Person, Date>()
  for gift in rows {
    if gift.stands() { note_date(edit dates, links.person(gift.donor), gift.date) }
  }

  dates
}

// Keeps the latest date for each id, which may be a person's or a record's.
fn note_date(edit latest: Map<Text, Date>, id: Text, date: Date) {
  if not (latest.get(id) is some(noted) and noted >= date) { latest[id] = date }
}

fn later(one: Date?, other: Date?) -> Date? {
  if one is some(a) and other is some(b) and a < b { other } else { one else other }
}
