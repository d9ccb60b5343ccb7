// Remembers who asked not to be named, since the row on which they asked may leave the export.
import ./gifts { DonorId, Gift, GiftId }
import ./letters { Memory }

pub data Mark { gift: GiftId, donor: DonorId }

pub data Anonymity {
  // The rows of the last export that were marked anonymous.
  marks: List<Mark> = [],
  // The donors whose marked row has gone, and those that they've been merged into.
  for_good: Set<DonorId> = Set(),
}

// `memory` has to be from before this export, so that merges show.
pub fn Anonymity.after(self, export: [Gift], memory: Memory) -> Anonymity {
  claim every gift in export {
    if gift.is_anonymous { result.marks.has(Mark { gift: gift.id, donor: gift.donor }) }
  }

  // A donor is anonymous for good just if they've lost a mark, or have a gift from one who has.
  claim every donor: DonorId {
    result.for_good.has(donor)
      == (@has_lost_mark(donor, export) or any gift in export {
        gift.donor == donor
          and memory.owner_of(gift.id) is some(owner)
          and @has_lost_mark(owner, export)
      })
  }

  listed = Set.of(export.map(gift => gift.id))
  lost = @marks.filter(mark => not listed.has(mark.gift)).map(mark => mark.donor)
  unnamed = @for_good.union(Set.of(lost))
  prove every donor: DonorId { unnamed.has(donor) == @has_lost_mark(donor, export) }

  taken_over = export.filter(gift => memory.owner_of(gift.id) is some(owner) and unnamed.has(owner))
  marked = export.filter(gift => gift.is_anonymous)
  Anonymity {
    marks: marked.map(gift => Mark { gift: gift.id, donor: gift.donor }),
    for_good: unnamed.union(Set.of(taken_over.map(gift => gift.donor))),
  }
}

// A marked row of the donor's is missing from this export, or was from an earlier one.
pub spec fn Anonymity.has_lost_mark(self, donor: DonorId, export: [Gift]) -> Bool {
  @for_good.has(donor) or any mark in @marks {
    mark.donor == donor and every gift in export { gift.id != mark.gift }
  }
}
