// Remembers who asked not to be named, since the row on which they asked may lose its mark.
import ./gifts { DonorId, Gift, GiftId }

pub data Mark { gift: GiftId, donor: DonorId }

pub data Anonymity {
  // The rows of the last export that were marked anonymous.
  marks: List<Mark> = [],
  // The donors who have lost a mark without its being corrected.
  for_good: Set<DonorId> = Set(),
}

pub fn Anonymity.after(self, export: [Gift]) -> Anonymity {
  claim every gift in export {
    if gift.anonymous == :yes { result.marks.has(Mark { gift: gift.id, donor: gift.donor }) }
  }

  // A donor is anonymous for good just if they already were, or have lost a mark today.
  claim every donor: DonorId {
    result.for_good.has(donor)
      == (@for_good.has(donor)
        or any mark in @marks { mark.donor == donor and mark.is_lost(export) })
  }

  marks = export.filter(gift => gift.anonymous == :yes).map(gift => mark_on(gift))
  still_marked = Set.of(marks.map(mark => mark.gift))
  gone = Set.of(@marks.filter(mark => not still_marked.has(mark.gift)).map(mark => mark.gift))
  blanked = export.filter(gift => gift.anonymous == :no and gone.has(gift.id))
  corrected = Set.of(blanked.map(gift => mark_on(gift)))
  prove every mark in @marks {
    mark.is_lost(export) == (gone.has(mark.gift) and not corrected.has(mark))
  }

  lost = @marks.filter(mark => gone.has(mark.gift) and not corrected.has(mark))
  Anonymity { marks, for_good: @for_good.union(Set.of(lost.map(mark => mark.donor))) }
}

fn mark_on(gift: Gift) -> Mark { Mark { gift: gift.id, donor: gift.donor } }

// The export neither repeats the mark, nor corrects it in the gift's own cell under the same donor.
pub spec fn Mark.is_lost(self, export: [Gift]) -> Bool {
  not any gift in export {
    gift.id == @gift
      and (gift.anonymous == :yes or (gift.anonymous == :no and gift.donor == @donor))
  }
}
