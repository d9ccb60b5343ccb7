// The plain-text layout that all the mail shares.
import time { Date }
import unicode
import zone
import unicode/wrapping
import ./gifts { Addressee }

const line_width = 72.0

// Blocks are set apart by blank lines, and empty ones are left out.
pub fn page(blocks: [Text]) -> Text {
  blocks.filter(block => not block.is_empty()).join("\n\n") + "\n"
}

pub fn lines(parts: [Text]) -> Text { parts.filter(part => not part.is_empty()).join("\n") }

pub fn paragraph(text: Str) -> Text {
  wrapping.at_spaces(text, line_width, piece => F64(unicode.display_width(piece))).join("\n")
}

pub fn address_block(to: Addressee) -> Text { lines([to.name, to.address]) }

pub fn long_date(date: Date) -> Text { zone.format("%B %-d, %Y", date.start_of_day()) }

// As in "Ann, Bob and Cat".
pub fn in_words(items: [Text]) -> Text {
  last = items.last() else return ""
  if items.size == 1 { last } else { items[..items.size - 1].join(", ") + " and " + last }
}

expect in_words(["Ann"]) == "Ann"
expect in_words(["Ann", "Bob", "Cat"]) == "Ann, Bob and Cat"
