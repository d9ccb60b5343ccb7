// Exact amounts of money, as the export gives them and as letters show them.

pub type Money = Decimal(2)

// Reads an amount such as 25, 25.5 or $1,250.00. Signs, exponents, fractions of a cent and commas
// that don't mark thousands are refused, since "12,50" could be misread by a factor of 100. So are
// three places, since "2.500" may mean 2,500.
pub fn parse(text: Str, currency: Str) -> Money? {
  number = text.trim_prefix(currency)
  (whole, fraction) = number.cut('.')
  if fraction is some(cents) and (not is_digits(cents) or cents.size == 3) { return none }
  if not is_digits(whole) and not has_thousands_commas(whole) { return none }

  Money.read(number.replace(",", ""))
}

fn is_digits(text: Str) -> Bool {
  not text.is_empty() and text.bytes.all(byte => byte.is_digit())
}

fn has_thousands_commas(text: Str) -> Bool {
  groups = text.split(',').list()
  groups.all(group => is_digits(group))
    and groups[0].size <= 3
    and not groups[0].starts_with("0")
    and groups[1..].all(group => group.size == 3)
}

pub fn show(amount: Money, currency: Str) -> Text { "{currency}{amount.text().with_commas()}" }

test "amounts are read to the cent" {
  expect parse("25", "$") == Money.units(2_500)
  expect parse("0.1", "$") == Money.units(10)
  expect parse("$1,250.07", "$") == Money.units(125_007)
}

test "a doubtful amount is refused" {
  text = each("", "-5", "+5", "1e3", "12,50", "0,500", "1.005", "5.", "€5", "99999999999999999999")
  expect parse(text, "$") is none
}

test "a point that may mark thousands is refused" {
  expect parse(each("€2.500", "1.000"), "€") is none
  expect parse("25.0000", "€") == Money.units(2_500)
}

test "an amount that's shown reads back" (cents: Size) {
  expect parse(show(Money.units(cents), "£"), "£") == Money.units(cents)
}

type Euros = Int where 0 <= it <= 100_000

test "an amount with its point and commas swapped is never misread" (euros: Euros, cents: u8) {
  whole = euros * each(1, 10, 1000)
  fraction = each(0, Int(cents) % 100)
  ending = if fraction == 0 { each("", ",00") } else { ",{fraction.zero_pad(2)}" }
  if parse(whole.with_commas().replace(",", ".") + ending, "€") is some(amount) {
    expect amount == Money.units(whole * 100 + fraction)
  }
}
