// Amounts of money, which are exact to the cent.

pub const currency = "EUR"

pub type Money = Decimal(2)
pub type Cost = Money where 0 <= it <= 10_000_000

// Reads an amount such as "1850" or "1,850.50". It refuses "1.850" and "1850,50", which would
// otherwise be out by a factor of a hundred or more.
pub fn parse_cost(text: Str) -> Cost? {
  (whole, cents) = text.trim().cut('.')
  if cents is some(digits) and digits.size > 2 { return none }
  plain = whole.replace(",", "")
  if whole.has(',') and whole != (try plain.to_int()).with_commas() { return none }
  number = "{plain}.{cents else ""}"
  if not number.bytes.all(c => c.is_digit() or c == '.') { return none }
  Cost.of(try Money.read(number))
}

expect parse_cost(each("1850.5", " 1,850.50 ")) == Money.units(185_050)
expect parse_cost("0") == Money.units(0) and parse_cost("1850") == Money.units(185_000)
expect parse_cost(each("", ".", "1.850", "1850,50", "1.850,50", "-5", "1e3", "10000001")) is none
