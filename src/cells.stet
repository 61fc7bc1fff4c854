// Reads the amounts in a file's cells. Anything that could be read two ways is refused.
import big { Nat }
import unicode
import ./cents { Cents }
import ./fraction { Fraction }
import ./units { Measure, Unit }

// So many grams, milliliters, items, or of a named unit. `written` is the chef's own wording.
pub data Quantity { amount: Fraction, measure: Measure, written: Text }

pub data BadCell { message: Text }

const number_characters = ascii_set("0123456789./ ")

// Reads a portion, such as "6 oz", "1/2 cup" or "1 1/2 tsp".
pub fn read_portion(text: Str) -> Quantity {
  (number, unit) = cut_number(text)
  portion = measured(read_mixed_number(number), unit, text)
  portion else fail BadCell { message: "\"{text}\" isn't a portion, such as 6 oz or 1/2 cup" }
}

// Reads the size of a purchase or a pack, such as "case", "12 lb" or "4 x 5 lb".
pub fn read_size(text: Str) -> Quantity {
  claim if succeeds { not result.amount.is_zero() }

  // On an invoice, 4/5 lb is four bags of five pounds, and not four fifths of one.
  if text.has('/') {
    fail BadCell {
      message: "\"{text}\" is ambiguous: write packs as 4 x 5 lb, and parts as 0.5 lb",
    }
  }

  size = parse_size(text)
    else fail BadCell { message: "\"{text}\" isn't a size, such as case, 12 lb or 4 x 5 lb" }
  if size.amount.is_zero() { fail BadCell { message: "the size \"{text}\" is zero" } }
  size
}

fn parse_size(text: Str) -> Quantity? {
  (number, rest) = cut_number(text)
  if number.is_empty() { return measured(Fraction.of(1), rest, text) }
  amount = try Fraction.read(number)
  pack = strip_times_sign(rest) else return measured(amount, rest, text)
  (pack_number, unit) = cut_number(pack)
  if pack_number.is_empty() { return measured(amount, unit, text) }
  measured(amount.times(try Fraction.read(pack_number)), unit, text)
}

fn strip_times_sign(text: Str) -> Str? {
  rest = try (text.strip_prefix("x") else text.strip_prefix("X") else text.strip_prefix("×"))
  if number_characters.has(try rest.get(0)) { rest } else { none }
}

fn cut_number(text: Str) -> (Str, Str) {
  end = text.skip(0, number_characters)
  (text[..end].trim(), unicode.trim(text[end..]))
}

fn measured(number: Fraction?, unit_name: Str, written: Str) -> Quantity? {
  found = Unit.read(unit_name) catch _ {
    advice = "write a can's size as #10 can, and a weight as 10 lb"
    fail BadCell { message: "\"{written}\" is ambiguous: {advice}" }
  }

  unit = try found
  Quantity { amount: (try number).times(unit.size), measure: unit.measure, written }
}

fn read_mixed_number(text: Str) -> Fraction? {
  match text.words().list() {
    [number] => Fraction.read(number) else read_proper_fraction(number)
    [whole, part] if not whole.has('.') =>
      (try Fraction.read(whole)).plus(try read_proper_fraction(part))
    else => none
  }
}

// 11/2 is more likely a slip for 1 1/2 than five and a half.
fn read_proper_fraction(text: Str) -> Fraction? {
  (above, below) = text.cut('/')
  numerator = try Fraction.read(above)
  denominator = try Fraction.read(try below)
  if denominator.is_at_most(numerator) { none } else { numerator.over(denominator) }
}

// Reads a price in dollars, and returns it in cents. A supplier's may have parts of a cent.
pub fn read_price(text: Str) -> Fraction {
  dollars = Fraction.read(text.trim_prefix("$"))
    else fail BadCell { message: "\"{text}\" isn't a price, such as 12.50" }
  dollars.times(Fraction.of(100))
}

pub fn read_menu_price(text: Str) -> Cents {
  price = read_price(text).to_whole()
    else fail BadCell { message: "the menu price \"{text}\" isn't a whole number of cents" }
  price.to_integer()
}

// Reads how many plates were sold. A blank means that it isn't known, and not that it's 0.
pub fn read_count(text: Str) -> Nat? {
  claim succeeds == every c in text.bytes { '0' <= c <= '9' }
  claim if succeeds { (result is none) == text.is_empty() }

  if text.is_empty() { return none }
  Nat.parse_decimal(text, text.size)
    else fail BadCell { message: "\"{text}\" isn't a count of plates in digits only, such as 1200" }
}

// Reads a percentage, and returns it as a share of 1. The sign is needed, since 0.8 could be 80%.
pub fn read_yield(text: Str) -> Fraction {
  claim if succeeds { not result.is_zero() and result.is_at_most(Fraction.of(1)) }

  percent = Fraction.read((text.strip_suffix("%") else "").trim())
    else fail BadCell { message: "\"{text}\" isn't a yield with a percent sign, such as 72%" }
  share = percent.times(Fraction.of(1, 100))
  if share.is_zero() or not share.is_at_most(Fraction.of(1)) {
    fail BadCell { message: "the yield \"{text}\" has to be above 0% and at most 100%" }
  }

  share
}
