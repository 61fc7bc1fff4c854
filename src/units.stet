// The units that amounts are written in. Ounces, cups and the rest are the US ones.
import unicode
import ./fraction { Fraction }

// Units of one measure convert to each other with no help. Weight is held in grams, and volume in
// milliliters. Any other word, such as "case" or "slice", is a measure of its own.
pub type Measure = weight | volume | count | named(Text)

pub data Unit { measure: Measure, size: Fraction }

// The sizes are the legal definitions, so they're exact.
table Standard | measure: Measure | size: Str        | spellings: Str {
  milligram    | :weight          | "0.001"          | "mg,milligram"
  gram         | :weight          | "1"              | "g,gram"
  kilogram     | :weight          | "1000"           | "kg,kilo,kilogram"
  ounce        | :weight          | "28.349523125"   | "oz,ounce"
  pound        | :weight          | "453.59237"      | "lb,pound,#"
  milliliter   | :volume          | "1"              | "ml,milliliter,millilitre"
  centiliter   | :volume          | "10"             | "cl,centiliter,centilitre"
  deciliter    | :volume          | "100"            | "dl,deciliter,decilitre"
  liter        | :volume          | "1000"           | "l,liter,litre"
  teaspoon     | :volume          | "4.92892159375"  | "tsp,teaspoon"
  tablespoon   | :volume          | "14.78676478125" | "tbsp,tablespoon"
  fluid_ounce  | :volume          | "29.5735295625"  | "fl oz,floz,fluid ounce"
  cup          | :volume          | "236.5882365"    | "cup"
  pint         | :volume          | "473.176473"     | "pt,pint"
  quart        | :volume          | "946.352946"     | "qt,quart"
  gallon       | :volume          | "3785.411784"    | "gal,gallon"
  item         | :count           | "1"              | "each,ea,ct,count"
  dozen        | :count           | "12"             | "dozen,doz,dz"
}

const pack_words: List<Text> = [
  "bag", "block", "bottle", "box", "can", "carton", "case", "jar", "jug", "pail", "sack", "tub",
]

// People write 10# can for #10 can, which doesn't hold ten pounds.
pub data AmbiguousCan {}

// Ignores capitals, periods and plural endings. Returns none if the text can't be a unit's name.
pub fn Unit.read(text: Str) -> Unit? {
  name = singular(unicode.name_key(text).replace(".", " ").words().list().join(" "))
  if not is_unit_name(name) { return none }
  if name.strip_prefix("#")?.words().first() is some("can" | "cans") { fail AmbiguousCan {} }
  standard = standard_unit(name) else packed_unit(name) else return named(name)
  size = Fraction.read(standard.size) else panic("the table's sizes are decimals")
  Unit { measure: standard.measure, size }
}

fn standard_unit(name: Str) -> Standard? {
  Standard.all.first_where(unit => unit.spellings.split(',').has(name))
}

// A built-in unit followed by a pack word is just that unit, as in 50 lb sack or 48 ct case.
fn packed_unit(name: Str) -> Standard? {
  (size, word) = name.replace("#", "# ").cut_last(' ')  // 50#sack needs no space.
  if not pack_words.has(try word) { return none }
  standard_unit(singular(size.trim()))
}

// One letter isn't enough, since capitals are ignored, and T is a tablespoon where t is a teaspoon.
fn named(name: Str) -> Unit? {
  if name.size == 1 { none } else { Unit { measure: :named(name), size: Fraction.of(1) } }
}

// Digits are only for the likes of "#10 can", so that "1 lb 4 oz" isn't taken for one unit.
fn is_unit_name(name: Str) -> Bool {
  letters = name.char_list()
  first = letters.first() else return false
  first == '#' or (unicode.is_letter(first) and not letters.any(c => c.is_digit() or c == '/'))
}

// Gives the last word the one spelling that it shares with its plural.
fn singular(name: Str) -> Text {
  word = name.cut_last(' ').1 else name
  stem = stem_of(word)
  usual = respelled_words.first_where(each => stem_of(each) == stem) else stem
  "{name.trim_suffix(word)}{usual}"
}

// A plural doesn't say how its singular ends: patties and cookies, or bunches and quiches. So both
// kinds of singular get the same stem. A word of two letters is an abbreviation, as cs is for case.
// Loaves, leaves and halves are picked out by name, since cloves and olives are regular.
fn stem_of(word: Str) -> Text {
  if word.size <= 2 or word.ends_with("ss") or word.ends_with("us") { return word }
  bare = word.trim_suffix("s")
  if bare.ends_with("ie") { return "{bare.trim_suffix("ie")}y" }
  if bare.strip_suffix("ve") is some(start) {
    if ["loa", "lea", "hal"].any(ending => start.ends_with(ending)) { return "{start}f" }
  }

  if bare.ends_with("u") { return "{bare}s" }
  short = bare.trim_suffix("e")
  adds_es = ["ch", "sh", "ss", "us", "x", "tz", "zz", "o"].any(ending => short.ends_with(ending))
  if adds_es { short } else { bare }
}

// Words whose stems would look wrong in a flag. Any that aren't listed still match their plurals.
const respelled_words: List<Text> = [
  "brioche", "brownie", "cookie", "demitasse", "hoagie", "mousse", "pie", "quiche",
  "smoothie", "tiramisu", "veggie", "yuzu",
]

// Unlike a gram or a milliliter, an item can be another size in the other period.
pub fn Measure.is_item(self) -> Bool { self is :count | :named(_) }

pub fn Measure.usual_unit(self) -> Text {
  match self {
    :weight => "oz"
    :volume => "fl oz"
    :count => "each"
    :named(name) => name
  }
}

// Puts the standard measures first, and then the chef's own by name.
pub fn Measure.sort_key(self) -> (Int, Text) {
  match self {
    :weight => (0, "")
    :volume => (1, "")
    :count => (2, "")
    :named(name) => (3, name)
  }
}
