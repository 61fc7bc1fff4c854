fn is_same(a: Quantity, b: Quantity) -> Bool {
  a.measure == b.measure and a.amount.equals(b.amount)
}

test "each standard unit agrees with its neighbors" {
  (a, b) = each(
    ("1 g", "1000 mg"),
    ("1 kg", "1000 g"),
    ("1 lb", "0.45359237 kg"),
    ("1 lb", "16 oz"),
    ("1 l", "1000 ml"),
    ("1 l", "100 cl"),
    ("1 l", "10 dl"),
    ("1 gal", "231 x 16.387064 ml"),  // A gallon is 231 cubic inches.
    ("1 gal", "4 qt"),
    ("1 qt", "2 pt"),
    ("1 pt", "2 cups"),
    ("1 cup", "8 fl oz"),
    ("1 fl oz", "2 tbsp"),
    ("1 tbsp", "3 tsp"),
    ("1 dozen", "12 each"),
  )
  expect is_same(read_size(a), read_size(b))
}

test "a size can be written in several ways" {
  (a, b) = each(
    ("20 lb", "4 x 5 LBS."),
    ("20 lb", "4x5lb"),
    ("20 lb", "4 × 5#"),
    ("1 fl oz", "Fl. Oz."),
    ("1 case", "Cases"),
    ("2 box", "2 boxes"),
    ("2 bunch", "2 bunches"),
    ("2 glass", "2 glasses"),
    ("6 #10 can", "6 x #10 cans"),
    ("48 each", "48 ct case"),
    ("180 each", "15 dozen case"),
  )
  expect is_same(read_size(a), read_size(b))
}

fn regular_plurals(word: Str) -> List<Text> {
  if ["s", "x", "tz", "zz", "ch", "sh"].any(ending => word.ends_with(ending)) {
    return ["{word}es"]
  }

  if word.ends_with("o") { return ["{word}s", "{word}es"] }
  stem = word.strip_suffix("y") else return ["{word}s"]
  if ["a", "e", "i", "o", "u"].any(vowel => stem.ends_with(vowel)) {
    ["{word}s"]
  } else {
    ["{stem}ies"]
  }
}

// "Lens" can't be told from a plural, so a singular only ends in s here if it's ss or us.
test "a word and its regular plural are one unit, whatever letters it ends in" {
  letters = "abcehiosuxyzt".char_list()
  for a in letters {
    for b in letters {
      for c in letters {
        word = "pl{a}{b}{c}"
        if c == 's' and b is not 's' | 'u' { continue }
        for plural in regular_plurals(word) {
          expect read_size(plural).measure == read_size(word).measure
        }
      }
    }
  }
}

test "loaves, leaves and halves match their singulars wherever a regular plural would" {
  (one, many) = each(("loaf", "loaves"), ("leaf", "leaves"), ("half", "halves"))
  start = each("", "small ", "meat", "mini-", "#2 ")
  for word in [Text(one), Text(many), many.upper_ascii(), "{many}.", "{one}s"] {
    expect read_portion("2 {start}{word}").measure == :named("{start}{one}")
  }
}

test "other words in -ves keep their v" {
  word = each("clove", "olive", "endive", "chive", "sleeve", "serve", "valve")
  expect read_size("2 {word}s").measure == :named(word)
}

test "an ounce is a weight, and a word that isn't known is its own measure" {
  expect read_size("oz").measure == :weight
  expect read_size("fl oz").measure == :volume
  expect read_size("2 xl eggs").measure == :named("xl egg")
  expect read_size("tubes").measure != read_size("tubs").measure
}

const pack_words: List<Text> = [
  "bag", "block", "bottle", "box", "can", "carton", "case", "jar", "jug", "pail", "sack", "tub",
]

const built_in_units: List<Text> = [
  "mg", "g", "grams", "kg", "kilo", "oz", "OZ.", "ounces", "lb", "lbs.", "pound", "#", "ml", "cl",
  "dl", "L", "litres", "tsp", "tbsp", "fl oz", "Fl. Oz.", "fluid ounces", "cups", "pt", "qt", "gal",
  "each", "ea.", "ct", "CT", "count", "dozen", "dozens", "doz", "dz",
]

test "a weight, volume or count is the same with a pack word as without it" {
  pack = each(pack_words)
  for word in [pack, regular_plurals(pack)[0], pack.upper_ascii()] {
    for unit in built_in_units {
      if unit == "#" and pack == "can" { continue }  // The next test has this one.
      for size in [unit, "50{unit}", "6 x 2.5 {unit}"] {
        expect is_same(read_size("{size} {word}"), read_size(size))
      }

      expect is_same(read_portion("1 1/2 {unit} {word}"), read_portion("1 1/2 {unit}"))
    }

    if pack != "can" { expect is_same(read_size("50#{word}"), read_size("50 lb")) }
  }
}

test "# followed by can is refused, however it's written" {
  text = "10{each("#", " #", "# ", " # ")}{each("can", "cans", "CAN", "Cans.", "can crushed")}"
  expect read_portion(text) fails BadCell { .. }
  expect read_size(each(text, "6 x {text}")) fails BadCell { .. }
}

test "anything else is so many of the chef's own unit" {
  unit = each(
    "sack",
    "#10 can",
    "# 10 can",
    "#2 bag",
    "# cane",
    "oz ladle",
    "cup chopped",
    "oz tube",
    "lb sandbag",
    "lb bag chopped",
    "big sack",
    "dozen flat",
    "ct box case",
    "ml bottle case",
    "bag lb",
  )
  portion = read_portion("2 {unit}")
  expect portion.measure == :named(unit) and portion.amount.equals(Fraction.of(2))
}

test "a case isn't taken for a cup, nor a tablespoon for a teaspoon" {
  expect read_size("cs").measure == :named("cs")
  expect read_portion(each("1 c", "1 T", "1 t")) fails BadCell { .. }
}

test "a size that's unclear or zero is refused" {
  text = each("", "12", "4/5 lb", "0 lb", "4 x 0 lb", "-1 lb", "1,000 g", "1 lb 4 oz", "2 5 lb")
  expect read_size(text) fails BadCell { .. }
}

test "a portion can be a fraction" {
  expect is_same(read_portion("1/3 tbsp"), read_size("tsp"))
  expect is_same(read_portion("1 1/2 cups"), read_size("12 fl oz"))
  expect is_same(read_portion(".5lb"), read_size("8 oz"))
  expect read_portion("0 oz").amount.is_zero()
}

test "only digits can come before a fraction, and they're added to it" {
  marks: List<Text> = ["", "0", "5", "."]
  number = "{each(marks)}{each(marks)}{each(marks)}"
  if "0{number}".parse_digits(10) is some(whole) {
    expect is_same(read_portion("{number} 1/4 oz"), read_size("{whole}.25 oz"))
  } else {
    expect read_portion("{number} 1/4 oz") fails BadCell { .. }
  }
}

test "a portion that's unclear is refused" {
  text =
    each("", "oz", "6", "1/0 cup", "0/0 cup", "11/2 cup", "1½ cup", "1-2 oz", "1 2 oz", "1e3 g")
  expect read_portion(text) fails BadCell { .. }
}

test "prices are read in cents" {
  expect read_price("$0.125").equals(Fraction.of(25, 2))
  expect read_menu_price("38.5").to_int() == 3850
  expect read_menu_price(each("", "38.505", "-1", "38,50", "MP")) fails BadCell { .. }
}

test "a yield is a percentage above 0 and up to 100" {
  expect read_yield("62.5 %").equals(Fraction.of(5, 8))
  expect read_yield("100%").equals(Fraction.of(1))
  expect read_yield(each("0.8", "80", "%", "0%", "100.1%", "-5%")) fails BadCell { .. }
}

test "no text crashes a reader" (text: Text) {
  _ = read_portion(text) catch _ {}
  _ = read_size(text) catch _ {}
  _ = read_menu_price(text) catch _ {}
  _ = read_yield(text) catch _ {}
}
