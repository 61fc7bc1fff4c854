fn mistakes_in(sheet: Sheet, text: Str) -> Text {
  var period = Period { name: "q1" }
  load(edit period, sheet, text).map(mistake => "{mistake.line}: {mistake.message}").join("\n")
}

test "a spreadsheet's export is read, whatever its capitals, column order and extras" {
  var period = Period { name: "q1" }
  text = "\u{feff}Price, DISH ,Notes\r\n$14, Crème  Brûlée ,\r\n,,\r\n9.5,\"Soup, small\",new\r\n"
  expect load(edit period, :menu, text).is_empty()
  expect period.menu.size == 2
  expect period.menu.get(key_of("CRÈME brûlée"))?.price.to_int() == 1400
  expect period.menu.get(key_of("soup, small"))?.price.to_int() == 950
}

test "an ingredient keeps each of its portions, apart from one of 0" {
  var period = Period { name: "q1" }
  text = "dish,ingredient,portion\nSole,Butter,1 oz\nSole,Capers,0 g\nsole,butter,1 tbsp\n"
  expect load(edit period, :recipes, text).is_empty()
  recipe = period.recipes.get(key_of("Sole")) else panic("it has a recipe")
  expect recipe.ingredients.map((_, each) => "{each.name} {each.portions.size}") == ["Butter 2"]
}

test "a blank yield is 100%, and a blank price or size isn't supplied" {
  var period = Period { name: "q1" }
  expect load(edit period, :prices, "ingredient,price,per,yield\nSalt,1,lb,\nLamb,,case,70%")
    .is_empty()
  expect load(edit period, :conversions, "ingredient,amount,equals\nLamb,case,").is_empty()
  expect period.supplies.map((_, supply) => supply.written_yield) == ["100%"]
  expect period.conversions.is_empty()
}

test "every mistake in a file is reported, with its line" {
  expect mistakes_in(:menu, "dish,price\nSoup,9\nsoup,10\n\n,4\nPie,\n") == """
    3: soup is on the menu twice
    5: the dish has no name
    6: "" isn't a price, such as 12.50
    """
  expect mistakes_in(:prices, "ingredient,price,per,yield\nA,1,lb,\na,2,lb,\nB,1,lb,0%\n") == """
    3: a has two prices
    4: the yield "0%" has to be above 0% and at most 100%
    """
  expect mistakes_in(
    :conversions,
    "ingredient,amount,equals\nA,case,9 lb\nB,case,8 lb\nA,case,8 lb",
  ) == "4: case = 8 lb disagrees with the lines above it"
}

test "a dish can't be named twice, off or not" {
  expect mistakes_in(:menu, "dish,price\nSteak,{each("off", "30")}\nsteak,{each("OFF", "30")}\n")
    == "3: steak is on the menu twice"
}

test "a preparation is listed once, with a size or a blank" {
  expect mistakes_in(:preps, "makes,Prep\n2 qt,Jus\n,Stock\n,JUS\n1 gal,stock\n1/2 gal,Ragu\n1 L,")
    == """
      4: JUS is listed twice
      5: stock is listed twice
      6: "1/2 gal" is ambiguous: write packs as 4 x 5 lb, and parts as 0.5 lb
      7: the prep has no name
      """
  expect mistakes_in(:preps, "prep,makes\nJus,0 qt") == "2: the size \"0 qt\" is zero"
}

test "conversions that disagree only by rounding are still a mistake" {
  expect mistakes_in(:conversions, "ingredient,amount,equals\nA,case,12 lb\nA,case,5.44 kg")
    == "3: case = 5.44 kg disagrees with the lines above it"
}

test "a misspelled yield column isn't taken for 100%" {
  expect mistakes_in(:prices, each("ingredient,price,per,yeild\nA,1,lb,70%\n", ""))
    == "1: the header needs the columns ingredient,price,per,yield"
}

test "a comma in a price isn't taken for its end" {
  expect mistakes_in(:menu, "dish,price\nCaviar,1,200\n").starts_with("2: ")
}

const sample_lines: List<Text> = [
  "Rack of lamb,42.00",
  "Rack of lamb,Olive oil,1 1/2 fl oz",
  "Olive oil,42.00,4 x 1 qt,95 %",
  "Olive oil,1 #10 can,3 lb",
  "Herb oil,2 x 8 fl oz",
]

// Reads the sample with each cell rewritten, including those of the headers.
fn read_sample(rewrite: fn(Str) -> Text) -> Period {
  var period = Period { name: "q1" }
  for i, sheet in Sheet.all {
    rows = [sheet.header, sample_lines[i]].map(line => {
      "{line.split(',').map(cell => "\"{rewrite(cell)}\"").join(",")}\n"
    })

    expect load(edit period, sheet, rows.join("")).is_empty()

    // A line break in the header's cells rightly moves the line down the file.
    if sheet == :preps {
      for _, edit prep in period.preps { prep.line -= rows[0].count("\n") }
    }

    if sheet == :recipes { period.recipe_lines[0].line -= rows[0].count("\n") }
  }

  period
}

test "no cell's meaning depends on its kind of spaces, or on characters that can't be seen" {
  plain = read_sample(cell => cell)
  for code in 0..0x1_0000 {
    c = Char.of(u32(code)) else continue
    if c.is_space() {
      expect read_sample(cell => "{c}{cell.replace(" ", "{c}{c}")}{c}") == plain
    } else if unicode.is_default_ignorable(c) {
      expect read_sample(cell => "{c} {cell.replace(" ", " {c} ")}{c}") == plain
    }
  }
}

test "a blank row or a repeated extra column isn't a mistake" {
  text =
    each("dish,price\nSoup,9\n \n", ",\ndish,price\nSoup,9\n", "dish,price,Notes,Notes\nSoup,9,a,b")
  expect mistakes_in(:menu, text) == ""
}

test "a row of the wrong length doesn't hide the mistakes below it" {
  expect mistakes_in(:menu, "dish,price\nSoup\nPie,x\n") == """
    2: a row has a different number of cells than the header
    3: "x" isn't a price, such as 12.50
    """
}

type Width = Int where 1 <= it <= 6
type DrawnRow = good | bad_price | too_short | too_long | blank(Width)

fn blank_row(width: Width) -> Text { " {",".repeat(width - 1)}\n" }

test "each row is read or reported by itself, whatever is around it" (
  above: List<Width>,
  extras: Width,
  rows: List<DrawnRow>,
) {
  padding = ",x".repeat(extras - 1)
  var text = above.map(width => blank_row(width)).join("") + "dish,price{padding}\n"
  var wrong_lines = List<Int>()
  for i, row in rows {
    text.add(match row {
      :good => "Dish {i},9{padding}\n"
      :bad_price => "Dish {i},nine{padding}\n"
      :too_short => "Dish {i}{padding}\n"
      :too_long => "Dish {i},1,200{padding}\n"
      :blank(width) => blank_row(width)
    })

    if row is not :good | :blank(_) { wrong_lines.push(text.count("\n")) }
  }

  var period = Period { name: "q1" }
  expect load(edit period, :menu, text).map(mistake => mistake.line) == wrong_lines
  expect period.menu.size == rows.count(row => row == :good)
}

test "a column that's needed can't be there twice" {
  expect mistakes_in(:menu, "dish,price,Price\nSoup,9,10\n") == "1: two columns have the same name"
}

test "a count of plates is digits, of any size, or a blank" {
  var period = Period { name: "q1" }
  huge = "9".repeat(6000)
  text = " SOLD,dish,price\n900,A,1\n0,B,1\n 007 ,C,1\n ,D,1\n{huge},E,1\n30,F,off\n"
  expect load(edit period, :menu, text).is_empty()
  expect period.menu.map((_, item) => item.sold?.decimal() else "unknown")
    == ["900", "0", "7", "unknown", huge]
}

test "any other count is a mistake, even if the dish is off" {
  count = each("12.5", "12.0", "-3", "+3", "1,200", "1 200", "1_200", "1e3", "$5", "off", "-", "١٢")
  expect mistakes_in(:menu, "dish,price,sold\nSoup,{each("9", "off")},\"{count}\"\n")
    == "2: \"{count}\" isn't a count of plates in digits only, such as 1200"
}

test "sold can't be in menu.csv twice, and means nothing in another file" {
  expect mistakes_in(:menu, "dish,price,sold,Sold\nSoup,9,1,2\n")
    == "1: two columns have the same name"
  expect mistakes_in(:preps, "prep,makes,sold,sold\nJus,2 qt,no,never\n") == ""
}
