import ./period { Sheet }
import ./period_files { Files, serving }
import ./reading

fn loaded(files: Files) -> Period {
  var period = Period { name: "q" }
  texts = files.texts()
  for sheet in Sheet.all {
    text = texts.get(sheet.file_name) else panic("there's a text for each file")
    expect reading.load(edit period, sheet, text).is_empty()
  }

  period
}

// Gives the margins, and then the price, yield and portion effects, in cents.
fn outcome(before: Files, after: Files) -> Text {
  [dish] =
    compare(Change { before: loaded(before), after: loaded(after) }) else panic("there's one dish")
  match dish.outcome {
    :explained(Breakdown { explanation: found, .. }) =>
      "{found.margin.before} to {found.margin.after}: "
        + "{found.supplier_price.total} {found.trim_yield.total} {found.portion.total}"
    :added(margin) => "added {margin}"
    :dropped(margin) => "dropped {margin}"
    :flagged(gaps) => gaps.join("; ")
  }
}

test "food bought by the case is served by the ounce, after trimming" {
  // $160 for 20 lb is 50 cents an ounce, and a 6 oz portion takes 8 oz.
  before = serving("Lamb,6 oz", "Lamb,160,case,75%", "Lamb,case,4 x 5 lb")
  after = serving("Lamb,6 oz", "Lamb,160,case,60%", "Lamb,case,4 x 5 lb")
  expect outcome(before, after) == "1600 to 1500: 0 -100 0"
}

test "saying the same thing in other units isn't a change" {
  before = serving("Lamb,8 oz", "Lamb,160,case,50%", "Lamb,case,20 lb")
  after = each(
    serving("LAMB,0.5 lb", "lamb,8,lb,50.0%"),
    serving("Lamb,1 chop", "Lamb,0.50,oz,50%", "Lamb,2 chops,1 lb"),
    serving("Lamb,5 oz;Lamb,3 oz", "Lamb,80,case,50%", "Lamb,case,10 lb"),
  )
  expect outcome(before, after) == "1200 to 1200: 0 0 0"
}

test "a character that can't be seen doesn't make another ingredient" {
  before = serving("Lamb rack,8 oz", "Lamb rack,16,lb,")
  pasted = each("Lamb\u{a0}rack", "Lamb rack\u{200b}")
  expect outcome(before, serving("{pasted},8 oz", "{pasted},20,lb,")) == "1200 to 1000: -200 0 0"
}

test "a case of patties can be served by the patty" {
  (one, many) = each(("patty", "patties"), ("tomato", "tomatoes"), ("quiche", "quiches"))
  period = serving("Food,1 {one}", "Food,40,case,", "Food,case,40 {many}")
  expect outcome(period, period) == "1900 to 1900: 0 0 0"
}

test "a renamed ingredient is dropped and added" {
  before = serving("Lamb,8 oz", "Lamb,16,lb,")
  expect outcome(before, serving("NZ lamb,8 oz", "NZ lamb,20,lb,")) == "1200 to 1000: 0 0 -200"
}

test "an added or dropped ingredient is all portion, and needs no price while it's unused" {
  plain = serving("Rice,1 lb", "Rice,1,lb,;Saffron,{each("", "5")},g,")
  fancy = serving("Rice,1 lb;Saffron,0.1 g", "Rice,1,lb,;Saffron,9,g,90%")
  expect outcome(plain, fancy) == "1900 to 1800: 0 0 -100"
  expect outcome(fancy, plain) == "1800 to 1900: 0 0 100"
}

test "a dish on only one menu has a margin and no effects" {
  on = serving("Rice,1 lb", "Rice,1,lb,")
  off = serving("Rice,1 cup", "", menu: "")
  expect outcome(off, on) == "added 1900"
  expect outcome(on, off) == "dropped 1900"
}

test "a dish is flagged with everything that it lacks" {
  whole = serving("Rice,1 lb", "Rice,1,lb,")
  lacking = serving("Rice,1 lb;Lamb,6 oz;Oil,1 fl oz;Mint,1 g", "Rice,1,lb,;Lamb,9,case,;Oil,9,kg,")
  gaps = "Lamb needs a pack size (1 case = ? oz) in q/conversions.csv; "
    + "Oil needs a density (1 cup = ? g) in q/conversions.csv; "
    + "Mint needs a price in q/prices.csv"
  expect outcome(whole, lacking) == gaps
  expect outcome(lacking, whole) == gaps
  expect outcome(serving("", "", menu: ""), lacking) == gaps
  expect outcome(whole, serving("", "")) == "it needs a recipe in q/recipes.csv"
}

test "portions in different measures need a conversion in one of the periods" {
  by_weight = serving("Egg,100 g", "Egg,5,kg,")
  by_count = serving("Egg,2 each", "Egg,3.60,dozen,")
  expect outcome(by_weight, by_count)
    == "Egg needs a piece size (1 each = ? oz) in conversions.csv, to compare its two portions"
  expect outcome(by_weight, serving("Egg,2 each", "Egg,3.60,dozen,", "Egg,each,50 g"))
    == "1950 to 1940: -10 0 0"
  expect outcome(serving("Egg,100 g", "Egg,5,kg,", "Egg,each,50 g"), by_count)
    == "1950 to 1940: -10 0 0"
}
