import ./period { Sheet }
import ./period_files { Files, serving }

fn loaded(files: Files) -> Period {
  var period = Period { name: "q" }
  texts = files.texts()
  for sheet in Sheet.all {
    expect period.load(sheet, texts.get(sheet.file_name) else panic("each is written")).is_empty()
  }

  period
}

// Gives the margins, and then the price, yield and portion effects, in cents.
fn outcome(before: Files, after: Files) -> Text {
  [dish] =
    compare(Change { before: loaded(before), after: loaded(after) }) else panic("there's one dish")
  match dish.outcome {
    :explained(Breakdown { explanation: found, .. }) =>
      "{found.margin.before} to {found.margin.after}: "
        + "{found.supplier_price.total} {found.trim_yield.total} {found.portion.total}"
    :added(margin) => "added {margin}"
    :dropped(margin) => "dropped {margin}"
    :flagged(gaps) => gaps.join("; ")
  }
}

test "food bought by the case is served by the ounce, after trimming" {
  // $160 for 20 lb is 50 cents an ounce, and a 6 oz portion takes 8 oz.
  before = serving("Lamb,6 oz", "Lamb,160,case,75%", "Lamb,case,4 x 5 lb")
  after = serving("Lamb,6 oz", "Lamb,160,case,60%", "Lamb,case,4 x 5 lb")
  expect outcome(before, after) == "1600 to 1500: 0 -100 0"
}

test "saying the same thing in other units isn't a change" {
  before = serving("Lamb,8 oz", "Lamb,160,case,50%", "Lamb,case,20 lb")
  after = each(
    serving("LAMB,0.5 lb", "lamb,8,lb,50.0%"),
    serving("Lamb,1 chop", "Lamb,0.50,oz,50%", "Lamb,2 chops,1 lb"),
    serving("Lamb,5 oz;Lamb,3 oz", "Lamb,80,case,50%", "Lamb,case,10 lb"),
  )
  expect outcome(before, after) == "1200 to 1200: 0 0 0"
}

test "a character that can't be seen doesn't make another ingredient" {
  before = serving("Lamb rack,8 oz", "Lamb rack,16,lb,")
  pasted = each("Lamb\u{a0}rack", "Lamb rack\u{200b}")
  expect outcome(before, serving("{pasted},8 oz", "{pasted},20,lb,")) == "1200 to 1000: -200 0 0"
}

test "a case of patties can be served by the patty" {
  (one, many) = each(("patty", "patties"), ("tomato", "tomatoes"), ("quiche", "quiches"))
  period = serving("Food,1 {one}", "Food,40,case,", "Food,case,40 {many}")
  expect outcome(period, period) == "1900 to 1900: 0 0 0"
}

test "a smaller pack at the same price is a price rise" {
  (portion, large, small) = each(
    ("Bun,1 lb", "Bun,case,12 lb", "Bun,case,10 lb"),
    ("Bun,1 each", "Bun,case,1 dozen", "Bun,case,10 each"),
    ("Bun,1 roll", "Bun,case,12 rolls", "Bun,case,10 rolls"),
  )
  expect outcome(serving(portion, "Bun,12,case,", large), serving(portion, "Bun,12,case,", small))
    == "1900 to 1880: -20 0 0"
}

test "a heavier piece of something bought by weight is a bigger portion" {
  before = serving("Trout,1 each", "Trout,8,lb,", "Trout,each,12 oz")
  after = serving("Trout,1 each", "Trout,8,lb,", "Trout,each,14 oz")
  expect outcome(before, after) == "1400 to 1300: 0 0 -100"
}

test "a bigger serving from the same pack isn't the supplier's doing" {
  (portion, pack, more, fewer) = each(
    ("1 glass", "750 ml", "5 glasses", "4 glasses"),
    ("1 each", "12 lb", "5 each", "4 each"),
    ("1 wedge", "2 each", "5 wedges", "4 wedges"),
  )
  before = serving("Food,{portion}", "Food,20,pack,", "Food,pack,{pack};Food,pack,{more}")
  lines = "Food,pack,{pack};Food,pack,{fewer}"
  expect outcome(before, serving("Food,{portion}", "Food,20,pack,", lines))
    == "1600 to 1500: 0 0 -100"

  // A price rise takes only its own share.
  expect outcome(before, serving("Food,{portion}", "Food,24,pack,", lines))
    == "1600 to 1400: -90 0 -110"
}

test "if a pack and its servings both change, only the serving's own size can tell them apart" {
  (was, now, effects) = each(
    ("bottle,5 glasses", "bottle,4 glasses", "-100 0 0"),
    ("glass,150 ml", "glass,175 ml", "-31 0 -69"),
  )
  before = serving("Wine,1 glass", "Wine,20,bottle,", "Wine,bottle,750 ml;Wine,{was}")
  after = serving("Wine,1 glass", "Wine,20,bottle,", "Wine,bottle,700 ml;Wine,{now}")
  expect outcome(before, after) == "1600 to 1500: {effects}"
}

test "a new density can count as supplier price" {
  before = serving("Oil,100 g", "Oil,9,L,", "Oil,1 L,1000 g")
  after = serving("Oil,100 g", "Oil,9,L,", "Oil,1 L,900 g")
  expect outcome(before, after) == "1910 to 1900: -10 0 0"
}

test "a renamed ingredient is dropped and added" {
  before = serving("Lamb,8 oz", "Lamb,16,lb,")
  expect outcome(before, serving("NZ lamb,8 oz", "NZ lamb,20,lb,")) == "1200 to 1000: 0 0 -200"
}

test "a loaf that still has as many slices costs the same, whatever else it's cut into" {
  piece = each("cubes", "wedges")
  before = serving("Bread,5 {piece}", "Bread,4,loaf,", "Bread,loaf,20 slices;Bread,loaf,50 {piece}")
  after = serving("Bread,4 slices", "Bread,4,loaf,", "Bread,loaf,20 slices;Bread,loaf,25 {piece}")
  expect outcome(before, after) == "1960 to 1920: 0 0 -40"
}

test "a conversion that the costing doesn't use gets no blame" {
  unit = each("each", "bunch", "cup")
  before = serving("Kale,2 {unit}", "Kale,1,{unit},", "Kale,{unit},50 g")
  after = serving("Kale,2 {unit}", "Kale,1,{unit},", "Kale,{unit},60 g")
  expect outcome(before, after) == "1800 to 1800: 0 0 0"
}

test "a slice that's no longer served can't change the price of a loaf" {
  sliced = serving("Bread,2 slices", "Bread,4,loaf,", "Bread,loaf,20 slices")
  quartered = serving("Bread,1/4 loaf", "Bread,4,loaf,", "Bread,loaf,{each(10, 20)} slices")
  expect outcome(sliced, quartered) == "1960 to 1900: 0 0 -60"
  expect outcome(quartered, sliced) == "1900 to 1960: 0 0 60"
}

test "the order of a recipe's lines doesn't decide what's blamed" {
  recipe = each("Bread,2 slices;Bread,5 cubes", "Bread,5 cubes;Bread,2 slices")
  thin = serving(recipe, "Bread,4,loaf,", "Bread,loaf,20 slices;Bread,loaf,50 cubes")
  thick = serving(recipe, "Bread,4,loaf,", "Bread,loaf,10 slices;Bread,loaf,50 cubes")
  expect outcome(thin, thick) == "1920 to 1880: 0 0 -40"
}

test "nor does the order of the conversions, when two chains are equally short" {
  (by_weight, by_count) = ("Ham,case,12 lb;Ham,lb,2 slices", "Ham,case,6 each;Ham,each,4 slices")
  thin = each("{by_weight};{by_count}", "{by_count};{by_weight}")
  thick = thin.replace("2 slices", "1 slice").replace("6 each", "3 each")
  before = serving("Ham,1 slice", "Ham,24,case,", thin)
  expect outcome(before, serving("Ham,1 slice", "Ham,24,case,", thick)) == "1900 to 1800: 0 0 -100"
}

test "a portion that keeps its weight while its can shrinks isn't blamed" {
  before = serving("Beans,1 can", "Beans,2,can,", "Beans,can,400 g")
  after = serving("Beans,400 g", "Beans,2,can,", "Beans,can,320 g")
  expect outcome(before, after) == "1800 to 1750: -50 0 0"
}

test "two periods' cases aren't assumed to be the same size" {
  by_weight = serving("Egg,100 g", "Egg,50,case,", "Egg,case,10 kg")
  by_count = serving("Egg,2 each", "Egg,50,case,", "Egg,case,180 each")
  expect outcome(by_weight, by_count)
    == "Egg needs a piece size (1 each = ? oz) in conversions.csv, to compare its two portions"
}

test "an added or dropped ingredient is all portion, and needs no price while it's unused" {
  plain = serving("Rice,1 lb", "Rice,1,lb,;Saffron,{each("", "5")},g,")
  fancy = serving("Rice,1 lb;Saffron,0.1 g", "Rice,1,lb,;Saffron,9,g,90%")
  expect outcome(plain, fancy) == "1900 to 1800: 0 0 -100"
  expect outcome(fancy, plain) == "1800 to 1900: 0 0 100"
}

test "a dish on only one menu has a margin and no effects" {
  on = serving("Rice,1 lb", "Rice,1,lb,")
  off = serving("Rice,1 cup", "", menu: "")
  expect outcome(off, on) == "added 1900"
  expect outcome(on, off) == "dropped 1900"
}

test "a dish is flagged with everything that it lacks" {
  whole = serving("Rice,1 lb", "Rice,1,lb,")
  lacking = serving("Rice,1 lb;Lamb,6 oz;Oil,1 fl oz;Mint,1 g", "Rice,1,lb,;Lamb,9,case,;Oil,9,kg,")
  gaps = "Lamb needs a pack size (1 case = ? oz) in q/conversions.csv; "
    + "Oil needs a density (1 cup = ? g) in q/conversions.csv; "
    + "Mint needs a price in q/prices.csv"
  expect outcome(whole, lacking) == gaps
  expect outcome(lacking, whole) == gaps
  expect outcome(serving("", "", menu: ""), lacking) == gaps
  expect outcome(whole, serving("", "")) == "it needs a recipe in q/recipes.csv"
}

test "one period's pack size isn't assumed for the other" {
  before = serving("Lamb,6 oz", "Lamb,160,case,", "Lamb,case,20 lb")
  expect outcome(before, serving("Lamb,6 oz", "Lamb,160,case,"))
    == "Lamb needs a pack size (1 case = ? oz) in q/conversions.csv"
}

test "portions in different measures need a conversion in one of the periods" {
  by_weight = serving("Egg,100 g", "Egg,5,kg,")
  by_count = serving("Egg,2 each", "Egg,3.60,dozen,")
  expect outcome(by_weight, by_count)
    == "Egg needs a piece size (1 each = ? oz) in conversions.csv, to compare its two portions"
  expect outcome(by_weight, serving("Egg,2 each", "Egg,3.60,dozen,", "Egg,each,50 g"))
    == "1950 to 1940: -10 0 0"
  expect outcome(serving("Egg,100 g", "Egg,5,kg,", "Egg,each,50 g"), by_count)
    == "1950 to 1940: -10 0 0"
}

type Count = Int where 1 <= it <= 40

// How one period divides a pack into cups, items, cubes and slices, and which of them it serves.
data Cutting { per_pack: [Count; 4], is_said_of_pack: [Bool; 4], served: Count, unit: Count }

// The pack holds `size`. A line that isn't said of the pack is said of that size instead.
fn Cutting.files(self, units: [Text], size: Str, price: Count, per: Str) -> Files {
  var lines = "Food,pack,{size}"
  for i, unit in units {
    lines.add(";Food,{if @is_said_of_pack[i] { "pack" } else { size }},{@per_pack[i]} {unit}")
  }

  serving("Food,{@served} {units[@unit % units.size]}", "Food,{price},{per},", lines)
}

fn price_effect(before: Files, after: Files) -> Text {
  outcome(before, after).cut(':').1?.words().first() else panic("the dish is explained")
}

test "a pack that keeps its size is like buying that amount loose" (
  was: Cutting,
  now: Cutting,
  price: Count,
  new_price: Count,
) {
  (size, first) = each(("12 lb", 0), ("750 ml", 1), ("2 dozen", 2))
  units: List<Text> = ["cups", "each", "cubes", "slices"]
  packed = was.files(units[first..], size, price, "pack")
  loose = was.files(units[first..], size, price, size)
  expect price_effect(packed, now.files(units[first..], size, price, each("pack", size))) == "0"
  expect outcome(packed, now.files(units[first..], size, new_price, "pack"))
    == outcome(loose, now.files(units[first..], size, new_price, size))
}

test "a pack of unknown size that gives as many servings gets no blame" (
  was: Cutting,
  now: Cutting,
  price: Count,
) {
  (steady, other) = each(("cubes", "slices"), ("slices", "cubes"))
  size = "20 {steady}"
  recut = was.files([other], size, price, "pack")
  lines = "Food,pack,{size};Food,pack,{now.per_pack[0]} {other}"
  plain = serving("Food,{now.served} {steady}", "Food,{price},pack,", lines)
  expect price_effect(recut, plain) == "0" and price_effect(plain, recut) == "0"
}
