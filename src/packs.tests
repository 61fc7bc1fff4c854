// These tests run the real main on kitchens whose packs change their names or sizes, or give other
// servings. pots.tests does the same for batches.
import server/scenarios { CommandResult }
import ./period_files { Files, run, serving }
import ./printed { body, cost_effects, figures, flags, plate_rows }

test "a smaller pack at the same price is a price rise" with scenarios {
  (portion, large, small) = each(
    ("Bun,1 lb", "Bun,case,12 lb", "Bun,case,10 lb"),
    ("Bun,1 each", "Bun,case,1 dozen", "Bun,case,10 each"),
    ("Bun,1 roll", "Bun,case,12 rolls", "Bun,case,10 rolls"),
  )
  before = serving(portion, "Bun,12,case,", large)
  after = serving(portion, "Bun,12,case,", small)
  expect figures(run(before, after)) == "19.00 18.80 -0.20 -0.20 0.00 0.00 0.00"
}

test "a heavier piece of something bought by weight is a bigger portion" with scenarios {
  before = serving("Trout,1 each", "Trout,8,lb,", "Trout,each,12 oz")
  after = serving("Trout,1 each", "Trout,8,lb,", "Trout,each,14 oz")
  expect figures(run(before, after)) == "14.00 13.00 -1.00 0.00 0.00 -1.00 0.00"
}

test "a bigger serving from the same pack isn't the supplier's doing" with scenarios {
  (portion, pack, more, fewer) = each(
    ("1 glass", "750 ml", "5 glasses", "4 glasses"),
    ("1 each", "12 lb", "5 each", "4 each"),
    ("1 wedge", "2 each", "5 wedges", "4 wedges"),
  )
  before = serving("Food,{portion}", "Food,20,pack,", "Food,pack,{pack};Food,pack,{more}")
  lines = "Food,pack,{pack};Food,pack,{fewer}"
  expect figures(run(before, serving("Food,{portion}", "Food,20,pack,", lines)))
    == "16.00 15.00 -1.00 0.00 0.00 -1.00 0.00"

  // A price rise takes only its own share.
  expect figures(run(before, serving("Food,{portion}", "Food,24,pack,", lines)))
    == "16.00 14.00 -2.00 -0.90 0.00 -1.10 0.00"
}

test "if a pack and its servings both change, only the serving's own size can tell them apart"
    with scenarios {
  (was, now, effects) = each(
    ("bottle,5 glasses", "bottle,4 glasses", "-1.00 0.00 0.00"),
    ("glass,150 ml", "glass,175 ml", "-0.31 0.00 -0.69"),
  )
  before = serving("Wine,1 glass", "Wine,20,bottle,", "Wine,bottle,750 ml;Wine,{was}")
  after = serving("Wine,1 glass", "Wine,20,bottle,", "Wine,bottle,700 ml;Wine,{now}")
  expect figures(run(before, after)) == "16.00 15.00 -1.00 {effects} 0.00"
}

test "a new density can count as supplier price" with scenarios {
  before = serving("Oil,100 g", "Oil,9,L,", "Oil,1 L,1000 g")
  after = serving("Oil,100 g", "Oil,9,L,", "Oil,1 L,900 g")
  expect figures(run(before, after)) == "19.10 19.00 -0.10 -0.10 0.00 0.00 0.00"
}

test "a loaf that still has as many slices costs the same, whatever else it's cut into"
    with scenarios {
  piece = each("cubes", "wedges")
  before = serving("Bread,5 {piece}", "Bread,4,loaf,", "Bread,loaf,20 slices;Bread,loaf,50 {piece}")
  after = serving("Bread,4 slices", "Bread,4,loaf,", "Bread,loaf,20 slices;Bread,loaf,25 {piece}")
  expect figures(run(before, after)) == "19.60 19.20 -0.40 0.00 0.00 -0.40 0.00"
}

test "a conversion that the costing doesn't use gets no blame" with scenarios {
  unit = each("each", "bunch", "cup")
  before = serving("Kale,2 {unit}", "Kale,1,{unit},", "Kale,{unit},50 g")
  after = serving("Kale,2 {unit}", "Kale,1,{unit},", "Kale,{unit},60 g")
  expect figures(run(before, after)) == "18.00 18.00 0.00 0.00 0.00 0.00 0.00"
}

test "a slice that's no longer served can't change the price of a loaf" with scenarios {
  sliced = serving("Bread,2 slices", "Bread,4,loaf,", "Bread,loaf,20 slices")
  quartered = serving("Bread,1/4 loaf", "Bread,4,loaf,", "Bread,loaf,{each(10, 20)} slices")
  expect figures(run(sliced, quartered)) == "19.60 19.00 -0.60 0.00 0.00 -0.60 0.00"
  expect figures(run(quartered, sliced)) == "19.00 19.60 +0.60 0.00 0.00 +0.60 0.00"
}

test "the order of a recipe's lines doesn't decide what's blamed" with scenarios {
  recipe = each("Bread,2 slices;Bread,5 cubes", "Bread,5 cubes;Bread,2 slices")
  thin = serving(recipe, "Bread,4,loaf,", "Bread,loaf,20 slices;Bread,loaf,50 cubes")
  thick = serving(recipe, "Bread,4,loaf,", "Bread,loaf,10 slices;Bread,loaf,50 cubes")
  expect figures(run(thin, thick)) == "19.20 18.80 -0.40 0.00 0.00 -0.40 0.00"
}

test "the order of the conversions doesn't choose between two equally short chains" with scenarios {
  (by_weight, by_count) = ("Ham,case,12 lb;Ham,lb,2 slices", "Ham,case,6 each;Ham,each,4 slices")
  thin = each("{by_weight};{by_count}", "{by_count};{by_weight}")
  thick = thin.replace("2 slices", "1 slice").replace("6 each", "3 each")
  before = serving("Ham,1 slice", "Ham,24,case,", thin)
  expect figures(run(before, serving("Ham,1 slice", "Ham,24,case,", thick)))
    == "19.00 18.00 -1.00 0.00 0.00 -1.00 0.00"
}

test "a portion that keeps its weight while its can shrinks isn't blamed" with scenarios {
  before = serving("Beans,1 can", "Beans,2,can,", "Beans,can,400 g")
  after = serving("Beans,400 g", "Beans,2,can,", "Beans,can,320 g")
  expect figures(run(before, after)) == "18.00 17.50 -0.50 -0.50 0.00 0.00 0.00"
}

test "two periods' cases aren't assumed to be the same size" with scenarios {
  by_weight = serving("Egg,100 g", "Egg,50,case,", "Egg,case,10 kg")
  by_count = serving("Egg,2 each", "Egg,50,case,", "Egg,case,180 each")
  expect flags(run(by_weight, by_count)) == [
    "Dish: Egg needs a piece size (1 each = ? oz) in conversions.csv, to compare its two portions",
  ]
}

test "one period's pack size isn't assumed for the other" with scenarios {
  before = serving("Lamb,6 oz", "Lamb,160,case,", "Lamb,case,20 lb")
  expect flags(run(before, serving("Lamb,6 oz", "Lamb,160,case,")))
    == ["Dish: Lamb needs a pack size (1 case = ? oz) in b/conversions.csv"]
}

type Count = Int where 1 <= it <= 40

// How one period divides a pack into cups, items, cubes and slices, and which of them it serves.
data Cutting { per_pack: [Count; 4], is_said_of_pack: [Bool; 4], served: Count, unit: Count }

// The pack holds `size`. A line that isn't said of the pack is said of that size instead.
fn Cutting.files(self, units: [Text], size: Str, price: Count, per: Str) -> Files {
  var lines = "Food,pack,{size}"
  for i, unit in units {
    lines.add(";Food,{if @is_said_of_pack[i] { "pack" } else { size }},{@per_pack[i]} {unit}")
  }

  serving("Food,{@served} {units[@unit % units.size]}", "Food,{price},{per},", lines)
}

fn price_effect(before: Files, after: Files) -> Text { cost_effects(run(before, after)).cut(' ').0 }

test "a pack that keeps its size is like buying that amount loose" (
  was: Cutting,
  now: Cutting,
  price: Count,
  new_price: Count,
) with scenarios {
  (size, first) = each(("12 lb", 0), ("750 ml", 1), ("2 dozen", 2))
  units: List<Text> = ["cups", "each", "cubes", "slices"]
  packed = was.files(units[first..], size, price, "pack")
  loose = was.files(units[first..], size, price, size)
  expect price_effect(packed, now.files(units[first..], size, price, each("pack", size))) == "0.00"
  expect figures(run(packed, now.files(units[first..], size, new_price, "pack")))
    == figures(run(loose, now.files(units[first..], size, new_price, size)))
}

test "a pack of unknown size that gives as many servings gets no blame" (
  was: Cutting,
  now: Cutting,
  price: Count,
) with scenarios {
  (steady, other) = each(("cubes", "slices"), ("slices", "cubes"))
  size = "20 {steady}"
  recut = was.files([other], size, price, "pack")
  lines = "Food,pack,{size};Food,pack,{now.per_pack[0]} {other}"
  plain = serving("Food,{now.served} {steady}", "Food,{price},pack,", lines)
  expect price_effect(recut, plain) == "0.00" and price_effect(plain, recut) == "0.00"
}

test "another word for the case doesn't blame the supplier for a heavier chop" with scenarios {
  before = Files {
    menu: "Pork,25.00;Veal,30.00",
    recipes: "Pork,Pork chop,1 each;Veal,Veal chop,1 each",
    prices: "Pork chop,120.00,case,;Veal chop,120.00,case,",
    conversions: "Pork chop,case,12 lb;Pork chop,case,24 each;"
      + "Veal chop,case,12 lb;Veal chop,case,24 each",
  }

  pack = each("case", "box")
  after = Files {
    ..before,
    prices: "Pork chop,120.00,{pack},;Veal chop,132.00,{pack},",
    conversions: "Pork chop,{pack},12 lb;Pork chop,{pack},20 each;"
      + "Veal chop,{pack},12 lb;Veal chop,{pack},30 each",
  }

  expect body(run(before, after)) == [
    "Pork 20.00 19.00 -1.00 0.00 0.00 -1.00 0.00",
    "Veal 25.00 25.60 +0.60 -0.45 0.00 +1.05 0.00",
  ]
}

// The numbers are small, so that a pack often keeps one size while another changes.
type Few = Int where 1 <= it <= 3
type Choice = Int where 0 <= it < 5

const pack_units: List<Text> = ["slices", "lb", "cups", "cubes", "each"]

// One period's pack has a size in the unit that's served, and in any others that aren't left out.
data Pack { price: Few, per: Few, sizes: [Few; 5], is_left_out: [Bool; 5], served: Few }

fn Pack.files(self, word: Str, served_in: Choice) -> Files {
  var conversions = ""
  for i, unit in pack_units {
    if i == served_in or not @is_left_out[i] { conversions.add(";Food,{word},{@sizes[i]} {unit}") }
  }

  Files {
    menu: "Dish,90",
    recipes: "Dish,Food,{@served} {pack_units[served_in]}",
    prices: "Food,{@price},{@per} {word},",
    conversions,
  }
}

test "a new name for the pack that's bought changes no figure" (
  was: Pack,
  now: Pack,
  first: Choice,
  second: Choice?,
) with scenarios {
  later = second else first
  same = plate_rows(run(was.files("case", first), now.files("case", later)))
  expect plate_rows(run(was.files("case", first), now.files("box", later))) == same
  expect plate_rows(run(was.files("tray", first), now.files("case", later))) == same
}

test "a smaller loaf is supplier price, and a smaller roast is yield, even by each" with scenarios {
  before = Files {
    menu: "Toast,9.00;Melt,12.00;Carvery,20.00",
    preps: "Roast beef,1 each",
    recipes: "Toast,Bread,2 slices;Melt,Rye,2 slices;Carvery,Roast beef,1 slice;"
      + "Roast beef,Beef,12 lb",
    prices: "Bread,8.00,each,;Rye,48.00,case,;Beef,5.00,lb,",
    conversions: "Bread,each,20 oz;Bread,each,20 slices;"
      + "Rye,case,12 ct;Rye,each,20 oz;Rye,each,20 slices;"
      + "Roast beef,each,10 lb;Roast beef,each,20 slices",
  }

  after = Files {
    ..before,
    menu_header: "dish,price,sold",
    menu: "Toast,9.00,900;Melt,12.00,;Carvery,20.00,100",
    conversions: before.conversions.replace("20", "16").replace("10 lb", "8 lb"),
  }

  expect body(run(before, after)) == [
    "Carvery 17.00 16.25 -0.75 0.00 -0.75 0.00 0.00",
    "Toast 8.20 8.00 -0.20 -0.20 0.00 0.00 0.00",
    "Melt 11.60 11.50 -0.10 -0.10 0.00 0.00 0.00",
    "In dollars, on the plates sold in b",
    "Dish Sold Change Supplier price Yield Portion Selling price",
    "Toast 900 -180 -180 0 0 0",
    "Carvery 100 -75 0 -75 0 0",
    "Total 1000 -255 -180 -75 0 0",
  ]
}

type Source = bought | by_the_case | made

// The pack has a weight or a volume, which is in the unit `sized_in`.
fn Pack.sourced(self, word: Str, source: Source, served_in: Choice, sized_in: Choice) -> Files {
  var pack = self
  pack.is_left_out[sized_in] = false
  pack.is_left_out[4] = true  // It can't also hold a count, since it may be called each itself.
  files = pack.files(word, served_in)
  match source {
    :bought => files
    :by_the_case => Files {
      ..files,
      prices: "Food,{@price},case,",
      conversions: "{files.conversions};Food,case,{@per} {word}",
    }
    :made => Files {
      ..files,
      preps: "Food,{@per} {word}",
      recipes: "{files.recipes};Food,Beef,{@price} lb",
      prices: "Beef,5,lb,",
    }
  }
}

type Uncounted = Int where 0 <= it < 4

test "an each that has a weight or a volume gives the same figures as a loaf" (
  was: Pack,
  now: Pack,
  source: Source,
  new_source: Source?,
  first: Uncounted,
  second: Uncounted?,
) with scenarios {
  sized_in = each(1, 2)
  tables = ["each", "loaf"].map(
    word => plate_rows(
      run(
        was.sourced(word, source, first, sized_in),
        now.sourced(word, new_source else source, second else first, sized_in),
      )
    )
  )
  expect tables[0] == tables[1]
}

test "an each is still compared by count if the periods share nothing else" with scenarios {
  before = Files {
    menu: "Dish,20",
    recipes: "Dish,Melon,4 oz",
    prices: "Melon,4,each,",
    conversions: "Melon,each,2 lb",
  }

  after = Files { ..before, recipes: "Dish,Melon,1 cup", conversions: "Melon,each,4 cups" }
  expect body(run(before, after)) == ["Dish 19.50 19.00 -0.50 0.00 0.00 -0.50 0.00"]
}

test "the same pour from a smaller bottle is supplier price" with scenarios {
  before = Files {
    menu: "Red,12.00;White,12.00;Sherry,12.00;Salad,12.00",
    recipes: "Red,Merlot,1/5 bottle;White,Chablis,1/5 bottle;Sherry,Fino,1/5 bottle;"
      + "Salad,Kale,2 bunches",
    prices: "Merlot,20.00,bottle,;Chablis,240.00,case,;Fino,20.00,bottle,;Kale,1.00,bunch,",
    conversions: "Merlot,bottle,750 ml;Chablis,case,12 bottles;Chablis,bottle,750 ml;"
      + "Fino,bottle,750 ml;Kale,bunch,50 g",
  }

  after =
    before.with_edits([("Fino,1/5", "Fino,1/3"), ("1/5", "1/4"), ("750", "600"), ("50 g", "60 g")])
  expect body(run(before, after)) == [
    "Sherry 8.00 5.33 -2.67 -1.17 0.00 -1.50 0.00",
    "Red 8.00 7.00 -1.00 -1.00 0.00 0.00 0.00",
    "White 8.00 7.00 -1.00 -1.00 0.00 0.00 0.00",
    "Salad 10.00 10.00 0.00 0.00 0.00 0.00 0.00",
  ]
}

// The effects on a plate of food that costs 20.00 `per` in both periods.
fn effects(per: Str, portions: (Str, Str), conversions: (Str, Str)) -> Text {
  files = [(portions.0, conversions.0), (portions.1, conversions.1)].map(((portion, sizes)) => {
    serving(
      "Food,{portion.replace(";", ";Food,")}",
      "Food,20,{per},",
      "Food,{sizes.replace(";", ";Food,")}",
    )
  })

  cost_effects(run(files[0], files[1]))
}

test "a new number of items goes by weight, or else volume, if both periods give it"
    with scenarios {
  (was, now, blame) = each(
    ("bottle,750 ml;bottle,700 g", "bottle,750 ml;bottle,560 g", "-1.00 0.00 0.00"),
    ("bottle,750 ml;bottle,700 g", "bottle,600 ml;bottle,700 g", "0.00 0.00 -1.00"),
    ("bottle,750 ml;bottle,700 g", "bottle,600 ml", "-1.00 0.00 0.00"),
    ("bottle,700 g", "bottle,600 ml", "0.00 0.00 -1.00"),
    ("bottle,5 each", "bottle,4 each", "0.00 0.00 -1.00"),
  )
  expect effects("bottle", ("1/5 bottle", "1/4 bottle"), (was, now)) == blame
}

test "the same pour from a smaller bottle is supplier price, however it's written" with scenarios {
  sizes = ("bottle,750 ml;glass,150 ml", "bottle,600 ml;glass,150 ml")
  pour = each("1/4 bottle", "1 glass", "150 ml", "1/8 bottle;1/2 glass")
  expect effects("bottle", ("1/5 bottle", pour), sizes) == "-1.00 0.00 0.00"
}

test "the same number of bottles gets no blame, however it's written" with scenarios {
  sizes = ("bottle,750 ml;case,12 bottles", "bottle,600 ml;case,12 bottles")
  same = each("1 bottle", "1/2 bottle;1/2 bottle", "1/12 case")
  expect effects("case", ("1 bottle", same), sizes) == "0.00 0.00 0.00"
}

test "another ladle doesn't blame the price of a liter for a density that isn't used"
    with scenarios {
  sizes = ("ladle,100 ml;L,1000 g", "ladle,100 ml;L,900 g")
  expect effects("L", ("1 ladle", "2 ladles"), sizes) == "0.00 0.00 -2.00"
}

test "a new number of items goes by weight, unless it's bought by volume or only rewritten"
    with scenarios {
  before = Files {
    menu: "Confit,20.00;Glaze,20.00;Wine,40.00",
    recipes: "Confit,Oil,1 ladle;Glaze,Honey,1/5 jar;Wine,Rioja,1 bottle",
    prices: "Oil,20.00,L,;Honey,10.00,jar,;Rioja,144.00,case,",
    conversions: "Oil,ladle,100 ml;Oil,L,1000 g;Honey,jar,500 g;Honey,jar,400 ml;"
      + "Rioja,case,12 bottles;Rioja,bottle,750 ml",
  }

  after = Files {
    ..before,
    recipes: "Confit,Oil,2 ladles;Glaze,Honey,1/4 jar;Wine,Rioja,1/12 case",
    conversions: "Oil,ladle,100 ml;Oil,L,900 g;Honey,jar,400 g;Honey,jar,400 ml;"
      + "Rioja,case,12 bottles;Rioja,bottle,600 ml",
  }

  stdout = """
    Margin per plate, from a to b

    Dish    Before  After  Change  Supplier price  Yield  Portion  Selling price
    Confit   18.00  16.00   -2.00            0.00   0.00    -2.00           0.00
    Glaze    18.00  17.50   -0.50           -0.50   0.00     0.00           0.00
    Wine     28.00  28.00    0.00            0.00   0.00     0.00           0.00

    """
  expect run(before, after) == CommandResult { stdout }
}
