// These tests run the real main on kitchens whose packs and pots change their names or sizes.
import server/scenarios
import ./period_files { Files, run, serving }
import ./printed { body, cost_effects, figures, plate_rows }

test "another word for the case doesn't blame the supplier for a heavier chop" with scenarios {
  before = Files {
    menu: "Pork,25.00;Veal,30.00",
    recipes: "Pork,Pork chop,1 each;Veal,Veal chop,1 each",
    prices: "Pork chop,120.00,case,;Veal chop,120.00,case,",
    conversions: "Pork chop,case,12 lb;Pork chop,case,24 each;"
      + "Veal chop,case,12 lb;Veal chop,case,24 each",
  }

  pack = each("case", "box")
  after = Files {
    ..before,
    prices: "Pork chop,120.00,{pack},;Veal chop,132.00,{pack},",
    conversions: "Pork chop,{pack},12 lb;Pork chop,{pack},20 each;"
      + "Veal chop,{pack},12 lb;Veal chop,{pack},30 each",
  }

  expect body(run(before, after)) == [
    "Pork 20.00 19.00 -1.00 0.00 0.00 -1.00 0.00",
    "Veal 25.00 25.60 +0.60 -0.45 0.00 +1.05 0.00",
  ]
}

test "a pan that's renamed and cut into fewer pieces is yield" with scenarios {
  pan = Files {
    menu: "Lasagna,18",
    preps: "Pasta,1 pan",
    recipes: "Lasagna,Pasta,1 piece;Pasta,Beef,6 lb",
    prices: "Beef,4,lb,",
    conversions: "Pasta,pan,12 pieces;Pasta,pan,9 lb",
  }

  tray = Files { ..pan, preps: "Pasta,1 tray", conversions: "Pasta,tray,10 pieces;Pasta,tray,9 lb" }
  expect body(run(pan, tray)) == ["Lasagna 16.00 15.60 -0.40 0.00 -0.40 0.00 0.00"]
}

// The numbers are small, so that a pack often keeps one size while another changes.
type Few = Int where 1 <= it <= 3
type Choice = Int where 0 <= it < 5

const units: List<Text> = ["slices", "lb", "cups", "cubes", "each"]

// One period's pack has a size in the unit that's served, and in any others that aren't left out.
data Pack { price: Few, per: Few, sizes: [Few; 5], is_left_out: [Bool; 5], served: Few }

fn Pack.files(self, word: Str, served_in: Choice) -> Files {
  var conversions = ""
  for i, unit in units {
    if i == served_in or not @is_left_out[i] { conversions.add(";Food,{word},{@sizes[i]} {unit}") }
  }

  Files {
    menu: "Dish,90",
    recipes: "Dish,Food,{@served} {units[served_in]}",
    prices: "Food,{@price},{@per} {word},",
    conversions,
  }
}

test "a new name for the pack that's bought changes no figure" (
  was: Pack,
  now: Pack,
  first: Choice,
  second: Choice?,
) with scenarios {
  later = second else first
  same = plate_rows(run(was.files("case", first), now.files("case", later)))
  expect plate_rows(run(was.files("case", first), now.files("box", later))) == same
  expect plate_rows(run(was.files("tray", first), now.files("case", later))) == same
}

test "a smaller loaf is supplier price, and a smaller roast is yield, even by each" with scenarios {
  before = Files {
    menu: "Toast,9.00;Melt,12.00;Carvery,20.00",
    preps: "Roast beef,1 each",
    recipes: "Toast,Bread,2 slices;Melt,Rye,2 slices;Carvery,Roast beef,1 slice;"
      + "Roast beef,Beef,12 lb",
    prices: "Bread,8.00,each,;Rye,48.00,case,;Beef,5.00,lb,",
    conversions: "Bread,each,20 oz;Bread,each,20 slices;"
      + "Rye,case,12 ct;Rye,each,20 oz;Rye,each,20 slices;"
      + "Roast beef,each,10 lb;Roast beef,each,20 slices",
  }

  after = Files {
    ..before,
    menu_header: "dish,price,sold",
    menu: "Toast,9.00,900;Melt,12.00,;Carvery,20.00,100",
    conversions: before.conversions.replace("20", "16").replace("10 lb", "8 lb"),
  }

  expect body(run(before, after)) == [
    "Carvery 17.00 16.25 -0.75 0.00 -0.75 0.00 0.00",
    "Toast 8.20 8.00 -0.20 -0.20 0.00 0.00 0.00",
    "Melt 11.60 11.50 -0.10 -0.10 0.00 0.00 0.00",
    "In dollars, on the plates sold in b",
    "Dish Sold Change Supplier price Yield Portion Selling price",
    "Toast 900 -180 -180 0 0 0",
    "Carvery 100 -75 0 -75 0 0",
    "Total 1000 -255 -180 -75 0 0",
  ]
}

type Source = bought | by_the_case | made

// The pack has a weight or a volume, which is in the unit `sized_in`.
fn Pack.sourced(self, word: Str, source: Source, served_in: Choice, sized_in: Choice) -> Files {
  var pack = self
  pack.is_left_out[sized_in] = false
  pack.is_left_out[4] = true  // It can't also hold a count, since it may be called each itself.
  files = pack.files(word, served_in)
  match source {
    :bought => files
    :by_the_case => Files {
      ..files,
      prices: "Food,{@price},case,",
      conversions: "{files.conversions};Food,case,{@per} {word}",
    }
    :made => Files {
      ..files,
      preps: "Food,{@per} {word}",
      recipes: "{files.recipes};Food,Beef,{@price} lb",
      prices: "Beef,5,lb,",
    }
  }
}

type Uncounted = Int where 0 <= it < 4

test "an each that has a weight or a volume gives the same figures as a loaf" (
  was: Pack,
  now: Pack,
  source: Source,
  new_source: Source?,
  first: Uncounted,
  second: Uncounted?,
) with scenarios {
  sized_in = each(1, 2)
  tables = ["each", "loaf"].map(
    word => plate_rows(
      run(
        was.sourced(word, source, first, sized_in),
        now.sourced(word, new_source else source, second else first, sized_in),
      )
    )
  )
  expect tables[0] == tables[1]
}

test "an each is still compared by count if the periods share nothing else" with scenarios {
  before = Files {
    menu: "Dish,20",
    recipes: "Dish,Melon,4 oz",
    prices: "Melon,4,each,",
    conversions: "Melon,each,2 lb",
  }

  after = Files { ..before, recipes: "Dish,Melon,1 cup", conversions: "Melon,each,4 cups" }
  expect body(run(before, after)) == ["Dish 19.50 19.00 -0.50 0.00 0.00 -0.50 0.00"]
}

const potted = Files {
  menu: "Steak,34.00",
  preps: "Demi-glace,2 qt;Stock,1 pot",
  recipes: "Steak,Demi-glace,2 fl oz;Demi-glace,Stock,1 pot;Stock,Bones,24 lb",
  prices: "Bones,2.00,lb,",
  conversions: "Stock,pot,2 gal",
}

test "doubling both batches gets no blame, though one takes the other by the pot" with scenarios {
  doubled = potted.with_edits([("2 qt", "4 qt"), ("2 gal", "4 gal"), ("24 lb", "48 lb")])
  expect body(run(potted, doubled, "--detail")) == ["Steak 32.50 32.50 0.00 0.00 0.00 0.00 0.00"]
}

test "the same gallon from a smaller pot is yield" with scenarios {
  before = potted.with_edits([("glace,Stock,1 pot", "glace,Stock,1/2 pot")])
  after = before.with_edits([("1/2 pot", "2/3 pot"), ("2 gal", "1.5 gal")])
  expect body(run(before, after, "--detail")) == [
    "Steak 33.25 33.00 -0.25 0.00 -0.25 0.00 0.00",
    "Steak -0.25",
    "Yield -0.25",
    "Demi-glace -0.25 Stock makes 1 pot (pot = 2 gal) -> 1 pot (pot = 1.5 gal)",
  ]
}

test "the same pour from a smaller bottle is supplier price" with scenarios {
  before = Files {
    menu: "Red,12.00;White,12.00;Sherry,12.00;Salad,12.00",
    recipes: "Red,Merlot,1/5 bottle;White,Chablis,1/5 bottle;Sherry,Fino,1/5 bottle;"
      + "Salad,Kale,2 bunches",
    prices: "Merlot,20.00,bottle,;Chablis,240.00,case,;Fino,20.00,bottle,;Kale,1.00,bunch,",
    conversions: "Merlot,bottle,750 ml;Chablis,case,12 bottles;Chablis,bottle,750 ml;"
      + "Fino,bottle,750 ml;Kale,bunch,50 g",
  }

  after =
    before.with_edits([("Fino,1/5", "Fino,1/3"), ("1/5", "1/4"), ("750", "600"), ("50 g", "60 g")])
  expect body(run(before, after)) == [
    "Sherry 8.00 5.33 -2.67 -1.17 0.00 -1.50 0.00",
    "Red 8.00 7.00 -1.00 -1.00 0.00 0.00 0.00",
    "White 8.00 7.00 -1.00 -1.00 0.00 0.00 0.00",
    "Salad 10.00 10.00 0.00 0.00 0.00 0.00 0.00",
  ]
}

// The plate takes the first, each batch takes the next, and the last is bought.
const chain: List<Text> = ["Sauce", "Glaze", "Stock", "Wine"]

// Something comes in `pots` pots of `size` units each, and the recipe above it takes `taken` units.
data Link { pots: Int, size: Int, taken: Int }
data SmallLink { pots: Few, size: Few, taken: Few }

fn SmallLink.link(self) -> Link { Link { pots: @pots, size: @size, taken: @taken } }

// How a period words one link. Without `is_sized`, it doesn't say what a pot holds.
data Wording { is_each: Bool, is_made_loose: Bool, is_taken_loose: Bool, is_sized: Bool }

fn chain_files(links: [Link], wordings: [Wording], unit: Str) -> Files {
  var files = Files { menu: "Dish,90", recipes: "", prices: "" }
  for i, name in chain {
    (Link { pots, size, taken }, wording) = (links[i], wordings[i])
    pot = if wording.is_each { "each" } else { "pot" }
    made = if wording.is_made_loose { "{pots * size} {unit}" } else { "{pots} {pot}" }
    in_pots = "{taken / size} {taken % size}/{size} {pot}"
    portion = if wording.is_taken_loose { "{taken} {unit}" } else { in_pots }
    files.recipes.add(";{if i == 0 { "Dish" } else { chain[i - 1] }},{name},{portion}")
    if wording.is_sized { files.conversions.add(";{name},{pot},{size} {unit}") }
    if name == "Wine" {
      files.prices = "Wine,12,{made},"
    } else {
      files.preps.add(";{name},{made}")
    }
  }

  files
}

data Scaling { pots: Few, size: Few }

test "scaling whole batches gets no blame, however one takes another" (
  start: [SmallLink; 4],
  scalings: [Scaling; 3],
  wordings: [Wording; 4],
) with scenarios {
  before = start.map(each => each.link())
  var after = copy before
  for i, scaling in scalings {
    after[i].pots *= scaling.pots
    after[i].size *= scaling.size
    after[i + 1].taken *= scaling.pots * scaling.size
  }

  sized = wordings.map(wording => Wording { ..wording, is_sized: true })
  unit = each("lb", "gal")
  (was, now) = (chain_files(before, sized, unit), chain_files(after, sized, unit))
  margin = figures(run(was, was)).cut(' ').0
  expect body(run(was, now, "--detail")) == ["Dish {margin} {margin} 0.00 0.00 0.00 0.00 0.00"]
}

test "a new number of pots counts by what they hold, and the same number by the pot" (
  was: [SmallLink; 4],
  now: [SmallLink; 4],
  is_each: [Bool; 4],
) with scenarios {
  (before, after) = (was.map(each => each.link()), now.map(each => each.link()))
  var by_the_pot = List<Wording>(), plain = List<Wording>(), made = (1, 1)
  for i in 0..4 {
    (a, b) = (before[i], after[i])
    is_new = a.taken * b.size * made.1 != b.taken * a.size * made.0
    made = if is_new { (a.pots * a.size, b.pots * b.size) } else { (a.pots, b.pots) }
    wording = Wording {
      is_each: is_each[i],
      is_made_loose: false,
      is_taken_loose: false,
      is_sized: true,
    }

    by_the_pot.push(wording)

    // This wording leaves only one unit to compare in.
    plain.push(Wording { ..wording, is_each: false, is_taken_loose: is_new, is_sized: is_new })
  }

  unit = each("lb", "gal")
  expect body(run(chain_files(before, by_the_pot, unit), chain_files(after, by_the_pot, unit)))
    == body(run(chain_files(before, plain, unit), chain_files(after, plain, unit)))
}

// The effects on a plate of food that costs 20.00 `per` in both periods.
fn effects(per: Str, portions: (Str, Str), conversions: (Str, Str)) -> Text {
  files = [(portions.0, conversions.0), (portions.1, conversions.1)].map(((portion, sizes)) => {
    serving(
      "Food,{portion.replace(";", ";Food,")}",
      "Food,20,{per},",
      "Food,{sizes.replace(";", ";Food,")}",
    )
  })

  cost_effects(run(files[0], files[1]))
}

test "a new number of items goes by weight, or else volume, if both periods give it"
    with scenarios {
  (was, now, blame) = each(
    ("bottle,750 ml;bottle,700 g", "bottle,750 ml;bottle,560 g", "-1.00 0.00 0.00"),
    ("bottle,750 ml;bottle,700 g", "bottle,600 ml;bottle,700 g", "0.00 0.00 -1.00"),
    ("bottle,750 ml;bottle,700 g", "bottle,600 ml", "-1.00 0.00 0.00"),
    ("bottle,700 g", "bottle,600 ml", "0.00 0.00 -1.00"),
    ("bottle,5 each", "bottle,4 each", "0.00 0.00 -1.00"),
  )
  expect effects("bottle", ("1/5 bottle", "1/4 bottle"), (was, now)) == blame
}

test "the same pour from a smaller bottle is supplier price, however it's written" with scenarios {
  sizes = ("bottle,750 ml;glass,150 ml", "bottle,600 ml;glass,150 ml")
  pour = each("1/4 bottle", "1 glass", "150 ml", "1/8 bottle;1/2 glass")
  expect effects("bottle", ("1/5 bottle", pour), sizes) == "-1.00 0.00 0.00"
}

test "the same number of bottles gets no blame, however it's written" with scenarios {
  sizes = ("bottle,750 ml;case,12 bottles", "bottle,600 ml;case,12 bottles")
  same = each("1 bottle", "1/2 bottle;1/2 bottle", "1/12 case")
  expect effects("case", ("1 bottle", same), sizes) == "0.00 0.00 0.00"
}

test "a heavier bunch gets no blame in a batch that's doubled" with scenarios {
  pesto = Files {
    menu: "Pasta,18",
    preps: "Pesto,1 qt",
    recipes: "Pasta,Pesto,1 cup;Pesto,Kale,2 bunches",
    prices: "Kale,4,bunch,",
    conversions: "Kale,bunch,50 g",
  }

  doubled = pesto.with_edits([("1 qt", "2 qt"), ("2 bunches", "4 bunches"), ("50 g", "60 g")])
  expect body(run(pesto, doubled, "--detail")) == ["Pasta 16.00 16.00 0.00 0.00 0.00 0.00 0.00"]
}

test "another ladle doesn't blame the price of a liter for a density that isn't used"
    with scenarios {
  sizes = ("ladle,100 ml;L,1000 g", "ladle,100 ml;L,900 g")
  expect effects("L", ("1 ladle", "2 ladles"), sizes) == "0.00 0.00 -2.00"
}

test "each dish counts a batch's bottles by the unit that it takes the batch in" with scenarios {
  before = Files {
    menu: "Ladled,30;Shared,30",
    preps: "Sauce,1 pot",
    recipes: "Ladled,Sauce,1 cup;Shared,Sauce,1/4 pot;Sauce,Wine,1 bottle",
    prices: "Wine,8,bottle,",
    conversions: "Sauce,pot,1 qt;Wine,bottle,750 ml",
  }

  after = before.with_edits([("1 qt", "2 qt"), ("750 ml", "1500 ml")])
  expect body(run(before, after, "--detail")) == [
    "Shared 28.00 28.00 0.00 0.00 0.00 0.00 0.00",
    "Ladled 28.00 29.00 +1.00 +1.00 0.00 0.00 0.00",
    "Ladled +1.00",
    "Supplier price +1.00",
    "Wine in Sauce +1.00 8 per bottle (bottle = 750 ml) -> 8 per bottle (bottle = 1500 ml)",
  ]
}
