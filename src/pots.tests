// These tests run the real main on kitchens whose batches are measured by the pot or the pan.
import server/scenarios { CommandResult }
import ./period_files { Files, run }
import ./printed { body, figures }

test "a smaller pot is yield, and a pan that's cut into fewer pieces is portion" with scenarios {
  steady = "Baked pasta,pan,9 lb;Syrup,1 L,1250 g"
  before = Files {
    menu: "Lamb,30.00;Lasagna,18.00;Waffle,9.00",
    preps: "Jus,1 pot;Baked pasta,1 pan;Syrup,1 L",
    recipes: "Lamb,Jus,2 fl oz;Jus,Bones,24 lb;Lasagna,Baked pasta,1 piece;Baked pasta,Beef,6 lb;"
      + "Waffle,Syrup,100 ml;Syrup,Berries,2 lb",
    prices: "Bones,2.00,lb,;Beef,4.00,lb,;Berries,5.00,lb,",
    conversions: "{steady};Jus,pot,2 qt;Baked pasta,pan,12 pieces",
  }

  after = Files {
    ..before.counting("Lamb,30.00,100;Lasagna,18.00,301;Waffle,9.00,80"),
    preps: "Jus,1 pot;Baked pasta,1 pan;Syrup,1 kg",
    conversions: "{steady};Jus,pot,1.5 qt;Baked pasta,pan,10 pieces",
  }

  stdout = """
    Margin per plate, from a to b

    Dish     Before  After  Change  Supplier price  Yield  Portion  Selling price
    Lamb      28.50  28.00   -0.50            0.00  -0.50     0.00           0.00
    Lasagna   16.00  15.60   -0.40            0.00   0.00    -0.40           0.00
    Waffle     8.00   7.75   -0.25            0.00  -0.25     0.00           0.00

    In dollars, on the plates sold in b

    Dish     Sold  Change  Supplier price  Yield  Portion  Selling price
    Lasagna   301    -120               0      0     -120              0
    Lamb      100     -50               0    -50        0              0
    Waffle     80     -20               0    -20        0              0
    Total     481    -190               0    -70     -120              0

    """
  expect run(before, after) == CommandResult { stdout }
}

test "a move to another measure resizes a batch, and so does a smaller pot" with scenarios {
  steak = Files {
    menu: "Steak,34.00",
    preps: "Demi-glace,2 qt;Stock,4 gal",
    recipes: "Steak,Demi-glace,2 fl oz;Demi-glace,Stock,2 gal;Stock,Bones,25 lb",
    prices: "Bones,2.00,lb,",
  }

  richer = Files { ..steak, recipes: steak.recipes.replace("25 lb", "50 lb") }
  weighed = Files { ..richer, preps: "Demi-glace,2 qt;Stock,32 lb", conversions: "Stock,gal,8 lb" }
  expect figures(run(steak, richer)) == "33.22 32.44 -0.78 0.00 0.00 -0.78 0.00"
  expect figures(run(steak, weighed)) == "33.22 32.44 -0.78 0.00 -0.78 0.00 0.00"

  in_a_pot = Files { ..steak, preps: "Demi-glace,2 qt;Stock,1 pot", conversions: "Stock,pot,4 gal" }
  expect figures(run(in_a_pot, Files { ..in_a_pot, conversions: "Stock,pot,2 gal" }))
    == "33.22 32.44 -0.78 0.00 -0.78 0.00 0.00"
}

test "a conversion resizes a batch only in the unit that it's compared in" with scenarios {
  (portion, trim) = ("0.00 -0.40", "-0.40 0.00")
  (was, now, blame) = each(
    ("Pasta,pan,9 lb", "Pasta,pan,9 lb", portion),
    ("Pasta,pan,9 lb", "Pasta,pan,144 oz", portion),
    ("Pasta,pan,9 lb;Pasta,pan,4 qt", "Pasta,pan,9 lb;Pasta,pan,5 qt", portion),
    ("Pasta,pan,9 lb", "Pasta,pan,7.5 lb", trim),
    ("", "", trim),
  )
  before = Files {
    menu: "Lasagna,18",
    preps: "Pasta,1 pan",
    recipes: "Lasagna,Pasta,1 piece;Pasta,Beef,6 lb",
    prices: "Beef,4,lb,",
    conversions: "Pasta,pan,12 pieces;{was}",
  }

  expect figures(run(before, Files { ..before, conversions: "Pasta,pan,10 pieces;{now}" }))
    == "16.00 15.60 -0.40 0.00 {blame} 0.00"
}

test "a pan that's renamed and cut into fewer pieces is yield" with scenarios {
  pan = Files {
    menu: "Lasagna,18",
    preps: "Pasta,1 pan",
    recipes: "Lasagna,Pasta,1 piece;Pasta,Beef,6 lb",
    prices: "Beef,4,lb,",
    conversions: "Pasta,pan,12 pieces;Pasta,pan,9 lb",
  }

  tray = Files { ..pan, preps: "Pasta,1 tray", conversions: "Pasta,tray,10 pieces;Pasta,tray,9 lb" }
  expect body(run(pan, tray)) == ["Lasagna 16.00 15.60 -0.40 0.00 -0.40 0.00 0.00"]
}

const potted = Files {
  menu: "Steak,34.00",
  preps: "Demi-glace,2 qt;Stock,1 pot",
  recipes: "Steak,Demi-glace,2 fl oz;Demi-glace,Stock,1 pot;Stock,Bones,24 lb",
  prices: "Bones,2.00,lb,",
  conversions: "Stock,pot,2 gal",
}

test "doubling both batches gets no blame, though one takes the other by the pot" with scenarios {
  doubled = potted.with_edits([("2 qt", "4 qt"), ("2 gal", "4 gal"), ("24 lb", "48 lb")])
  expect body(run(potted, doubled, "--detail")) == ["Steak 32.50 32.50 0.00 0.00 0.00 0.00 0.00"]
}

test "a count of ladles or pieces doesn't stand in for the size of a pot that grows"
    with scenarios {
  count = each("ladles", "each")
  before = potted.with_edits([("2 gal", "16 {count}")])
  doubled = before.with_edits([("2 qt", "4 qt"), ("16", "32"), ("24 lb", "48 lb")])
  expect figures(run(before, doubled)) == "32.50 32.50 0.00 0.00 +1.13 -1.13 0.00"
}

test "the same gallon from a smaller pot is yield" with scenarios {
  before = potted.with_edits([("glace,Stock,1 pot", "glace,Stock,1/2 pot")])
  after = before.with_edits([("1/2 pot", "2/3 pot"), ("2 gal", "1.5 gal")])
  expect body(run(before, after, "--detail")) == [
    "Steak 33.25 33.00 -0.25 0.00 -0.25 0.00 0.00",
    "Steak -0.25",
    "Yield -0.25",
    "Demi-glace -0.25 Stock makes 1 pot (pot = 2 gal) -> 1 pot (pot = 1.5 gal)",
  ]
}

test "a heavier bunch gets no blame in a batch that's doubled" with scenarios {
  pesto = Files {
    menu: "Pasta,18",
    preps: "Pesto,1 qt",
    recipes: "Pasta,Pesto,1 cup;Pesto,Kale,2 bunches",
    prices: "Kale,4,bunch,",
    conversions: "Kale,bunch,50 g",
  }

  doubled = pesto.with_edits([("1 qt", "2 qt"), ("2 bunches", "4 bunches"), ("50 g", "60 g")])
  expect body(run(pesto, doubled, "--detail")) == ["Pasta 16.00 16.00 0.00 0.00 0.00 0.00 0.00"]
}

test "each dish counts a batch's bottles by the unit that it takes the batch in" with scenarios {
  before = Files {
    menu: "Ladled,30;Shared,30",
    preps: "Sauce,1 pot",
    recipes: "Ladled,Sauce,1 cup;Shared,Sauce,1/4 pot;Sauce,Wine,1 bottle",
    prices: "Wine,8,bottle,",
    conversions: "Sauce,pot,1 qt;Wine,bottle,750 ml",
  }

  after = before.with_edits([("1 qt", "2 qt"), ("750 ml", "1500 ml")])
  expect body(run(before, after, "--detail")) == [
    "Shared 28.00 28.00 0.00 0.00 0.00 0.00 0.00",
    "Ladled 28.00 29.00 +1.00 +1.00 0.00 0.00 0.00",
    "Ladled +1.00",
    "Supplier price +1.00",
    "Wine in Sauce +1.00 8 per bottle (bottle = 750 ml) -> 8 per bottle (bottle = 1500 ml)",
  ]
}

test "a bigger bottle in a bigger pot is only a gain on the dish that's served by the cup"
    with scenarios {
  before = Files {
    menu: "Mussels,22.00;Platter,60.00",
    preps: "Broth,1 pot",
    recipes: "Mussels,Broth,1 cup;Platter,Broth,1/2 pot;Broth,Wine,1 bottle",
    prices: "Wine,12.00,bottle,",
    conversions: "Broth,pot,1 qt;Wine,bottle,750 ml",
  }

  after = Files { ..before, conversions: "Broth,pot,2 qt;Wine,bottle,1500 ml" }

  stdout = """
    Margin per plate, from a to b

    Dish     Before  After  Change  Supplier price  Yield  Portion  Selling price
    Platter   54.00  54.00    0.00            0.00   0.00     0.00           0.00
    Mussels   19.00  20.50   +1.50           +1.50   0.00     0.00           0.00

    """
  expect run(before, after) == CommandResult { stdout }
}

type Few = Int where 1 <= it <= 3

// The plate takes the first, each batch takes the next, and the last is bought.
const chain: List<Text> = ["Sauce", "Glaze", "Stock", "Wine"]

// Something comes in `pots` pots of `size` units each, and the recipe above it takes `taken` units.
data Link { pots: Int, size: Int, taken: Int }
data SmallLink { pots: Few, size: Few, taken: Few }

fn SmallLink.link(self) -> Link { Link { pots: @pots, size: @size, taken: @taken } }

// How a period words one link. Without `is_sized`, it doesn't say what a pot holds.
data Wording { is_each: Bool, is_made_loose: Bool, is_taken_loose: Bool, is_sized: Bool }

fn chain_files(links: [Link], wordings: [Wording], unit: Str) -> Files {
  var files = Files { menu: "Dish,90", recipes: "", prices: "" }
  for i, name in chain {
    (Link { pots, size, taken }, wording) = (links[i], wordings[i])
    pot = if wording.is_each { "each" } else { "pot" }
    made = if wording.is_made_loose { "{pots * size} {unit}" } else { "{pots} {pot}" }
    in_pots = "{taken / size} {taken % size}/{size} {pot}"
    portion = if wording.is_taken_loose { "{taken} {unit}" } else { in_pots }
    files.recipes.add(";{if i == 0 { "Dish" } else { chain[i - 1] }},{name},{portion}")
    if wording.is_sized { files.conversions.add(";{name},{pot},{size} {unit}") }
    if name == "Wine" {
      files.prices = "Wine,12,{made},"
    } else {
      files.preps.add(";{name},{made}")
    }
  }

  files
}

data Scaling { pots: Few, size: Few }

test "scaling whole batches gets no blame, however one takes another" (
  start: [SmallLink; 4],
  scalings: [Scaling; 3],
  wordings: [Wording; 4],
) with scenarios {
  before = start.map(each => each.link())
  var after = copy before
  for i, scaling in scalings {
    after[i].pots *= scaling.pots
    after[i].size *= scaling.size
    after[i + 1].taken *= scaling.pots * scaling.size
  }

  sized = wordings.map(wording => Wording { ..wording, is_sized: true })
  unit = each("lb", "gal")
  (was, now) = (chain_files(before, sized, unit), chain_files(after, sized, unit))
  margin = figures(run(was, was)).cut(' ').0
  expect body(run(was, now, "--detail")) == ["Dish {margin} {margin} 0.00 0.00 0.00 0.00 0.00"]
}

test "a new number of pots counts by what they hold, and the same number by the pot" (
  was: [SmallLink; 4],
  now: [SmallLink; 4],
  is_each: [Bool; 4],
) with scenarios {
  (before, after) = (was.map(each => each.link()), now.map(each => each.link()))
  var by_the_pot = List<Wording>(), plain = List<Wording>(), made = (1, 1)
  for i in 0..4 {
    (a, b) = (before[i], after[i])
    is_new = a.taken * b.size * made.1 != b.taken * a.size * made.0
    made = if is_new { (a.pots * a.size, b.pots * b.size) } else { (a.pots, b.pots) }
    wording = Wording {
      is_each: is_each[i],
      is_made_loose: false,
      is_taken_loose: false,
      is_sized: true,
    }

    by_the_pot.push(wording)

    // This wording leaves only one unit to compare in.
    plain.push(Wording { ..wording, is_each: false, is_taken_loose: is_new, is_sized: is_new })
  }

  unit = each("lb", "gal")
  expect body(run(chain_files(before, by_the_pot, unit), chain_files(after, by_the_pot, unit)))
    == body(run(chain_files(before, plain, unit), chain_files(after, plain, unit)))
}
