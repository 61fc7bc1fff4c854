// These tests run the real main on kitchens whose packs and pots change their names or sizes.
import server/scenarios
import ./house_made { Files, run }

// The report's lines below its first heading, with single spaces.
fn rows(before: Files, after: Files, options: Str = "") -> List<Text> {
  outcome = run(before, after, options)
  expect outcome.exit_code == 0
  outcome.stdout.lines()[3..].map(line => line.words().list().join(" ")).filter(line => line != "")
}

test "another word for the case doesn't blame the supplier for a heavier chop" with scenarios {
  before = Files {
    menu: "Pork,25.00;Veal,30.00",
    preps: "",
    recipes: "Pork,Pork chop,1 each;Veal,Veal chop,1 each",
    prices: "Pork chop,120.00,case,;Veal chop,120.00,case,",
    conversions: "Pork chop,case,12 lb;Pork chop,case,24 each;"
      + "Veal chop,case,12 lb;Veal chop,case,24 each",
  }

  pack = each("case", "box")
  after = Files {
    ..before,
    prices: "Pork chop,120.00,{pack},;Veal chop,132.00,{pack},",
    conversions: "Pork chop,{pack},12 lb;Pork chop,{pack},20 each;"
      + "Veal chop,{pack},12 lb;Veal chop,{pack},30 each",
  }

  expect rows(before, after) == [
    "Pork 20.00 19.00 -1.00 0.00 0.00 -1.00 0.00",
    "Veal 25.00 25.60 +0.60 -0.45 0.00 +1.05 0.00",
  ]
}

test "a pan that's renamed and cut into fewer pieces is yield" with scenarios {
  pan = Files {
    menu: "Lasagna,18",
    preps: "Pasta,1 pan",
    recipes: "Lasagna,Pasta,1 piece;Pasta,Beef,6 lb",
    prices: "Beef,4,lb,",
    conversions: "Pasta,pan,12 pieces;Pasta,pan,9 lb",
  }

  tray = Files { ..pan, preps: "Pasta,1 tray", conversions: "Pasta,tray,10 pieces;Pasta,tray,9 lb" }
  expect rows(pan, tray) == ["Lasagna 16.00 15.60 -0.40 0.00 -0.40 0.00 0.00"]
}
