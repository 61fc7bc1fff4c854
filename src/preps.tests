import ./reading

type Id = Int where 0 <= it < 9
type Uses = List<(Id, Id)> where it.size <= 4

// Where each walk of so many steps from `start` ends.
fn ends_of_walks(uses: [(Id, Id)], start: Id, steps: Int) -> Set<Id> {
  var ends = Set.of([start])
  for _ in 0..steps {
    ends = Set.of(uses.filter_map(((outer, inner)) => if ends.has(outer) { inner } else { none }))
  }

  ends
}

// The preparations are in one long chain, apart from some missing and some extra links.
test "just the circles and the long chains are mistakes" (cut: Id?, extra: Uses) {
  var uses: List<(Id, Id)> = extra
  for id in 0..8 {
    if cut != id { uses.push((id, id + 1)) }
  }

  ids: List<Id> = [4, 8, 0, 1, 7, 3, 2, 6, 5]
  lines = uses.map(((outer, inner)) => "P{outer},P{inner},1 qt\n").join("")
  var period = Period { name: "q" }
  expect reading.load(edit period, :recipes, "dish,ingredient,portion\n{lines}").is_empty()
  expect reading.load(edit period, :preps, "prep,makes\n{ids.map(id => "P{id},\n").join("")}")
    .is_empty()

  circular = ids.filter(id => ids.any(steps => ends_of_walks(uses, id, steps + 1).has(id)))
  straight = uses.filter(((_, inner)) => not circular.has(inner))
  expected = ids.filter_map(id => {
    if circular.has(id) { return "the preparation P{id} contains itself" }
    length = ids.count(steps => not ends_of_walks(straight, id, steps).is_empty())
    if length <= 6 { return none }
    "the preparation P{id} heads a chain of {length} preparations, and the most is 6"
  })

  expect mistakes_in(period).map(mistake => mistake.message) == expected
}
