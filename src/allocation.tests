fn usual(part: Size) -> Choice { Choice { part, is_substitute: false } }
fn substitute(part: Size) -> Choice { Choice { part, is_substitute: true } }

test "a position gives up a scarce part to one that has no other" {
  expect allocate([[usual(0), substitute(1)], [usual(0)]], [1, 1]) == [some(1), some(0)]
}

test "a position keeps its usual part, even if another could use that as a substitute" {
  choices: List<List<Choice>> = [
    [usual(0), substitute(1), substitute(2)],
    [usual(1), substitute(2)],
  ]
  expect allocate(choices, [0, 1, 1]) == [some(2), some(0)]
}

expect allocate([], []).is_empty()
expect allocate([[], [usual(0)]], [0]) == [none, none]

// Tries every way, and returns the fewest empty positions, and then the fewest substitutes.
fn best_by_trying(choices: [List<Choice>], room: [Size]) -> (Int, Int) {
  if choices.is_empty() { return (0, 0) }
  without = best_by_trying(choices[1..], room)
  var best = (without.0 + 1, without.1)
  for choice in choices[0] {
    if room[choice.part] == 0 { continue }
    var left = copy room
    left[choice.part] -= 1
    (empty, substitutes) = best_by_trying(choices[1..], left)
    score = (empty, substitutes + if choice.is_substitute { 1 } else { 0 })
    if score < best { best = score }
  }

  best
}

type Small = Int where 0 <= it <= 3

test "no other way fills more positions, or needs fewer substitutes" (
  positions: [(Small, [Bool; 4]); 6],
  stock: [Small; 4],
) {
  room = List.filled_by(4, part => Size(stock[part]))
  choices = positions.map(((usual_part, is_allowed)) => {
    List
      .filled_by(4, part => Choice { part, is_substitute: part != usual_part })
      .filter(choice => is_allowed[choice.part])
  })

  answer = allocate(choices, room)
  var taken = List<Choice>()
  for position, chosen in answer {
    if chosen is some(at) { taken.push(choices[position][at]) }
  }

  for part, most in room { expect taken.count(choice => choice.part == part) <= most }
  expect (6 - taken.size, taken.count(choice => choice.is_substitute))
    == best_by_trying(choices, room)
}

test "a part only has a price if a position has to do without it" {
  choices: List<List<Choice>> = [[usual(0), substitute(1)], [usual(0)]]
  expect prices(choices, allocate(choices, [2, 1]), 2, 3) == [0, 0]
  expect prices(choices, allocate(choices, [1, 1]), 2, 3) == [1, 0]
  expect prices(choices, allocate(choices, [1, 0]), 2, 3) == [3, 2]
}
