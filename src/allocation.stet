// Shares the stock out among a kit's positions. Filling them in turn isn't enough, since an early
// one could take the only part that a later one can use. So this is solved as a min-cost flow, from
// a source through each position and then each part to a sink.
import graph

// A part that a position may take. `part` is an index into `room`.
pub data Choice { part: Size, is_substitute: Bool }

fn Choice.cost(self) -> u32 {
  if @is_substitute { 1 } else { 0 }
}

// Returns the index of each position's choice, or none if it's left empty. `room` says how many
// positions each part can fill. As many are filled as can be, with the fewest substitutes.
pub fn allocate(choices: [List<Choice>], room: [Size]) -> List<Size?> {
  first_part = choices.size
  source = first_part + room.size
  sink = source + 1

  var edges = List<Edge>(), first_edges = List<Size>()
  for position, own_choices in choices {
    edges.push(Edge { from: source, to: position })
    first_edges.push(edges.size)
    for choice in own_choices {
      edges.push(Edge { from: position, to: first_part + choice.part, cost: choice.cost() })
    }
  }

  for part, most in room {
    edges.push(Edge { from: first_part + part, to: sink, capacity: u32(min(most, choices.size)) })
  }

  network = graph.Network.from_edges(sink + 1, edges.map(edge => (edge.from, edge.to)))
    else panic("each choice names a part in `room`")
  capacities = edges.map(edge => edge.capacity)
  flow = network.min_cost_flow(source, sink, capacities, edges.map(edge => edge.cost), choices.size)

  List.filled_by(choices.size, position => {
    first = first_edges[position]
    flow.edge_flows[first..first + choices[position].size].find(1)
  })
}

data Edge { from: Int, to: Int, capacity: u32 = 1, cost: u32 = 0 }

// Returns the lowest price for each part at which no position would rather have another part than
// its own. A position pays a part's price, and 1 more for a substitute, or else `gap_cost` to stay
// empty. optimality.stet uses these to check that `chosen` is the best allocation.
pub fn prices(
  choices: [List<Choice>],
  chosen: [Size?],
  part_count: Size,
  gap_cost: Int,
) -> List<Size> {
  var asked: List<Size> = List.filled(part_count, 0)

  // One rise leads to the next, but through each position only once if the allocation is the best.
  for _ in 0..choices.size {
    var has_risen = false
    for position, own_choices in choices {
      paid: Int = match chosen[position] {
        some(at) => asked[own_choices[at].part] + own_choices[at].cost()
        none => gap_cost
      }

      for choice in own_choices {
        if asked[choice.part] + choice.cost() >= paid { continue }
        asked[choice.part] = paid - choice.cost()
        has_risen = true
      }
    }

    if not has_risen { break }
  }

  asked
}
