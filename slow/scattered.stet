// Of 192,000 nodes, 3,000 are all paired with each other. This checks that scattering their numbers
// makes no call for an order over five times as slow, with or without the time to make the Graph.
// It counts CPU time. Build it with `stet build`, since it takes two minutes without optimizing.

import hiddenorder { Graph, Order }
import unix { Process }
import ../test/shapes { Layout }

const node_count = 192_000
const paired_count = 3_000
const most_times_slower = 5

type Call = orient | orient_with | orient_by_size

// In nanoseconds.
data Times { graph: Int, calls: List<Int> }

fn main() {
  for has_path in [false, true] {
    first = measure(:first, has_path)
    for layout in [Layout.random, :every_64th] {
      times = measure(layout, has_path)
      for at, call in Call.all {
        if times.calls[at] > most_times_slower * first.calls[at]
            or times.graph + times.calls[at] > most_times_slower * (first.graph + first.calls[at]) {
          panic("{call.name} is too slow with the layout {layout.name}")
        }
      }
    }
  }
}

// The other nodes have no pairs, or form one path in rising order.
fn measure(layout: Layout, has_path: Bool) -> Times {
  numbers = layout.numbers(node_count)
  paired = numbers[..paired_count]
  others = numbers[paired_count..].sorted()
  var pairs = shapes.clique(paired)
  if has_path {
    for at in 1..others.size { pairs.push((others[at - 1], others[at])) }
  }

  sizes = shapes.random_sizes(node_count)
  start = cpu_time()
  graph = Graph.new(node_count, pairs)
  var times = Times { graph: cpu_time() - start, calls: [] }
  for call in Call.all {
    call_start = cpu_time()
    order = call.order(graph, sizes) else panic("no order was found")
    times.calls.push(cpu_time() - call_start)
    ranking = if call is :orient_by_size {
      paired.sorted_by(node => (sizes[node], node))
    } else {
      paired.sorted()
    }

    if not shapes.clique(ranking).all(((a, b)) => order.precedes(a, b)) { panic("an arc is wrong") }
  }

  Console.print(
    "{layout.name}, path {has_path}: Graph.new {times.graph / 1_000_000} ms, "
      + "calls {times.calls.map(time => time / 1_000_000)} ms"
  )
  times
}

fn Call.order(self, graph: Graph, sizes: [Int]) -> Order? {
  answer = match self {
    :orient => {
      :transitive(order) = hiddenorder.orient(graph) else return none
      return order
    }
    :orient_with => hiddenorder.orient_with(graph, [])
    :orient_by_size => hiddenorder.orient_by_size(graph, [], sizes)
  }

  :transitive(order, _) = take answer else return none
  order
}

fn cpu_time() -> Int { Process.read_clock(:thread) }
