// Chooses which rows to grant, where each student leaves one section at most and any place will do.
//
// That's a flow of least cost: every student is sent to a section, and staying put has a cost. Ties
// are then settled a row at a time, by moving students around cycles that cost nothing.
import graph { Network }

// A promised student is moved before any number of others are.
pub data Student { section: Int, is_promised: Bool }

// Students and sections are given by their positions.
pub data Row { student: Int, to: Int }

// Returns the positions of the rows that move the most students. Between two such sets, it's the
// one that has the earliest row that the other lacks.
pub fn best_rows(vacancies: [Size], students: [Student], rows: [Row]) -> List<Int> {
  var flow = cheapest_flow(vacancies, students, rows), granted = List<Int>()
  for at, row in rows {
    if flow.is_settled[row.student] { continue }
    if flow.arcs[at].load == 1 or flow.reroute_through(at) {
      flow.is_settled[row.student] = true
      granted.push(at)
    }
  }

  granted
}

// An arc is free if a flow can change its load and still be among the cheapest.
data Arc { from: Int, to: Int, capacity: Int, cost: Int, load: Int = 0, is_free: Bool = false }

// Where the arc can carry one more from this node, or give one back.
fn Arc.way_from(self, node: Int) -> Int? {
  if node == @from and @load < @capacity {
    @to
  } else if node == @to and @load > 0 {
    @from
  } else {
    none
  }
}

// The nodes are the students, the sections, a sink and a source. The first arcs are the rows.
type Flow {
  arcs: List<Arc>,
  free_arcs: List<List<Int>>,  // for each node, in either direction
  is_settled: List<Bool>,      // for each node, whether it's a student whose row has been chosen
}

fn cheapest_flow(vacancies: [Size], students: [Student], rows: [Row]) -> Flow {
  first_section = students.size
  sink = first_section + vacancies.size
  (source, node_count) = (sink + 1, sink + 2)

  var arcs =
    rows.map(it => Arc { from: it.student, to: first_section + it.to, capacity: 1, cost: 0 })
  var places: List<Int> = vacancies.map(it => Int(it))
  for at, student in students {
    cost = if student.is_promised { students.size + 1 } else { 1 }
    arcs.push(Arc { from: at, to: first_section + student.section, capacity: 1, cost })
    arcs.push(Arc { from: source, to: at, capacity: 1, cost: 0 })
    places[student.section] += 1
  }

  for at, count in places {
    arcs.push(Arc {
      from: first_section + at,
      to: sink,
      capacity: min(count, students.size),
      cost: 0,
    })
  }

  loads = network(node_count, arcs).min_cost_flow(
    source,
    sink,
    arcs.map(arc => u32(arc.capacity)),
    arcs.map(arc => u32(arc.cost)),
    students.size,
  )
  for at, edit arc in arcs { arc.load = loads.edge_flows[at] }

  prices = node_prices(node_count, arcs)
  var free_arcs = List.filled(node_count, List<Int>())
  for at, edit arc in arcs {
    arc.is_free = prices[arc.from] + arc.cost == prices[arc.to]
    if arc.is_free {
      free_arcs[arc.from].push(at)
      free_arcs[arc.to].push(at)
    }
  }

  Flow { arcs, free_arcs, is_settled: List.filled(node_count, false) }
}

fn network(node_count: Int, arcs: [Arc]) -> Network {
  Network.from_edges(node_count, arcs.map(arc => (arc.from, arc.to)))
    else panic("every arc is between two of the nodes")
}

// No change to a cheapest flow costs less than the difference between the prices at its ends. So a
// cycle costs nothing just if each of its arcs costs exactly that.
fn node_prices(node_count: Int, arcs: [Arc]) -> List<Int> {
  var prices = List.filled(node_count, 0), has_changed = true
  while has_changed {
    has_changed = false
    for arc in arcs {
      slack = prices[arc.from] + arc.cost - prices[arc.to]
      if slack < 0 and arc.load < arc.capacity {
        prices[arc.to] += slack
        has_changed = true
      } else if slack > 0 and arc.load > 0 {
        prices[arc.from] -= slack
        has_changed = true
      }
    }
  }

  prices
}

// Loads an empty arc, if a cycle of free arcs leads through it and past no settled student.
fn Flow.reroute_through(edit self, first: Int) -> Bool {
  Arc { from: goal, to: start, is_free, .. } = @arcs[first]
  if not is_free { return false }

  var arrived_by: List<Int?> = List.filled(@free_arcs.size, none)
  var queue: List<Int> = [start], next = 0
  arrived_by[start] = first
  while arrived_by[goal] is none {
    node = queue.get(next) else return false
    next += 1
    for at in @free_arcs[node] {
      if @arcs[at].way_from(node) is some(end)
          and arrived_by[end] is none
          and not @is_settled[end] {
        arrived_by[end] = at
        queue.push(end)
      }
    }
  }

  var node = goal
  loop {
    edit arc = @arcs[arrived_by[node] else panic("the search came this way")]
    arc.load += if node == arc.to { 1 } else { -1 }
    node = if node == arc.to { arc.from } else { arc.to }
    if node == goal { return true }
  }
}
