// Which construction each question belongs to.
//
// A caller doesn't say, so it goes by what a question builds on. That only decides how time and
// cache space are shared out, and never changes a value.

import ./graph { Graph, Id }
import ./schedule

// A node is *small* if it has fewer parts than this, with each use of a shared one counted.
// Unrelated constructions often share a small one as a constant, such as 2 - √2 or the side of a
// 17-gon.
const large_span = 255

// Between small nodes, just one with fewer parts than this counts as a constant.
const least_span = 8

// A construction is named by the node that began it.
pub type Construction = Id

pub type Lineage {
  spans: List<u8> = [],  // For each node, its parts, up to `large_span`.
  owners: List<Construction> = [],
  weights: Map<Construction, F64> = Map(),  // About how many large nodes it rests on.
}

pub fn Lineage.new() -> Lineage { Lineage {} }

pub fn Lineage.assign(edit self, graph: Graph, root: Id) -> Construction {
  for id in @owners.size..=root { @add(graph, Id(id)) }
  @owners[root]
}

fn Lineage.add(edit self, graph: Graph, id: Id) {
  (a, b) = graph.op(id).operands() else {
    @spans.push(1)
    @owners.push(id)
    return
  }

  below: Int = if graph.op(id) is :sqrt(_) { @spans[a] } else { @spans[a] + @spans[b] }
  span = u8(min(1 + below, large_span))
  wider = if @spans[a] >= @spans[b] { a } else { b }
  owner = if @spans[wider] == large_span {
    @merge(graph, a, b)
  } else if span < large_span and @spans[wider] >= least_span {
    @owners[wider]
  } else {
    id
  }

  @spans.push(span)
  @owners.push(owner)
}

// Returns the heavier of two operands' constructions, which takes on the new node's weight. The
// other goes on as it was. Ties go by the hash, so that a row of equals doesn't stay a row.
fn Lineage.merge(edit self, graph: Graph, a: Id, b: Id) -> Construction {
  (first, second) = (@weight(a), if @owners[a] == @owners[b] { 0.0 } else { @weight(b) })
  is_first = first > second or (first == second and graph.tag(a) > graph.tag(b))
  owner = @owners[if is_first { a } else { b }]
  @weights[owner] = first + second + 1.0
  owner
}

fn Lineage.weight(self, id: Id) -> F64 {
  if @spans[id] < large_span { 0.0 } else { @weights.get(@owners[id]) else 1.0 }
}
