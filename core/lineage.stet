// Which construction each question belongs to.
//
// A caller doesn't say, so it goes by what a question builds on. That only decides how time and
// cache space are shared out, and never changes a value.

import ./graph { Graph, Id }
import ./schedule

// A node is *small* if it has fewer parts than this, with each use of a shared one counted.
// Unrelated constructions often share a small one as a constant, such as 2 - √2 or the side of a
// 17-gon.
const large_span = 255

// They're numbered from 0, in the order of their first questions.
pub type Construction = u32

pub type Lineage {
  spans: List<u8> = [],              // For each node, its parts, up to `large_span`.
  owners: List<Construction?> = [],  // For each node, the construction that first asked about it.
  sizes: List<Size> = [],            // For each construction, how many nodes it owns.
}

pub fn Lineage.new() -> Lineage { Lineage {} }

// Returns the largest construction that a question about `root` continues, or else a new one.
pub fn Lineage.assign(edit self, graph: Graph, root: Id) -> Construction {
  @catch_up(graph)
  if @owners[root] is some(known) { return known }

  fresh = Construction(@sizes.size)
  var new_parts = List<Id>(), old_parts = List<(Id, Construction)>()
  schedule.explore(graph, root, id => {
    if @owners[id] is some(owner) {
      if owner != fresh and not graph.is_constant(id) { old_parts.push((id, owner)) }
      return false
    }

    @owners[id] = fresh
    new_parts.push(id)
    true
  })

  old_parts.retain(((id, _)) => continues(@spans[root], new_parts.size, @spans[id]))
  (_, owner) = old_parts.max_by(((_, other)) => @sizes[other]) else {
    @sizes.push(new_parts.size)
    return fresh
  }

  for id in new_parts { @owners[id] = owner }
  @sizes[owner] += new_parts.size
  owner
}

// A question continues any large part. A small question continues one that it adds little to.
fn continues(span: u8, new_parts: Size, part_span: u8) -> Bool {
  part_span == large_span or (span < large_span and part_span > new_parts)
}

fn Lineage.catch_up(edit self, graph: Graph) {
  @owners.grow_to(graph.size(), none)
  for id in @spans.size..graph.size() {
    below: Int = match graph.op(Id(id)) {
      :fraction(_) | :large(_) => 0
      :add(a, b) | :sub(a, b) | :mul(a, b) | :div(a, b) => @spans[a] + @spans[b]
      :sqrt(a) => @spans[a]
    }

    @spans.push(u8(min(1 + below, large_span)))
  }
}
