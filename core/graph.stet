// Expressions, stored so that each distinct part appears once.
//
// Building a node applies only exact identities. It never asks for a sign, so the caller has to
// know that a divisor isn't zero and that the number under a root isn't negative.

import big
import ./fraction { Fraction, Numerator }
import ./interval { Interval }
import ./ratio { Ratio }

part proofs/graph

// A node's position in its graph. Its operands always come before it.
pub type Id = u32

pub type Op =
  | fraction(Fraction)
  | large(u32)  // An integer that doesn't fit in a Fraction, by its position in `large_integers`.
  | add(Id, Id)
  | sub(Id, Id)
  | mul(Id, Id)
  | div(Id, Id)
  | sqrt(Id)

// Returns the two operands, the only operand twice, or none for a constant.
pub fn Op.operands(self) -> (Id, Id)? {
  match self {
    :fraction(_) | :large(_) => none
    :add(a, b) | :sub(a, b) | :mul(a, b) | :div(a, b) => (a, b)
    :sqrt(a) => (a, a)
  }
}

// The hash depends on the whole expression, and not on the positions of its parts.
type Node { op: Op, hash: u64, depth: u32, interval: Interval, is_zero: Bool = false }

// An entry of the hash table. The tag is part of the node's hash, or 0 if the slot is empty.
type Slot { tag: u32 = 0, id: Id = 0 }

pub type Graph {
  nodes: List<Node> = [],
  slots: List<Slot> = List.filled(16, Slot {}),  // A power of two of them, at most half in use.
  large_integers: List<big.Integer> = [],
  large_positions: Map<big.Integer, u32> = Map(),
}
  claim every id, node in @nodes { is_enclosed(@nodes, id, node) }
  claim every n, position in @large_positions {
    position < @large_integers.size and @large_integers[position] == n
  }

// Says that a node's operands come before it, and that its interval holds what theirs can give.
spec fn is_enclosed(nodes: [Node], id: Int, node: Node) -> Bool {
  if node.op.operands() is some((a, b)) {
    max(a, b) < id < nodes.size
      and encloses(node.interval, node.op, nodes[a].interval, nodes[b].interval)
  } else {
    true
  }
}

spec fn encloses(found: Interval, op: Op, left: Interval, right: Interval) -> Bool {
  opaque
  every x: F64, y: F64 {
    if left.holds(x) and right.holds(y) {
      match op {
        :add(_, _) => found.surrounds(x + y)
        :sub(_, _) => found.surrounds(x - y)
        :mul(_, _) => found.surrounds(x * y)
        :div(_, _) => found.surrounds(x / y)
        else => x < 0.0 or found.surrounds(x.sqrt())
      }
    }
  }
}

pub fn Graph.new() -> Graph { Graph {} }

pub fn Graph.size(self) -> Size { @nodes.size }

pub fn Graph.op(self, id: Id) -> Op {
  if @nodes[id].is_zero { :fraction(fraction.whole(0)) } else { @nodes[id].op }
}

// From now on the node acts as the constant 0, so its roots no longer count in other bounds. It
// keeps its own op, so that building it again finds it.
pub fn Graph.mark_zero(edit self, id: Id) {
  claim @is_whole(id, 0)
  claim every other: Id {
    if other < @size() and other != id { @op(other) == (old self).op(other) }
  }

  @nodes[id].is_zero = true
}

pub fn Graph.interval(self, id: Id) -> Interval { @nodes[id].interval }

// Returns 32 bits of a hash of the node's whole expression.
pub fn Graph.tag(self, id: Id) -> u32 { tag_of(@nodes[id].hash) }

// Returns the length of the longest path from this node to a constant.
pub fn Graph.depth(self, id: Id) -> u32 { @nodes[id].depth }

pub fn Graph.large_integer(self, position: u32) -> read big.Integer { @large_integers[position] }

pub spec fn Graph.large_value(self, position: u32) -> Int? {
  if position < @large_integers.size { @large_integers[position].value() } else { none }
}

pub spec fn Graph.is_integer(self, id: Id, n: Int) -> Bool {
  id < @nodes.size and match @nodes[id].op {
    :fraction(x) => x.is_whole(n)
    :large(position) => @large_value(position) == n
    else => false
  }
}

// Says that `values` has a value for each node, which is what its op gives for its operands'
// values.
pub spec fn are_exact(graph: Graph, values: [Ratio]) -> Bool {
  values.size == graph.size() and every id: Id {
    if id < values.size { is_result(graph, graph.op(id), values, values[id]) }
  }
}

pub spec fn is_result(graph: Graph, op: Op, values: [Ratio], x: Ratio) -> Bool {
  if op.operands() is some((a, b)) and max(a, b) >= values.size { return false }
  match op {
    :fraction(constant) => x == constant.value()
    :large(position) => graph.large_value(position) is some(n) and x == ratio.whole(n)
    :add(a, b) => x == values[a].plus(values[b])
    :sub(a, b) => x == values[a].minus(values[b])
    :mul(a, b) => x == values[a].times(values[b])
    :div(a, b) => values[b].top != 0 and x == values[a].over(values[b])
    :sqrt(a) => x.is_root_of(values[a])
  }
}

pub fn Graph.integer(edit self, n: Int) -> Id {
  claim @is_integer(result, n)

  small = Numerator.of(n) else return @big_integer(big.Integer.from_int(n))
  @intern(:fraction(fraction.whole(small)))
}

pub fn Graph.big_integer(edit self, n: big.Integer) -> Id {
  claim @is_integer(result, n.value())

  if n.to_int() is some(word) and Numerator.of(word) is some(small) {
    return @intern(:fraction(fraction.whole(small)))
  }

  position = @large_positions.get_or_insert(n, u32(@large_integers.size))
  if position == @large_integers.size { @large_integers.push(n) }
  @intern(:large(position))
}

// Each operation below claims that it either stores what it was asked for, or uses an identity that
// holds whatever the values of the nodes are, apart from the constants.
spec fn Graph.is_stored_as(self, id: Id, op: Op) -> Bool {
  id < @nodes.size and @nodes[id].op == op
}

spec fn Graph.has_constants(self, values: [Ratio]) -> Bool {
  values.size == @nodes.size and every id, node in @nodes {
    (not node.is_zero or values[id].top == 0)
      and if node.op is :fraction(x) { values[id].is_same(x.value()) }
  }
}

pub fn Graph.add(edit self, a: Id, b: Id) -> Id {
  claim every values: List<Ratio> {
    @is_stored_as(result, :add(min(a, b), max(a, b)))
      or if @has_constants(values) { values[result].is_same(values[a].plus(values[b])) }
  } by {
    identities_hold(self, values, a, b, result)
  }

  if @op(a) is :fraction(x) and @op(b) is :fraction(y) and x.add(y) is some(sum) {
    prove sum.value().is_same(x.value().plus(y.value()))
    return @intern(:fraction(sum))
  }

  if @is_whole(a, 0) { return b }
  if @is_whole(b, 0) { return a }
  @intern(:add(min(a, b), max(a, b)))
}

pub fn Graph.sub(edit self, a: Id, b: Id) -> Id {
  claim every values: List<Ratio> {
    @is_stored_as(result, :sub(a, b))
      or if @has_constants(values) { values[result].is_same(values[a].minus(values[b])) }
  } by {
    identities_hold(self, values, a, b, result)
  }

  if @op(a) is :fraction(x) and @op(b) is :fraction(y) and x.add(y.neg()) is some(difference) {
    prove difference.value().is_same(x.value().minus(y.value()))
    return @intern(:fraction(difference))
  }

  if a == b { return @integer(0) }
  if not @is_whole(b, 0) { return @intern(:sub(a, b)) }

  // a - b may have been found to be zero before b was, and then it has to stay so.
  if @find(:sub(a, b)) is some(known) and @nodes[known].is_zero { known } else { a }
}

pub fn Graph.mul(edit self, a: Id, b: Id) -> Id {
  claim every values: List<Ratio> {
    @is_stored_as(result, :mul(min(a, b), max(a, b)))
      or (a == b and @is_stored_as(a, :sqrt(result)))
      or if @has_constants(values) { values[result].is_same(values[a].times(values[b])) }
  } by {
    identities_hold(self, values, a, b, result)
  }

  if @op(a) is :fraction(x) and @op(b) is :fraction(y) and x.mul(y) is some(product) {
    return @intern(:fraction(product))
  }

  if @is_whole(a, 0) or @is_whole(b, 1) { return a }
  if @is_whole(b, 0) or @is_whole(a, 1) { return b }
  if a == b and @op(a) is :sqrt(radicand) { return radicand }
  @intern(:mul(min(a, b), max(a, b)))
}

pub fn Graph.div(edit self, a: Id, divisor: Id) -> Id {
  claim @is_stored_as(result, :div(a, divisor))
    or ((old self).op(divisor) is :fraction(x)
      and last Graph.mul(a: a, b: factor) returned product
      and result == product
      and @is_stored_as(factor, :fraction(x.inverse())))
    or every values: List<Ratio> {
      if @has_constants(values) { values[result].times(values[divisor]).is_same(values[a]) }
    }

  if @op(divisor) is :fraction(x) { return @mul(a, @intern(:fraction(x.inverse()))) }
  if a == divisor { return @integer(1) }
  if @is_whole(a, 0) { return a }
  @intern(:div(a, divisor))
}

pub fn Graph.sqrt(edit self, a: Id) -> Id {
  claim every values: List<Ratio> {
    @is_stored_as(result, :sqrt(a))
      or if @has_constants(values) {
        values[result].top >= 0 and values[result].times(values[result]).is_same(values[a])
      }
  } by {
    identities_hold(self, values, a, a, result)
  }

  if @op(a) is :fraction(x) and x.sqrt() is some(root) { return @intern(:fraction(root)) }
  @intern(:sqrt(a))
}

pub fn Graph.is_constant(self, id: Id) -> Bool { @op(id).operands() is none }

pub fn Graph.is_whole(self, id: Id, n: Int) -> Bool { @op(id) is :fraction(x) and x.is_whole(n) }

// Returns the node for `op`, and adds one if there's none yet.
fn Graph.intern(edit self, op: Op) -> Id {
  claim @is_stored_as(result, op)
  claim @nodes.size >= (old @nodes).size
    and every id, node in old @nodes { identical(@nodes[id], node) }
  claim if @nodes.size > (old @nodes).size {
    result == (old @nodes).size
      and @nodes.size == result + 1
      and identical(@interval(result), (old self).interval_of(op))
  }

  hash = @hash_of(op)
  tag = tag_of(hash)
  at = @slot_for(op, tag)
  if @slots[at].tag != 0 { return @slots[at].id }

  id = Id(@nodes.size)
  depth = if op.operands() is some((a, b)) { max(@depth(a), @depth(b)) + 1 } else { 0 }
  @nodes.push(Node { op, hash, depth, interval: @interval_of(op) })
  @slots[at] = Slot { tag, id }
  if 2 * @nodes.size > @slots.size { @slots = doubled(@slots) }
  id
}

fn Graph.find(self, op: Op) -> Id? {
  slot = @slots[@slot_for(op, tag_of(@hash_of(op)))]
  if slot.tag != 0 { slot.id } else { none }
}

// Returns the position of the slot that has `op`, or else of the empty one where it belongs.
fn Graph.slot_for(self, op: Op, tag: u32) -> Int {
  claim 0 <= result < @slots.size
  claim @slots[result].tag == 0 or @is_stored_as(@slots[result].id, op)

  var at = home(tag, @slots.size)
  while @slots[at].tag != 0 {
    slot = @slots[at]
    if slot.tag == tag and @nodes[slot.id].op == op { break }
    at = (at + 1) & (@slots.size - 1)
  }

  at
}

fn Graph.interval_of(self, op: Op) -> Interval {
  claim if op.operands() is some((a, b)) { encloses(result, op, @interval(a), @interval(b)) }

  match op {
    :fraction(x) => interval.around(F64(x.numerator)).div(interval.around(F64(x.denominator)))
    :large(position) =>
      @large_integers[position].to_float().map(x => interval.around(x)) else interval.whole_line
    :add(a, b) => @interval(a).add(@interval(b))
    :sub(a, b) => @interval(a).sub(@interval(b))
    :mul(a, b) => @interval(a).mul(@interval(b))
    :div(a, b) => @interval(a).div(@interval(b))
    :sqrt(a) => @interval(a).sqrt()
  }
}

fn doubled(slots: [Slot]) -> List<Slot> {
  var larger = List.filled(2 * slots.size, Slot {})
  for slot in slots {
    if slot.tag == 0 { continue }
    var at = home(slot.tag, larger.size)
    while larger[at].tag != 0 { at = (at + 1) & (larger.size - 1) }
    larger[at] = slot
  }

  larger
}

fn tag_of(hash: u64) -> u32 { max(u32(hash >> 32), 1) }

fn home(tag: u32, slot_count: Size) -> Int { Int(tag) & (slot_count - 1) }

fn Graph.hash_of(self, op: Op) -> u64 {
  match op {
    :fraction(x) => mix(mix(1, u64.wrap(x.numerator)), u64(x.denominator))
    :large(position) => hash_of_integer(@large_integers[position])
    :add(a, b) => mix(mix(2, @nodes[a].hash), @nodes[b].hash)
    :sub(a, b) => mix(mix(3, @nodes[a].hash), @nodes[b].hash)
    :mul(a, b) => mix(mix(4, @nodes[a].hash), @nodes[b].hash)
    :div(a, b) => mix(mix(5, @nodes[a].hash), @nodes[b].hash)
    :sqrt(a) => mix(6, @nodes[a].hash)
  }
}

fn hash_of_integer(n: big.Integer) -> u64 {
  var hash: u64 = if n.negative { 7 } else { 8 }
  for limb in n.magnitude.limbs { hash = mix(hash, limb) }
  hash
}

fn mix(hash: u64, word: u64) -> u64 {
  spread = ((hash *% 0x9e37_79b9_7f4a_7c15) ^ word) *% 0xbf58_476d_1ce4_e5b9
  (spread ^ (spread >> 32)) *% 0x94d0_49bb_1331_11eb
}
