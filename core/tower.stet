// Fields that are built up a root at a time, in which no root follows from those before it.
//
// The fields make a tree. Each is named by its last root, and `no_root` names the fractions. A surd
// belongs to the field of its last root, so it's never slowed by roots that only other numbers use.
//
// To take the root of x in a field, say that x is a + b·g, where g is its last root. Its *norm* is
// a² - b²g², and its *peers* are the field's roots whose radicands also end with g.
//
// - If the norm is n², then (x + n)² is x · 2(a + n). That leaves the root of 2(a + n), without g.
// - If that holds only after x is multiplied by some peers' radicands, those peers are divided out.
// - Otherwise the root is new.
//
// The last step is right by induction on the field's roots. Say that h comes after g, and makes x a
// square. Then x or xh² was a square before h. In the second case h² can't end with a root after g,
// since xh² would then have h²'s norm, up to a square, and h wouldn't have been found new. So x is
// a square of g's field times radicands that end with g or earlier, and only peers affect its norm.
//
// Which peers to use is the same question one level down. The roots of their norms, which may be
// imaginary, make a *side field*. There the root of x's norm is either new, or is a multiple of
// some of them. Integers have no norm, and squares.stet finds their peers.

import big { Integer }
import ./budget { Budget, Stop }
import ./form { Form, Root, are_roots, no_root, root_at }
import ./ratio { Ratio }
import ./squares { Known }
import ./surd { Surd }

part proofs/tower

// About what a field, or an entry of `found`, takes apart from its forms.
const entry_bytes = 256

// What showed that a root was new. The root of a norm ends with the side field's last root.
type Evidence = base | integer(Frozen<Known>) | norm_root(Surd)

type Field { parent: Root, root_count: Size, evidence: Evidence }

// What's left to do to a surd to get a root. Roots nest too deeply to keep this on the stack.
type Step =
  | take_root(Root)                        // In this field.
  | use_norm_root(Root, Form, List<Root>)  // The field, the form whose norm it was, and its peers.
  | times(Surd)
  | over(Surd)
  | under(Surd)
  | remember(Root, Form)  // As the root of this form in this field.

pub type Tower {
  pub readonly radicands: List<Form> = [form.small(1)],
  fields: List<Field> = [Field { parent: no_root, root_count: 0, evidence: :base }],
  found: Map<(Root, Form), Surd> = Map(),  // The root of a form in a field.
  pub readonly bytes: Int = 0,
}

pub fn Tower.new() -> Tower { Tower {} }

// How far a tower had grown.
pub type Mark { roots: Size, found: Size, pub readonly bytes: Int }

pub fn Tower.mark(self) -> Mark {
  Mark { roots: @radicands.size, found: @found.size, bytes: @bytes }
}

// Forgets all that was found since the mark, so no surd that's kept may have a later root.
pub fn Tower.rewind(edit self, mark: Mark) {
  @radicands.truncate(mark.roots)
  @fields.truncate(mark.roots)
  for at in reverse mark.found..@found.size { @found.swap_remove(@found.key_at(at)) }
  @bytes = mark.bytes
}

// Returns the field that this root was added to.
pub fn Tower.parent(self, root: Root) -> Root { @fields[root].parent }

// Returns the root that isn't negative. It's in `field`, which has to hold x, or in a child of it.
pub fn Tower.sqrt(edit self, field: Root, x: Surd, edit budget: Budget) -> Surd {
  claim (old @radicands).is_prefix_of(@radicands)
  claim every roots: List<Int> {
    if succeeds and are_roots(@radicands, roots) { result.at(roots).is_root_of(x.at(roots)) }
  }

  var root = @either_root(field, x, edit budget)
  if root.top.sign(@radicands, edit budget) < 0 { root = root.neg(edit budget) }
  if root.mul(root, @radicands, edit budget) != x { panic("a root's square is its radicand") }
  root
}

// Returns x and y in one field. The one with fewer roots is rewritten, or y if they have as many.
pub fn Tower.join(edit self, x: Surd, y: Surd, edit budget: Budget) -> (Surd, Surd) {
  claim (old @radicands).is_prefix_of(@radicands)
  claim every roots: List<Int> {
    if succeeds and are_roots(@radicands, roots) {
      result.0.at(roots).is_same(x.at(roots)) and result.1.at(roots).is_same(y.at(roots))
    }
  }

  if @fields[x.last_root()].root_count >= @fields[y.last_root()].root_count {
    (x, @moved(y, x.last_root(), edit budget))
  } else {
    (@moved(x, y.last_root(), edit budget), y)
  }
}

// Rewrites x in `target`, to which it adds any roots that are missing.
fn Tower.moved(edit self, x: Surd, target: Root, edit budget: Budget) -> Surd {
  claim (old @radicands).is_prefix_of(@radicands)
  claim every roots: List<Int> {
    if succeeds and are_roots(@radicands, roots) { result.at(roots).is_same(x.at(roots)) }
  }

  shared = @common_ancestor(x.last_root(), target, edit budget)
  if shared == x.last_root() { return x }

  var field = target, images = Map<Root, Surd>()
  for root in @roots_after(shared, x.last_root(), edit budget) {
    invariant every roots: List<Int> {
      if are_roots(@radicands, roots) { are_images(images, roots) }
    }

    square = @substituted(@radicands[root], images, edit budget)
    image = @sqrt(field, square, edit budget)
    prove every roots: List<Int> {
      if are_roots(@radicands, roots) { is_integer(image.at(roots), root_at(root, roots)) }
    } by {
      only_one_root(image.at(roots), square.at(roots), root_at(root, roots))
    }

    field = max(field, image.last_root())
    images[root] = image
  }

  top = @substituted(x.top, images, edit budget)
  top.div(surd.whole(:whole(x.bottom)), @radicands, edit budget)
}

spec fn are_images(images: Map<Root, Surd>, roots: [Int]) -> Bool {
  every root, image in images { is_integer(image.at(roots), root_at(root, roots)) }
}

// A root with no image stays, and so do those before it.
fn Tower.substituted(self, x: Form, images: Map<Root, Surd>, edit budget: Budget) -> Surd {
  claim every roots: List<Int> {
    if succeeds and are_roots(@radicands, roots) and are_images(images, roots) {
      is_integer(result.at(roots), x.at(roots))
    }
  }

  :pair(root, a, b) = x else return surd.whole(x)
  image = images.get(root) else return surd.whole(x)
  budget.descend()
  term = @substituted(b.value, images, edit budget).mul(image, @radicands, edit budget)
  rest = @substituted(a.value, images, edit budget)
  budget.ascend()
  rest.add(term, edit budget)
}

fn Tower.common_ancestor(self, a: Root, b: Root, edit budget: Budget) -> Root {
  var low = min(a, b), high = max(a, b), steps = 0
  while low != high and low != no_root {
    (low, high) = (min(low, @parent(high)), max(low, @parent(high)))
    steps += 1
  }

  budget.spend(steps / 8)
  low
}

// Returns a root of either sign.
// allow(may-not-terminate): each root that a step asks for is of a surd with an earlier last root.
fn Tower.either_root(edit self, in_field: Root, x: Surd, edit budget: Budget) -> Surd {
  claim (old @radicands).is_prefix_of(@radicands)

  var value = x, steps: List<Step> = [:take_root(in_field)]
  while steps.pop() is some(step) {
    value = match take step {
      :take_root(field) => @start_root(field, value, edit steps, edit budget)
      :use_norm_root(field, radicand, peers) =>
        @nested_root(field, radicand, peers, value, edit steps, edit budget)
      :times(factor) => value.mul(factor, @radicands, edit budget)
      :over(divisor) => value.div(divisor, @radicands, edit budget)
      :under(dividend) => dividend.div(value, @radicands, edit budget)
      :remember(field, radicand) => {
        @grow(radicand.bytes(edit budget) + value.top.bytes(edit budget), edit budget)
        @found[(field, radicand)] = copy value
        continue
      }
    }
  }

  value
}

// Returns a surd, and pushes the steps that turn it into a root of x.
fn Tower.start_root(
  edit self,
  field: Root,
  x: Surd,
  edit steps: List<Step>,
  edit budget: Budget,
) -> Surd {
  claim (old @radicands).is_prefix_of(@radicands)

  if x.top.is_zero() { return x }

  // √(a²t / c²d) is a√(td) / cd.
  (a, _) = squares.split(x.top.common_factor(Integer.from_int(0), edit budget), edit budget)
  (c, d) = squares.split(x.bottom, edit budget)
  radicand = x.top.div_exactly(budget.mul(a, a), edit budget).scaled(d, edit budget)
  outside = surd.over(:whole(a), budget.mul(c, d), edit budget)
  if radicand == form.small(1) { return outside }

  steps.push(:times(outside))
  if @found.get((field, radicand)) is some(known) { return known }

  steps.push(:remember(field, radicand))
  if radicand is :whole(n) { return @integer_root(field, n, edit budget) }

  last = radicand.last_root()
  peers =
    @roots_after(last, field, edit budget).filter(root => @radicands[root].last_root() == last)
  side = @side_field(last, peers)
  steps.push(:use_norm_root(field, radicand, peers))
  steps.push(:take_root(side))
  surd.whole(radicand.norm(@radicands, edit budget))
}

fn Tower.side_field(self, last: Root, peers: [Root]) -> Root {
  if peers.last() is some(peer) { @norm_root(peer).last_root() } else { @parent(last) }
}

fn Tower.integer_root(edit self, field: Root, n: Integer, edit budget: Budget) -> Surd {
  claim (old @radicands).is_prefix_of(@radicands)

  var peers = List<Root>(), known = List<Frozen<Known>>()
  for root in @roots_after(no_root, field, edit budget) {
    :integer(row) = @fields[root].evidence else continue
    peers.push(root)
    known.push(row)
  }

  match squares.relate(n, known, edit budget) {
    :unrelated(row) => @extend(field, :whole(n), :integer(Frozen.of(row)), edit budget)
    :related(positions, root) => {
      var top: Form = :whole(root), bottom = Integer.from_int(1)
      for at in positions {
        top = top.mul(form.of_root(peers[at]), @radicands, edit budget)
        bottom = budget.mul(bottom, known[at].n)
      }

      surd.over(top, bottom.abs(), edit budget)
    }
  }
}

// Goes on as `start_root` does, now that n is a root of x's norm.
fn Tower.nested_root(
  edit self,
  field: Root,
  x: Form,
  peers: [Root],
  take n: Surd,
  edit steps: List<Step>,
  edit budget: Budget,
) -> Surd {
  claim (old @radicands).is_prefix_of(@radicands)

  last = x.last_root()
  if n.last_root() > @side_field(last, peers) {
    return @extend(field, x, :norm_root(n), edit budget)
  }

  var product = x, divisor = surd.whole(form.small(1))
  for peer in reverse peers {
    if n.last_root() != @norm_root(peer).last_root() { continue }
    n = n.mul(@norm_root(peer), @radicands, edit budget)
    product = product.mul(@radicands[peer], @radicands, edit budget)
    divisor = divisor.mul(surd.of_root(peer), @radicands, edit budget)
  }

  steps.push(:over(divisor))
  var square = surd.whole(product)
  if product.last_root() == last {
    steps.push(:under(square.add(n, edit budget)))
    half = surd.whole(product.parts(last).0).add(n, edit budget)
    square = half.add(half, edit budget)
  }

  steps.push(:take_root(field))
  square
}

fn Tower.norm_root(self, root: Root) -> read Surd {
  :norm_root(n) = @fields[root].evidence else panic("its radicand has a root")
  n
}

fn Tower.extend(
  edit self,
  parent: Root,
  take radicand: Form,
  take evidence: Evidence,
  edit budget: Budget,
) -> Surd {
  root_count = @fields[parent].root_count + 1
  if root_count > budget.max_roots() { fail Stop.too_large }
  evidence_bytes = match evidence {
    :base => 0
    :integer(row) => row.bytes() + radicand.bytes(edit budget)
    :norm_root(n) => n.top.bytes(edit budget)
  }

  @grow(evidence_bytes, edit budget)
  @fields.push(Field { parent, root_count, evidence })
  @radicands.push(radicand)
  surd.of_root(@radicands.size - 1)
}

// Counts a new entry, whose forms take this many bytes.
fn Tower.grow(edit self, bytes: Int, edit budget: Budget) {
  budget.allocate(entry_bytes + bytes)
  @bytes += entry_bytes + bytes
}

// Returns the roots that `field` has and its ancestor doesn't, from the earliest.
fn Tower.roots_after(self, ancestor: Root, field: Root, edit budget: Budget) -> List<Root> {
  var roots = List<Root>(), root = field
  while root > ancestor {
    roots.push(root)
    root = @parent(root)
  }

  budget.spend(roots.size / 8)
  roots.reversed()
}
