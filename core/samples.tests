// Random expressions with their exact values, rich in disguised zeros and near misses.

import big { Integer }
import random
import ./graph { Graph, Id }
import ./model { Model, Value }

// The model's time grows exponentially with the number of roots, and fastest with those of long
// expressions. So a sample that starts with several roots gets only one more.
const usual_roots = 3

// The operands are the positions of earlier steps.
pub type Step =
  | integer(Integer)
  | add(Int, Int)
  | sub(Int, Int)
  | mul(Int, Int)
  | div(Int, Int)
  | sqrt(Int)

// Each step has a value, so none divides by zero or takes the root of a negative number.
pub data Sample {
  model: Model,
  steps: List<Step>,
  values: List<Value>,
  max_roots: Int = usual_roots,
}

pub fn Sample.new() -> Sample { Sample { model: Model.new(), steps: [], values: [] } }

pub fn generate(seed: u64) -> Sample {
  var rng = random.new(seed), sample = Sample.new()
  var results: List<Int> = [sample.integer(rng.below(7) + 2), sample.integer(rng.below(13) - 6)]

  // Half of the samples start with three to five roots, which may be nested or related.
  if rng.below(2) == 0 {
    var total = results[0]
    for _ in 0..3 + rng.below(3) {
      whole = sample.integer(rng.below(14) + 2)
      radicand = if rng.below(3) == 0 { sample.must(:add(whole, total)) } else { whole }
      total = sample.must(:add(total, sample.must(:sqrt(radicand))))
      results.push(total)
    }

    sample.max_roots = sample.model.root_count() + 1
  }

  for _ in 0..7 {
    x = results[results.size - 1 - rng.below(min(results.size, 3))]
    y = results[rng.below(results.size)]
    results.push(sample.random_step(edit rng, x, y) else x)
  }

  sample
}

fn Sample.random_step(edit self, edit rng: random.Rng, x: Int, y: Int) -> Int? {
  match rng.below(13) {
    0 => @integer(rng.below(41) - 20)
    1 => @push(:add(x, y))
    2 => @push(:sub(x, y))
    3 => @push(:mul(x, y))
    4 | 5 => @push(:div(x, y))
    6..=8 => @root(x)

    // These give x or |x| in disguise.
    9 => @push(:sub(try @push(:add(x, y)), y))
    10 => @push(:div(try @push(:mul(x, y)), y))
    11 => @root(try @push(:mul(x, x)))

    // This gives a number that's very close to x.
    else => {
      large = try @push(:integer(Integer.from_int(3).shl(rng.below(300)).add_int(rng.below(2))))
      @push(:add(x, try @push(:div(y, large))))
    }
  }
}

fn Sample.root(edit self, x: Int) -> Int? {
  if @model.root_count() < @max_roots { @push(:sqrt(x)) } else { none }
}

pub fn Sample.integer(edit self, n: Int) -> Int { @must(:integer(Integer.from_int(n))) }

// Adds a step that's known to have a value, and returns its position.
pub fn Sample.must(edit self, step: Step) -> Int { @push(step) else panic("it has no value") }

// Adds √n, which is the value of the step `known`, and so costs the model no further root.
pub fn Sample.root_equal_to(edit self, known: Int, n: Int) -> Int {
  value = @values[known]
  expect @model.sign(value) > 0 and @model.compare(@model.mul(value, value), model.integer(n)) == 0
  @steps.push(:sqrt(@integer(n)))
  @values.push(value)
  @steps.size - 1
}

fn Sample.push(edit self, step: Step) -> Int? {
  value = match step {
    :integer(n) => model.dyadic(n, 0)
    :add(a, b) => @model.add(@values[a], @values[b])
    :sub(a, b) => @model.sub(@values[a], @values[b])
    :mul(a, b) => @model.mul(@values[a], @values[b])
    :div(a, b) => try @model.div(@values[a], @values[b])
    :sqrt(a) => try @model.sqrt(@values[a])
  }

  @steps.push(step)
  @values.push(value)
  @steps.size - 1
}

// Returns the node of each step.
pub fn Sample.build(self, edit graph: Graph) -> List<Id> {
  var ids = List<Id>()
  for step in @steps {
    ids.push(match step {
      :integer(n) => graph.big_integer(n)
      :add(a, b) => graph.add(ids[a], ids[b])
      :sub(a, b) => graph.sub(ids[a], ids[b])
      :mul(a, b) => graph.mul(ids[a], ids[b])
      :div(a, b) => graph.div(ids[a], ids[b])
      :sqrt(a) => graph.sqrt(ids[a])
    })
  }

  ids
}
