// Numbers with three to six roots that are nearly as close to zero as their bounds allow. A random
// value is so far from its bound that a bound with half the bits would do for it.

import ./samples { Sample }

// `plain(n)` is √n, and `nested(n)` is the root of n plus the root before it.
type Root = plain(Int) | nested(Int)

// The sum of each weight times a product of roots, which the bits of its position choose. Lattice
// reduction found the weights.
pub type CloseCall { roots: List<Root>, weights: List<Int> }

pub const all: List<CloseCall> = [
  // About 1.06e-60.
  CloseCall {
    roots: [:plain(2), :plain(3), :plain(5)],
    weights: [
      192973617, 19895078, -50489406, 128646383, -204580706, -212514198, 177088810, -940993,
    ],
  },
  CloseCall {
    roots: [:plain(2), :nested(1), :nested(3)],
    weights: [
      -115350070143, -107083742443, -616976715269, -1037840869779, -7304238046, 256215573190,
      144471706402, 483950721046,
    ],
  },
  CloseCall {
    roots: [:plain(2), :plain(3), :plain(5), :plain(7)],
    weights: [
      -37144259, -863575033, 282841305, 344451814, -273730481, -31354379, 337187173, -559496861,
      37792428, 15970758, 530842725, -528363753, 423623816, 58450850, -260469907, 200133412,
    ],
  },
  CloseCall {
    roots: [:plain(2), :plain(3), :plain(5), :plain(7), :plain(11)],
    weights: [
      710475, 1467830, 9485666, 8537618, 699331, 7072029, 106788, -6256216, -2410407, -3090200,
      4746009, 2369953, 300086, 2094565, -5271901, 3116265, 1214005, -8453747, 11795032, -1467724,
      7078031, 2188737, -3615064, -6279412, -326501, 8749498, -5160914, 1201959, -6039103, 6205718,
      -3030457, 25343,
    ],
  },
  CloseCall {
    roots: [:plain(2), :plain(3), :nested(1), :plain(5), :nested(2)],
    weights: [
      -1452326, -3935650, 1623101, -4987971, 6487869, 203200, -2156210, 10316233, -134533, 7397901,
      -6718590, 2135719, -125233, 9612959, -4037900, -10381916, -972143, -329400, 846165, 5408538,
      -3167773, 3170970, 6968368, -1863945, -3622036, -33925, 6524117, -3704627, 1599575, 6876616,
      -2991927, -3568428,
    ],
  },
  CloseCall {
    roots: [:plain(2), :plain(3), :plain(5), :plain(7), :plain(11), :plain(13)],
    weights: [
      -633574, -485321, 717305, 128695, 551325, 359580, -1096166, -103415, 469280, 381796, -263080,
      -66442, 157363, 581038, -140696, 285784, -49448, 246078, 663956, -360690, 666297, 458251,
      -160236, -204481, -502047, 525540, 377361, 571441, -69461, 699824, 262433, -763268, 61079,
      948642, -655775, -256243, 561914, -305535, -690638, 56555, 470822, -347292, -608326, 28726,
      -56869, -287305, 32616, -557070, -368437, 209704, 678117, 240327, 731899, 207230, 136624,
      73908, -923096, -483612, 526516, 222908, 16209, -213360, -10339, -442,
    ],
  },
]

// The number is the sample's last step. If `is_multiplied_out`, √2 · √3 is written as √6, so that
// the bound has to find which roots are related.
pub fn CloseCall.sample(self, is_multiplied_out: Bool) -> Sample {
  var sample = Sample.new()
  var terms: List<Int> = [sample.integer(1)], squares: List<Int?> = [1], last = 0
  for root in @roots {
    last = match root {
      :plain(n) => sample.must(:sqrt(sample.integer(n)))
      :nested(n) => sample.must(:sqrt(sample.must(:add(sample.integer(n), last))))
    }

    for at in 0..terms.size {
      square = if root is :plain(n) { squares[at].map(known => known * n) } else { none }
      squares.push(square)
      terms.push(sample.must(:mul(terms[at], last)))
      if is_multiplied_out and square is some(n) {
        terms[terms.size - 1] = sample.root_equal_to(terms[terms.size - 1], n)
      }
    }
  }

  var total = sample.integer(0)
  for at, weight in @weights {
    total = sample.must(:add(total, sample.must(:mul(sample.integer(weight), terms[at]))))
  }

  sample
}
