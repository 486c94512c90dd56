// Makes an exact amount that a chart knows no way to, by working with the remainders that are left
// after dividing by the largest measure.
import ./chart { grain_of }
import ./measure { Measure, Part, amount, uses_only }

// A sum can need more of the smaller measures than a chart reaches, as 100 x 237ml does beside a
// 250ml cup. This takes as much of each measure in turn as leaves a rest that can be made.
pub fn off_the_chart(measures: [Measure], ticks: Int) -> List<Part> {
  claim amount(result) == ticks and uses_only(result, measures)

  grain = grain_of(measures)
  least = least_by_remainder(measures.map(measure => measure.size.ticks / grain))
  var parts = List<Part>(), left = ticks
  for measure in measures {
    invariant amount(parts) + left == ticks

    size = measure.size.ticks / grain
    var count = above_least(least, left / grain) / size
    while above_least(least, left / grain - (count + 1) * size) >= 0 { count += 1 }

    if count == 0 { continue }
    parts.push(Part { measure, count })
    left -= count * measure.size.ticks
  }

  if left != 0 { panic("a sum of portions can be made from their measures") }
  parts
}

// How far an amount is above the least that has its remainder. It can be made unless it's below.
fn above_least(least: [Int], grains: Int) -> Int { grains - least[grains.floor_mod(least.size)] }

const out_of_reach = 1 << 60

// Returns the least amount that the sizes make, for each remainder after dividing by the first.
fn least_by_remainder(sizes: [Int]) -> List<Int> {
  var least = List.filled(sizes[0], out_of_reach)
  least[0] = 0

  // The smaller sizes often make a larger one, which then adds nothing.
  for size in sizes.sorted() {
    if above_least(least, size) >= 0 { continue }

    // Adding a size goes around a cycle of remainders. Two laps include one from its least amount.
    cycles = size.gcd(least.size)
    for start in 0..cycles {
      var at = start
      for _ in 0..2 * least.size / cycles {
        next = if at + size < least.size { at + size } else { at + size - least.size }
        least[next] = min(least[next], least[at] + size)
        at = next
      }
    }
  }

  least
}
