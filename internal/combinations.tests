// There are so few weights that ties are common.
type Weight = Int where 1 <= it <= 4
type Options = List<Weight> where 1 <= it.size <= 4
type Choices = List<Options> where it.size <= 4

test "it finds what trying every combination does" (given: Choices) {
  choices = given.map(options => options.sorted().reversed().map(weight => F64(weight)))
  var products: List<F64> = [1.0]
  for weights in choices {
    products = products.flat_map(product => weights.map(weight => product * weight))
  }

  width = each(1, 2, 7, 1000)
  expected = products.sorted_by(product => -product)
  found = likeliest(choices, width)
  expect found.size == min(width, expected.size)
  expect Set.of(found.map(each => each.picks)).size == found.size
  expect found[0].picks == List.filled(choices.size, Size(0))
  for i, Combination { picks, share } in found {
    var product = 1.0
    for at, pick in picks { product *= choices[at][pick] }
    expect product == expected[i]
    expect (share - product / expected[..found.size].sum()).abs() < 1e-9
  }
}

test "the shares don't vanish after thousands of choices" {
  found = likeliest(List.filled(3_000, [0.5, 0.25].list()), 2)
  expect (found[0].share - 2.0 / 3.0).abs() < 1e-9
}
