// The files have a header of 512 bytes, ten minutes of samples, and then this many more bytes.
fn samples_of(extra: [Int], rate: Int = 1200, given: Int? = none) -> Samples {
  infer(extra.map(bytes => length(bytes, rate)), [512], rate * 1000, 512, given)
}

fn length(extra: Int, rate: Int = 1200) -> Int { 512 + 600 * rate + extra }

expect samples_of([0, 0, 12, 36, 60, 492]).size == 12
expect samples_of([0, 3, 9, 15, 21, 33], rate: 300).size == 3

test "a partial sample doesn't shrink the size" {
  stray = each(1..12)
  samples = samples_of([12, 36, 60, 492, 84, 132, 156, 204, 24 + stray])
  expect samples.cuts(length(24 + stray)) == [Cut { sample_bytes: 12, stray_bytes: stray }]
  expect samples.trimmed(length(24 + stray)) == length(24)
}

test "with whole seconds the size is unknown, and an odd file is tested against each word" {
  samples = samples_of([0, 0, 0, 2, 3], rate: 400)
  expect samples.size is none
  expect samples.cuts(length(0, 400)) == []
  expect samples.cuts(length(2, 400)) == [Cut { sample_bytes: 4, stray_bytes: 2 }]
  expect samples.cuts(length(3, 400)).map(cut => cut.sample_bytes) == [2, 4]
}

test "single bytes leave no partial samples" {
  expect samples_of([1, 2, 3, 4, 5, 6, 7, 8, 9]).possible_sizes == []
}

test "a size that's given is used" {
  samples = samples_of([0, 0, 8], given: 12)
  expect samples.cuts(length(8)) == [Cut { sample_bytes: 12, stray_bytes: 8 }]
}

test "files that all end on a block rule no size out, but those of whole seconds count" {
  expect infer([1024, 1024, 2048], [64], 60_000, 64, none).possible_sizes == [2, 3, 4]

  // The files of 3,584 bytes hold 48 s, and outvote the odd one.
  expect infer([3584, 3584, 1001], [512], 64_000, 512, none).possible_sizes == [2, 4]
}

test "a file that ends on a block isn't the measure of the others, if another can be" {
  samples = infer([1536, 3664, 967, 1573, 2485, 3097], [1536, 3664], 60_000, 64, none)
  expect samples.size == 3 and samples.cuts(1536) == [Cut { sample_bytes: 3, stray_bytes: 2 }]
}
