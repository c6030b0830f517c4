// Works out the size of a sample, and so which files end partway through one.
//
// A file that holds whole seconds says nothing about that size. The evidence is in the leftovers,
// which are the bytes that other files have beyond a whole second. But a power cut leaves a file at
// a whole number of disk blocks, so such a file's leftover says nothing either.

// If the size can't be told, a file is tested against these sizes of one number.
const word_sizes = [2, 3, 4]

const block_bytes = 512  // Every disk's blocks are a multiple of this.

const min_leftovers = 3   // A size needs this many different ones that are whole samples.
const min_evidence = 5.0  // in bits, so a size must be 32 times likelier than chance
const leftovers_tried = 256

pub data Samples {
  size: Int?,  // the largest that fits, and its factors fit too
  possible_sizes: List<Int>,
  whole_length: Int,  // the length of some file that ends with a whole sample
}

// A file ends `stray_bytes` into a sample, if samples have `sample_bytes`.
pub data Cut { sample_bytes: Int, stray_bytes: Int }

// `rate` is in thousandths of a byte per second. Some of `anchors` is a length with whole samples.
// `header` is the likeliest.
pub fn infer(lengths: [Int], anchors: [Int], rate: Int, header: Int, given: Int?) -> Samples {
  require not anchors.is_empty(), rate > 0

  if given is some(size) {
    whole_length = anchors.max_by(anchor => count_whole(lengths, anchor, size)) else anchors[0]
    return Samples { size, possible_sizes: [size], whole_length }
  }

  // If every anchor may be cut, there's still nothing better to measure from.
  whole = anchors.filter(bytes => not may_be_cut_at_a_block(bytes, rate, header))
  telling = lengths.filter(bytes => not may_be_cut_at_a_block(bytes, rate, header))
  from_evidence(telling, if whole.is_empty() { anchors } else { whole }, rate)
}

fn may_be_cut_at_a_block(bytes: Int, rate: Int, header: Int) -> Bool {
  bytes % block_bytes == 0 and (i128(bytes) - header) * 1000 % rate != 0
}

fn from_evidence(lengths: [Int], anchors: [Int], rate: Int) -> Samples {
  // The bytes in a second, or in 10, 100 or 1,000 if the rate has decimals.
  var cycle = rate
  for _ in 0..3 {
    if cycle % 10 == 0 { cycle /= 10 }
  }

  var best: Samples? = none, most_evidence = min_evidence
  for anchor in anchors {
    leftovers = Set.of(lengths.map(bytes => (bytes - anchor).floor_mod(cycle)))
      .keys()
      .filter(leftover => leftover != 0)
    if leftovers.size < min_leftovers { continue }
    for size in factors(cycle) {
      bits = evidence(leftovers.first_items(leftovers_tried), size)
      if bits > most_evidence {
        best = Samples { size, possible_sizes: [size], whole_length: anchor }
        most_evidence = bits
      }
    }
  }

  best else Samples {
    size: none,
    possible_sizes: word_sizes.filter(size => {
      cycle % size == 0
        and (lengths.is_empty() or count_whole(lengths, anchors[0], size) * 2 > lengths.size)
    }),
    whole_length: anchors[0],
  }
}

fn count_whole(lengths: [Int], anchor: Int, size: Int) -> Int {
  lengths.count(bytes => (bytes - anchor) % size == 0)
}

// Returns those above 1.
fn factors(number: Int) -> List<Int> {
  var found = List<Int>()
  for factor in 1..=number.isqrt() {
    if number % factor == 0 { found.extend([factor, number / factor]) }
  }

  found.filter(factor => factor > 1)
}

// How much likelier the leftovers are with samples of this size than if they were random.
fn evidence(leftovers: [Int], size: Int) -> F64 {
  whole = count_whole(leftovers, 0, size)
  partial = leftovers.size - whole
  if whole < min_leftovers or whole <= partial { return 0 }
  (share, chance) = (F64(whole) / F64(leftovers.size), 1 / F64(size))
  for_whole = F64(whole) * (share / chance).log2()
  if partial == 0 { return for_whole }
  for_whole + F64(partial) * ((1 - share) / (1 - chance)).log2()
}

// Returns each possible size with which this file's last sample is partial.
pub fn Samples.cuts(self, bytes: Int) -> List<Cut> {
  @possible_sizes
    .map(size => Cut { sample_bytes: size, stray_bytes: (bytes - @whole_length).floor_mod(size) })
    .filter(cut => cut.stray_bytes > 0)
}

// Returns the length without a partial last sample, which holds no time.
pub fn Samples.trimmed(self, bytes: Int) -> Int {
  claim if @size is some(size) and size > 0 { bytes - size < result <= bytes }
  claim @size is not none or result == bytes

  bytes - (bytes - @whole_length).floor_mod(@size else return bytes)
}

// A file that is off by fewer bytes than this may be off by less than a sample.
pub fn Samples.margin(self) -> Int { @size else word_sizes[word_sizes.size - 1] }
