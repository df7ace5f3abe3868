// Computes the parities of a payload's seeded bit samples, a word at a time.
//
// Each word is rotated by a seeded amount, and a bit's place in the word then decides which of a
// level's checks it belongs to. So one XOR of two words advances all of those checks. Without the
// rotation, a fault that always hits the same bit of a byte would crowd into a few checks.
//
// A sample is drawn from the next larger one by laying that out in stripes as long as the sample,
// and letting masks pick one stripe at each position. The payload is read once, and each later pass
// reads a quarter as much as the last, so the time doesn't depend on the number of levels.

part proofs/bits, proofs/words

import random
import ./groups { Group, is_odd, is_set }
import ./layout { ChecksPerLevel, Layout, max_levels }

// The words that are handled side by side.
const row = 8

// A sample of up to this many words stays on the stack. That covers payloads of under 2 KB.
const stack_words = 32

// Each level's checks, in the low bits of its number.
pub type Parities = [u32; max_levels]

pub type Sampler {
  pub readonly layout: Layout,

  // How far each whole word of the payload is rotated. A partial word at the end isn't.
  turns: List<u8>,

  // One for each word of the payload, and then of each sample from the largest down. It has the
  // bits that go on to the next sample.
  masks: List<u64>,
}
  claim @turns.size == @layout.payload_size / 8
  claim @masks.size == masks_start(@layout, 0)

// The order of the draws is part of the format, since both ends of a link have to make the same.
pub fn Sampler.new(layout: Layout, seed: u64) -> Sampler {
  claim result.layout == layout

  var rng = random.new(seed), turns = List<u8>(), masks = List<u64>()
  for _ in 0..layout.payload_size / 8 { turns.push(u8(rng.below(64))) }
  for level in reverse 1..layout.levels {
    invariant masks.size == masks_start(layout, level - 1)

    masks.append(draw_masks(edit rng, layout.sample_bits(level), layout.sample_bits(level - 1)))
  }

  Sampler { layout, turns, masks }
}

fn draw_masks(edit rng: random.Rng, source_bits: Size, sample_bits: Size) -> List<u64> {
  require sample_bits <= source_bits

  claim result.size == words_for(source_bits)

  stripe_bits = 64 * words_for(sample_bits)
  var masks = List.filled(words_for(source_bits), u64(0))
  for position in 0..sample_bits {
    stripes = (source_bits - position).ceil_div(stripe_bits)
    picked = position + stripe_bits * rng.below(stripes)
    masks[picked / 64] |= u64(1) << (picked % 64)
  }

  masks
}

fn words_for(bits: Size) -> Size { (bits + 63) / 64 }

// The plain version, which follows one bit of the payload to its group.
pub spec fn Sampler.group_of(self, bit: Int) -> Group {
  require 0 <= bit

  claim 0 <= result.level < @layout.levels and 0 <= result.check < @layout.checks_per_level

  word = bit / 64
  place = (bit + (@turns.get(word) else 0)) % 64
  Group {
    level: @level_of(word, place, @layout.levels - 1),
    check: place % @layout.checks_per_level,
  }
}

// A bit that's in this level's sample goes on to smaller ones until a mask leaves it out.
spec fn Sampler.level_of(self, word: Int, place: Int, level: Int) -> Int {
  require 0 <= word, 0 <= level < @layout.levels

  claim 0 <= result <= level

  if level == 0 { return 0 }
  masks = @masks_of(level)
  if has_bit(masks[word % masks.size], place) { @level_of(word, place, level - 1) } else { level }
}

// How many of a group's bits are set, among the first `bits` of a payload.
pub spec fn Sampler.ones_in(self, group: Group, payload: [u8], bits: Int) -> Int {
  range_list(0, bits).count(bit => is_set(payload, bit) and @group_of(bit) == group)
}

pub fn Sampler.parities(self, payload: [u8]) -> Parities {
  require payload.size == @layout.payload_size

  claim every level in 0..@layout.levels { result[level] >> (@layout.checks_per_level - 1) <= 1 }
  claim every level in 0..@layout.levels {
    every check in 0..@layout.checks_per_level {
      has_bit32(result[level], check)
        == is_odd(@ones_in(Group { level, check }, payload, 8 * payload.size))
    }
  }

  proof words_give_plain_parities(self, payload)
  size = words_for(@layout.sample_bits(@layout.levels - 2))
  if size <= stack_words {
    var sample = [u64(0); stack_words]
    return @sift(payload, edit sample[..size])
  }

  var sample = List.filled(size, u64(0))
  @sift(payload, edit sample)
}

// A level covers what one sample has and the next lacks, so its parities are the XOR of theirs.
simd fn Sampler.sift(self, payload: [u8], edit sample: [u64]) -> Parities {
  proved require payload.size == @layout.payload_size
  proved require sample.size == sample_words(@layout, @layout.levels - 2)
  proved require every word in sample { word == 0 }

  claim every level in 0..@layout.levels { result[level] == @word_parities(payload, level) }

  checks = @layout.checks_per_level
  var parities = [u32(0); max_levels], masks_used = words_for(8 * payload.size), size = sample.size
  var larger = sample_payload(payload, @turns, @masks[..masks_used], edit sample)
  for level in reverse 2..@layout.levels {
    invariant size == sample_words(@layout, level - 2) and size <= sample.size
    invariant masks_used == masks_start(@layout, level - 2)
    invariant is_stacked(sample[..size], @sampled(payload, level - 2))
    invariant larger == xor_all(@sampled(payload, level - 1))
    invariant every done in level..@layout.levels {
      parities[done] == @word_parities(payload, done)
    }

    proof sizes_shrink(@layout, level - 1)
    proof masks_are_in_order(@layout, 0, level - 2)
    spec before = sample[..size]
    total = thin(edit sample[..size], @masks[masks_used..masks_used + size])
    proof stack_keeps_total(before, @sampled(payload, level - 1))
    proof thinning_picks(
      before,
      @masks_of(level - 1),
      @sampled(payload, level - 1),
      sample[..(size + 3) / 4],
    )
    parities[level] = fold(larger ^ total, checks)
    larger = total
    masks_used += size
    size = (size + 3) / 4
  }

  proof sizes_shrink(@layout, 0)
  proof stack_keeps_total(sample[..size], @sampled(payload, 0))
  parities[1] = fold(larger ^ sample[0], checks)
  parities[0] = fold(sample[0], checks)
  parities
}

// Draws the largest sample, which has to start as zeros. Returns the XOR of all the rotated words.
inline fn sample_payload(payload: [u8], turns: [u8], masks: [u64], edit sample: [u64]) -> u64 {
  require turns.size == payload.size / 8, masks.size >= turns.size, sample.size.is_power_of_two()
  proved require masks.size == words_for(8 * payload.size) > 0, every word in sample { word == 0 }

  spec rotated = rotated_words(payload, turns)
  spec picked = pick(rotated, masks)

  claim result == xor_all(rotated) and is_stacked(sample, picked)

  last_slot = sample.size - 1
  var total: u64 = 0, at: Size = 0
  if sample.size >= row {
    var totals = [u64(0); row]
    while at + row <= turns.size {
      invariant at % row == 0 and at <= turns.size
      invariant xor_row(totals) == xor_range(rotated, 0, at)
      invariant is_stacked_to(sample, picked, at)

      spec before = sample
      var words = [u64(0); row]
      edit slots = sample[at & last_slot..(at & last_slot) + row]
      for k in 0..row {
        invariant every done in 0..k { words[done] == rotated[at + done] }

        words[k] = payload.load_le64(8 * (at + k)).rotate_left(turns[at + k])
      }

      for k in 0..row {
        invariant xor_row(totals) == xor_range(rotated, 0, at + k)

        proof row_changes(totals, k, words[k])
        totals[k] ^= words[k]
      }

      for k in 0..row {
        invariant every j in 0..row {
          words[j] == if j < k { picked[at + j] } else { rotated[at + j] }
        }

        words[k] &= masks[at + k]
      }

      for k in 0..row {
        invariant every j in 0..row {
          slots[j] == before[(at & last_slot) + j] ^ (if j < k { words[j] } else { 0 })
        }

        slots[k] ^= words[k]
      }

      prove every k in 0..row { words[k] == picked[at + k] }
      proof row_is_stacked(before, sample, picked, at)
      at += row
    }

    for k in 0..row {
      invariant total == xor_range(totals, 0, k)

      total ^= totals[k]
    }

    prove total == xor_row(totals) by { unfold xor_range(totals, 0, row) 9 }
  }

  for index in at..turns.size {
    invariant total == xor_range(rotated, 0, index) and is_stacked_to(sample, picked, index)

    word = payload.load_le64(8 * index).rotate_left(turns[index])
    total ^= word
    sample[index & last_slot] ^= word & masks[index]
  }

  if payload.size % 8 != 0 {
    word = payload[8 * turns.size..].load_le64_padded()
    total ^= word
    sample[turns.size & last_slot] ^= word & masks[turns.size]
  }

  total
}

// Draws the next sample into the first quarter of this one, or its first word if it has under four.
// Returns the XOR of the words that it had.
inline fn thin(edit sample: [u64], masks: [u64]) -> u64 {
  require masks.size == sample.size, sample.size.is_power_of_two()

  claim result == xor_all(old sample)
  claim is_thinned(sample[..(sample.size + 3) / 4], old sample, masks)

  var total: u64 = 0
  if sample.size < 4 {
    var picked: u64 = 0
    for index, word in sample {
      total ^= word
      picked ^= word & masks[index]
    }

    sample[0] = picked
    return total
  }

  quarter = sample.size / 4
  for slot in 0..quarter {
    invariant every done in 0..slot { sample[done] == thinned_word(old sample, masks, done) }

    // The next sample overwrites this one, but only the words that have already been read.
    invariant every left in slot..sample.size { sample[left] == (old sample)[left] }
    invariant total == xor_stripes(old sample, quarter, slot)

    var picked: u64 = 0
    for stripe in 0..4 {
      word = sample[slot + stripe * quarter]
      total ^= word
      picked ^= word & masks[slot + stripe * quarter]
    }

    sample[slot] = picked
  }

  proof stripes_cover(old sample, quarter)
  total
}

// XORs together the bits of a word that belong to each check.
inline fn fold(word: u64, checks: ChecksPerLevel) -> u32 {
  claim result == folded_to(word, checks)

  var folded = u32.wrap(word) ^ u32(word >> 32), width = 32
  while width > checks {
    invariant width is 1 | 2 | 4 | 8 | 16 | 32
      and width >= checks
      and folded == folded_to(word, width)

    width /= 2
    folded = (folded ^ (folded >> width)) & ((u32(1) << width) - 1)
  }

  folded
}
