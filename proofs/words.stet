// Shows that the sampler's passes give the same parities as masking the whole payload for each
// level.

part of sampler

// The words that the sample with this level and the smaller ones takes up.
spec fn sample_words(layout: Layout, level: Int) -> Int {
  require 0 <= level < layout.levels

  claim result >= 1

  (layout.sample_bits(level) + 63) / 64
}

// Where the masks start that draw the next sample from this one.
spec fn masks_start(layout: Layout, level: Int) -> Int {
  require 0 <= level < layout.levels
  decreases layout.levels - level

  claim result >= 0

  if level == layout.levels - 1 { return 0 }
  masks_start(layout, level + 1) + sample_words(layout, level + 1)
}

spec fn Sampler.masks_of(self, level: Int) -> [u64] {
  require 1 <= level < @layout.levels

  claim result.size == sample_words(@layout, level)

  proof masks_are_in_order(@layout, 0, level - 1)

  @masks[masks_start(@layout, level)..masks_start(@layout, level - 1)]
}

spec fn rotated_word(payload: [u8], turns: [u8], index: Int) -> u64 {
  require turns.size == payload.size / 8, 0 <= index, 8 * index < payload.size <= 1 << 48

  if index < turns.size {
    payload.load_le64(8 * index).rotate_left(turns[index])
  } else {
    payload[8 * index..].load_le64_padded()
  }
}

spec fn rotated_words(payload: [u8], turns: [u8]) -> [u64] {
  require turns.size == payload.size / 8, payload.size <= 1 << 48

  range_list(0, (payload.size + 7) / 8).map(index => rotated_word(payload, turns, index))
}

// Clears the bits that don't go on to the next sample. The masks repeat to cover all the words.
spec fn pick(words: [u64], masks: [u64]) -> [u64] {
  require masks.size > 0

  range_list(0, words.size).map(index => words[index] & masks[index % masks.size])
}

// The rotated payload, with only the bits that are in this level's sample.
spec fn Sampler.sampled(self, payload: [u8], level: Int) -> [u64] {
  require payload.size == @layout.payload_size, 0 <= level < @layout.levels
  decreases @layout.levels - level

  claim result.size == (payload.size + 7) / 8

  if level == @layout.levels - 1 { return rotated_words(payload, @turns) }
  pick(@sampled(payload, level + 1), @masks_of(level + 1))
}

spec fn Sampler.word_parities(self, payload: [u8], level: Int) -> u32 {
  require payload.size == @layout.payload_size, 0 <= level < @layout.levels

  smaller: u64 = if level == 0 { 0 } else { xor_all(@sampled(payload, level - 1)) }
  folded_to(xor_all(@sampled(payload, level)) ^ smaller, @layout.checks_per_level)
}

spec fn folded_to(word: u64, checks: Int) -> u32 {
  opaque

  to_32 = u32.wrap(word) ^ u32.wrap(word >> 32)
  to_16 = (to_32 ^ (to_32 >> 16)) & 0xffff
  to_8 = (to_16 ^ (to_16 >> 8)) & 0xff
  to_4 = (to_8 ^ (to_8 >> 4)) & 0xf
  to_2 = (to_4 ^ (to_4 >> 2)) & 3
  match checks {
    32 => to_32
    16 => to_16
    8 => to_8
    4 => to_4
    2 => to_2
    else => (to_2 ^ (to_2 >> 1)) & 1
  }
}

spec fn xor_range(words: [u64], from: Int, to: Int) -> u64 {
  require 0 <= from <= to <= words.size
  decreases to - from

  if to == from { 0 } else { xor_range(words, from, to - 1) ^ words[to - 1] }
}

spec fn xor_all(words: [u64]) -> u64 { xor_range(words, 0, words.size) }

spec fn xor_row(words: [u64]) -> u64 {
  require words.size == row

  words[0] ^ words[1] ^ words[2] ^ words[3] ^ words[4] ^ words[5] ^ words[6] ^ words[7]
}

// The XOR of the first `count` words of each of four stripes.
spec fn xor_stripes(words: [u64], stripe: Int, count: Int) -> u64 {
  require 0 <= count <= stripe, words.size == 4 * stripe

  xor_range(words, 0, count)
    ^ xor_range(words, stripe, stripe + count)
    ^ xor_range(words, 2 * stripe, 2 * stripe + count)
    ^ xor_range(words, 3 * stripe, 3 * stripe + count)
}

// Deals the first `count` words round `size` slots, and returns the XOR of those that land in the
// slots `from..to`.
spec fn stack(words: [u64], count: Int, size: Int, from: Int, to: Int) -> u64 {
  require 0 <= count <= words.size, size > 0
  decreases count

  if count == 0 { return 0 }
  stack(words, count - 1, size, from, to)
    ^ (if from <= (count - 1) % size < to { words[count - 1] } else { 0 })
}

// Whether a sample holds the first `count` words, dealt round its slots and XORed together.
spec fn is_stacked_to(sample: [u64], words: [u64], count: Int) -> Bool {
  0 <= count <= words.size and every slot in 0..sample.size {
    sample[slot] == stack(words, count, sample.size, slot, slot + 1)
  }
}

spec fn is_stacked(sample: [u64], words: [u64]) -> Bool { is_stacked_to(sample, words, words.size) }

spec fn thinned_word(sample: [u64], masks: [u64], slot: Int) -> u64 {
  require masks.size == sample.size >= 1, 0 <= slot < max(sample.size / 4, 1)

  if sample.size == 1 { return sample[0] & masks[0] }
  if sample.size < 4 { return (sample[0] & masks[0]) ^ (sample[1] & masks[1]) }

  quarter = sample.size / 4
  (sample[slot] & masks[slot])
    ^ (sample[slot + quarter] & masks[slot + quarter])
    ^ (sample[slot + 2 * quarter] & masks[slot + 2 * quarter])
    ^ (sample[slot + 3 * quarter] & masks[slot + 3 * quarter])
}

spec fn is_thinned(next: [u64], sample: [u64], masks: [u64]) -> Bool {
  masks.size == sample.size
    and (sample.size == 1 or sample.size == 2 or (sample.size > 0 and sample.size % 4 == 0))
    and next.size == (sample.size + 3) / 4
    and every slot in 0..next.size { next[slot] == thinned_word(sample, masks, slot) }
}

proof fn masks_are_in_order(layout: Layout, smaller: Int, larger: Int) {
  require 0 <= smaller <= larger < layout.levels

  claim masks_start(layout, larger) <= masks_start(layout, smaller)
}

proof fn sizes_shrink(layout: Layout, level: Int) {
  require 0 <= level < layout.levels - 1

  claim if level == 0 {
    sample_words(layout, level) == 1
  } else {
    sample_words(layout, level - 1) == (sample_words(layout, level) + 3) / 4
  }
}

proof fn ranges_join(words: [u64], from: Int, middle: Int, to: Int) {
  require 0 <= from <= middle <= to <= words.size
  decreases to

  claim xor_range(words, from, middle) ^ xor_range(words, middle, to) == xor_range(words, from, to)

  if to > middle { ranges_join(words, from, middle, to - 1) }
}

proof fn stripes_cover(words: [u64], stripe: Int) {
  require words.size == 4 * stripe

  claim xor_stripes(words, stripe, stripe) == xor_all(words)

  ranges_join(words, 0, stripe, 2 * stripe)
  ranges_join(words, 0, 2 * stripe, 3 * stripe)
  ranges_join(words, 0, 3 * stripe, 4 * stripe)
}

proof fn slots_join(words: [u64], count: Int, size: Int, slot: Int) {
  require 0 <= count <= words.size, 0 <= slot < size
  decreases count

  claim stack(words, count, size, 0, slot) ^ stack(words, count, size, slot, slot + 1)
    == stack(words, count, size, 0, slot + 1)

  if count > 0 { slots_join(words, count - 1, size, slot) }
}

proof fn all_or_no_slots(words: [u64], count: Int, size: Int) {
  require 0 <= count <= words.size, size > 0

  claim stack(words, count, size, 0, 0) == 0
  claim stack(words, count, size, 0, size) == xor_range(words, 0, count)
}

proof fn stack_keeps_total(sample: [u64], words: [u64]) {
  require sample.size > 0, is_stacked(sample, words)

  claim xor_all(sample) == xor_all(words)

  all_or_no_slots(words, words.size, sample.size)
  prove every slot in 0..sample.size + 1 {
    xor_range(sample, 0, slot) == stack(words, words.size, sample.size, 0, slot)
  } by {
    if slot > 0 { slots_join(words, words.size, sample.size, slot - 1) }
  }
}

proof fn row_changes(words: [u64], at: Int, change: u64) {
  require words.size == row, 0 <= at < row

  claim xor_row(words.with_item_at(at, words[at] ^ change)) == xor_row(words) ^ change
}

proof fn row_is_stacked(before: [u64], after: [u64], words: [u64], at: Int) {
  require before.size == after.size > 0,
    before.size % row == 0,
    at % row == 0,
    at + row <= words.size
  require is_stacked_to(before, words, at)
  require every slot in 0..after.size {
    k = slot - at % after.size
    after[slot] == if 0 <= k < row { before[slot] ^ words[at + k] } else { before[slot] }
  }

  claim is_stacked_to(after, words, at + row)
}

// Thinning a stack of words gives the same as masking each word first, and then stacking them.
proof fn thinning_picks(sample: [u64], masks: [u64], words: [u64], next: [u64]) {
  require is_stacked(sample, words), is_thinned(next, sample, masks)

  claim is_stacked(next, pick(words, masks))

  picked = pick(words, masks)
  prove every slot in 0..next.size {
    next[slot] == stack(picked, words.size, next.size, slot, slot + 1)
  } by {
    if sample.size == 1 {
      one_word_thins(words, masks, words.size)
    } else if sample.size == 2 {
      two_words_thin(words, masks, words.size)
    } else {
      stripes_thin(words, masks, words.size, next.size, slot)
    }
  }
}

spec fn masked_slot(words: [u64], masks: [u64], count: Int, slot: Int) -> u64 {
  opaque

  require 0 <= count <= words.size, 0 <= slot < masks.size

  stack(words, count, masks.size, slot, slot + 1) & masks[slot]
}

// What the word at `index` adds to a slot.
spec fn landed(word: u64, index: Int, size: Int, slot: Int) -> u64 {
  opaque

  require size > 0

  if index % size == slot { word } else { 0 }
}

proof fn one_more_word(words: [u64], masks: [u64], count: Int, slot: Int) {
  require 0 < count <= words.size, 0 <= slot < masks.size

  claim masked_slot(words, masks, count, slot)
    == masked_slot(words, masks, count - 1, slot)
      ^ landed(pick(words, masks)[count - 1], count - 1, masks.size, slot)
}

proof fn one_word_thins(words: [u64], masks: [u64], count: Int) {
  require 0 <= count <= words.size, masks.size == 1
  decreases count

  claim stack(pick(words, masks), count, 1, 0, 1) == masked_slot(words, masks, count, 0)

  if count > 0 {
    one_word_thins(words, masks, count - 1)
    one_more_word(words, masks, count, 0)
  }
}

proof fn two_words_thin(words: [u64], masks: [u64], count: Int) {
  require 0 <= count <= words.size, masks.size == 2
  decreases count

  claim stack(pick(words, masks), count, 1, 0, 1)
    == masked_slot(words, masks, count, 0) ^ masked_slot(words, masks, count, 1)

  if count > 0 {
    two_words_thin(words, masks, count - 1)
    one_more_word(words, masks, count, 0)
    one_more_word(words, masks, count, 1)
    word = pick(words, masks)[count - 1]
    prove landed(word, count - 1, 2, 0) ^ landed(word, count - 1, 2, 1) == word
    prove masked_slot(words, masks, count, 0) ^ masked_slot(words, masks, count, 1)
      == masked_slot(words, masks, count - 1, 0) ^ masked_slot(words, masks, count - 1, 1) ^ word
  }
}

proof fn lands_in_one_stripe(index: Int, stripe: Int, size: Int, slot: Int, word: u64) {
  require index >= 0, 0 <= slot < stripe, size == 4 * stripe

  claim landed(word, index, stripe, slot)
    == landed(word, index, size, slot)
      ^ landed(word, index, size, slot + stripe)
      ^ landed(word, index, size, slot + 2 * stripe)
      ^ landed(word, index, size, slot + 3 * stripe)

  prove [0, stripe, 2 * stripe, 3 * stripe].has(index % size - index % stripe)
}

proof fn xor_regroups(a: [u64; 4], b: [u64; 4]) {
  claim (a[0] ^ b[0]) ^ (a[1] ^ b[1]) ^ (a[2] ^ b[2]) ^ (a[3] ^ b[3])
    == (a[0] ^ a[1] ^ a[2] ^ a[3]) ^ (b[0] ^ b[1] ^ b[2] ^ b[3])
}

spec fn masked_stripes(words: [u64], masks: [u64], count: Int, stripe: Int, slot: Int) -> u64 {
  require 0 <= count <= words.size, masks.size == 4 * stripe, 0 <= slot < stripe

  masked_slot(words, masks, count, slot)
    ^ masked_slot(words, masks, count, slot + stripe)
    ^ masked_slot(words, masks, count, slot + 2 * stripe)
    ^ masked_slot(words, masks, count, slot + 3 * stripe)
}

proof fn stripes_thin(words: [u64], masks: [u64], count: Int, stripe: Int, slot: Int) {
  require 0 <= count <= words.size, masks.size == 4 * stripe, 0 <= slot < stripe
  decreases count

  claim stack(pick(words, masks), count, stripe, slot, slot + 1)
    == masked_stripes(words, masks, count, stripe, slot)

  if count > 0 {
    stripes_thin(words, masks, count - 1, stripe, slot)
    one_more_word(words, masks, count, slot)
    one_more_word(words, masks, count, slot + stripe)
    one_more_word(words, masks, count, slot + 2 * stripe)
    one_more_word(words, masks, count, slot + 3 * stripe)
    word = pick(words, masks)[count - 1]
    lands_in_one_stripe(count - 1, stripe, masks.size, slot, word)
    xor_regroups(
      [
        masked_slot(words, masks, count - 1, slot),
        masked_slot(words, masks, count - 1, slot + stripe),
        masked_slot(words, masks, count - 1, slot + 2 * stripe),
        masked_slot(words, masks, count - 1, slot + 3 * stripe),
      ],
      [
        landed(word, count - 1, masks.size, slot),
        landed(word, count - 1, masks.size, slot + stripe),
        landed(word, count - 1, masks.size, slot + 2 * stripe),
        landed(word, count - 1, masks.size, slot + 3 * stripe),
      ],
    )
  }
}
