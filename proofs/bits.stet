// Shows that masking and folding whole words gives the parity of each group's bits.

part of sampler

spec fn folds_to_one(word: u64, checks: ChecksPerLevel, check: Int) -> Bool {
  opaque

  has_bit32(folded_to(word, checks), check)
}

// A payload word, rotated, with only the bits that are in this level's groups.
spec fn Sampler.level_word(self, payload: [u8], level: Int, index: Int) -> u64 {
  require payload.size == @layout.payload_size, 0 <= level < @layout.levels
  require 0 <= index < (payload.size + 7) / 8

  smaller: u64 = if level == 0 { 0 } else { @sampled(payload, level - 1)[index] }
  @sampled(payload, level)[index] ^ smaller
}

// The XOR of the first `count` of those.
spec fn Sampler.level_total(self, payload: [u8], level: Int, count: Int) -> u64 {
  require payload.size == @layout.payload_size, 0 <= level < @layout.levels
  require 0 <= count <= (payload.size + 7) / 8

  smaller: u64 = if level == 0 { 0 } else { xor_range(@sampled(payload, level - 1), 0, count) }
  xor_range(@sampled(payload, level), 0, count) ^ smaller
}

// Keeps the bits of a rotated word that were its lowest `count` before.
spec fn first_bits(word: u64, turn: u8, count: Int) -> u64 {
  opaque

  require 0 <= count <= 64

  if count == 64 { word } else { word & ((u64(1) <<% count) -% 1).rotate_left(turn) }
}

proof fn fold_is_linear(a: u64, b: u64, checks: ChecksPerLevel, check: Int) {
  require 0 <= check < checks

  claim folds_to_one(a ^ b, checks, check)
    == (folds_to_one(a, checks, check) != folds_to_one(b, checks, check))

  prove folded_to(a ^ b, checks) == folded_to(a, checks) ^ folded_to(b, checks)
}

proof fn one_bit_folds(word: u64, place: Int, checks: ChecksPerLevel, check: Int) {
  require 0 <= place < 64, 0 <= check < checks

  claim folds_to_one(word & (u64(1) <<% place), checks, check)
      == (has_bit(word, place) and place % checks == check) by {
    cases checks
  }
}

proof fn one_more_bit(word: u64, turn: u8, count: Int) {
  require 0 <= count < 64

  claim first_bits(word, turn, count + 1)
    == first_bits(word, turn, count) ^ (word & (u64(1) <<% ((count + turn) % 64))) by bits
}

proof fn rotation_moves_bit(payload: [u8], turns: [u8], index: Int, k: Int) {
  require turns.size == payload.size / 8,
    0 <= index,
    8 * index < payload.size <= 1 << 48,
    0 <= k < 64

  claim has_bit(rotated_word(payload, turns, index), (k + (turns.get(index) else 0)) % 64)
    == is_set(payload, 64 * index + k)

  word = if index < turns.size {
    payload.load_le64(8 * index)
  } else {
    payload[8 * index..].load_le64_padded()
  }

  turn: u8 = turns.get(index) else 0
  prove has_bit(word.rotate_left(turn), (k + turn) % 64) == has_bit(word, k) by bits
  prove has_bit(word, k) == has_bit(u8.wrap(word >> (8 * (k / 8))), k % 8) by bits
  prove u8.wrap(word >> (8 * (k / 8))) == (payload.get(8 * index + k / 8) else 0)
}

proof fn sample_has_bit(sampler: Sampler, payload: [u8], level: Int, index: Int, place: Int) {
  require payload.size == sampler.layout.payload_size, 0 <= level < sampler.layout.levels
  require 0 <= index < (payload.size + 7) / 8, 0 <= place < 64
  decreases sampler.layout.levels - level

  spec own_level = sampler.level_of(index, place, sampler.layout.levels - 1)

  claim has_bit(sampler.sampled(payload, level)[index], place)
    == (has_bit(rotated_word(payload, sampler.turns, index), place) and own_level <= level)
  claim if own_level <= level { own_level == sampler.level_of(index, place, level) }

  if level < sampler.layout.levels - 1 { sample_has_bit(sampler, payload, level + 1, index, place) }
}

proof fn level_has_bit(sampler: Sampler, payload: [u8], level: Int, index: Int, k: Int) {
  require payload.size == sampler.layout.payload_size, 0 <= level < sampler.layout.levels
  require 0 <= index < (payload.size + 7) / 8, 0 <= k < 64

  spec place = (k + (sampler.turns.get(index) else 0)) % 64
  spec bit = 64 * index + k

  claim has_bit(sampler.level_word(payload, level, index), place)
    == (is_set(payload, bit) and sampler.group_of(bit).level == level)
  claim sampler.group_of(bit).check == place % sampler.layout.checks_per_level

  rotation_moves_bit(payload, sampler.turns, index, k)
  sample_has_bit(sampler, payload, level, index, place)
  if level > 0 { sample_has_bit(sampler, payload, level - 1, index, place) }
}

proof fn word_adds_its_ones(sampler: Sampler, payload: [u8], group: Group, index: Int, count: Int) {
  require payload.size == sampler.layout.payload_size, 0 <= group.level < sampler.layout.levels
  require 0 <= group.check < sampler.layout.checks_per_level
  require 0 <= index < (payload.size + 7) / 8, 0 <= count <= 64
  decreases count

  spec word = sampler.level_word(payload, group.level, index)
  spec turn = sampler.turns.get(index) else 0
  spec checks = sampler.layout.checks_per_level

  claim is_odd(sampler.ones_in(group, payload, 64 * index + count))
    == (is_odd(sampler.ones_in(group, payload, 64 * index))
      != folds_to_one(first_bits(word, turn, count), checks, group.check))

  if count == 0 {
    prove first_bits(word, turn, 0) == 0
    fold_is_linear(0, 0, checks, group.check)
  } else {
    place = (count - 1 + turn) % 64
    word_adds_its_ones(sampler, payload, group, index, count - 1)
    one_more_bit(word, turn, count - 1)
    fold_is_linear(
      first_bits(word, turn, count - 1),
      word & (u64(1) <<% place),
      checks,
      group.check,
    )
    one_bit_folds(word, place, checks, group.check)
    level_has_bit(sampler, payload, group.level, index, count - 1)
  }
}

proof fn words_add_their_ones(sampler: Sampler, payload: [u8], group: Group, count: Int) {
  require payload.size == sampler.layout.payload_size, 0 <= group.level < sampler.layout.levels
  require 0 <= group.check < sampler.layout.checks_per_level, 0 <= count <= (payload.size + 7) / 8
  decreases count

  spec checks = sampler.layout.checks_per_level

  claim is_odd(sampler.ones_in(group, payload, 64 * count))
    == folds_to_one(sampler.level_total(payload, group.level, count), checks, group.check)

  if count == 0 {
    fold_is_linear(0, 0, checks, group.check)
  } else {
    before = sampler.level_total(payload, group.level, count - 1)
    word = sampler.level_word(payload, group.level, count - 1)
    words_add_their_ones(sampler, payload, group, count - 1)
    word_adds_its_ones(sampler, payload, group, count - 1, 64)
    prove first_bits(word, sampler.turns.get(count - 1) else 0, 64) == word
    prove sampler.level_total(payload, group.level, count) == before ^ word
  }
}

proof fn padding_has_no_ones(sampler: Sampler, payload: [u8], group: Group, bits: Int) {
  require 8 * payload.size <= bits
  decreases bits

  claim sampler.ones_in(group, payload, bits) == sampler.ones_in(group, payload, 8 * payload.size)

  if bits > 8 * payload.size { padding_has_no_ones(sampler, payload, group, bits - 1) }
}

proof fn words_give_plain_parities(sampler: Sampler, payload: [u8]) {
  require payload.size == sampler.layout.payload_size

  spec checks = sampler.layout.checks_per_level
  spec words = (payload.size + 7) / 8

  claim every level in 0..sampler.layout.levels {
    sampler.word_parities(payload, level) >> (checks - 1) <= 1
  }

  claim every level in 0..sampler.layout.levels {
    every check in 0..checks {
      has_bit32(sampler.word_parities(payload, level), check)
        == is_odd(sampler.ones_in(Group { level, check }, payload, 8 * payload.size))
    }
  } by {
    words_add_their_ones(sampler, payload, Group { level, check }, words)
    padding_has_no_ones(sampler, payload, Group { level, check }, 64 * words)
  }
}
