// Why counting a word's bits at once agrees with counting members one at a time.
part of slot_set

spec fn bits_below(word: u64, end: Int) -> u64 {
  require 0 <= end <= 64

  if end == 64 { word } else { word & u64((1 << end) - 1) }
}

spec fn ones_below(word: u64, end: Int) -> Int {
  require 0 <= end <= 64

  bits_below(word, end).count_ones()
}

// Whether `rest` is the word without some of its lowest ones.
spec fn is_top_of(rest: u64, word: u64) -> Bool {
  rest == word ^ bits_below(word, rest.trailing_zeros())
}

proof fn counts_one_more(word: u64, bit: Int) {
  require 0 <= bit < 64
  claim ones_below(word, bit + 1) == ones_below(word, bit) + Int((word >> bit) & 1 == 1)
}

proof fn clearing_skips_one(word: u64, rest: u64) {
  require is_top_of(rest, word), rest != 0
  claim is_top_of(rest & (rest -% 1), word)
  claim rest.trailing_zeros() < 64 and (word >> rest.trailing_zeros()) & 1 == 1
  claim ones_below(word, (rest & (rest -% 1)).trailing_zeros())
    == ones_below(word, rest.trailing_zeros()) + 1

  prove bits_below(word, (rest & (rest -% 1)).trailing_zeros())
    == bits_below(word, rest.trailing_zeros() + 1) by bits
  prove (word >> rest.trailing_zeros()) & 1 == 1

  counts_one_more(word, rest.trailing_zeros())
}

proof fn counts_within_a_word(set: SlotSet, index: Int, end: Int) {
  require 0 <= index < word_count, 0 <= end <= 64
  claim set.count_below(index * 64 + end)
    == set.count_below(index * 64) + ones_below(set.words[index], end)

  if end > 0 {
    counts_within_a_word(set, index, end - 1)
    counts_one_more(set.words[index], end - 1)
  }
}

proof fn counts_by_words(set: SlotSet, count: Int) {
  require 0 <= count <= word_count
  claim set.count_below(count * 64) == set.words[..count].sum(word => word.count_ones())

  if count > 0 {
    counts_by_words(set, count - 1)
    counts_within_a_word(set, count - 1, 64)
  }
}
