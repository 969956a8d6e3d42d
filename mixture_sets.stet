// Any set of mixtures, with a bit for each.

import ./regions { Region, rank }
import ./shapley { Mixture }

// Only `causes` decide whether a mixture is in the set. The bits go by its rank among those, and
// take no room while the set is empty.
pub type MixtureSet { pub readonly causes: Mixture, words: List<u64> }
  claim @words.size == 0 or @words.size == words_for(@causes)

fn words_for(causes: Mixture) -> Size { (((1 << causes.count_ones()) - 1) >> 6) + 1 }

pub fn MixtureSet.new(causes: Mixture) -> MixtureSet { MixtureSet { causes, words: [] } }

pub fn MixtureSet.is_empty(self) -> Bool { @words.is_empty() }

pub fn MixtureSet.has(self, mixture: Mixture) -> Bool {
  at = rank(mixture, @causes)
  not @is_empty() and (@words[at >> 6] >> (at & 63)) & 1 == 1
}

// A number that falls whenever the set grows.
pub spec fn MixtureSet.room(self) -> Int {
  claim result >= 0

  if @words.size == 0 { 1 << 80 } else { room_in(@words) }
}

spec fn room_in(words: [u64]) -> Int {
  claim 0 <= result <= words.size * u64.max_value() by {
    sum_bounds(words, word => u64.max_value() - word, 0, u64.max_value())
  }

  words.sum(word => u64.max_value() - word)
}

// Adds all of a region's mixtures, and returns false if the set already had them.
pub fn MixtureSet.add(edit self, region: Region) -> Bool {
  claim @room() + (if result { 1 } else { 0 }) <= (old self).room()

  if @is_empty() { @words = List.filled(words_for(@causes), 0) }
  (first, open) = (rank(region.happened, @causes), rank(region.undecided, @causes))

  // The lowest six causes choose the bit, and the rest choose the word.
  var bits: u64 = 0
  for chosen in Region.over(open & 63).mixtures() { bits |= u64(1) << ((first | chosen) & 63) }

  var is_news = false
  for chosen in Region.over(open >> 6).mixtures() {
    at = (first >> 6) | chosen
    proof places_are_within(first, open, chosen, @causes.count_ones())
    joined = @words[at] | bits
    if joined != @words[at] {
      @words[at] = joined
      is_news = true
    }
  }

  is_news
}

proof fn places_are_within(first: Mixture, open: Mixture, chosen: Mixture, count: Int) {
  require 0 <= count <= shapley.max_causes,
    first < 1 << count,
    open < 1 << count,
    chosen <= open >> 6
  claim (first >> 6) | chosen <= ((1 << count) - 1) >> 6
}
