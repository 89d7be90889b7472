// The lemma for the proof of `batch`.

part of sortkeys

// What's true of a batch's digits is true of its texts.
proof fn spelling_keeps_rules(
  keys: [List<u8>],
  low: List<u8>?,
  high: List<u8>?,
  alphabet: Alphabet,
) {
  require format.are_rising_keys(keys, alphabet.base())
  require if low is some(from) {
    format.is_key(from, alphabet.base()) and every key in keys { from < key }
  }

  require if high is some(to) {
    format.is_key(to, alphabet.base()) and every key in keys { key < to }
  }

  claim every key in keys {
    is_key(alphabet.spelling_of(key), alphabet)
      and alphabet.digits_of(alphabet.spelling_of(key)) == key
  } by {
    // A key's text reads back as the digits that it was made from.
    alphabets.digits_read_back(alphabet, key)
  }

  claim every key in keys {
    if low is some(from) { alphabet.spelling_of(from) < alphabet.spelling_of(key) }
  } by {
    if low is some(from) { alphabets.spelling_keeps_order(alphabet, from, key) }
  }

  claim every key in keys {
    if high is some(to) { alphabet.spelling_of(key) < alphabet.spelling_of(to) }
  } by {
    // Texts sort as their digits do.
    if high is some(to) { alphabets.spelling_keeps_order(alphabet, key, to) }
  }

  claim every j in 0..keys.size {
    every i in 0..j {
      alphabet.spelling_of(keys[i]) < alphabet.spelling_of(keys[j])
    }
  } by {
    // The same goes for any two keys of the batch.
    alphabets.spelling_keeps_order(alphabet, keys[i], keys[j])
  }
}
