// Tries the numbers that a message offers.

// Expects the message to have a range, as in "1 to 5", which is just what's accepted.
pub fn expect_true_range(message: Str, is_accepted: fn(i128) -> Bool) {
  words = message.words().map(word => word.trim_suffix(","))
  at = words.find_last("to") else panic("`{message}` has no range")
  (some(least), some(most)) =
    (words[at - 1].to_u64(), words[at + 1].to_u64()) else panic("`{message}` has no range")
  expect is_accepted(least) and is_accepted(most)
  expect not is_accepted(i128(least) - 1) and not is_accepted(i128(most) + 1)
}
