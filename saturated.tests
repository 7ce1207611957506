test "a key is there only once it has been added, even if it's 0" {
  var saturated = Saturated(each(1, 8))
  expect not saturated.has(0)
  saturated.add(7)
  expect saturated.has(7) and not saturated.has(0)
  saturated.add(0)
  expect saturated.has(0)
}

test "keys from before a clearing don't come back with the next key" {
  var saturated = Saturated(64)
  for key in 0..100 { saturated.add(u64(key)) }
  saturated.clear()
  saturated.add(100)
  for key in 0..100 { expect not saturated.has(u64(key)) }
}

// A key that's pushed out only costs time. Random slots would keep about 260 of these. One
// multiplication does better on some strides and worse on others, and keeps 228 at 4096.
test "most of a few hundred regular keys are kept" {
  stride = each(u64(1), 16, 4096, 1 << 32)
  keys = List.filled_by(300, n => 0x7f00_0000_0000 + u64(n) * stride)
  var saturated = Saturated(1024)
  for key in keys { saturated.add(key) }
  expect keys.count(key => saturated.has(key)) >= 200
}
