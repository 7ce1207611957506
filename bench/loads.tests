// README.md's times and counts were measured on these calls, so a change to a load means measuring
// them again.
test "each load makes the calls that README.md's figures are for" {
  (load, expected): (Load, u64) = each(
    (:even, 9_642_683_143_949_826_208),
    (:skewed, 11_659_226_120_385_531_056),
    (:bursty, 7_057_906_051_644_838_800),
  )

  var rng = random.new(1), keys = [u64(0); 100], checksum: u64 = 0
  for lap in 0..20 {
    load.make_keys(lap, 20, edit keys, edit rng)
    for key in keys { checksum = checksum *% 31 +% key }
  }

  expect checksum == expected
}

test "a path can be found from its key" {
  path = each(0, 1, path_count - 1)
  expect path_of(key_of(path)) == path
}
