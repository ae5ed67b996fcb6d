test "the defaults are those that README.md gives" {
  expect Settings { max_delay: 1 }
    == Settings { max_delay: 1, delays_per_level: 16, min_pairs: 150, min_strength: 0.4 }
}
