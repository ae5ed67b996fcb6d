test "any sum of products can be weighted by the widest block" (drawn: i128) {
  value = each(drawn, i128.min_value(), i128.max_value(), i128(-1))
  expect Wide.of(value, 1 << 31).integer().compare(Integer.from_i128(value).mul_int(1 << 31)) == 0
}
