expect parse_weight("5000") == 5000.0
expect parse_weight("450.5") == 450.5
expect parse_weight("1") == 1.0

test "a weight has to be a number of at least 1" {
  text = each("0.999", "0", "-5", "-1e999", "", "five", "5kg", "1,500", "nan", "inf")
  expect parse_weight(text) fails :not_a_weight
}

test "a weight that's too large to read is refused for its carts" {
  expect parse_weight("1e999") fails :too_many_carts
}

expect parse_start("1") == 1
expect parse_start("+04") == 4
expect parse_start("99999999999999999999") == Int.max_value()

test "a start has to be a whole number of at least 1" {
  text = each(
    "0",
    "-1",
    "2.5",
    "4.0",
    "1e1",
    "",
    "four",
    "-99999999999999999999",
    "99999999999999999999.5",
  )
  expect parse_start(text) fails :not_a_start
}

expect split(685.0, 300.0) == [300.0, 300.0, 85.0]
expect split(600.0, 300.0) == [300.0, 300.0]
expect split(1.0, 300.0) == [1.0]

test "a remainder of a gram gets a cart, and anything less is ignored" {
  expect split(300.001, 300.0).size == 2
  expect split(300.000999, 300.0) == [300.0]
}

test "a lot may fill 1000 carts, and no more" {
  expect split(each(299_700.001, 300_000.0, 300_000.0009), 300.0).size == 1000
  expect split(each(300_000.001, 300_001.0, 300_300.0, 1e308), 300.0) fails :too_many_carts
  expect split(1.0, 1e-310) fails :too_many_carts
}

// Weights here are in tenths of a gram, so that the right answer is exact.
type CartTenths = Int where 10_000 <= it <= 20_000_000
type FullCarts = Int where 1 <= it <= 1001

test "a lot is split as it would be without rounding" (cart: CartTenths, full: FullCarts) {
  cart_load_kg = F64(cart) / 10_000.0
  for remainder in [0, 9, 10, 11, cart / 2, cart - 1] {
    kg = F64(full * cart + remainder) / 10_000.0
    expected = List.filled(full, Int(cart)) + if remainder >= 10 { [remainder] } else { [] }
    if expected.size > 1000 {
      expect split(kg, cart_load_kg) fails :too_many_carts
    } else {
      expect split(kg, cart_load_kg).map(load => (load * 10_000.0).round())
        == expected.map(tenths => F64(tenths))
    }
  }
}
