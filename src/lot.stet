// A lot of fruit: its weight and its start as the operator gives them, and how it's shared out
// among carts.
import ./plan { Positive }

const max_carts = 1000

// A remainder under a gram is ignored. As floats, 300.001 less 300 is a hair under a gram, so a
// millionth of one is allowed for rounding.
const least_remainder_kg = 0.001 - 1e-9

pub type Weight = F64 where it >= 1.0

// The kg of fruit on each cart as it goes in, from the first cart to the last.
pub type Loads = List<F64> where 1 <= it.size <= max_carts

// How many carts the operator wants to put in together, as the lot starts.
pub type Start = Int where it >= 1

pub table Refusal | message: Str {
  not_a_weight    | "--lot must be a number of at least 1"
  too_many_carts  | "--lot can't fill more than 1000 carts"
  not_a_start     | "--start must be a whole number of at least 1"
}

pub fn parse_weight(text: Str) -> Weight {
  kg = text.parse_float() catch e {
    if e is :too_large and not text.starts_with("-") { fail Refusal.too_many_carts }
    fail Refusal.not_a_weight
  }

  Weight.of(kg) else fail Refusal.not_a_weight
}

// A number that's too large to read does just what the largest does, since no tunnel holds either.
pub fn parse_start(text: Str) -> Start {
  claim succeeds == (parsed_int(text) is some(asked) and asked >= 1)
  claim if succeeds {
    parsed_int(text) is some(asked) and result == min(asked, Int.max_value())
  }

  carts = text.parse_int() catch e {
    if e is :too_large and not text.starts_with("-") { return Int.max_value() }
    fail Refusal.not_a_start
  }

  Start.of(carts) else fail Refusal.not_a_start
}

// Each cart gets a full load, and the last gets what's left.
pub fn split(kg: Weight, cart_load_kg: Positive) -> Loads {
  claim if kg / cart_load_kg >= 1001.0 { fails }
  claim if succeeds {
    every at in 0..result.size - 1 { identical(result[at], cart_load_kg) }
  }

  full_carts = (kg / cart_load_kg).to_int(0, max_carts) else fail Refusal.too_many_carts
  var loads = List.filled(full_carts, F64(cart_load_kg))
  remainder_kg = kg - F64(full_carts) * cart_load_kg
  if remainder_kg >= least_remainder_kg { loads.push(remainder_kg) }
  if loads.size > max_carts { fail Refusal.too_many_carts }
  loads
}
