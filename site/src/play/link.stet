// A link names a dish and a seed, and nothing else. It counts dishes from 1, as the page does.
import ./menu { Seed }

pub const linked_dishes = 9999

pub data Link { number: Size, seed: Seed } where number < linked_dishes

// Reads the values of the parameters `dish` and `seed`.
pub fn Link.read(dish: Str, seed: Str) -> Link? {
  claim if result is some(link) {
    dish.parse_digits(10) == link.number + 1 and seed.parse_digits(10) == link.seed
  }

  counted = try dish.parse_digits(10)
  if not 1 <= counted <= linked_dishes { return none }
  Link { number: counted - 1, seed: try Seed.of(try seed.parse_digits(10)) }
}

pub fn Link.query(self) -> Text { "?dish={@number + 1}&seed={@seed}" }

expect Link { number: 2, seed: 0 }.query() == "?dish=3&seed=0"
expect Link.read("1", "0") == Link { number: 0, seed: 0 }
expect Link.read("9999", "999999999") == Link { number: 9998, seed: 999_999_999 }

test "anything but a number in range, in digits alone, isn't a link" {
  odd = each("", "x", "-1", "-0", "+3", " 3", "3.0", "3e0", "0x3", "1_0", "３", "9".repeat(30))
  expect Link.read(odd, "0") is none and Link.read("3", odd) is none
  expect Link.read(each("0", "10000"), "0") is none and Link.read("3", "1000000000") is none
}
