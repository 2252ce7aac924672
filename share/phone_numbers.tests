// The ways that a number may begin, and what has to be dialled for each.
table Start             | written: Str | to_dial: Str {
  local                 | "0"          | "0"
  local_in_brackets     | "(0"         | "0"
  zero_in_brackets      | "(0)"        | "0"
  abroad                | "+27"        | "+27"
  abroad_in_brackets    | " (+27) "    | "+27"
  with_zero             | "+27 0"      | "+27"
  with_zero_in_brackets | "+27 (0)"    | "+27"
  zimbabwe              | "+263 (0)"   | "+263"
  zimbabwe_by_00        | "00263(0) "  | "00263"
  italy                 | "+39 0"      | "+390"
}

table Gap    | written: Str {
  nothing    | ""
  space      | " "
  dash       | "-"
  bracket    | ")"
  stray_plus | "+"
}

type Digit = Int where 0 <= it <= 9
type FirstDigit = Int where 1 <= it <= 9

test "a number that the form takes is dialled rightly, however it's written" (
  start: Start,
  first: FirstDigit,
  rest: [(Gap, Digit); 8],
) {
  written = "{start.written}{first}{rest.map(((gap, digit)) => "{gap.written}{digit}").join("")}"
  expect is_valid(written)
  expect dialled(written) == "{start.to_dial}{first}{rest.map(((_, digit)) => "{digit}").join("")}"
}
