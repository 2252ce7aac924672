// Phone numbers, as people write them.

// What to dial, for a link that calls the number. After a country's code, people often still write
// the 0 that's only for calls inside it, as in +27 (0)73 or +27 073.
pub fn dialled(phone: Str) -> Text {
  has_plus = phone.bytes.first_where(byte => byte.is_digit() or byte == '+') == '+'
  if not (has_plus or digits(phone).starts_with("00")) { return digits(phone) }

  number = "{if has_plus { "+" } else { "" }}{digits(phone.replace("(0)", ""))}"
  number.replace("+270", "+27")
}

fn digits(phone: Str) -> Text { phone.bytes.filter(byte => byte.is_digit()).utf8_lossy() }

// A South African number has ten digits, and one from abroad has up to fifteen.
pub fn is_valid(phone: Str) -> Bool {
  phone.size <= 30
    and 10 <= phone.bytes.count(byte => byte.is_digit()) <= 15
    and phone.bytes.all(byte => byte is '0'..='9' | '+' | ' ' | '-' | '(' | ')')
}

expect is_valid(each("073 555 0142", "+27 (73) 555-0142"))
expect not is_valid(each("", "073 555 014", "call 073 555 0142"))
expect dialled("+27 (73) 555-0142") == "+27735550142"
expect dialled("+27 (0)73 555 0142") == "+27735550142"
