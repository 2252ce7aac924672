// Phone numbers, as people write them.

// The number without its spaces and punctuation, for a link that calls it.
pub fn dialled(phone: Str) -> Text {
  phone.bytes.filter(byte => byte.is_digit() or byte == '+').utf8_lossy()
}

// A South African number has ten digits, and one from abroad has up to fifteen.
pub fn is_valid(phone: Str) -> Bool {
  phone.size <= 30
    and 10 <= phone.bytes.count(byte => byte.is_digit()) <= 15
    and phone.bytes.all(byte => byte is '0'..='9' | '+' | ' ' | '-' | '(' | ')')
}

expect is_valid(each("073 555 0142", "+27 (73) 555-0142"))
expect not is_valid(each("", "073 555 014", "call 073 555 0142"))
expect dialled("+27 (73) 555-0142") == "+27735550142"
expect dialled("+27 (0)73 555 0142") == "+27735550142"
