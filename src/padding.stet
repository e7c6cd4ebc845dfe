// A spreadsheet saves 000123 as 123, and that mustn't make it another order, line or salon.

// Drops the zeros before an all-digit code, which may be too long for an Int.
pub fn without_padding(code: Str) -> Str {
  claim code.ends_with(result) and every at in 0..code.size - result.size { code[at] == '0' }
  claim if every byte in code.bytes { '0' <= byte <= '9' } {
    result.size == min(code.size, 1) or (result.size > 1 and result[0] != '0')
  } else {
    result == code
  }

  if not code.starts_with("0") or not code.bytes.all(byte => byte.is_digit()) { return code }
  code[min(code.skip(0, "0"), code.size - 1)..]
}
