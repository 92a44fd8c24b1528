// An exact amount, in whatever currency the facility uses.
pub type Money = Decimal(2)

// Whether an amount has exactly three digits after its point, which may then be a mark after its
// thousands.
pub fn has_three_decimals(typed: Str) -> Bool {
  decimals = typed.cut('.').1 else return false
  decimals.size == 3 and decimals.bytes.all(byte => byte.is_digit())
}
