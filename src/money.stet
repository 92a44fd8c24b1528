// An exact amount, in whatever currency the facility uses.
pub type Money = Decimal(2)
