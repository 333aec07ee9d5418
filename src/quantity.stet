// A volume or a depth, which is exact to six decimal places.
pub type Quantity = Decimal(6)

pub fn quantity_text(quantity: Quantity) -> Text { quantity.text().without_trailing_zeros() }
