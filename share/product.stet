// A kind of goods, and how long it may be out of its range. A form shows the message that follows
// each `where`.

pub type ProductName = Text
  where not it.is_blank() and it.char_count() <= 80, "Name the goods, in up to 80 characters."

pub type Celsius = Int where -100 <= it <= 100, "Enter whole degrees, from -100 to 100."

// In minutes.
pub type Allowance = Int where 1 <= it <= 525_600, "Enter whole minutes, from 1 up to a year's."

pub data Product { name: ProductName, coldest: Celsius, warmest: Celsius, allowance: Allowance }

pub fn Product.range_text(self) -> Text { "{@coldest} to {@warmest} °C" }
