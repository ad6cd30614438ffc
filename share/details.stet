// What someone types about a purchase. A form shows the message that follows each `where`.

pub type Money = Decimal(2)
pub type Price = Money where 0 <= it <= 99_999_999, "Enter a price, such as 12.50."

pub type Item = Text
  where not it.is_blank() and it.char_count() <= 80, "Say what it was, in up to 80 characters."

pub data Details { item: Item, price: Price? }

// What's said with a request or its answer. It may be empty.
pub type Note = Text where it.char_count() <= 200, "Keep it to 200 characters."
