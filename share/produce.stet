// What the garden grows, and how it's counted.

// A form shows the message that follows each `where`.
pub type CropName = Text
  where not it.is_blank() and it.char_count() <= 30, "Enter a name of up to 30 characters."

pub table Unit | plural: Str {
  bunch        | "bunches"
  basket       | "baskets"
}

pub table Picture | emoji: Str {
  sprout          | "🌱"
  apple           | "🍎"
  berries         | "🫐"
  broccoli        | "🥦"
  carrot          | "🥕"
  cherries        | "🍒"
  chili           | "🌶️"
  corn            | "🌽"
  cucumber        | "🥒"
  eggplant        | "🍆"
  flower          | "🌻"
  garlic          | "🧄"
  grapes          | "🍇"
  greens          | "🥬"
  herbs           | "🌿"
  melon           | "🍈"
  onion           | "🧅"
  peach           | "🍑"
  pear            | "🍐"
  pepper          | "🫑"
  potato          | "🥔"
  pumpkin         | "🎃"
  root            | "🍠"
  strawberry      | "🍓"
  tomato          | "🍅"
}

// What a steward may enter for a crop. One that's counted as 0 is left out of the harvest.
pub type Count = Int where 0 <= it <= 999, "Enter a number from 0 to 999."
pub type Quantity = Count where it >= 1
