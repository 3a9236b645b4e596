// What the garden grows, and how it's counted.

// A form shows the message that follows each `where`.
pub type CropName = Text
  where not it.is_blank() and it.char_count() <= 30, "Enter a name of up to 30 characters."

pub table Unit | plural: Str {
  bunch        | "bunches"
  basket       | "baskets"
}

pub table Picture | emoji: Str {
  sprout          | "🌱"
  apple           | "🍎"
  berries         | "🫐"
  broccoli        | "🥦"
  carrot          | "🥕"
  cherries        | "🍒"
  chili           | "🌶️"
  corn            | "🌽"
  cucumber        | "🥒"
  eggplant        | "🍆"
  flower          | "🌻"
  garlic          | "🧄"
  grapes          | "🍇"
  greens          | "🥬"
  herbs           | "🌿"
  melon           | "🍈"
  onion           | "🧅"
  peach           | "🍑"
  pear            | "🍐"
  pepper          | "🫑"
  potato          | "🥔"
  pumpkin         | "🎃"
  root            | "🍠"
  strawberry      | "🍓"
  tomato          | "🍅"
}

pub type Quantity = Int where 1 <= it <= 999, "Enter a number from 1 to 999, or leave it blank."
