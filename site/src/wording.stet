// Phrases that several screens use.
import ../../share/produce { Unit }
import ../../src/outcome { Portion }

pub fn amount(count: Int, unit: Unit) -> Text { count.with_noun(unit.name, unit.plural) }

pub fn portion(handed: Portion) -> Text {
  total = amount(handed.count, handed.crop.unit)
  if handed.extras == 0 { total } else { "{total} ({handed.extras.with_noun("extra", "extras")})" }
}

pub fn misses(count: Int) -> Text {
  if count == 0 { "No misses" } else { count.with_noun("miss", "misses") }
}

pub fn ordinal(number: Int) -> Text {
  if number % 100 is 11..=13 { return "{number}th" }
  match number % 10 {
    1 => "{number}st"
    2 => "{number}nd"
    3 => "{number}rd"
    else => "{number}th"
  }
}

expect [1, 2, 3, 4, 11, 13, 21, 112].map(ordinal).join(" ")
  == "1st 2nd 3rd 4th 11th 13th 21st 112th"
