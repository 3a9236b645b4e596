fn stock_of(counts: [(Text, Size)]) -> Stock { Map.of(counts, count => count) }

fn described(picks: [Pick]) -> Text { picks.map(pick => "{pick.place}:{pick.crop_id}").join(" ") }

test "the direction reverses every round" {
  picks = take_turns(stock_of([("kale", 7)]), [["kale"], ["kale"], ["kale"]])
  expect picks.map(pick => pick.place) == [0, 1, 2, 2, 1, 0, 0]
  expect picks.map(pick => pick.round) == [0, 0, 0, 1, 1, 1, 2]
}

test "a member moves down their list as crops run out, and passes at its end" {
  stock = stock_of([("fig", 1), ("kale", 3), ("leek", 2), ("okra", 5)])
  picks = take_turns(stock, [["fig", "kale"], ["fig"], ["plum", "fig", "kale", "leek"]])
  expect described(picks) == "0:fig 2:kale 2:kale 0:kale 2:leek 2:leek"
}

test "nothing is handed out if there's nothing, nobody or no wish" {
  expect take_turns(stock_of([("kale", 0)]), [["kale"]]).is_empty()
  expect take_turns(stock_of([("kale", 3)]), []).is_empty()
  expect take_turns(stock_of([("kale", 3)]), [[], []]).is_empty()
}

type SampleCrop = fig | kale | leek | okra

test "it matches passing a pile along a line that turns around" (
  pile: List<SampleCrop>,
  wishes: List<List<SampleCrop>>,
) {
  var rest = copy pile, line = List.filled_by(wishes.size, place => place), expected = List<Text>()
  for _ in 0..pile.size {
    for place in line {
      crop = wishes[place].first_where(wish => rest.has(wish)) else continue
      _ = rest.remove(rest.find(crop) else never)
      expected.push("{place}:{crop.name}")
    }

    line.reverse()
  }

  var stock = Stock()
  for crop in pile { stock.get_or_insert(crop.name, 0) += 1 }
  picks = take_turns(stock, wishes.map(wanted => wanted.map(crop => Text(crop.name))))
  expect described(picks) == expected.join(" ")
}
