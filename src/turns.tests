fn stock_of(counts: [(Text, Size)]) -> Stock { Map.of(counts, count => count) }

fn described(picks: [Pick]) -> Text { picks.map(pick => "{pick.place}:{pick.crop_id}").join(" ") }

fn unlimited(lists: [List<Text>]) -> List<Ranking> { lists.map(crop_ids => Ranking { crop_ids }) }

test "the direction reverses every round" {
  picks = take_turns(stock_of([("kale", 7)]), unlimited([["kale"], ["kale"], ["kale"]]))
  expect picks.map(pick => pick.place) == [0, 1, 2, 2, 1, 0, 0]
  expect picks.map(pick => pick.round) == [0, 0, 0, 1, 1, 1, 2]
}

test "a member moves down their list as crops run out, and passes at its end" {
  stock = stock_of([("fig", 1), ("kale", 3), ("leek", 2), ("okra", 5)])
  picks = take_turns(stock, unlimited([["fig", "kale"], ["fig"], ["plum", "fig", "kale", "leek"]]))
  expect described(picks) == "0:fig 2:kale 2:kale 0:kale 2:leek 2:leek"
}

test "nothing is handed out if there's nothing, nobody or no wish" {
  expect take_turns(stock_of([("kale", 0)]), unlimited([["kale"]])).is_empty()
  expect take_turns(stock_of([("kale", 3)]), unlimited([])).is_empty()
  expect take_turns(stock_of([("kale", 3)]), unlimited([[], []])).is_empty()
}

type SampleCrop = fig | kale | leek | okra
type Few = Int where 1 <= it <= 3

pub data Wish { crop: SampleCrop, most: Few?, takes_extras: Bool }

// A crop that's wished for twice goes by the first wish.
pub fn ranking_of(wishes: [Wish]) -> Ranking {
  var ranking = Ranking {}
  for wish in wishes {
    if ranking.crop_ids.has(wish.crop.name) { continue }
    ranking.crop_ids.push(wish.crop.name)
    if wish.most is some(most) {
      ranking.limits[wish.crop.name] = Limit { most, takes_extras: wish.takes_extras }
    }
  }

  ranking
}

test "it matches passing a pile along a line that turns around" (
  pile: List<SampleCrop>,
  wishes: List<List<Wish>>,
) {
  rankings = wishes.map(ranking_of)
  var rest = pile.map(crop => Text(crop.name)), expected = List<Pick>(), round = 0
  var line = List.filled_by(wishes.size, place => place)
  for is_extra in [false, true] {
    for _ in 0..pile.size {
      before = rest.size
      for place in line {
        crop_id = rankings[place].crop_ids.first_where(id => {
          limit = rankings[place].limits.get(id)
          had = expected.count(pick => pick.place == place and pick.crop_id == id)
          rest.has(id)
            and if is_extra { limit?.takes_extras == true } else { limit?.most != Int(had) }
        }) else continue

        _ = rest.remove(rest.find(crop_id) else never)
        expected.push(Pick { round, place, crop_id, is_extra })
      }

      if rest.size == before { break }
      line.reverse()
      round += 1
    }
  }

  var stock = Stock()
  for crop in pile { stock.get_or_insert(crop.name, 0) += 1 }
  expect take_turns(stock, rankings) == expected
}
