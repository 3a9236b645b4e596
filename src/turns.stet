// Taking turns: down the starting order, back up it, and so on until nobody wants what's left.
// A member is known here only by their place in the starting order, which counts from 0.
import ../share/limits { Limit }

// How many units there are of each crop, by its id.
pub type Stock = Map<Text, Size>

// The crops that a member wants, best first, and their limits by crop id. It may have the id of a
// crop that has been removed since.
pub data Ranking { crop_ids: List<Text> = [], limits: Map<Text, Limit> = Map() }
  where limits.all((id, _) => crop_ids.has(id))

// One unit that's handed out. Rounds count from 0.
pub data Pick { round: Size, place: Size, crop_id: Text }

// Returns the picks in the order that they're made. `rankings` has an item for each place.
pub fn take_turns(stock: Stock, rankings: List<Ranking>) -> List<Pick> {
  claim are_fair(result, rankings, stock)
  claim terminates

  var turns = Turns { stock, rankings, left: stock, baskets: List.filled(rankings.size, Stock()) }
  while any place in 0..rankings.size { turns.choice_at(place) is not none } {
    invariant identical(turns.stock, stock) and identical(turns.rankings, rankings)
    invariant turns.turn_of(turns.place) == 0
    decreases turns.units_left()

    spec start = turns
    for turn in 0..rankings.size {
      invariant identical(turns.stock, stock) and identical(turns.rankings, rankings)
      invariant if turn < rankings.size {
        turns.round == start.round and turns.turn_of(turns.place) == turn
      } else {
        turns.turn_of(turns.place) == 0
      }

      // A round hands something out, unless nobody that it has passed wanted anything.
      invariant turns.units_left() < start.units_left()
        or (identical(turns.left, start.left)
          and identical(turns.baskets, start.baskets)
          and every place in 0..rankings.size {
            start.turn_of(place) >= turn or start.choice_at(place) is none
          })

      turns.take_next()
    }
  }

  turns.picks
}

// A division that's under way. It's the turn of the member at `place`.
type Turns {
  stock: Stock,
  rankings: List<Ranking>,
  left: Stock,
  baskets: List<Stock>,  // by place
  picks: List<Pick> = [],
  round: Size = 0,
  place: Size = 0,
}
  claim @rankings.is_empty() or @place < @rankings.size
  claim every id: Text {
    (@left.get(id) else 0) + handed_out(@picks, id) == (@stock.get(id) else 0)
  }
  claim @baskets.size == @rankings.size
  claim every place in 0..@baskets.size {
    every id: Text {
      (@baskets[place].get(id) else 0) == handed_to(@picks, place, id)
    }
  }
  claim have_had_their_turns(@round, @place, @rankings, @stock, @picks)
  claim every i in 0..@picks.size { is_in_turn(@picks[i], @rankings, @stock, @picks[..i]) }
  claim every i in 0..@picks.size { is_highest_open(@picks[i], @rankings, @stock, @picks[..i]) }

// The crop that the member at `place` would take now.
fn Turns.choice_at(self, place: Size) -> Text? {
  (ranking, basket) = (@rankings[place], @baskets[place])
  ranking.crop_ids.first_where(id => {
    if (@left.get(id) else 0) == 0 { return false }
    limit = ranking.limits.get(id) else return true
    (basket.get(id) else 0) < limit.most
  })
}

fn Turns.take_next(edit self) {
  require not @rankings.is_empty()

  if @choice_at(@place) is some(crop_id) {
    @left[crop_id] = (@left.get(crop_id) else 0) - 1
    @baskets[@place].get_or_insert(crop_id, 0) += 1
    @picks.push(Pick { round: @round, place: @place, crop_id })
  }

  // Whoever ends a round also begins the next.
  next = if @round % 2 == 0 { Int(@place) + 1 } else { Int(@place) - 1 }
  if 0 <= next < @rankings.size { @place = next } else { @round += 1 }
}

// How many turns of this round come before the one at `place`.
spec fn Turns.turn_of(self, place: Int) -> Int {
  if @round % 2 == 0 { place } else { @rankings.size - 1 - place }
}

spec fn Turns.units_left(self) -> Int { @left.values().sum() }

// ## What the claims mean

pub spec fn are_fair(picks: [Pick], rankings: [Ranking], stock: Stock) -> Bool {
  // Each pick is made in its turn, and is the highest crop that's open to that member.
  (every i in 0..picks.size { is_in_turn(picks[i], rankings, stock, picks[..i]) })
    and (every i in 0..picks.size { is_highest_open(picks[i], rankings, stock, picks[..i]) })
    // No crop is handed out beyond what was picked, and nothing that's wanted goes to waste.
    and (every crop_id: Text { handed_out(picks, crop_id) <= (stock.get(crop_id) else 0) })
    and (every place in 0..rankings.size { not wants_more(rankings[place], place, stock, picks) })
}

spec fn handed_out(picks: [Pick], crop_id: Str) -> Int {
  picks.count(pick => pick.crop_id == crop_id)
}

spec fn handed_to(picks: [Pick], place: Int, crop_id: Str) -> Int {
  picks.count(pick => pick.place == place and pick.crop_id == crop_id)
}

spec fn is_left(crop_id: Str, stock: Stock, earlier: [Pick]) -> Bool {
  handed_out(earlier, crop_id) < (stock.get(crop_id) else 0)
}

// Whether the member at `place` may take this crop of their ranking.
spec fn is_open(crop_id: Str, ranking: Ranking, place: Int, stock: Stock, earlier: [Pick]) -> Bool {
  is_left(crop_id, stock, earlier)
    and if ranking.limits.get(crop_id) is some(limit) {
      handed_to(earlier, place, crop_id) < limit.most
    }
}

spec fn wants_more(ranking: Ranking, place: Int, stock: Stock, earlier: [Pick]) -> Bool {
  any crop_id in ranking.crop_ids { is_open(crop_id, ranking, place, stock, earlier) }
}

spec fn is_highest_open(pick: Pick, rankings: [Ranking], stock: Stock, earlier: [Pick]) -> Bool {
  ranking = rankings.get(pick.place) else return false
  wanted = ranking.crop_ids
  is_open(pick.crop_id, ranking, pick.place, stock, earlier) and any rank in 0..wanted.size {
    wanted[rank] == pick.crop_id and every higher in 0..rank {
      not is_open(wanted[higher], ranking, pick.place, stock, earlier)
    }
  }
}

spec fn is_in_turn(pick: Pick, rankings: [Ranking], stock: Stock, earlier: [Pick]) -> Bool {
  have_had_their_turns(pick.round, pick.place, rankings, stock, earlier)
}

// Everyone who still wants something has one unit for each full round, and one more if this round
// has already passed them.
spec fn have_had_their_turns(
  round: Int,
  place: Int,
  rankings: [Ranking],
  stock: Stock,
  earlier: [Pick],
) -> Bool {
  every other in 0..rankings.size {
    is_passed = if round % 2 == 0 { other < place } else { other > place }
    if wants_more(rankings[other], other, stock, earlier) {
      earlier.count(pick => pick.place == other) == round + (if is_passed { 1 } else { 0 })
    }
  }
}
