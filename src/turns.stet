// Taking turns: down the starting order, back up it, and so on until nobody wants what's left.
// Regular rounds keep to each member's limits, and then extra rounds offer what's spare.
// A member is known here only by their place in the starting order, which counts from 0.
import ../share/limits { Limit }

// How many units there are of each crop, by its id.
pub type Stock = Map<Text, Size>

// The crops that a member wants, best first, and their limits by crop id. It may have the id of a
// crop that has been removed since.
pub data Ranking { crop_ids: List<Text> = [], limits: Map<Text, Limit> = Map() }
  where limits.all((id, _) => crop_ids.has(id))

// One unit that's handed out. Rounds count from 0, and the extra ones go on from the regular ones.
pub data Pick { round: Size, place: Size, crop_id: Text, is_extra: Bool = false }

// Returns the picks in the order that they're made. `rankings` has an item for each place.
pub fn take_turns(stock: Stock, rankings: List<Ranking>) -> List<Pick> {
  claim are_fair(result, rankings, stock)
  claim keep_to_limits(result, rankings) and spare_only_what_is_unwanted(result, rankings, stock)
  claim terminates

  var turns = Turns {
    stock,
    rankings,
    left: stock,
    baskets: List.filled(rankings.size, Stock()),
    is_done: List.filled(rankings.size, false),
  }

  turns.go_around()
  turns.begin_extras()
  turns.go_around()
  turns.picks
}

// A division that's under way. It's the turn of the member at `place`.
type Turns {
  stock: Stock,
  rankings: List<Ranking>,
  left: Stock,
  baskets: List<Stock>,  // by place

  // Whoever is passed over once will be again, until the extras. A glut can go on for thousands of
  // rounds, so their list isn't searched in each.
  is_done: List<Bool>,

  picks: List<Pick> = [],
  round: Size = 0,
  place: Size = 0,
  is_extra: Bool = false,
}
  claim @rankings.is_empty() or @place < @rankings.size
  claim every id: Text {
    (@left.get(id) else 0) + handed_out(@picks, id) == (@stock.get(id) else 0)
  }
  claim @baskets.size == @rankings.size
  claim every place in 0..@baskets.size {
    every id: Text {
      (@baskets[place].get(id) else 0) == handed_to(@picks, place, id)
    }
  }
  claim @is_done.size == @rankings.size
  claim every place in 0..@is_done.size {
    if @is_done[place] {
      not wants_more(@rankings[place], place, @is_extra, @stock, @picks)
    }
  }
  claim every pick in @picks { @is_extra or not pick.is_extra }
  claim keep_to_limits(@picks, @rankings)
  claim have_had_their_turns(@round, @place, @is_extra, @rankings, @stock, @picks)
  claim every i in 0..@picks.size { is_in_turn(@picks[i], @rankings, @stock, @picks[..i]) }
  claim every i in 0..@picks.size { is_highest_open(@picks[i], @rankings, @stock, @picks[..i]) }

// Takes whole rounds until nobody can take anything. None of them is empty, so the next round's
// number and direction follow from the last that handed something out.
fn Turns.go_around(edit self) {
  proved require @is_between_rounds()
  claim @is_between_rounds() and @goes_on_from(old self)
  claim nobody_wants_more(@is_extra, @rankings, @stock, @picks)
  claim terminates

  while any place in 0..@rankings.size { @choice_at(place) is not none } {
    // This is what makes the first extra round follow the last regular one.
    invariant @is_between_rounds() and @goes_on_from(old self)
    decreases @units_left()

    spec start = self
    for turn in 0..@rankings.size {
      invariant if turn < @rankings.size {
        @round == start.round and @turn_of(@place) == turn
      } else {
        @round == start.round + 1 and @turn_of(@place) == 0
      }

      // A round hands something out, unless nobody that it has passed wanted anything.
      invariant (@units_left() < start.units_left()
          and (@is_extra or regular_rounds(@picks) == start.round + 1))
        or (identical(@left, start.left)
          and identical(@picks, start.picks)
          and every place in 0..@rankings.size {
            start.turn_of(place) >= turn or not @wants_more_at(place)
          })

      @take_next()
    }
  }
}

fn Turns.begin_extras(edit self) {
  proved require not @is_extra and @is_between_rounds()
  proved require nobody_wants_more(false, @rankings, @stock, @picks)

  @is_done.fill(false)
  @is_extra = true
}

// The crop that the member at `place` would take now.
fn Turns.choice_at(self, place: Size) -> Text? {
  require place < @rankings.size
  claim (result is not none) == @wants_more_at(place)
  claim if result is some(crop_id) {
    is_highest_open(
      Pick { round: @round, place, crop_id, is_extra: @is_extra },
      @rankings,
      @stock,
      @picks,
    )
  }

  if @is_done[place] { return none }
  (ranking, basket) = (@rankings[place], @baskets[place])
  ranking.crop_ids.first_where(id => {
    if (@left.get(id) else 0) == 0 { return false }
    limit = ranking.limits.get(id) else return not @is_extra
    if @is_extra { limit.takes_extras } else { (basket.get(id) else 0) < limit.most }
  })
}

fn Turns.take_next(edit self) {
  require not @rankings.is_empty()
  spec was = old self
  claim @goes_on_from(was)
  claim if was.turn_of(was.place) + 1 < @rankings.size {
    @round == was.round and @turn_of(@place) == was.turn_of(was.place) + 1
  } else {
    @round == was.round + 1 and @turn_of(@place) == 0
  }

  claim if was.wants_more_at(was.place) {
    @units_left() < was.units_left() and (@is_extra or regular_rounds(@picks) == was.round + 1)
  } else {
    identical(@left, was.left) and identical(@picks, was.picks)
  }

  if @choice_at(@place) is some(crop_id) {
    @left[crop_id] = (@left.get(crop_id) else 0) - 1
    @baskets[@place].get_or_insert(crop_id, 0) += 1
    @picks.push(Pick { round: @round, place: @place, crop_id, is_extra: @is_extra })
  } else {
    @is_done[@place] = true
  }

  // Whoever ends a round also begins the next.
  next = if @round % 2 == 0 { Int(@place) + 1 } else { Int(@place) - 1 }
  if 0 <= next < @rankings.size { @place = next } else { @round += 1 }
}

// How many turns of this round come before the one at `place`.
spec fn Turns.turn_of(self, place: Int) -> Int {
  if @round % 2 == 0 { place } else { @rankings.size - 1 - place }
}

spec fn Turns.is_between_rounds(self) -> Bool {
  (@rankings.is_empty() or @turn_of(@place) == 0)
    and (@is_extra or @round == regular_rounds(@picks))
}

spec fn Turns.goes_on_from(self, earlier: Turns) -> Bool {
  identical(@stock, earlier.stock)
    and identical(@rankings, earlier.rankings)
    and @is_extra == earlier.is_extra
}

spec fn Turns.wants_more_at(self, place: Int) -> Bool {
  @rankings.get(place) is some(ranking) and wants_more(ranking, place, @is_extra, @stock, @picks)
}

spec fn Turns.units_left(self) -> Int { @left.values().sum() }

// ## What the claims mean

pub spec fn are_fair(picks: [Pick], rankings: [Ranking], stock: Stock) -> Bool {
  // Each pick is made in its turn, and is the highest crop that's open to that member.
  (every i in 0..picks.size { is_in_turn(picks[i], rankings, stock, picks[..i]) })
    and (every i in 0..picks.size { is_highest_open(picks[i], rankings, stock, picks[..i]) })
    // No crop is handed out beyond what was picked, and nothing that's wanted goes to waste.
    and (every crop_id: Text { handed_out(picks, crop_id) <= (stock.get(crop_id) else 0) })
    and nobody_wants_more(false, rankings, stock, picks)
    and nobody_wants_more(true, rankings, stock, picks)
}

// Nobody is handed more of a crop than their limit, unless they ticked it.
pub spec fn keep_to_limits(picks: [Pick], rankings: [Ranking]) -> Bool {
  every place in 0..rankings.size {
    every crop_id, limit in rankings[place].limits {
      limit.takes_extras or handed_to(picks, place, crop_id) <= limit.most
    }
  }
}

// No unit goes out as an extra, or is left over, while someone who ranked its crop has no limit on
// it or is short of their limit. Nothing is left over that someone ticked.
pub spec fn spare_only_what_is_unwanted(picks: [Pick], rankings: [Ranking], stock: Stock) -> Bool {
  every place in 0..rankings.size {
    every crop_id in rankings[place].crop_ids {
      limit = rankings[place].limits.get(crop_id)
      (every i in 0..picks.size {
        if picks[i].is_extra and picks[i].crop_id == crop_id {
          limit is some(it) and handed_to(picks[..i], place, crop_id) >= it.most
        }
      })
        and if is_left(crop_id, stock, picks) {
          limit is some(it) and handed_to(picks, place, crop_id) >= it.most and not it.takes_extras
        }
    }
  }
}

spec fn handed_out(picks: [Pick], crop_id: Str) -> Int {
  picks.count(pick => pick.crop_id == crop_id)
}

spec fn handed_to(picks: [Pick], place: Int, crop_id: Str) -> Int {
  picks.count(pick => pick.place == place and pick.crop_id == crop_id)
}

spec fn is_left(crop_id: Str, stock: Stock, earlier: [Pick]) -> Bool {
  handed_out(earlier, crop_id) < (stock.get(crop_id) else 0)
}

// Whether the member at `place` may take this crop of their ranking, in that kind of round.
spec fn is_open(
  crop_id: Str,
  ranking: Ranking,
  place: Int,
  is_extra: Bool,
  stock: Stock,
  earlier: [Pick],
) -> Bool {
  is_left(crop_id, stock, earlier) and match ranking.limits.get(crop_id) {
    some(limit) if is_extra => limit.takes_extras
    some(limit) => handed_to(earlier, place, crop_id) < limit.most
    none => not is_extra
  }
}

spec fn wants_more(
  ranking: Ranking,
  place: Int,
  is_extra: Bool,
  stock: Stock,
  earlier: [Pick],
) -> Bool {
  any crop_id in ranking.crop_ids { is_open(crop_id, ranking, place, is_extra, stock, earlier) }
}

spec fn nobody_wants_more(
  is_extra: Bool,
  rankings: [Ranking],
  stock: Stock,
  earlier: [Pick],
) -> Bool {
  every place in 0..rankings.size {
    not wants_more(rankings[place], place, is_extra, stock, earlier)
  }
}

spec fn is_highest_open(pick: Pick, rankings: [Ranking], stock: Stock, earlier: [Pick]) -> Bool {
  ranking = rankings.get(pick.place) else return false
  (wanted, place, is_extra) = (ranking.crop_ids, pick.place, pick.is_extra)
  is_open(pick.crop_id, ranking, place, is_extra, stock, earlier) and any rank in 0..wanted.size {
    wanted[rank] == pick.crop_id and every higher in 0..rank {
      not is_open(wanted[higher], ranking, place, is_extra, stock, earlier)
    }
  }
}

spec fn is_in_turn(pick: Pick, rankings: [Ranking], stock: Stock, earlier: [Pick]) -> Bool {
  have_had_their_turns(pick.round, pick.place, pick.is_extra, rankings, stock, earlier)
}

// Everyone who still wants something has one unit for each full round of this kind, and one more if
// this round has already passed them. An extra round waits until the regular ones are over.
spec fn have_had_their_turns(
  round: Int,
  place: Int,
  is_extra: Bool,
  rankings: [Ranking],
  stock: Stock,
  earlier: [Pick],
) -> Bool {
  full_rounds = if is_extra { round - regular_rounds(earlier) } else { round }
  (if is_extra { nobody_wants_more(false, rankings, stock, earlier) })
    and every other in 0..rankings.size {
      is_passed = if round % 2 == 0 { other < place } else { other > place }
      if wants_more(rankings[other], other, is_extra, stock, earlier) {
        earlier.count(pick => pick.place == other and pick.is_extra == is_extra)
          == full_rounds + (if is_passed { 1 } else { 0 })
      }
    }
}

// How many regular rounds there were, up to the last in which anything was handed out.
spec fn regular_rounds(picks: [Pick]) -> Int {
  if picks.last_where(pick => not pick.is_extra) is some(last) { last.round + 1 } else { 0 }
}
