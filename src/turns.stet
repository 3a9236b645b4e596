// Taking turns: down the starting order, back up it, and so on until nobody wants what's left.
// A member is known here only by their place in the starting order, which counts from 0.
import ../share/limits { Limit }

// How many units there are of each crop, by its id.
pub type Stock = Map<Text, Size>

// The ids of the crops that a member wants, best first.
pub type Choices = List<Text>

// The crops that a member wants, best first, and their limits by crop id. It may have the id of a
// crop that has been removed since.
pub data Ranking { crop_ids: List<Text> = [], limits: Map<Text, Limit> = Map() }
  where limits.all((id, _) => crop_ids.has(id))

// One unit that's handed out. Rounds count from 0.
pub data Pick { round: Size, place: Size, crop_id: Text }

// Returns the picks in the order that they're made. `choices` has an item for each place.
pub fn take_turns(stock: Stock, choices: List<Choices>) -> List<Pick> {
  claim are_fair(result, choices, stock)
  claim terminates

  var turns = Turns { stock, choices, left: stock }
  while choices.any(wanted => highest_left(wanted, turns.left) is not none) {
    invariant identical(turns.stock, stock) and identical(turns.choices, choices)
    invariant turns.turn_of(turns.place) == 0
    decreases turns.units_left()

    spec start = turns
    for turn in 0..choices.size {
      invariant identical(turns.stock, stock) and identical(turns.choices, choices)
      invariant if turn < choices.size {
        turns.round == start.round and turns.turn_of(turns.place) == turn
      } else {
        turns.turn_of(turns.place) == 0
      }

      // A round hands something out, unless nobody that it has passed wanted anything.
      invariant turns.units_left() < start.units_left()
        or (identical(turns.left, start.left) and every place in 0..choices.size {
          start.turn_of(place) >= turn or highest_left(choices[place], start.left) is none
        })

      turns.take_next()
    }
  }

  turns.picks
}

fn highest_left(wanted: [Text], left: Stock) -> Text? {
  wanted.first_where(crop_id => (left.get(crop_id) else 0) > 0)
}

// A division that's under way. It's the turn of the member at `place`.
type Turns {
  stock: Stock,
  choices: List<Choices>,
  left: Stock,
  picks: List<Pick> = [],
  round: Size = 0,
  place: Size = 0,
}
  claim @choices.is_empty() or @place < @choices.size
  claim every id: Text {
    (@left.get(id) else 0) + handed_out(@picks, id) == (@stock.get(id) else 0)
  }
  claim have_had_their_turns(@round, @place, @choices, @stock, @picks)
  claim every i in 0..@picks.size { is_in_turn(@picks[i], @choices, @stock, @picks[..i]) }
  claim every i in 0..@picks.size { is_highest_left(@picks[i], @choices, @stock, @picks[..i]) }

fn Turns.take_next(edit self) {
  require not @choices.is_empty()

  if highest_left(@choices[@place], @left) is some(crop_id) {
    @left[crop_id] = (@left.get(crop_id) else 0) - 1
    @picks.push(Pick { round: @round, place: @place, crop_id })
  }

  // Whoever ends a round also begins the next.
  next = if @round % 2 == 0 { Int(@place) + 1 } else { Int(@place) - 1 }
  if 0 <= next < @choices.size { @place = next } else { @round += 1 }
}

// How many turns of this round come before the one at `place`.
spec fn Turns.turn_of(self, place: Int) -> Int {
  if @round % 2 == 0 { place } else { @choices.size - 1 - place }
}

spec fn Turns.units_left(self) -> Int { @left.values().sum() }

// ## What the claims mean

pub spec fn are_fair(picks: [Pick], choices: [Choices], stock: Stock) -> Bool {
  // Each pick is made in its turn, and is that member's highest remaining choice.
  (every i in 0..picks.size { is_in_turn(picks[i], choices, stock, picks[..i]) })
    and (every i in 0..picks.size { is_highest_left(picks[i], choices, stock, picks[..i]) })
    // No crop is handed out beyond what was picked, and nothing that's wanted goes to waste.
    and (every crop_id: Text { handed_out(picks, crop_id) <= (stock.get(crop_id) else 0) })
    and (every wanted in choices { not wants_more(wanted, stock, picks) })
}

spec fn handed_out(picks: [Pick], crop_id: Str) -> Int {
  picks.count(pick => pick.crop_id == crop_id)
}

spec fn is_left(crop_id: Str, stock: Stock, earlier: [Pick]) -> Bool {
  handed_out(earlier, crop_id) < (stock.get(crop_id) else 0)
}

spec fn wants_more(wanted: [Text], stock: Stock, earlier: [Pick]) -> Bool {
  any crop_id in wanted { is_left(crop_id, stock, earlier) }
}

spec fn is_highest_left(pick: Pick, choices: [Choices], stock: Stock, earlier: [Pick]) -> Bool {
  wanted = choices.get(pick.place) else return false
  is_left(pick.crop_id, stock, earlier) and any rank in 0..wanted.size {
    wanted[rank] == pick.crop_id
      and every higher in 0..rank { not is_left(wanted[higher], stock, earlier) }
  }
}

spec fn is_in_turn(pick: Pick, choices: [Choices], stock: Stock, earlier: [Pick]) -> Bool {
  have_had_their_turns(pick.round, pick.place, choices, stock, earlier)
}

// Everyone who still wants something has one unit for each full round, and one more if this round
// has already passed them.
spec fn have_had_their_turns(
  round: Int,
  place: Int,
  choices: [Choices],
  stock: Stock,
  earlier: [Pick],
) -> Bool {
  every other in 0..choices.size {
    is_passed = if round % 2 == 0 { other < place } else { other > place }
    if wants_more(choices[other], stock, earlier) {
      earlier.count(pick => pick.place == other) == round + (if is_passed { 1 } else { 0 })
    }
  }
}
