// A steward marks a basket that nobody collected, or takes the mark off.
import calls { Seen }
import server/backend { Staff }
import ./state { BasketMark, State }

// `seen` is the revision of the mark that the steward was shown.
export mutation set(
  _: Staff,
  edit db: State,
  week_id: Text,
  member_id: Text,
  seen: Seen<Int>,
  screen: Int,
  is_uncollected: Bool,
) {
  has_basket = db.divided.read(week_id, week => week.division.place_of(member_id) is not none)
    else fail calls.invalid("That week hasn't been confirmed, so it has no baskets to mark.")
  if not has_basket {
    fail calls.invalid("That person has no basket in that week.")
  }

  stamp = db.basket_mark(week_id, member_id).stamp
  if stamp.screen != screen {
    seen.check_unchanged(
      stamp.revision,
      message: "That basket's mark has just been changed. Check it, and try again.",
    )
  }

  db.basket_marks.put((week_id, member_id), BasketMark {
    is_uncollected,
    stamp: stamp.next(screen),
  })
}
