// A steward marks a basket that nobody collected, or takes the mark off.
import calls { Seen }
import server/backend { Staff }
import ./state { BasketMark, Stamp, State }

// `seen` is the revision of the mark that the steward was shown.
export mutation set(
  _: Staff,
  edit db: State,
  week_id: Text,
  member_id: Text,
  seen: Seen<Int>,
  screen: Int,
  is_uncollected: Bool,
) {
  spec key = (week_id, member_id)
  spec replaced = (old db).basket_marks.row(key)?.stamp else Stamp {}
  spec is_a_basket = (old db).divided.row(week_id) is some(week)
    and any share in week.division.shares { share.member_id == member_id }

  // Any basket's mark can be changed, but only over the one that was seen, or this screen's own.
  claim succeeds == (is_a_basket and (replaced.revision == seen.value or replaced.screen == screen))
  claim if succeeds {
    db.basket_marks.row(key) is some(saved)
      and saved.is_uncollected == is_uncollected
      and saved.stamp.screen == screen
  }

  claim db.basket_marks.differs_only_at((old db).basket_marks, key)

  has_basket = db.divided.read(week_id, week => week.division.place_of(member_id) is not none)
    else fail calls.invalid("That week hasn't been confirmed, so it has no baskets to mark.")
  if not has_basket {
    fail calls.invalid("That person has no basket in that week.")
  }

  stamp = db.basket_mark(week_id, member_id).stamp
  if stamp.screen != screen {
    seen.check_unchanged(
      stamp.revision,
      message: "That basket's mark has just been changed. Check it, and try again.",
    )
  }

  db.basket_marks.put((week_id, member_id), BasketMark {
    is_uncollected,
    stamp: stamp.next(screen),
  })
}
