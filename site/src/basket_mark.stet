// Says whether a basket wasn't collected, and lets a steward change that with one press.
import calls { Seen }
import ../../src/basket_marks
import ../../src/baskets { ShownMark }
import ../../src/outcome { Basket }
import ./entering

const time_to_notice = 700ms

pub view BasketMark(week_id: Str, basket: Basket, saved: ShownMark, may_change: Bool) {
  live unsaved = Server.basket_marks.set.pending.last_where(
    it => it.args.week_id == week_id and it.args.member_id == basket.member_id
  )
  live is_marked = @unsaved?.args.is_uncollected else saved.is_uncollected
  live label: Text = if @is_marked { "Take the mark off" } else { "Mark not collected" }
  var seen_revision = saved.revision

  // Someone else's change is seen once it has turned the button around, and stayed for a moment.
  // `entering.entries` would stop the next press however long that had been showing.
  task notice_change {
    restart on @is_marked

    if @unsaved is not none { return }
    revision = saved.revision
    await sleep(time_to_notice)
    @seen_revision = revision
  }

  // This doesn't await its save, or a quick second press would be dropped.
  fn set_mark(is_uncollected: Bool) {
    // allow(unchecked-edit): a refresh doesn't change `seen_revision` until it has been noticed.
    seen = Seen.of(@seen_revision)
    Server.basket_marks.set(week_id, basket.member_id, seen, entering.screen, is_uncollected)
  }

  if @is_marked { <NotCollected/> }
  if may_change {
    <button
      class="marking"
      aria-label="{@label}: {basket.name}"
      on.click={set_mark(not @is_marked)}
    >
      {@label}
    </button>
  }
}

pub view NotCollected() {
  <span class="badge danger uncollected">"Not collected"</span>
}
