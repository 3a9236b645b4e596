// Saving a steward's entries for one count or answer, which may come faster than they can be saved.
import calls { CallError, Seen }

// Lets the server tell this screen's earlier entries from other people's changes.
pub var screen = Random.below(1 << 50)

pub helper entries<T: Owned + Copy + Equal>(shown: T) {
  live decision = calls.deciding_on(shown)

  // A decision takes whatever comes with a save's reply for the steward's own change, though it may
  // be someone else's. So entries go by what was seen before the first, until one is refused.
  var seen_at_first: Seen<T>? = none
  pub live seen = @seen_at_first else @decision.seen

  pub fn save(seen: Seen<T>, send: concurrent fn(Seen<T>, Int) fails CallError) {
    @seen_at_first = seen
    await send(seen, @screen) catch refusal {
      @seen_at_first = none
      fail refusal
    }
  }
}
