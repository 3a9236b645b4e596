// The dots that say how a week went for someone. Each has a sign, so color isn't the only cue.
import locale
import time
import ../../src/record { Mark }

table meaning(mark: Mark) -> Str {
  :received    => "Got first choice"
  :missed      => "Missed first choice"
  :ranked_none => "Ranked none of the harvest"
  :away        => "Away"
  :not_joined  => "Not yet a member"
}

table sign(mark: Mark) -> Str {
  :received    => "✓"
  :missed      => "✕"
  :ranked_none => "?"
  :away        => "–"
  :not_joined  => "·"
}

pub view MarkDot(mark: Mark, day: time.Date) {
  live label = "{locale.date(day, :month_and_day)}: {meaning(mark)}"

  <span class="mark mark-{mark.name}" role="img" aria-label={@label} data-tip={@label}>
    {sign(mark)}
  </span>
}

pub view Legend() {
  <ul class="legend muted">
    for mark in Mark.all key mark {
      <li>
        <span class="mark mark-{mark.name}" aria-hidden="true">{sign(mark)}</span>{meaning(mark)}
      </li>
    }
  </ul>
}
