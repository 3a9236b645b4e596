import tasks
import server/scenarios { kill, move_clock, start }
import ./account { signed_in }
import ./baskets
import ./garden {
  Garden, baskets_in, come, confirm_week, first_week, open_week, pick, planted, previewed, rank,
  say,
}
import ./main { play }
import ./people
import ./rankings
import ./record
import ./weeks { WeekDetails }

with scenarios

test "the harvest goes around, and a miss starts someone earlier the next week" {
  play(() => {
    garden = planted()
    _ = first_week(garden)
    expect baskets_in(previewed(garden.sam).outcome)
      == ["ann: 1 Kale, 1 Tomatoes", "bo: 1 Kale, 1 Tomatoes", "cy: 2 Basil, 2 Kale"]
    confirm_week(garden.sam)

    kill()
    start([])
    come([garden.ann, garden.bo, garden.cy], open_week(garden.sam, "2027-03-13"))
    pick(garden.sam, [(garden.tomatoes, 2)])
    expect baskets_in(previewed(garden.sam).outcome)
      == ["cy: 1 Tomatoes", "bo: 1 Tomatoes", "ann: "]
  })
}

test "someone who is away, silent or disabled takes no turn" {
  play(() => {
    garden = planted()
    say(garden.bo, first_week(garden), false)
    garden.sam.send(Server.people.set_disabled(garden.ann_id, true))
    rank(garden.sam, [garden.tomatoes])
    expect baskets_in(previewed(garden.sam).outcome) == ["cy: 2 Basil, 4 Kale, 2 Tomatoes"]
  })
}

test "a division that has changed since the steward saw it isn't confirmed" {
  play(() => {
    garden = planted()
    id = first_week(garden)
    seen = Seen.of(previewed(garden.sam).proposal)
    was = (garden.sam.send(Server.weeks.plan()) else never).details
    (earlier, new_season) = (
      WeekDetails { ..was, day: time.date(Clock.now()) },
      WeekDetails { ..was, starts_season: true },
    )
    match each("ranking", "answer", "leaver", "day", "season", "harvest") {
      "ranking" => garden.ann.send(Server.rankings.remove(garden.tomatoes))
      "answer" => say(garden.bo, id, false)
      "leaver" => garden.sam.send(Server.people.set_disabled(garden.ann_id, true))
      "day" => {
        _ = garden.sam.send(Server.weeks.update(id, calls.Edit.of(was, earlier)))
        come([garden.ann, garden.bo, garden.cy], id)  // so that only the day differs
      }
      "season" => _ = garden.sam.send(Server.weeks.update(id, calls.Edit.of(was, new_season)))
      else => pick(garden.sam, [(garden.tomatoes, 1)])
    }

    expect garden.sam.send(Server.dividing.confirm(seen)) fails e and e.code == "changed_elsewhere"
    confirm_week(garden.sam)
  })
}

test "dividing needs something picked, and someone coming" {
  play(() => {
    Garden { sam, kale, .. } = planted()
    day = time.date(Clock.now())
    made_up = Seen.of(Proposal {
      week_id: open_week(sam, "2027-03-06"),
      day,
      starts_season: false,
      fingerprint: "",
    })

    expect sam.send(Server.dividing.confirm(made_up)) fails e and e.message.contains("nothing to")
    pick(sam, [(kale, 1)])
    expect sam.send(Server.dividing.confirm(made_up)) fails e and e.message.contains("Nobody has")
  })
}

test "of two stewards and a member who confirm at once, one steward succeeds" {
  play(() => {
    garden = planted()
    id = first_week(garden)
    callers = [copy garden.sam, signed_in("admin"), copy garden.ann]
    confirming = Server.dividing.confirm(Seen.of(previewed(garden.sam).proposal))
    statuses = tasks.map_index(callers.size, i => callers[i].post_call(confirming).status())
    expect statuses.sorted() == [200, 400, 403]
    expect come([garden.sam], id) fails e and e.message.contains("confirmed or canceled")
    expect open_week(garden.sam, "2027-03-06") fails e and e.message.contains("divided already")
  })
}

test "a week that's confirmed after a restart with the clock set back still comes last" {
  play(() => {
    garden = planted()
    first = first_week(garden)
    confirm_week(garden.sam)

    kill()
    move_clock(-24h * 30)
    start([])
    second = open_week(garden.sam, "2027-02-06")
    come([garden.ann], second)
    pick(garden.sam, [(garden.kale, 1)])
    confirm_week(garden.sam)
    weeks_shown = garden.ann.send(Server.record.of_season(none)).weeks
    expect weeks_shown.map(week => week.id) == [first, second]
    expect garden.ann.send(Server.baskets.latest())?.id == second
  })
}
