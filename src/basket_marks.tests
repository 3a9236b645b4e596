import tasks
import test_tabs { BrowserTab, css }
import server/scenarios { kill, start, wait }
import ./account { signed_in }
import ./baskets
import ./garden {
  Garden, come, confirm_week, first_week, mark_basket, marking_basket, new_screen, open_week, pick,
  planted, rank, uncollected,
}
import ./main { play }
import ./record

with scenarios

// Ann, Bo and Cy are all coming, and there's enough for each to get one of each crop.
pub fn get_ready(garden: Garden, week_id: Str) {
  pick(garden.sam, [(garden.tomatoes, 3), (garden.kale, 3)])
  come([garden.ann, garden.bo, garden.cy], week_id)
}

// Returns the garden once that week is confirmed, and the week's id.
pub fn after_march_6() -> (Garden, Text) {
  garden = planted()
  for member in [copy garden.ann, copy garden.bo, copy garden.cy] {
    rank(member, [garden.tomatoes, garden.kale])
  }

  id = open_week(garden.sam, "2027-03-06")
  get_ready(garden, id)
  confirm_week(garden.sam)
  (garden, id)
}

test "a mark is for one basket, outlasts a restart, and changes nothing that was handed out" {
  play(() => {
    (garden, id) = after_march_6()
    (steward, as_divided) =
      (each(garden.sam, signed_in("admin")), garden.ann.send(Server.baskets.of_week(id)).outcome)
    expect uncollected(garden.ann, id) == []
    for is_uncollected in [true, false] {
      mark_basket(steward, id, "bo", is_uncollected)
      kill()
      start([])
      expect uncollected(garden.ann, id).join(" ") == if is_uncollected { "bo" } else { "" }
      expect garden.ann.send(Server.baskets.of_week(id)).outcome == as_divided
    }
  })
}

test "a mark is refused for a member, without a basket, and before confirming" {
  play(() => {
    (garden, id) = after_march_6()
    Garden { sam, ann, bo, ann_id, .. } = garden
    mark_basket(sam, id, "cy", true)
    open_id = open_week(sam, "2027-03-13")
    get_ready(garden, open_id)
    (week, season) = (bo.send(Server.baskets.of_week(id)), bo.send(Server.record.of_season(none)))

    for is_uncollected in [true, false] {
      for name in ["bo", "cy"] {
        expect bo.post_call(marking_basket(sam, id, name, is_uncollected)).status() == 403
      }

      expect mark_basket(sam, id, "sam", is_uncollected) fails e
        and e.message == "That person has no basket in that week."
      for week_id in [copy open_id, "made-up"] {
        too_soon =
          Server.basket_marks.set(week_id, ann_id, Seen.of(0), new_screen(), is_uncollected)
        expect sam.send(too_soon) fails e
          and e.message == "That week hasn't been confirmed, so it has no baskets to mark."
      }
    }

    expect bo.send(Server.baskets.of_week(id)) == week
    expect bo.send(Server.record.of_season(none)) == season
    confirm_week(sam)
    expect uncollected(ann, open_id) == []
  })
}

test "a mark that arrives late doesn't undo another steward's taking it off" {
  play(() => {
    ((garden, id), admin) = (after_march_6(), signed_in("admin"))
    late = marking_basket(garden.sam, id, "bo", true)
    for is_uncollected in [true, false] { mark_basket(admin, id, "bo", is_uncollected) }
    expect garden.sam.send(late) fails e and e.code == "changed_elsewhere"
    expect uncollected(admin, id) == []
  })
}

test "stewards who mark at once get in each other's way only over the same basket" {
  play(() => {
    ((garden, id), admin) = (after_march_6(), signed_in("admin"))
    callers = [copy garden.sam, copy admin, copy admin, copy garden.cy]
    marks = ["bo", "bo", "ann", "cy"].map(name => marking_basket(admin, id, name, true))
    statuses = tasks.map_index(callers.size, i => callers[i].post_call(marks[i]).status())
    expect statuses[..2].sorted() == [200, 400] and statuses[2..] == [200, 403]
    expect uncollected(admin, id) == ["ann", "bo"]
  })
}

// The names on the baskets that say "Not collected".
pub fn shown_as_uncollected(tab: BrowserTab) -> List<Text> {
  expect tab.texts(css(".baskets .uncollected")).all(it => it == "Not collected")
  tab.texts(css(".baskets > li:has(.uncollected) h3"))
}

// What the screen lists of the baskets, the turns and the crop totals.
fn handed_out(tab: BrowserTab) -> List<Text> {
  contents = tab.texts(css(".portions :is(span, strong)")).join(", ")
  tab.click("Turn by turn")
  turns = tab.texts(css(".turn-number")).join(" ")
  tab.click("Crop totals")
  totals = tab.texts(css(".totals small")).join(", ")
  tab.click("Baskets")
  [contents, turns, totals]
}

test "one press marks a basket for everyone to see, and another takes the mark off" with test_tabs {
  play(() => {
    (garden, id) = after_march_6()
    table_side = garden.sam.open_tab("/season/weeks/{id}")
    table_side.click("Mark not collected: bo")
    expect shown_as_uncollected(table_side) == ["bo"]
    if each(false, true) {
      kill()
      start([])
    }

    (ann, bo) = (garden.ann.open_tab("/season/weeks/{id}"), garden.bo.open_tab("/"))
    expect shown_as_uncollected(ann) == ["bo"]
    expect handed_out(ann) == [
      List.filled(3, "🥬 Kale, 1 bunch, 🍅 Tomatoes, 1 basket").join(", "),
      "1 6 2 5 3 4",
      "3 of 3 bunches shared, 3 of 3 baskets shared",
    ]
    expect ann.texts(css(".my-basket :is(.verdict, .badge)"))
      == ["You started 1st and got your first choice, Tomatoes."]
    for address in ["/season/weeks/{id}", "/"] {
      bo.visit(address)
      expect bo.texts(css(".my-basket :is(.verdict, .badge, strong)")) == [
        "You started 2nd, but your basket wasn't collected. That counts as a week away, and not a miss.",
        "Not collected",
        "Tomatoes",
        "Kale",
      ]
    }

    table_side.click("Take the mark off: bo")
    wait(20s)
    for tab in [table_side, ann, bo] { expect not tab.screen().contains("Not collected") }
    expect bo.is_visible("You started 2nd and got your first choice, Tomatoes.")
  })
}

test "a member has no way to mark a basket, and nobody has in the preview" with test_tabs {
  play(() => {
    (garden, id) = after_march_6()
    mark_basket(garden.sam, id, "bo", true)
    get_ready(garden, open_week(garden.sam, "2027-03-13"))
    (bo, preview) =
      (garden.bo.open_tab("/season/weeks/{id}"), garden.sam.open_tab("/harvest/preview"))
    expect shown_as_uncollected(bo) == ["bo (you)"] and shown_as_uncollected(preview) == []
    for tab in [bo, preview] {
      expect tab.count(css(".baskets > li")) == 3
      expect tab.count(css(":is(.baskets, .my-basket) :is(button, input)")) == 0
    }
  })
}

test "a steward can mark their own basket, even an empty one, long afterward" with test_tabs {
  play(() => {
    garden = planted()
    id = first_week(garden)
    come([garden.sam], id)
    confirm_week(garden.sam)
    wait(24h * 400)
    tab = signed_in("sam").open_tab("/season/weeks/{id}")
    tab.click("Mark not collected: sam")
    expect shown_as_uncollected(tab) == ["sam (you)"]
    expect tab.has_text(css(".verdict"), "your basket wasn't collected")
  })
}

test "paper has the marks, and not their buttons" with test_tabs {
  play(() => {
    (garden, id) = after_march_6()
    mark_basket(garden.sam, id, "bo", true)
    tab = garden.sam.open_tab("/season/weeks/{id}")
    tab.set_printing(true)
    expect shown_as_uncollected(tab) == ["bo"] and not tab.is_visible("Take the mark off: bo")
  })
}
