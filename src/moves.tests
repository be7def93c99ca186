import keys
import sql
import tasks
import server/scenarios { Reply }
import ./helpers {
  Party, add_person, book_for_two, book_party, broken_rule, evening, rates_in, refusal, staff,
  test_keys, with_server,
}

with scenarios
with Keys, keys.KeyChecks = test_keys()

fn Party.move_to(self, cutoff_day: Str, start_day: Str, allow_past: Bool? = none) -> Reply {
  @move(evening(cutoff_day), evening(start_day), allow_past: allow_past)
}

fn Party.shows_dates(self, cutoff_day: Str, start_day: Str) -> Bool {
  (shown, listed) = (@ann.client.get(@path), @ann.client.get("/events"))
  wanted = (evening(cutoff_day), evening(start_day))
  (shown.text_at("cutoff_at"), shown.text_at("starts_at")) == wanted
    and (listed.text_at("items.0.cutoff_at"), listed.text_at("items.0.starts_at")) == wanted
}

fn Party.guaranteed(self) -> Int { @statement().int_at("meal_counts.guaranteed") }

// Ann has signed for 30 beef, and Bo has paid 500.00.
fn signed_party(cutoff_day: Str = "2099-06-06", start_day: Str = "2099-06-13") -> Party {
  party = book_for_two(cutoff_day, start_day)
  _ = party.sign(party.ann, 0, [(party.beef, 30)])
  _ = party.deposit(party.bo, "500")
  expect party.total() == "3146.00" and party.bill(party.bo).json_at("balance_due") == "1073.00"
  party
}

fn Party.papers(self) -> List<Text> {
  order = staff().get("{@path}/orders/latest")
  [order, @statement(), @bill(@ann), @bill(@bo)].map(reply => reply.body)
}

test "a postponed event keeps its order and its bills, and the hosts can still change the order" {
  with_server(() => {
    (party, other) = (signed_party(), signed_party())
    before = party.papers()
    for _ in 0..2 {
      expect party.move_to("2099-09-05", "2099-09-12").status() == 204
      expect party.shows_dates("2099-09-05", "2099-09-12") and party.papers() == before
    }

    expect other.shows_dates("2099-06-06", "2099-06-13")
    expect party.sign(party.ann, 1, [(party.beef, 25)]).int_at("version") == 2
    expect party.total() == "3080.00"
  })
}

test "a mistyped year doesn't bind the family, since staff have to allow a move into the past" {
  with_server(() => {
    party = book_for_two("2099-06-06", "2099-06-13")
    _ = party.sign(party.ann, 0, [(party.beef, 100)])
    expect refusal(party.move_to("2020-06-06", "2099-06-13")) == "409 past_date"
    expect refusal(party.move_to("2020-06-06", "2099-06-13", allow_past: false)) == "409 past_date"
    expect party.shows_dates("2099-06-06", "2099-06-13") and party.guaranteed() == 0

    expect party.sign(party.ann, 1, [(party.beef, 30)]).status() == 201
    expect party.total() == "3146.00"
    expect party.move_to("2020-06-06", "2099-06-13", allow_past: true).status() == 204
    expect party.guaranteed() == 30
  })
}

test "a date that has passed moves freely, and the statement shows the meals that a move holds" {
  with_server(() => {
    party = signed_party("2020-06-06")
    expect party.move_to("2020-06-07", "2099-06-13").status() == 204
    expect refusal(party.move_to("2020-06-07", "2020-06-13")) == "409 past_date"
    expect refusal(party.move_to("2020-06-14", "2020-06-13")) == "400 cutoff_after_start"
    expect party.move_to("2099-06-06", "2099-06-13").status() == 204
    expect party.statement().text_at("stage") == "planning"

    expect party.sign(party.ann, 1, [(party.beef, 35)]).status() == 201
    expect party.statement().int_at("meal_counts.ordered") == 35 and party.guaranteed() == 30
    expect refusal(party.sign(party.ann, 2, [(party.beef, 29)])) == "409 guaranteed"
  })
}

test "a cutoff that's moved into the past makes the latest order the guarantee" {
  with_server(() => {
    party = signed_party()
    expect party.move_to("2020-06-06", "2099-06-13", allow_past: true).status() == 204
    expect party.statement().text_at("stage") == "guaranteed" and party.total() == "3146.00"
    expect refusal(party.sign(party.ann, 1, [(party.beef, 29)])) == "409 guaranteed"
    expect party.sign(party.ann, 1, [(party.beef, 31)]).status() == 201
    expect refusal(party.serve(party.beef, 1)) == "409 not_started"
  })
}

test "an event that's moved into the past can be served and settled, and then can't be moved" {
  with_server(() => {
    party = signed_party()
    expect party.move_to("2020-06-06", "2020-06-13", allow_past: true).status() == 204
    expect party.serve(party.beef, 27).status() == 201
    expect party.settle().status() == 204 and party.total() == "3146.00"
    expect refusal(party.move_to("2020-06-06", "2020-06-14")) == "409 settled"
    expect party.shows_dates("2020-06-06", "2020-06-13")
  })
}

test "the start can be moved after the cutoff has passed" {
  with_server(() => {
    party = signed_party("2020-06-06")
    expect party.move_to("2020-06-06", "2099-09-12").status() == 204
    expect party.bill(party.bo).json_at("balance_due") == "1073.00"
  })
}

test "a move isn't a signature for a raise in the service rate" {
  with_server(() => {
    party = signed_party()
    _ = party.set_rates("22", "10")
    expect party.move_to("2099-09-05", "2099-09-12").status() == 204
    expect rates_in(party.statement()) == "20.000 10.000" and party.total() == "3146.00"
  })
}

test "a move needs staff and two dates that make sense, and otherwise changes neither" {
  with_server(() => {
    (party, stranger) = (signed_party(), add_person("dee"))
    (cutoff_at, starts_at) = (evening("2099-09-05"), evening("2099-09-12"))
    expect refusal(party.move_to("2099-06-14", "2099-06-13")) == "400 cutoff_after_start"
    for (field, day) in [("cutoff_at", "2099-06-01"), ("starts_at", "2099-09-12")] {
      expect staff().put("{party.path}/dates", "\{\"{field}\":\"{evening(day)}\"}").status() == 400
    }

    for bad in ["next June", "9999-12-31T23:00:00-04:00"] {
      expect party.move(cutoff_at, bad).status() == 400
    }

    expect party.move("0000-01-01T00:00:00+01:00", starts_at).status() == 400
    for (caller, status) in [(party.ann, 403), (party.bo, 403), (stranger, 404)] {
      expect party.move(cutoff_at, starts_at, caller.client).status() == status
    }

    missing = Party { ..party, path: "/events/99" }
    expect missing.move(cutoff_at, starts_at).status() == 404
    expect missing.move(cutoff_at, starts_at, stranger.client).body
      == party.move(cutoff_at, starts_at, stranger.client).body
    expect party.shows_dates("2099-06-06", "2099-06-13")
    expect party.move_to("2099-06-13", "2099-06-13").status() == 204
  })
}

test "a guarantee outlasts any number of postponements, but meals added since can be taken off" {
  with_server(() => {
    party = signed_party("2020-06-06")
    (ann, beef) = (party.ann, party.beef)
    expect party.move_to("2099-09-05", "2099-09-12").status() == 204
    expect party.statement().text_at("stage") == "planning"
    expect refusal(party.sign(ann, 1, [(beef, 29)])) == "409 guaranteed"
    expect party.sign(ann, 1, [(beef, 35), (party.wine, 6)]).status() == 201

    expect party.move_to("2099-10-05", "2099-10-12").status() == 204
    expect refusal(party.sign(ann, 2, [(beef, 29)])) == "409 guaranteed"
    expect party.sign(ann, 2, [(beef, 30)]).status() == 201
  })
}

test "an event can't be postponed until its servings are voided" {
  with_server(() => {
    party = signed_party("2020-06-06", "2020-06-13")
    served = party.serve(party.beef, 27)
    refused = party.move_to("2099-06-06", "2099-06-13")
    expect refusal(refused) == "409 servings_recorded"
    expect refused.text_at("error").contains("void them first")
    expect refusal(party.move_to("2099-06-14", "2099-06-13")) == "400 cutoff_after_start"
    expect party.shows_dates("2020-06-06", "2020-06-13") and party.total() == "3146.00"

    expect party.move_to("2020-06-06", "2020-06-14").status() == 204 and party.total() == "3146.00"
    expect party.void_serving(served).status() == 204 and party.total() == "3146.00"
    expect party.move_to("2099-06-06", "2099-06-13").status() == 204 and party.total() == "3146.00"
    expect party.sign(party.ann, 1, [(party.beef, 31)]).status() == 201
  })
}

test "an event that had started holds its bottles when it's postponed" {
  with_server(() => {
    party = signed_party("2020-06-06", "2020-06-13")
    (ann, beef, wine) = (party.ann, party.beef, party.wine)
    _ = party.sign(ann, 1, [(beef, 30), (wine, 6)])
    opened = party.serve(wine, 7)
    expect refusal(party.move_to("2020-06-06", "2099-09-12")) == "409 servings_recorded"
    expect party.void_serving(opened).status() == 204

    before = party.papers()
    expect party.move_to("2020-06-06", "2099-09-12").status() == 204 and party.papers() == before
    expect refusal(party.serve(wine, 1)) == "409 not_started"
    expect refusal(party.settle()) == "409 not_started"
    expect refusal(party.sign(ann, 2, [(beef, 30), (wine, 5)])) == "409 bottles_held"
    expect party.sign(ann, 2, [(beef, 30), (wine, 8)]).status() == 201
  })
}

test "an event that was booked in the past by mistake holds nothing if nobody had signed" {
  with_server(() => {
    party = book_party()
    expect party.move_to("2020-06-06", "2020-06-13", allow_past: true).status() == 204
    expect party.move_to("2099-06-06", "2099-06-13").status() == 204
    _ = party.sign(party.ann, 0, [(party.beef, 30), (party.wine, 6)])
    expect party.sign(party.ann, 1, []).status() == 201
  })
}

test "the database itself refuses to move a date that has passed without setting its floor" {
  with_server(() => {
    _ = signed_party("2020-06-06", "2020-06-13")
    careless: sql.Statement = each(
      "update event set starts_at = '2099-01-01', dishes_floor_version = 1",
      "update event set cutoff_at = '2020-06-07', bottles_floor_version = 1",
    )
    expect broken_rule([careless]) == "the cutoff or the start has only just passed, so try again"
    expect broken_rule(["update event set starts_at = '2099-01-01', bottles_floor_version = 1"])
      == ""
    expect broken_rule(["update event set cutoff_at = '2099-01-01', dishes_floor_version = 1"])
      == ""
  })
}

test "of an order and a move that race, each goes by what the other left" {
  with_server(() => {
    is_postponed = each(true, false)
    party = signed_party(if is_postponed { "2020-06-06" } else { "2099-06-06" })
    (mover, guests) = (each(0..2), each(29, 31))
    statuses = tasks.map_index(2, i => if i == mover {
      cutoff_day = if is_postponed { "2099-09-05" } else { "2020-06-06" }
      party.move_to(cutoff_day, "2099-09-12", allow_past: not is_postponed).status()
    } else {
      party.sign(party.ann, 1, [(party.beef, guests)]).status()
    })

    signed = statuses[1 - mover]
    expect statuses[mover] == 204
    expect if guests == 31 {
      signed == 201
    } else if is_postponed {
      signed == 409
    } else {
      signed is 201 | 409
    }

    version = if signed == 201 { 2 } else { 1 }
    fewest = if signed == 201 and not is_postponed { guests } else { 30 }
    expect refusal(party.sign(party.ann, version, [(party.beef, fewest - 1)])) == "409 guaranteed"
  })
}

test "a move that races with the settlement never leaves a settled event in the future" {
  with_server(() => {
    party = signed_party("2020-06-06", "2020-06-13")
    mover = each(0..2)
    replies = tasks.map_index(2, i => if i == mover {
      party.move_to("2099-09-05", "2099-09-12")
    } else {
      party.settle()
    })

    (moved, settled) = (replies[mover], replies[1 - mover])
    if moved.status() == 204 {
      expect refusal(settled) == "409 not_started" and party.shows_dates("2099-09-05", "2099-09-12")
    } else {
      expect refusal(moved) == "409 settled" and settled.status() == 204
      expect party.shows_dates("2020-06-06", "2020-06-13")
    }
  })
}

test "of a serving and a postponement that race, just one gets through" {
  with_server(() => {
    party = signed_party("2020-06-06", "2020-06-13")
    (mover, item) = (each(0..2), each(party.beef, party.wine))
    replies = tasks.map_index(2, i => if i == mover {
      party.move_to("2099-09-05", "2099-09-12")
    } else {
      party.serve(item, 27)
    })

    (moved, served) = (replies[mover], replies[1 - mover])
    if moved.status() == 204 {
      expect refusal(served) == "409 not_started" and party.shows_dates("2099-09-05", "2099-09-12")
    } else {
      expect refusal(moved) == "409 servings_recorded" and served.status() == 201
      expect party.shows_dates("2020-06-06", "2020-06-13")
    }
  })
}
