// Staff move an event to new dates. That releases nothing that's held (see holds.stet).
import error
import json { Json }
import server/db { Tx }
import server/http
import server/verbs { Verbs }
import ./access { Event, Scheduler, User }
import ./events { check_dates }
import ./holds { on_bottles, on_dishes }
import ./orders
import ./servings
import ./units { Time }

pub fn add_routes(edit router: http.Router<User>) {
  router.change("PUT /events/:event/dates", move)
}

pub data NewDates is Json { starts_at: Time, cutoff_at: Time, allow_past: Bool = false }

fn move(scheduler: Scheduler, edit tx: Tx, new: NewDates) {
  check_dates(new.cutoff_at, new.starts_at)
  scheduler.scope.check_unsettled()
  version = orders.latest(edit tx, scheduler.scope).version
  has_servings = servings.has_begun_serving(edit tx, scheduler.scope)
  (event, now) = (scheduler.scope.event, Clock.now())
  moved = after_move(event, new, version, now)
  if begins_a_hold(event, moved, now) and not new.allow_past {
    fail error.conflict(
      "that puts a future date into the past, which holds the order for good, so it needs allow_past",
      code: "past_date",
    )
  }

  if has_servings and now < new.starts_at {
    fail error.conflict(
      "an event with servings on record can't start in the future, so void them first",
      code: "servings_recorded",
    )
  }

  tx.must_change(scheduler.set_dates(moved))
}

// What each hold has at the moment of the move becomes its floor.
fn after_move(event: Event, new: NewDates, latest_version: Int, now: Moment) -> Event {
  // Only the dates and the floors change, so a move changes nothing that's billed.
  claim result == Event {
    ..event,
    starts_at: new.starts_at,
    cutoff_at: new.cutoff_at,
    dishes_floor_version: if now < event.cutoff_at {
      event.dishes_floor_version
    } else {
      latest_version
    },
    bottles_floor_version: if now < event.starts_at {
      event.bottles_floor_version
    } else {
      latest_version
    },
  }

  Event {
    ..event,
    starts_at: new.starts_at,
    cutoff_at: new.cutoff_at,
    dishes_floor_version: on_dishes(event).held_version(latest_version, now),
    bottles_floor_version: on_bottles(event).held_version(latest_version, now),
  }
}

fn begins_a_hold(event: Event, moved: Event, now: Moment) -> Bool {
  (on_dishes(moved).has_begun(now) and not on_dishes(event).has_begun(now))
    or (on_bottles(moved).has_begun(now) and not on_bottles(event).has_begun(now))
}
