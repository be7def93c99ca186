// Staff move an event to new dates.
import error
import json { Json }
import server/db { Tx }
import server/http
import server/verbs { Verbs }
import ./access { Event, Scheduler, User }
import ./events { check_dates }
import ./orders
import ./servings
import ./units { Time }

pub fn add_routes(edit router: http.Router<User>) {
  router.change("PUT /events/:event/dates", move)
}

pub data NewDates is Json { starts_at: Time, cutoff_at: Time, allow_past: Bool = false }

fn move(scheduler: Scheduler, edit tx: Tx, new: NewDates) {
  check_dates(new.cutoff_at, new.starts_at)
  scheduler.scope.check_unsettled()
  version = orders.latest(edit tx, scheduler.scope).version
  has_servings = servings.has_begun_serving(edit tx, scheduler.scope)
  (event, now) = (scheduler.scope.event, Clock.now())
  check_move(event, new, has_servings, now)
  tx.must_change(scheduler.set_dates(after_move(event, new, version, now)))
}

fn check_move(event: Event, new: NewDates, has_servings: Bool, now: Moment) {
  goes_into_past = new.cutoff_at <= now < event.cutoff_at or new.starts_at <= now < event.starts_at
  if goes_into_past and not new.allow_past {
    fail error.conflict(
      "that puts a future date into the past, which holds the order for good, so it needs allow_past",
      code: "past_date",
    )
  }

  if has_servings and now < new.starts_at {
    fail error.conflict(
      "an event with servings on record can't start in the future, so void them first",
      code: "servings_recorded",
    )
  }
}

// A date that has passed may be moved into the future. So the order that it was holding becomes a
// floor, or the move would let a guarantee go down.
fn after_move(event: Event, new: NewDates, latest_version: Int, now: Moment) -> Event {
  claim result == Event {
    ..event,
    starts_at: new.starts_at,
    cutoff_at: new.cutoff_at,
    dishes_floor_version: result.dishes_floor_version,
    bottles_floor_version: result.bottles_floor_version,
  }

  var moved = Event { ..event, starts_at: new.starts_at, cutoff_at: new.cutoff_at }
  if now >= event.cutoff_at { moved.dishes_floor_version = latest_version }
  if now >= event.starts_at { moved.bottles_floor_version = latest_version }
  moved
}
