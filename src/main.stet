// A banquet hall's service, which settles a family's celebration. Any number of copies can share
// the database. database.stet has the tables, and access.stet says who may do what. NOTES.md lists
// the rules that must always hold, and README.md says how each is checked.

import cores
import keys
import settings
import system
import server/config
import server/db { Db, Tx }
import server/http
import ./access { Role, User }
import ./accounts
import ./database
import ./events
import ./hosts
import ./rates
import ./moves
import ./menu
import ./orders
import ./signing
import ./extras
import ./servings
import ./statements
import ./deposits
import ./discounts
import ./bills
import ./settlement
import ./health

// A route can only write to the records of an event that its own transaction has locked. So what
// `writable` tests, that the event isn't settled, is still true at the commit.
claim before access.Scope.writable(scope) inside db.change {
  any access.lock returned locked { locked.event == scope.event }
}

// This is the one way around `writable`, for the hosts of an event that's being booked.
claim never uses access.Registrar.hosts_of_new_event except [events.book]

// An order is saved as the version after the one that its transaction has just read. If the clock
// has reached the cutoff, it has at least as many of each dish on the menu, and if it has reached
// the event's start, of each bottle.
claim before signing.save(_, host, order, signed_at) inside db.change {
  last Clock.now returned now
    and now == signed_at
    and last orders.latest(_, scope) returned signed
    and scope.event.id == host.scope.event.id
    and order.version == signed.version + 1
    and last menu.items(_, menu_scope) returned items
    and menu_scope.event.id == host.scope.event.id
    and (now < host.scope.event.cutoff_at or every item in items {
      if item.kind == :meal { order.quantity_of(item) >= signed.quantity_of(item) }
    })
    and (now < host.scope.event.starts_at or every item in items {
      if item.kind == :bottle { order.quantity_of(item) >= signed.quantity_of(item) }
    })
}

// Whatever the dates are, it has no fewer of any dish or bottle than the event's floors do.
claim before signing.save(_, host, order, _) inside db.change {
  last menu.items(_, menu_scope) returned items
    and menu_scope.event.id == host.scope.event.id
    and any orders.read_version(_, scope, version) returned floor {
      scope.event.id == host.scope.event.id
        and version == host.scope.event.dishes_floor_version
        and every item in items {
          if item.kind == :meal { order.quantity_of(item) >= floor.quantity_of(item) }
        }
    }
    and any orders.read_version(_, scope, version) returned floor {
      scope.event.id == host.scope.event.id
        and version == host.scope.event.bottles_floor_version
        and every item in items {
          if item.kind == :bottle { order.quantity_of(item) >= floor.quantity_of(item) }
        }
    }
}

// If the clock has reached a date, a move makes the order that its transaction has just read that
// date's floor. Otherwise the floor stays as it was.
claim before access.Scheduler.set_dates(scheduler, moved) inside db.change {
  any access.lock returned locked { locked.event == scheduler.scope.event }
    and moved.cutoff_at <= moved.starts_at
    and last Clock.now returned now
    and last orders.latest(_, scope) returned signed
    and scope.event == scheduler.scope.event
    and moved.dishes_floor_version
      == (if now < scope.event.cutoff_at {
        scope.event.dishes_floor_version
      } else {
        signed.version
      })
    and moved.bottles_floor_version
      == (if now < scope.event.starts_at {
        scope.event.bottles_floor_version
      } else {
        signed.version
      })
}

// An event that's left to start in the future has no serving from another evening.
claim before access.Scheduler.set_dates(scheduler, moved) inside db.change {
  last Clock.now returned now
    and if now < moved.starts_at {
      last servings.has_begun_serving(_, scope) returned false
        and scope.event == scheduler.scope.event
    }
}

// A date that's still to come stays so, unless the request allows the past.
claim before access.Scheduler.set_dates(scheduler, moved) inside db.change {
  last Clock.now returned now
    and if moved.cutoff_at <= now < scheduler.scope.event.cutoff_at
        or moved.starts_at <= now < scheduler.scope.event.starts_at {
          any http.has_read<moves.NewDates>(_, _, asked) returned _ { asked.allow_past }
        }
}

// These rows would be a way around `set_dates`.
claim never uses access.Registrar.events except [events.book]

// An order is saved with the service rate of the event that its transaction has locked.
claim before signing.save(_, host, order, _) inside db.change {
  order.service_percent == host.scope.event.service_percent
}

claim never uses access.AuthorizedHost.orders except [signing.save]
claim never uses access.AuthorizedHost.order_lines except [signing.save]

// The claims on these two say that each bottle stays billed once. That also needs the order to stay
// as it was when the bottles were compared with it.
claim never uses access.Clerk.servings except [servings.record, servings.void]

claim before signing.save(_, host, _, _) inside db.change {
  last servings.has_begun_serving(_, scope) returned false and scope.event.id == host.scope.event.id
}

// A dish that was added after the latest order is only recorded if it's free, or if that order has
// a dish which costs as much.
claim before servings.save(_, clerk, serving, _) inside db.change {
  any servings.read_item(_, item_scope, id) returned item {
    item_scope.event.id == clerk.scope.event.id
      and id == serving.item_id
      and if item.kind == :meal and item.added_after_version is some(version) {
        last orders.latest(_, scope) returned signed
          and scope.event.id == clerk.scope.event.id
          and last menu.items(_, menu_scope) returned items
          and menu_scope.event.id == clerk.scope.event.id
          and (version != signed.version or item.price == 0 or any dish in items {
            dish.kind == :meal and signed.quantity_of(dish) > 0 and dish.price >= item.price
          })
      }
  }
}

// This is a host's only way to the deposits, and only a bill takes it.
claim never uses access.Viewer.deposits_of except [bills.show]

fn add_routes(edit router: http.Router<User>) {
  accounts.add_routes(edit router)
  events.add_routes(edit router)
  hosts.add_routes(edit router)
  rates.add_routes(edit router)
  moves.add_routes(edit router)
  menu.add_routes(edit router)
  orders.add_routes(edit router)
  signing.add_routes(edit router)
  extras.add_routes(edit router)
  servings.add_routes(edit router)
  statements.add_routes(edit router)
  deposits.add_routes(edit router)
  discounts.add_routes(edit router)
  bills.add_routes(edit router)
  settlement.add_routes(edit router)
  health.add_routes(edit router)
}

// HOSTS lists the names that the server answers to, and DATABASE_URL names the database.
fn main() {
  system.private_file_modes()  // so that this machine's other users can't read what it saves
  host = settings.host("HOST") else "127.0.0.1"
  port = settings.port("PORT") else 8080
  admin_token = Keys.get("ADMIN_TOKEN") else fail config.invalid("ADMIN_TOKEN", "it isn't set")
  if not keys.has_min_size(admin_token, 16) {
    fail config.invalid("ADMIN_TOKEN", "it's under 16 bytes, so it could be guessed")
  }

  http_config = http.Config { max_body: 65_536, staff_role: Int(Role.staff) }

  // Check the settings first, since a migration can't be undone.
  http_config.validate(host)

  // Every change to an event first locks its row (see access.stet), so the staff who record one
  // evening wait their turn instead of conflicting and starting again.
  var opened = db.open_from_settings(db.all_read_committed())
  opened.migrate<database.Migrations>()

  // Up to four cores serve requests. They share what's created above, and the database's
  // connections. Each has its own copy of anything that's created inside this call.
  cores.each(config.core_count(port), _ => {
    with Db = opened {
      http.serve(
        host,
        port,
        http_config,
        request => access.sign_in(request, admin_token),
        http.json_errors,
        add_routes,
      )
    }
  })
}
