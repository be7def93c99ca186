// What the scenes share. A scene runs the real server beside an empty database, on a simulated
// network, and on a clock that starts on 2027-03-01 just after 09:00 UTC.
import json
import keys { FakeKeys }
import sql
import server/db { Schema }
import server/scenarios { Reply, TestClient, as_user, wait }
import server/test_db
import ./database
import ./main
import ./hosts { Host }
import ./units { Money, Quantity, Weight }
import ./tallies { Serving }

const admin_token: Str = "the admin's token for tests"

// The test database accepts any client, so its password is empty.
pub fn test_keys() -> FakeKeys {
  FakeKeys.with_keys([("DATABASE_URL", "".bytes), ("ADMIN_TOKEN", admin_token.bytes)])
}

pub fn with_server(scene: fn()) { test_db.run(main.main, database.Migrations.steps, scene) }

pub fn with_token(name: Str, token: Str) -> TestClient {
  as_user(name).with_header("authorization", "Bearer {token}")
}

pub fn staff() -> TestClient { with_token("admin", admin_token) }

pub data Person { id: Int, client: TestClient }

pub fn add_person(name: Str, role: Str = "customer") -> Person {
  body = json.object().text("name", name).text("role", role).finish()
  with_new_token(name, staff().post("/accounts", body).int_at("id"))
}

pub fn with_new_token(name: Str, id: Int) -> Person {
  Person { id, client: with_token(name, staff().post("/accounts/{id}/token", "").text_at("token")) }
}

// Returns a refusal's status and code, as in "409 settled".
pub fn refusal(reply: Reply) -> Text { "{reply.status()} {reply.text_at("code")}" }

// The weights are for meals, bottles and extras.
pub fn host(person: Person, is_authorized: Bool, weights: [Weight; 3]) -> Host {
  Host {
    account_id: person.id,
    is_authorized,
    meals_weight: weights[0],
    bottles_weight: weights[1],
    extras_weight: weights[2],
  }
}

// ## Booking an event

// By default the cutoff is an hour into the scene, and the dinner starts an hour after that. The
// values are text, so that a test can send bad ones. A rate that's none is left out.
pub data Terms {
  name: Text = "Golden anniversary",
  cutoff_at: Text = "2027-03-01T10:00:00Z",
  starts_at: Text = "2027-03-01T11:00:00Z",
  minimum_spend: Text = "0",
  service_percent: Text? = none,
  tax_percent: Text? = none,
}

// Returns the body of a request to book an event.
pub fn booking(hosts: [Host], terms: Terms = Terms {}) -> Text {
  service = terms.service_percent.map(rate => ",\"service_percent\":{rate}") else ""
  tax = terms.tax_percent.map(rate => ",\"tax_percent\":{rate}") else ""
  """
    \{"name":"{terms.name}","cutoff_at":"{terms.cutoff_at}","starts_at":"{terms.starts_at}",
    "minimum_spend":{terms.minimum_spend}{service}{tax},"hosts":{json.encode(hosts)}}
    """
}

// An event, three siblings and four items on its menu. `hosts` are the first one, two or three of
// the siblings, as they were booked. Any other has an account, but is a stranger to the event.
pub data Party {
  path: Text,
  hosts: List<Host>,
  ann: Person,
  bo: Person,
  cy: Person,
  beef: Int,
  fish: Int,
  pasta: Int,
  wine: Int,
}

pub fn Party.sibling(self, at: Int) -> Person { [@ann, @bo, @cy][at] }

pub fn add_item(event_path: Str, kind: Str, name: Str, price: Str) -> Int {
  body = "\{\"kind\":\"{kind}\",\"name\":\"{name}\",\"price\":{price}}"
  staff().post("{event_path}/menu", body).int_at("id")
}

// `weights` has an entry for each host, and the first `authorized` of them are authorized. The
// people's and the items' names begin with `prefix`.
pub fn book(weights: [[Weight; 3]], terms: Terms, authorized: Int = 1, prefix: Str = "") -> Party {
  people = ["ann", "bo", "cy"].map(name => add_person("{prefix}{name}"))
  hosts = List.filled_by(weights.size, i => host(people[i], i < authorized, weights[i]))
  path = "/events/{staff().post("/events", booking(hosts, terms)).int_at("id")}"
  beef = add_item(path, "meal", "{prefix}Beef", "60")
  fish = add_item(path, "meal", "{prefix}Fish", "50")
  pasta = add_item(path, "meal", "{prefix}Pasta", "40")
  wine = add_item(path, "bottle", "{prefix}Rioja", "35.50")
  Party { path, hosts, ann: people[0], bo: people[1], cy: people[2], beef, fish, pasta, wine }
}

// Three siblings share the meals and the extras, and Ann pays for the wine. Cy isn't authorized.
pub fn book_party(minimum_spend: Str = "0") -> Party {
  book([[1, 1, 1], [1, 0, 1], [1, 0, 1]], Terms { minimum_spend }, authorized: 2)
}

pub fn evening(day: Str) -> Text { "{day}T18:00:00.000Z" }

// Ann and Bo share everything, and only she is authorized.
pub fn book_for_two(cutoff_day: Str = "2020-06-06", start_day: Str = "2020-06-13") -> Party {
  book([[1, 1, 1], [1, 1, 1]], Terms {
    cutoff_at: evening(cutoff_day),
    starts_at: evening(start_day),
    minimum_spend: "2500",
    service_percent: "20",
    tax_percent: "10",
  })
}

// The hosts have ordered 20 beef, 10 fish and 6 bottles, which cost 1,913.00, and dinner has begun.
pub fn party_at_dinner(minimum_spend: Str = "0") -> Party {
  party = book_party(minimum_spend)
  lines = [(party.beef, 20), (party.fish, 10), (party.wine, 6)]
  expect party.sign(party.ann, 0, lines).status() == 201
  wait(2h)
  party
}

// ## Requests about an event

// Each line is an item's id and a quantity.
pub fn Party.sign(self, signer: Person, replaces_version: Int, lines: [(Int, Int)]) -> Reply {
  objects = lines.map(((item, quantity)) => "\{\"item_id\":{item},\"quantity\":{quantity}}")
  body = "\{\"replaces_version\":{replaces_version},\"lines\":[{objects.join(",")}]}"
  signer.client.post("{@path}/orders", body)
}

// Returns the new extra's path.
pub fn Party.request_extra(self, name: Str, price: Str, quantity: Int = 1) -> Text {
  body = "\{\"name\":\"{name}\",\"price\":{price},\"quantity\":{quantity}}"
  "{@path}/extras/{staff().post("{@path}/extras", body).int_at("id")}"
}

pub fn Party.serve(self, item_id: Int, quantity: Quantity, instead_of: Int? = none) -> Reply {
  serving = Serving { item_id, quantity, replaces_item_id: instead_of }
  staff().post("{@path}/servings", json.encode(serving))
}

pub fn Party.void_serving(self, recorded: Reply) -> Reply {
  staff().delete("{@path}/servings/{recorded.int_at("id")}")
}

pub fn Party.add_dish(self, name: Str, price: Str) -> Int { add_item(@path, "meal", name, price) }

pub fn Party.deposit(self, payer: Person, amount: Str, clerk: TestClient = staff()) -> Reply {
  clerk.post("{@path}/deposits", "\{\"account_id\":{payer.id},\"amount\":{amount}}")
}

pub fn Party.replace_hosts(self, all: [Host]) -> Reply {
  staff().put("{@path}/hosts", "\{\"hosts\":{json.encode(all)}}")
}

pub fn Party.discount(self, part: Str, amount: Str, clerk: TestClient = staff()) -> Reply {
  clerk.post(
    "{@path}/discounts",
    "\{\"name\":\"Goodwill\",\"part\":\"{part}\",\"amount\":{amount}}",
  )
}

pub fn Party.void_discount(self, recorded: Reply, clerk: TestClient = staff()) -> Reply {
  clerk.delete("{@path}/discounts/{recorded.int_at("id")}")
}

pub fn Party.set_rates(self, service: Str, tax: Str, clerk: TestClient = staff()) -> Reply {
  clerk.put("{@path}/rates", "\{\"service_percent\":{service},\"tax_percent\":{tax}}")
}

pub fn Party.move(
  self,
  cutoff_at: Str,
  starts_at: Str,
  clerk: TestClient = staff(),
  allow_past: Bool? = none,
) -> Reply {
  word = if allow_past is some(given) { ",\"allow_past\":{given}" } else { "" }
  clerk.put("{@path}/dates", "\{\"cutoff_at\":\"{cutoff_at}\",\"starts_at\":\"{starts_at}\"{word}}")
}

pub fn Party.settle(self, clerk: TestClient = staff()) -> Reply { clerk.post("{@path}/settle", "") }

// ## Reading what's billed

// The last host reads it. Unless Ann is the only one, that's a host who isn't authorized.
pub fn Party.statement(self) -> Reply { @sibling(@hosts.size - 1).client.get("{@path}/statement") }

pub fn Party.bill(self, payer: Person) -> Reply { payer.client.get("{@path}/bills/{payer.id}") }

// Returns these amounts of the whole event's charges.
pub fn Party.charged(self, names: [Str]) -> List<Text> {
  statement = @statement()
  names.map(name => statement.json_at("charges.{name}"))
}

pub fn Party.total(self) -> Text { @charged(["total"])[0] }

// Returns each host's share of one amount.
pub fn Party.shares_of(self, name: Str) -> List<Text> {
  each_at(@statement(), "shares", "charges.{name}")
}

// Returns what a statement's lines of meals come to, its shortfall, its meals and its total.
pub fn meal_amounts(statement: Reply) -> List<Text> {
  lines =
    List.filled_by(statement.int_at("meals.size"), i => money_at(statement, "meals.{i}.amount"))
  paths: [Str; 3] = ["guarantee_shortfall", "charges.meals", "charges.total"]
  ["{lines.sum()}"] + paths.map(path => statement.json_at(path))
}

// Returns one field of each entry in a list, as JSON.
pub fn each_at(reply: Reply, list: Str, field: Str) -> List<Text> {
  List.filled_by(reply.int_at("{list}.size"), i => reply.json_at("{list}.{i}.{field}"))
}

pub fn money_at(reply: Reply, path: Str) -> Money {
  Money.read(reply.json_at(path)) else panic("it should be an amount")
}

// Returns the service and tax rates that an event, a statement or a bill shows.
pub fn rates_in(reply: Reply) -> Text {
  "{reply.json_at("service_percent")} {reply.json_at("tax_percent")}"
}

// ## Going around the server

// Sends statements straight to the scene's database, in one transaction, as a route with a bug
// might. Returns the name of the rule that refuses them, or else the error, or "" if they're saved.
pub fn broken_rule(statements: [sql.Statement]) -> Text {
  with db.Pool = db.new_pool(), db.Db = test_db.of_scene() {
    db.transaction(tx => for statement in statements { tx.execute(statement) }) catch e {
      return "{e}".trim_prefix("it broke the rule ")
    }
  }

  ""
}
