// Plays generated evenings on the real server, beside a plain model of the rules in NOTES.md. The
// proofs stop at the SQL, so this is what checks that the right rows are written and read.
import keys
import time
import server/scenarios { Reply, wait }
import ./helpers {
  Party, Person, party_at_dinner, book_party, money_at, rates_in, refusal, staff, test_keys,
  with_server,
}
import ./units { Money, Percent }

with scenarios
with Keys, keys.KeyChecks = test_keys()

// Items are numbered as on the party's menu: beef, fish, pasta and then wine. Staff may add duck
// at any time, and it's never ordered.
const prices: [Money; 5] = [60, 50, 40, 35.50, 60]
const wine = 3
const duck = 4
const extra_price: Money = 10.01
const minimum_spend: Money = 400
const part_names: List<Text> = ["meals", "bottles", "extras", "top_up"]
const percents: [Percent; 4] = [0, 8.875, 20, 50]
const discount_amounts: [Money; 3] = [0.05, 33.34, 250]

// The event is booked with the middle two as its cutoff and its start. The last is never reached.
const dates: List<Text> = [
  "2020-06-06T18:00:00Z", "2027-03-01T10:00:00Z", "2027-03-01T11:00:00Z", "2099-06-13T18:00:00Z",
]

type Item = Int where 0 <= it <= 3
type Dish = Int where 0 <= it <= 2
type Few = Int where 1 <= it <= 3
type Ordered = Int where 0 <= it <= 3
type PartIndex = Int where 0 <= it <= 3
type RateIndex = Int where 0 <= it <= 3
type DateIndex = Int where 0 <= it <= 3
type Sibling = Int where 0 <= it <= 2  // Ann, Bo, and Cy, who isn't authorized.
type Pick = Int where 0 <= it <= 5     // Chooses one of the records, counting back from the latest.

type Step =
  | sign(Sibling, [Ordered; 4])
  | serve(Item, Few)
  | open(Few)
  | swap(from: Dish, to: Dish)
  | add_duck
  | serve_duck(instead_of: Dish?)
  | void_serving(Pick)
  | request_extra(Few)
  | decide(Sibling, Pick, approves: Bool)
  | void_extra(Pick)
  | deposit(Sibling, Few)
  | void_deposit(Pick)
  | set_rates(service: RateIndex, tax: RateIndex)
  | discount(PartIndex, Few)
  | void_discount(Pick)
  | move(cutoff: DateIndex, start: DateIndex, allow_past: Bool)

data Served { id: Int, item: Int, quantity: Int, replaces: Int?, beyond_order: Int }
data Requested { id: Int, cost: Money, serving_id: Int?, is_approved: Bool? = none }
data Paid { id: Int, payer: Int, amount: Money }
data Given { id: Int, part: Int, amount: Money }

// The phases go by the dates that were booked, whether or not the event has been moved.
type Phase = planning | guaranteed | dinner | settled

data Model {
  phase: Phase = :planning,
  version: Int = 0,
  order: List<Int> = [0, 0, 0, 0],
  held: List<Int> = [0, 0, 0, 0],
  cutoff: Int = 1,
  start: Int = 2,
  duck_id: Int? = none,
  is_duck_late: Bool = false,
  servings: List<Served> = [],
  extras: List<Requested> = [],
  deposits: List<Paid> = [],
  discounts: List<Given> = [],
  service_percent: Percent = 0,
  tax_percent: Percent = 0,
  signed_percent: Percent? = none,
}

// Has an entry for each plate or bottle on the tables. It's none if a swap has no plate to replace.
fn on_tables(servings: [Served]) -> List<Int>? {
  var all = List<Int>()
  for each in servings {
    if each.replaces is none { all.grow_by(each.quantity, each.item) }
  }

  for each in servings {
    if each.replaces is some(dish) { all[try all.find(dish)] = each.item }
  }

  all
}

fn Model.has_passed(self, date: Int) -> Bool { date <= min(Int(@phase), 2) }

// What's on the order while its date has passed is held for good.
fn Model.hold_order(edit self) {
  for item, count in @order {
    if @has_passed(if item == wine { @start } else { @cutoff }) {
      @held[item] = max(@held[item], count)
    }
  }
}

// Whether the servings could have been recorded just as they are.
fn Model.allows(self, servings: [Served]) -> Bool {
  var left = @order[wine]
  for each in servings.filter(each => each.item == wine) {
    if each.beyond_order != max(each.quantity - left, 0) { return false }
    left = max(left - each.quantity, 0)
  }

  on_tables(servings) is not none
}

fn Model.on_tables(self) -> List<Int> { on_tables(@servings) else panic("it was allowed") }

// Returns what the meals that are billed cost, each at its own dish's price.
fn Model.cost_of_plates(self) -> Money {
  var meals = @on_tables().filter(item => item != wine)
  for cheapest in [2, 1, 0] {
    while meals.size < @order[..wine].sum()
        and meals.count(each => each == cheapest) < @order[cheapest] {
      meals.push(cheapest)
    }
  }

  meals.sum(dish => prices[dish])
}

// Returns what the meals, the bottles and the extras cost.
fn Model.costs(self) -> [Money; 3] {
  signed_for = List.filled_by(3, dish => prices[dish] * @order[dish]).sum()
  meals = max(@cost_of_plates(), signed_for)
  bottles = min(@on_tables().count(item => item == wine), @order[wine])
  approved = @extras.filter(extra => extra.is_approved == true)
  [meals, prices[wine] * bottles, approved.sum(extra => extra.cost)]
}

fn Party.item_id(self, at: Int) -> Int { [@beef, @fish, @pasta, @wine][at] }

// Expects the change to be accepted just if it's allowed and the event isn't settled.
fn Model.accepts(self, reply: Reply, is_allowed: Bool = true) -> Bool {
  is_accepted = is_allowed and @phase != :settled
  expect if is_accepted { reply.status() is 201 | 204 } else { reply.status() is 400 | 403 | 409 }
  is_accepted
}

fn Model.serve(edit self, party: Party, item: Int, quantity: Few, replaces: Int? = none) {
  item_id = if item == duck { @duck_id else return } else { party.item_id(item) }
  reply = party.serve(item_id, quantity, replaces.map(dish => party.item_id(dish)))
  has_plate = if replaces is some(dish) { dish != item and @on_tables().has(dish) } else { true }
  is_too_dear = item == duck
    and @is_duck_late
    and every dish in 0..3 { @order[dish] == 0 or prices[dish] < prices[duck] }
  if not @accepts(reply, @has_passed(@start) and has_plate and not is_too_dear) { return }

  left = max(@order[wine] - @on_tables().count(each => each == wine), 0)
  beyond_order = if item == wine { max(quantity - left, 0) } else { 0 }
  id = reply.int_at("id")
  @servings.push(Served { id, item, quantity, replaces, beyond_order })
  if beyond_order > 0 {
    cost = prices[wine] * beyond_order
    @extras.push(Requested { id: reply.int_at("extra_id"), cost, serving_id: id })
  }
}

fn Model.refusal_of_move(self, cutoff: Int, start: Int, allow_past: Bool) -> Text? {
  if cutoff > start { return "400 cutoff_after_start" }
  if @phase == :settled { return "409 settled" }
  for (from, to) in [(@cutoff, cutoff), (@start, start)] {
    if not @has_passed(from) and @has_passed(to) and not allow_past { return "409 past_date" }
  }

  if not @has_passed(start) and not @servings.is_empty() { return "409 servings_recorded" }
  none
}

fn position(size: Int, pick: Pick) -> Int? {
  if size > 0 { size - 1 - pick % size } else { none }
}

fn Model.play(edit self, party: Party, step: Step) {
  @hold_order()
  match step {
    :sign(signer, counts) => {
      lines = List.filled_by(4, item => (party.item_id(item), Int(counts[item])))
      reply = party.sign(party.sibling(signer), @version, lines.filter(line => line.1 > 0))
      keeps_guarantee = every dish in 0..3 { counts[dish] >= @held[dish] }
      keeps_wine = counts[wine] >= @held[wine]
      if @accepts(reply, signer != 2 and keeps_guarantee and keeps_wine and @servings.is_empty()) {
        @version += 1
        @order = lines.map(line => line.1)
        @is_duck_late = false
        @signed_percent = @service_percent
      }
    }
    :serve(item, quantity) => @serve(party, item, quantity)
    :open(quantity) => @serve(party, wine, quantity)
    :swap(from, to) => @serve(party, to, 1, from)
    :add_duck => if @duck_id is none {
      reply = staff().post("{party.path}/menu", `{"kind":"meal","name":"Duck","price":60}`)
      if @accepts(reply) {
        @duck_id = reply.int_at("id")
        @is_duck_late = @version > 0
      }
    }
    :serve_duck(instead_of) => @serve(party, duck, 1, instead_of)
    :void_serving(pick) => {
      at = position(@servings.size, pick) else return
      id = @servings[at].id
      rest = @servings.filter(each => each.id != id)
      if @accepts(staff().delete("{party.path}/servings/{id}"), @allows(rest)) {
        @servings = rest
        @extras.retain(extra => extra.serving_id != id)
      }
    }
    :request_extra(quantity) => {
      body = "\{\"name\":\"Cake\",\"price\":{extra_price},\"quantity\":{quantity}}"
      reply = staff().post("{party.path}/extras", body)
      if @accepts(reply) {
        @extras.push(Requested {
          id: reply.int_at("id"),
          cost: extra_price * quantity,
          serving_id: none,
        })
      }
    }
    :decide(decider, pick, approves) => {
      at = position(@extras.size, pick) else return
      verb = if approves { "approve" } else { "decline" }
      reply = party.sibling(decider).client.post("{party.path}/extras/{@extras[at].id}/{verb}", "")
      if @accepts(reply, decider != 2 and @extras[at].is_approved is none) {
        @extras[at].is_approved = approves
      }
    }
    :void_extra(pick) => {
      at = position(@extras.size, pick) else return
      if @accepts(staff().delete("{party.path}/extras/{@extras[at].id}")) { _ = @extras.remove(at) }
    }
    :deposit(payer, hundreds) => {
      reply = party.deposit(party.sibling(payer), "{hundreds}00")
      if @accepts(reply) {
        amount: Money = 100
        @deposits.push(Paid { id: reply.int_at("id"), payer, amount: amount * hundreds })
      }
    }
    :void_deposit(pick) => {
      at = position(@deposits.size, pick) else return
      reply = staff().delete("{party.path}/deposits/{@deposits[at].id}")
      if @accepts(reply) { _ = @deposits.remove(at) }
    }
    :set_rates(service, tax) => if @accepts(
      party.set_rates("{percents[service]}", "{percents[tax]}")
    ) {
      @service_percent = percents[service]
      @tax_percent = percents[tax]
    }
    :discount(part, size) => {
      amount = discount_amounts[size - 1]
      reply = party.discount(part_names[part], "{amount}")
      if @accepts(reply) {
        @discounts.push(Given { id: reply.int_at("id"), part, amount })
      }
    }
    :void_discount(pick) => {
      at = position(@discounts.size, pick) else return
      reply = staff().delete("{party.path}/discounts/{@discounts[at].id}")
      if @accepts(reply) { _ = @discounts.remove(at) }
    }
    :move(cutoff, start, allow_past) => {
      reply = party.move(dates[cutoff], dates[start], allow_past: allow_past)
      if @refusal_of_move(cutoff, start, allow_past) is some(expected) {
        expect refusal(reply) == expected
        return
      }

      expect reply.status() == 204
      @cutoff = cutoff
      @start = start
    }
  }
}

fn cents_at(bills: [Reply], path: Str) -> List<Int> {
  bills.map(bill => money_at(bill, path).units)
}

// Hands out the cents one at a time, each to the first of those who are furthest below their due.
fn hand_out(cents: Int, amounts: [Int]) -> List<Int> {
  all = amounts.sum()
  var shares = amounts.map(amount => if all == 0 { 0 } else { cents * amount / all })
  while shares.sum() < cents {
    short_by = List.filled_by(3, at => cents * amounts[at] - shares[at] * all)
    shares[
      short_by.find_where(each => short_by.all(other => other <= each)) else panic("one is")
    ] += 1
  }

  shares
}

// Charges a rate on what the hosts owe together, and shares it by what each of them owes.
fn levy(rate: Percent, owed: [Int]) -> List<Int> {
  hand_out((owed.sum() * rate.units + 50_000) / 100_000, owed)
}

fn added(these: [Int], those: [Int]) -> List<Int> { List.filled_by(3, at => these[at] + those[at]) }

// One part's discounts are used oldest first, until its cents run out.
fn Model.check_taken_off(self, bills: [Reply], part: Int, cents: Int) {
  var left = cents
  for at, given in @discounts {
    if given.part != part { continue }
    used = min(given.amount.units, left)
    left -= used
    expect cents_at(bills, "discounts.{at}.amount") == List.filled(3, given.amount.units)
    expect cents_at(bills, "discounts.{at}.taken_off") == List.filled(3, used)
  }
}

// Goes from each host's share of the four parts to their share of the total.
fn Model.check_sums(self, bills: [Reply]) {
  var off = List.filled(3, 0), owed = List.filled(3, 0), service = List.filled(3, 0)
  service_percent = min(@service_percent, @signed_percent else @service_percent)
  for part, name in part_names {
    if name == "top_up" { service = levy(service_percent, owed) }
    own = cents_at(bills, "share.{name}")
    offered = @discounts.filter(each => each.part == part).sum(each => each.amount.units)
    taken = hand_out(min(offered, own.sum()), own)
    @check_taken_off(bills, part, own.sum())
    off = added(off, taken)
    owed = added(owed, List.filled_by(3, at => own[at] - taken[at]))
  }

  tax = levy(@tax_percent, added(owed, service))
  expect cents_at(bills, "share.discount") == off
  expect cents_at(bills, "share.service") == service and cents_at(bills, "share.tax") == tax
  expect cents_at(bills, "share.total") == added(added(owed, service), tax)
  for bill in bills {
    expect rates_in(bill) == "{service_percent} {@tax_percent}"
    expect List.filled_by(bill.int_at("discounts.size"), i => bill.int_at("discounts.{i}.id"))
      == @discounts.map(each => each.id)
  }
}

fn Model.check_bills(self, party: Party) {
  bills = List.filled_by(3, at => party.bill(party.sibling(at)))
  for at, part in ["meals", "bottles", "extras"] {
    expect bills.sum(bill => money_at(bill, "share.{part}")) == @costs()[at]
  }

  expect money_at(party.statement(), "guarantee_shortfall") == @costs()[0] - @cost_of_plates()
  expect bills.sum(bill => money_at(bill, "share.top_up")) == max(minimum_spend - @costs().sum(), 0)
  @check_sums(bills)

  total = bills.sum(bill => money_at(bill, "share.total"))
  expect money_at(bills[0], "share.bottles") == @costs()[1]  // Ann pays for the wine.
  for payer, bill in bills {
    own = @deposits.filter(each => each.payer == payer)
    expect money_at(bill, "event_total") == total
    expect money_at(bill, "balance_due")
      == money_at(bill, "share.total") - own.sum(each => each.amount)
    expect List.filled_by(bill.int_at("deposits.size"), i => bill.int_at("deposits.{i}.id"))
      == own.map(each => each.id)
    expect bill.int_at("pending_extras.size") == @extras.count(extra => extra.is_approved is none)
  }
}

fn Model.check_dates(self, party: Party) {
  shown = party.cy.client.get(party.path)
  expect time.parse(shown.text_at("cutoff_at")) == time.parse(dates[@cutoff])
  expect time.parse(shown.text_at("starts_at")) == time.parse(dates[@start])
  stage = if @has_passed(@cutoff) { "guaranteed" } else { "planning" }
  expect party.statement().text_at("stage") == if @phase == :settled { "settled" } else { stage }
  guaranteed = if @has_passed(@cutoff) { @order[..wine].sum() } else { @held[..wine].sum() }
  expect party.statement().int_at("meal_counts.guaranteed") == guaranteed
}

fn Model.play_phase(edit self, party: Party, phase: Phase, steps: [Step]) {
  @phase = phase
  for step in steps { @play(party, step) }
  @check_bills(party)
  @check_dates(party)
}

test "the server agrees with a plain model, from the first order until after the settlement" (
  first_rates: [RateIndex; 2],
  first_order: [Ordered; 4],
  planning: [Step; 3],
  guaranteed: [Step; 5],
  dinner: [[Step; 10]; 3],
  afterward: [Step; 5],
) {
  set_time_limit(5m)
  with_server(() => {
    party = book_party("{minimum_spend}")
    var model = Model {}
    model.play(party, :set_rates(first_rates[0], first_rates[1]))
    model.play(party, :sign(0, first_order))
    model.play_phase(party, :planning, planning)
    wait(1h)
    model.play_phase(party, :guaranteed, guaranteed)
    wait(1h)

    // None of another family's records may reach these bills.
    other = party_at_dinner()
    _ = other.serve(other.wine, 7)
    _ = other.deposit(other.ann, "1")
    _ = other.discount("meals", "1")
    _ = other.set_rates("1", "1")
    for steps in dinner { model.play_phase(party, :dinner, steps) }

    for edit extra in model.extras {
      if extra.is_approved is not none { continue }
      _ = party.ann.client.post("{party.path}/extras/{extra.id}/approve", "")
      extra.is_approved = true
    }

    // A drawn step is seldom a postponement, so one is tried on whatever the evening has left.
    model.play_phase(party, :dinner, [:move(model.cutoff, 3, false)])
    if not model.has_passed(model.start) { model.play(party, :move(1, 2, true)) }
    expect party.settle().status() == 204
    model.play_phase(party, :settled, afterward)
  })
}

// A random order is usually refused once anything is held, so these are one away from the last.
data Round { dates: [DateIndex; 2], changes: [(Item, Bool); 2] }

test "the server agrees with the model on which orders may follow any series of moves" (
  rounds: [[Round; 4]; 3],
) {
  set_time_limit(5m)
  with_server(() => {
    party = book_party("{minimum_spend}")
    var model = Model {}
    model.play(party, :sign(0, [2, 2, 2, 2]))
    for at, phase in [Phase.planning, :guaranteed, :dinner] {
      for round in rounds[at] {
        [a, b] = round.dates
        for allow_past in [false, true] {
          model.play_phase(party, phase, [:move(min(a, b), max(a, b), allow_past)])
        }

        for (item, is_raised) in round.changes {
          var counts = copy model.order
          counts[item] += if is_raised { 1 } else { -1 }
          if not 0 <= counts[item] <= 3 { continue }
          model.play(party, :sign(0, [counts[0], counts[1], counts[2], counts[3]]))
        }
      }

      wait(1h)
    }
  })
}
