#!/usr/bin/env python3
"""Fills one event to every quota through two copies of the server at once, and checks its bills."""
import http.client
import json
import os
import subprocess
import time
from concurrent.futures import ThreadPoolExecutor
from decimal import Decimal

ADMIN = "the-admin-token-for-this-script"
PORTS = [int(os.environ["PORT"]) + offset for offset in range(2)]
HOSTS, ITEMS, VERSIONS, SERVINGS, EXTRAS, DEPOSITS = 50, 200, 1000, 5000, 2000, 1000
PRICE, QUANTITY, DEPOSIT = Decimal("99999.99"), 10_000, 100_000_000
DISCOUNTS, DISCOUNT = 100, Decimal("99999999.99")
SERVICE, TAX = Decimal("49.999"), Decimal("49.997")
PARTS = ["meals", "bottles", "extras", "top_up"]


def call(method, path, body=None, token=ADMIN, status=200, copy=0):
    connection = http.client.HTTPConnection("127.0.0.1", PORTS[copy % 2], timeout=60)
    headers = {"authorization": f"Bearer {token}", "content-type": "application/json"}
    connection.request(method, path, body and json.dumps(body, default=float), headers)
    reply = connection.getresponse()
    text = reply.read()
    connection.close()
    assert reply.status == status, (method, path, reply.status, text)
    return json.loads(text, parse_float=Decimal) if text else None


def post(path, body=None, status=201, **options):
    return call("POST", path, body, status=status, **options)


def at_once(count, work):
    with ThreadPoolExecutor(8) as pool:
        return list(pool.map(work, range(count)))


def fill(path, quota, body_of):
    ids = at_once(quota, lambda n: post(path, body_of(n), copy=n)["id"])
    assert post(path, body_of(0), status=409)["code"] == "too_many"
    return ids


def wait_until_ready(copy):
    for _ in range(600):
        try:
            return call("GET", "/events", copy=copy)
        except OSError:
            time.sleep(0.1)
    raise SystemExit("the server didn't start")


def prorate(whole, amounts):
    """Splits cents by the largest remainder, and then in favor of the earliest."""
    exact = [divmod(whole * amount, sum(amounts) or 1) for amount in amounts]
    by_loss = sorted(range(HOSTS), key=lambda n: -exact[n][1])
    rounded_up = by_loss[:whole - sum(share for share, _ in exact)]
    return [share + (n in rounded_up) for n, (share, _) in enumerate(exact)]


def levy(rate, amounts):
    return prorate((sum(amounts) * int(rate * 1000) + 50_000) // 100_000, amounts)


def added(*columns):
    return [sum(row) for row in zip(*columns)]


def check_sums(shares):
    """Goes from the hosts' four parts to their totals, in integers that can't overflow."""
    cents = {name: [int(share[name] * 100) for share in shares] for name in shares[0]}
    offered = int(DISCOUNT * 100) * DISCOUNTS // len(PARTS)
    off = [prorate(min(offered, sum(cents[part])), cents[part]) for part in PARTS]
    left = [added(cents[part], [-each for each in taken]) for part, taken in zip(PARTS, off)]
    service = levy(SERVICE, added(*left[:3]))
    tax = levy(TAX, added(*left, service))
    assert (cents["discount"], cents["service"], cents["tax"]) == (added(*off), service, tax)
    assert cents["total"] == added(*left, service, tax)


def check_largest_event():
    name = "\N{BOTTLE WITH POPPING CORK}" * 100
    ids = [post("/accounts", {"name": name, "role": "customer"})["id"] for _ in range(HOSTS)]
    tokens = [post(f"/accounts/{id}/token")["token"] for id in ids]
    hosts = [
        {"account_id": id, "is_authorized": True, "meals_weight": 10_000 - n,
         "bottles_weight": 1, "extras_weight": n}
        for n, id in enumerate(ids)
    ]
    earlier, past, future = "2019-01-01T18:00:00Z", "2020-01-01T18:00:00Z", "9999-12-31T18:00:00Z"
    booking = {"name": name, "starts_at": past, "cutoff_at": past, "minimum_spend": 100_000_000}
    event = f"/events/{post('/events', {**booking, 'hosts': hosts})['id']}"
    call("PUT", f"{event}/hosts", {"hosts": hosts[::-1]}, status=204)

    def set_rates(service, tax):
        call("PUT", f"{event}/rates", {"service_percent": service, "tax_percent": tax}, status=204)

    def move(to, status=204, copy=0):
        dates = {"starts_at": to, "cutoff_at": to, "allow_past": to == past}
        return call("PUT", f"{event}/dates", dates, status=status, copy=copy)

    set_rates(50, 50)
    dishes = fill(f"{event}/menu", ITEMS, lambda n: {"kind": "meal", "name": name, "price": PRICE})
    lines = [{"item_id": id, "quantity": QUANTITY} for id in dishes]
    for version in range(VERSIONS + 1):
        order = {"replaces_version": version, "lines": lines}
        post(f"{event}/orders", order, token=tokens[0], status=201 if version < VERSIONS else 409)

        # The later half of the versions are compared with floors of the largest size.
        if version == VERSIONS // 2:
            move(future, copy=1)
            fewer = {"replaces_version": version + 1, "lines": lines[1:]}
            assert post(f"{event}/orders", fewer, token=tokens[0], status=409)["code"] == "guaranteed"

    counts = call("GET", f"{event}/statement")["meal_counts"]
    assert counts["guaranteed"] == ITEMS * QUANTITY
    at_once(16, lambda n: move(future if n % 4 < 2 else past, copy=n))
    move(past)
    set_rates(0, 0)
    servings = fill(f"{event}/servings", SERVINGS, lambda n: lines[n % ITEMS])

    # The last serving gives way to a swap, which feeds nobody new.
    call("DELETE", f"{event}/servings/{servings[-1]}", status=204)
    post(f"{event}/servings", {**lines[0], "replaces_item_id": dishes[1]})
    for_meals = PRICE * QUANTITY * (SERVINGS - 1)

    extra = {"name": name, "price": PRICE, "quantity": QUANTITY}
    extras = fill(f"{event}/extras", EXTRAS, lambda n: extra)
    fill(f"{event}/deposits", DEPOSITS, lambda n: {"account_id": ids[n % HOSTS], "amount": DEPOSIT})

    def bill(n):
        return call("GET", f"{event}/bills/{ids[n]}", token=tokens[n], copy=n)

    assert len(bill(0)["pending_extras"]) == EXTRAS
    assert bill(0)["event_total"] == for_meals
    at_once(EXTRAS, lambda n: post(
        f"{event}/extras/{extras[n]}/approve", token=tokens[n % HOSTS], status=204, copy=n))
    assert bill(0)["event_total"] == for_meals + PRICE * QUANTITY * EXTRAS

    set_rates(SERVICE, TAX)
    fill(f"{event}/discounts", DISCOUNTS,
         lambda n: {"name": name, "part": PARTS[n % len(PARTS)], "amount": DISCOUNT})
    unmoved = at_once(HOSTS, bill)
    at_once(16, lambda n: move(past if n % 4 < 2 else earlier, copy=n))
    assert move(future, status=409)["code"] == "servings_recorded"
    post(f"{event}/settle", status=204)
    assert move(future, status=409)["code"] == "settled"

    bills = at_once(HOSTS, bill)
    assert bills == [{**each, "stage": "settled"} for each in unmoved]
    charges = call("GET", f"{event}/statement")["charges"]
    assert [charges[part] for part in PARTS] == [for_meals, 0, PRICE * QUANTITY * EXTRAS, 0]
    check_sums([each["share"] for each in bills])
    for field, amount in charges.items():
        assert sum(each["share"][field] for each in bills) == amount
    assert sum(each["balance_due"] for each in bills) == charges["total"] - DEPOSITS * DEPOSIT
    assert len(bills[0]["discounts"]) == DISCOUNTS
    assert sum(each["taken_off"] for each in bills[0]["discounts"]) == charges["discount"]


servers = [
    subprocess.Popen(
        [os.environ["PROGRAM"]], env={**os.environ, "PORT": str(port), "ADMIN_TOKEN": ADMIN})
    for port in PORTS
]
try:
    for copy in range(2):
        wait_until_ready(copy)
    check_largest_event()
finally:
    for server in servers:
        server.terminate()
        server.wait()
