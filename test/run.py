#!/usr/bin/env python3
# Runs a whole buyback on the built server, with real sockets and files, and kills the server while
# the offers wait. After the closing it pages through the lists, corrects a grant that was sold from,
# recovers a password, and has a new finance account take over.
#
# Every employee has the most grants and tiers allowed, and EMPLOYEES says how many there are. This
# runs in an empty folder, with the program's path in PROGRAM and a free port in PORT.
import http.client
import json
import os
import random
import subprocess
import time
from concurrent.futures import ThreadPoolExecutor
from datetime import datetime, timezone
from decimal import Decimal
from pathlib import Path

PORT = int(os.environ["PORT"])
EMPLOYEES = int(os.environ.get("EMPLOYEES", 12))
SETTINGS = {"TIME_ZONE": "America/Los_Angeles"}
GRANTS, GRANT_SHARES, TIERS = 50, 50_000, 10
BUDGET = 1_000_000_000_000

# The usual floor is above every ask, and with the most employees the budget can't buy all that's
# offered there. With a floor of 0, which is left out, the search has to try every ask.
MIN_PRICE = int(os.environ.get("MIN_PRICE", 250))

# Each of these has to be worked out, but none lowers an allowance, so the closing has the most to do.
LIMITS = {"max_shares": 1_000_000_000, "max_percent": 100, "hold_months": 120, "leavers_may_sell": True}


def start(finance_name="finance"):
    server = subprocess.Popen(
        [os.environ["PROGRAM"]],
        env=os.environ | SETTINGS | {"FINANCE_NAME": finance_name, "FINANCE_PASSWORD": f"{finance_name} password"},
        stdout=subprocess.PIPE,
        stderr=open("server.log", "a"),
    )
    assert server.stdout.readline(), "the server didn't start"
    return server


def call(token, method, path, body=None, status=None):
    connection = http.client.HTTPConnection("127.0.0.1", PORT, timeout=60)
    headers = {"Content-Type": "application/json"}
    if token:
        headers["Authorization"] = f"Bearer {token}"
    connection.request(method, path, None if body is None else json.dumps(body), headers)
    response = connection.getresponse()
    text = response.read()
    connection.close()
    is_expected = response.status == status if status else response.status < 300
    assert is_expected, (method, path, response.status, text)
    return json.loads(text, parse_float=Decimal) if text else None


def log_in(name):
    return call(None, "POST", "/login", {"name": name, "password": f"{name} password"})["token"]


def for_each_employee(work):
    with ThreadPoolExecutor(4) as pool:
        return list(pool.map(work, range(EMPLOYEES)))


def hire(number):
    name = f"employee{number}"
    invitation = call(finance, "POST", "/employees", {"name": name})
    joined = call(None, "POST", "/join", {"code": invitation["code"], "password": f"{name} password"})
    recovery_codes[name] = joined["recovery_code"]
    schedule = {"shares": GRANT_SHARES, "starts_on": "2005-01-31", "months": 48, "cliff_months": 12}
    for grant in range(GRANTS):
        call(finance, "PUT", f"/employees/{invitation['id']}/grants/{grant:064}", schedule)
    call(finance, "PUT", f"/employees/{invitation['id']}/departure", {"left_on": "2020-01-31"})
    return log_in(name)


# Every asking price is different, and the budget is never used up before the last. With MIN_PRICE=0
# that's the slowest case, since the search tries them all. Under the usual floor it tries only the
# floor. Either way, nearly every grant is sold from.
def offer_of(number):
    cents = [1 + number * TIERS + tier for tier in range(TIERS)]
    tiers = [{"price": price / 100, "shares": GRANTS * GRANT_SHARES // TIERS} for price in cents]
    return {"tiers": tiers, "minimum": random.Random(number).randrange(GRANTS * GRANT_SHARES // 2)}


def check_allowances():
    started = time.time()
    page = call(finance, "GET", f"{buyback}/allowances?limit=200")
    print(f"a page of allowances took {time.time() - started:.2f} s")
    assert page["shares"] == EMPLOYEES * GRANTS * GRANT_SHARES
    assert len(read_all(f"{buyback}/allowances", "allowances")) == EMPLOYEES
    limit = f"{buyback}/limits/{page['allowances'][0]['employee']}"
    assert call(finance, "PUT", limit, {"max_shares": 1_000_000_000})["limited_by"] == "vesting"


def check_statement(number):
    statement = call(tokens[number], "GET", f"{buyback}/statement")
    offer, shares = offer_of(number), statement["shares"]
    willing = [tier for tier in offer["tiers"] if Decimal(str(tier["price"])) <= statement["price"]]
    assert shares <= sum(tier["shares"] for tier in willing)
    assert shares == 0 or shares >= offer["minimum"]
    assert shares == sum(lot["shares"] for lot in statement["lots"])
    assert statement["proceeds"] == shares * statement["price"]
    assert statement["price"] == max(MIN_PRICE, Decimal(EMPLOYEES * TIERS) / 100)
    return statement["proceeds"]


def read_all(path, name):
    items, start = [], ""
    while start is not None:
        page = call(finance, "GET", f"{path}?limit=200&from={start}")
        items += page[name]
        start = page.get("next")
    return items


# Doubles a grant that's been sold from, and makes it the newest. The list of sales stays as it was.
def check_correction(sales):
    employee, lot = sales[0]["employee"], sales[0]["lots"][0]
    schedule = {"shares": 2 * GRANT_SHARES, "starts_on": "2006-01-31", "months": 48}
    newest = call(finance, "PUT", f"/employees/{employee}/grants/{lot['grant']}", schedule)["grants"][-1]
    assert (newest["name"], newest["sold"]) == (lot["grant"], lot["shares"])
    assert read_all(f"{buyback}/sales", "sales") == sales


def check_takeover():
    assert len(call(log_in("successor"), "GET", "/employees?limit=1")["employees"]) == 1
    call(finance, "GET", "/employees", status=401)


# This uses real password hashes, and the longest password allowed.
def check_recovery(name):
    form = {"name": name, "recovery_code": recovery_codes[name], "new_password": "p" * 4096}
    recovery_codes[name] = call(None, "POST", "/recover", form)["recovery_code"]
    call(None, "POST", "/login", {"name": name, "password": form["new_password"]})
    saved = b"".join(path.read_bytes() for path in [Path("server.log"), *Path("data").iterdir()])
    for code in [form["recovery_code"], recovery_codes[name]]:
        assert code.encode() not in saved and bytes.fromhex(code) not in saved


recovery_codes = {}
server = start()
try:
    finance = log_in("finance")
    tokens = for_each_employee(hire)

    closing_time = time.time() + 10 + EMPLOYEES / 100
    closes_at = datetime.fromtimestamp(closing_time, timezone.utc).isoformat()
    terms = {"budget": BUDGET, "max_price": BUDGET, "min_price": MIN_PRICE or None, "closes_at": closes_at}
    opened = call(finance, "POST", "/buybacks", terms | LIMITS)
    buyback = f"/buybacks/{opened['id']}"
    for_each_employee(lambda number: call(tokens[number], "PUT", f"{buyback}/offer", offer_of(number)))
    check_allowances()

    server.kill()
    server.wait()
    server = start()
    while call(finance, "GET", buyback)["status"] != "closed":
        assert time.time() < closing_time + 60, "the buyback didn't close"
        time.sleep(0.02)
    print(f"{EMPLOYEES} offers were settled {time.time() - closing_time:.2f} s after closing")

    sales = call(finance, "GET", f"{buyback}/sales?limit=200")
    assert 0 < sum(for_each_employee(check_statement)) == sales["spent"] <= BUDGET
    print(f"{sales['shares']} shares were bought at {sales['price']}")

    listed = read_all(f"{buyback}/sales", "sales")
    assert sum(sale["proceeds"] for sale in listed) == sales["spent"]
    assert len(read_all("/employees", "employees")) == EMPLOYEES
    check_correction(listed)
    check_recovery("employee0")

    server.kill()
    server.wait()
    server = start("successor")
    check_takeover()

    server.terminate()
    assert server.wait(30) == 0, "the server didn't stop cleanly"
finally:
    server.kill()
