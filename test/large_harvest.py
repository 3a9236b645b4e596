#!/usr/bin/env python3
"""Has the built server divide the most that it allows of 30 crops, and checks and marks every basket."""

import datetime
import json
import os
import pathlib
import re
import subprocess
import time
import urllib.request

CROPS, UNITS, MEMBERS = 30, 999, 10
LOG = pathlib.Path("server.log")
SETTINGS = {
    "ADMIN_EMAIL": "admin@example.com",
    "ADMIN_PASSWORD": "a-password",
    "SMTP": "log",
}


class Client:
    def __init__(self):
        self.opener = urllib.request.build_opener(
            urllib.request.ProxyHandler({}), urllib.request.HTTPCookieProcessor()
        )

    def call(self, export, **arguments):
        request = urllib.request.Request(
            f"{os.environ['URL']}/_calls/{export}",
            json.dumps(arguments).encode(),
            {"content-type": "application/json"},
        )
        with self.opener.open(request, timeout=60) as reply:
            return json.load(reply)


def wait_for_log(pattern, count=1):
    """Returns the last match, once the server has logged that many."""
    for _ in range(600):
        matches = re.findall(pattern, LOG.read_text())
        if len(matches) >= count:
            return matches[-1]
        time.sleep(0.1)
    raise TimeoutError(f"The server never logged {pattern}:\n{LOG.read_text()}")


def signed_in(email):
    client = Client()
    client.call("account/sign_in", email=email, password="a-password")
    return client


def invited(admin, number):
    email = f"member{number}@example.com"
    admin.call("people/invite", name=f"Member {number}", email=email, role="member")
    code = wait_for_log(r"/reset#([\w-]+)", count=number)
    Client().call("reset/set_password", code=code, password="a-password")
    return signed_in(email)


def divide(admin, members, days_ahead):
    """Confirms a week, and returns how many units and extras each basket has."""
    day = (datetime.date.today() + datetime.timedelta(days_ahead)).isoformat()
    week_id = admin.call("weeks/open", details={"day": day})
    for line in admin.call("weeks/plan")["harvest"]:
        admin.call("weeks/set_count", id=week_id, seen=line, screen=1, count=UNITS)
    for member in members:
        member.call("this_week/answer", week_id=week_id, day=day, is_coming=True)

    proposal = admin.call("dividing/preview")["ready"]["proposal"]
    started = time.monotonic()
    admin.call("dividing/confirm", seen=proposal)
    print(f"Confirming took {time.monotonic() - started:.2f} s.")

    return [
        tuple(sum(portion[field] for portion in basket["portions"]) for field in ("count", "extras"))
        for basket in admin.call("baskets/latest")["outcome"]["baskets"]
    ]


def mark_every_basket(admin):
    """Marks the latest week's baskets as not collected, and takes the marks off again."""
    week, record = admin.call("baskets/latest"), admin.call("record/of_season")
    started = time.monotonic()
    for revision, is_uncollected in enumerate([True, False]):
        for basket in week["outcome"]["baskets"]:
            admin.call(
                "basket_marks/set",
                week_id=week["id"],
                member_id=basket["member_id"],
                seen=revision,
                screen=revision,
                is_uncollected=is_uncollected,
            )
        came = sum(member["weeks_came"] for member in admin.call("record/of_season")["members"])
        assert came == MEMBERS * (len(record["weeks"]) - is_uncollected), came
        assert admin.call("baskets/of_week", id=week["id"])["outcome"] == week["outcome"]
    print(f"Marking and unmarking took {time.monotonic() - started:.2f} s.")
    assert admin.call("record/of_season") == record


def divide_large_harvest():
    admin = signed_in("admin@example.com")
    crop_ids = [admin.call("crops/add", details={"name": f"Crop {i}"}) for i in range(CROPS)]
    members = [invited(admin, number) for number in range(1, MEMBERS + 1)]
    for member in members:
        for crop_id in crop_ids:
            member.call("rankings/add", crop_id=crop_id)

    sizes = divide(admin, members, 0)
    assert sizes == [(CROPS * UNITS // MEMBERS, 0)] * MEMBERS, sizes

    # The most rounds there can be: everyone wants one of each, and one member takes the rest.
    for crop_id in crop_ids:
        for member in members:
            member.call("rankings/change_limit", crop_id=crop_id, change={"set": 1})
        members[0].call("rankings/change_limit", crop_id=crop_id, change={"take_extras": True})

    sizes, spare = sorted(divide(admin, members, 7)), CROPS * (UNITS - MEMBERS)
    assert sizes == [(CROPS, 0)] * (MEMBERS - 1) + [(CROPS + spare, spare)], sizes
    mark_every_basket(admin)


with LOG.open("w") as log:
    server = subprocess.Popen(
        [os.environ["PROGRAM"]], env=os.environ | SETTINGS, stdout=log, stderr=log
    )
    try:
        wait_for_log("listening on")
        divide_large_harvest()
    finally:
        server.terminate()
        server.wait()
