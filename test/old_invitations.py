#!/usr/bin/env python3
"""Starts the built server on data that was saved before an invitation had a sender. Admin and Bea are
admins, and Fay hasn't accepted. Her link has expired by now, so src/invitations.tests tries those.
Mia's Spring has Hook, Boss and Logo in two languages, and Badge is another closing card."""
import os, pathlib, zipfile
from support.server import ADMIN, Person, server

os.umask(0o077)
with zipfile.ZipFile(pathlib.Path(__file__).parent / "support/before_senders.zip") as saved:
    saved.extractall("old")
SETTINGS, admin = {**ADMIN, "DATA": "old"}, Person("Admin")


def still_invited():
    return [it["name"] for it in admin.call("people/list") if it["is_invited"]]


with server(SETTINGS):
    admin.sign_in()
    assert still_invited() == ["Fay"]
    told = admin.call("people/set_disabled", id=admin.id_of(Person("Bea")), is_disabled=True)
    assert told == [{"name": "Fay", "email": "fay@example.com"}]

with server(SETTINGS):
    assert still_invited() == []

    # That release's orders are also told apart from those that take their place.
    mia, ids = Person("Mia").sign_in(), {it["details"]["name"]: it["id"] for it in admin.call("pieces/list")}
    first, second = mia.own_orders(1), mia.own_orders(2)
    mia.call("orders/cancel", seen=[first])
    assert mia.swap("Spring", ids["Logo"], ids["Badge"]) == mia.swap("Spring", ids["Badge"], ids["Logo"]) == 1
    mia.call("orders/cancel", status=400, seen=[second])
