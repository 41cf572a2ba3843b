#!/usr/bin/env python3
"""Starts the built server on orders that were saved before they had a `since`, which a cancel still
has to tell apart from those that take their place. Mia's Spring has Hook, Boss and Logo in two
languages, and Badge is another closing card."""
from support.server import Person, old_data, server

SETTINGS, mia = old_data("before_senders"), Person("Mia")

with server(SETTINGS):
    mia.sign_in()
    first, second = mia.own_orders(1), mia.own_orders(2)

with server(SETTINGS):
    ids = {it["details"]["name"]: it["id"] for it in mia.call("pieces/list")}
    mia.call("orders/cancel", seen=[first])
    assert mia.swap("Spring", ids["Logo"], ids["Badge"]) == 1
    assert mia.swap("Spring", ids["Badge"], ids["Logo"]) == 1
    mia.call("orders/cancel", status=400, seen=[second])
