#!/usr/bin/env python3
"""Fills the built server with as many open ads as it will take, and checks that its screens answer."""
import itertools
from support.server import ADMIN, Person, server

admin = Person("Admin")


def add_piece(kind, n):
    return admin.call("pieces/add", kind=kind, details={"name": f"{kind} {n}"})


with server(ADMIN):
    admin.sign_in()
    languages = [admin.call("languages/add", name=f"Language {n}") for n in range(20)]
    openings, scenes, closings = (
        [add_piece(kind, n) for n in range(count)]
        for kind, count in [("opening", 20), ("scene", 16), ("closing", 25)])
    for opening, scene in itertools.product(openings, scenes):
        choice = {"openings": [opening], "scenes": [scene], "closings": closings, "languages": languages}
        admin.send("orders/place", choice=choice, terms={})
    assert admin.call("queue/list")["waiting_ads"] == 10_000
