#!/usr/bin/env python3
"""Ads are never removed. This gives the built server 400,000 that are done with, and checks that it
still shows the one that's waiting."""
import itertools
from support.server import ADMIN, Person, server

with server(ADMIN):
    admin = Person("Admin").sign_in()

    def add_pieces(kind, count, is_wordless=True):
        return [admin.call("pieces/add", kind=kind,
                           details={"name": f"{kind} {n} {is_wordless}", "is_wordless": is_wordless})
                for n in range(count)]

    def order(opening, scene, closings, languages):
        choice = {"openings": [opening], "scenes": [scene], "closings": closings, "languages": languages}
        admin.call("orders/place", choice=choice, terms={})

    languages = [admin.call("languages/add", name=f"Language {n}") for n in range(20)]
    openings, scenes, closings = add_pieces("opening", 32), add_pieces("scene", 25), add_pieces("closing", 25)
    for batch, (opening, scene) in enumerate(itertools.product(openings, scenes)):
        order(opening, scene, closings, languages)
        numbers = range(batch * 500 + 1, batch * 500 + 501)
        admin.call("orders/cancel", seen=[{"number": n, "terms": {}} for n in numbers])

    [spoken] = add_pieces("opening", 1, is_wordless=False)
    order(spoken, scenes[0], closings[:1], languages[:1])
    board = admin.call("ads/board", shelf="open", only_mine=False)
    assert [ad["number"] for ad in board["ads"]] == [400_001]
    assert [job["finishes"] for job in admin.call("queue/list")["jobs"]] == [1]
