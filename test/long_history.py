#!/usr/bin/env python3
"""Ads are never removed, so those that are done with mustn't fill a request's memory. This gives the
built server 400,000, first canceled and then assembled, and asks every query about one that waits.
Last, it moves, renames, swaps a piece in and cancels a campaign that has 50,000 of them, and cancels
500 that are in 60 campaigns."""
import itertools
from support.server import ADMIN, Person, server

BATCH, BATCHES = 500, 800
WAITING = BATCH * BATCHES + 1  # the number of the last ad
admin = Person("Admin")


def add_piece(kind, name, is_wordless=True):
    return admin.call("pieces/add", kind=kind, details={"name": name, "is_wordless": is_wordless})


def order(opening, scene, closings, languages, **terms):
    choice = {"openings": [opening], "scenes": [scene], "closings": closings, "languages": languages}
    admin.call("orders/place", choice=choice, terms=terms)
    return choice


def batches():
    return (list(range(first, first + BATCH)) for first in range(1, WAITING, BATCH))


def check_every_query(choice, assembled):
    for shelf, listed in [("open", [WAITING]), ("ready", []), ("waiting", [WAITING])]:
        board = admin.call("ads/board", shelf=shelf, only_mine=False)
        assert [ad["number"] for ad in board["ads"]] == listed
        assert dict(board["counts"]) == {"open": 1, "ready": 0, "waiting": 1, "assembled": assembled}
    assert admin.call("ads/board", shelf="assembled", only_mine=True)["ads"] == []
    assert admin.call("ads/sheet", number=WAITING)["ad"]["stage"] == "waiting"
    [job] = admin.call("queue/list")["jobs"]
    assert (job["title"], job["finishes"]) == ("Spoken in Language 0", 1)
    assert admin.call("queue/next_step") == {"make": job}
    assert [it["stage"] for it in admin.call("order_form/preview", choice=choice)] == ["waiting"]
    assert admin.call("people/departure", id=admin.id_of(admin))["leaving_ads"] == 1
    assert admin.campaign("No campaign")["queue"]["jobs"] == [job]
    [campaign] = admin.call("campaigns/list", only_mine=False, with_finished=False)
    assert len(admin.call("campaigns/ads", owner_id=campaign["owner_id"], id=campaign["id"])) == 1
    assert admin.call("campaign_changes/leaving_ads", id=campaign["id"]) == 1
    candidates = admin.call("swaps/candidates", campaign_id=campaign["id"])
    assert [it["name"] for it in candidates if it["is_in_use"]] == ["scene 0", "closing 0", "Spoken"]
    lists = {"pieces": admin.call("pieces/list"), "languages": admin.call("languages/list")}
    assert admin.call("order_form/menu") == {**lists, "campaigns": []}


with server(ADMIN):
    admin.sign_in()
    languages = [admin.call("languages/add", name=f"Language {n}") for n in range(20)]
    openings, scenes, closings = (
        [add_piece(kind, f"{kind} {n}") for n in range(count)]
        for kind, count in [("opening", 32), ("scene", 25), ("closing", 25)])
    for (opening, scene), numbers in zip(itertools.product(openings, scenes), batches()):
        order(opening, scene, closings, languages)
        seen = admin.own_orders(numbers[0])
        admin.call("orders/cancel", seen=[{**seen, "number": n} for n in numbers])

    spoken = add_piece("opening", "Spoken", is_wordless=False)
    choice = order(spoken, scenes[0], closings[:1], languages[:1])
    check_every_query(choice, assembled=0)

    for numbers in batches():
        admin.call("assembly/mark", numbers=numbers)
    check_every_query(choice, assembled=BATCH * BATCHES)

    for opening, scene in itertools.product(openings[:4], scenes):
        order(opening, scene, closings, languages, campaign="Archive")
    admin.change_campaign("Archive", "move", due="2100-01-01")
    admin.change_campaign("Archive", "rename", name="Done")
    done = admin.campaign("Done")["summary"]
    listed = admin.call("campaigns/ads", owner_id=done["owner_id"], id=done["id"])
    assert [ad["due"] for ad in listed] == ["2100-01-01"] * 50_000
    order(spoken, scenes[0], closings[:1], languages[:1], campaign="Done")
    assert admin.swap("Done", scenes[0], scenes[1]) == 1
    admin.call("orders/cancel", seen=[admin.own_orders(WAITING + 1)])
    assert admin.call("campaigns/ads", owner_id=done["owner_id"], id=done["id"]) == listed
    assert admin.cancel_campaign("Done") == 0
    check_every_query(choice, assembled=BATCH * BATCHES)

    for week in range(60):
        order(openings[0], scenes[0], closings, languages, campaign=f"Week {week}", due="2100-01-01")
    last = admin.campaign("Week 59")["summary"]
    listed = admin.call("campaigns/ads", owner_id=last["owner_id"], id=last["id"])
    seen = [{"number": ad["number"], "orders": ad["own_orders"]} for ad in listed]
    admin.call("orders/cancel", seen=seen, campaign_id=last["id"])
    assert len(admin.own_orders(1)["orders"]) == 59
