#!/usr/bin/env python3
"""Starts the built server on data that was saved when a campaign was only a label. Max had ordered
#1 with no label. Mia then ordered #2 for "Spring", due 2030-03-20, and later #1 for "spring ", due
2030-03-10. Last, Max ordered #2 for "SPRING", due 2030-04-01. Both ads are waiting."""
from support.server import Person, old_data, server

SETTINGS, mia = old_data("before_campaigns"), Person("Mia")


def ads():
    return [(ad["number"], ad["marketers"], ad["campaigns"], ad.get("due"))
            for ad in mia.call("ads/board", shelf="waiting", only_mine=False)["ads"]]


for _ in range(2):
    with server(SETTINGS):
        mia.sign_in()
        assert ads() == [(1, "Max, Mia", "Spring", "2030-03-10"),
                         (2, "Max, Mia", "SPRING, Spring", "2030-03-20")]
        listed = mia.call("campaigns/list", only_mine=False, with_finished=True)
        assert [(it["owner"], it["title"], it["tally"]["waiting"], it["tally"].get("due"))
                for it in listed] == [("Mia", "Spring", 2, "2030-03-10"),
                                      ("Max", "SPRING", 1, "2030-04-01"), ("Max", "No campaign", 1, None)]
        hers = mia.call("campaigns/ads", owner_id=listed[0]["owner_id"], id=listed[0]["id"])
        assert [ad["due"] for ad in hers] == ["2030-03-10", "2030-03-20"]

with server(SETTINGS):
    choice = mia.call("ads/sheet", number=1)["choice"]
    assert mia.call("orders/place", choice=choice, terms={"campaign": "spring"})["repeated"] == 1
    mia.call("orders/cancel", seen=[mia.own_orders(2)])
    mia.change_campaign("Spring", "move")

# The spelling outlasts the order that it came from.
with server(SETTINGS):
    assert ads() == [(1, "Max, Mia", "Spring", None), (2, "Max", "SPRING", "2030-04-01")]
