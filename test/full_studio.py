#!/usr/bin/env python3
"""Fills the built server with as many open ads as it will take, with the longest names allowed. It
tries each limit at its edge, alone and with several people at once, and checks that the screens
answer. Each part has a studio of its own."""
import contextlib, itertools, tempfile, time
from concurrent.futures import ThreadPoolExecutor
from support.server import ADMIN, Person, mail_relay, server

OWN_LIMIT = "One person can have at most 10,000 orders for open ads."
STUDIO_LIMIT = "The studio can have at most 40,000 open ads."


def longest(n, size=60):
    return chr(0x1F600 + n // 64) + chr(0x1F600 + n % 64) + "🐉" * (size - 2)


class Studio:
    """Its ads come in batches of 500, which are 25 closing cards in 20 languages."""

    def __init__(self, is_wordless, marketers, restart):
        self.restart = restart
        self.admin = Person("Admin").sign_in()
        self.artist = self.admin.invite("Ada", "artist")
        self.marketers = [self.admin.invite(f"M{n}", "marketer", shown_as=longest(n, 100))
                          for n in range(marketers)]
        self.languages = [self.artist.call("languages/add", name=longest(n)) for n in range(20)]
        openings, scenes, self.closings = (
            [self.artist.call("pieces/add", kind=kind,
                              details={"name": longest(n), "is_wordless": is_wordless})
             for n in range(count)]
            for kind, count in [("opening", 20), ("scene", 16), ("closing", 25)])
        self.batches = list(itertools.product(openings, scenes))

    def order(self, marketer, batch, count=500, **terms):
        """Orders 1 ad of a batch, or a multiple of 20. Returns the receipt, or why it was refused."""
        opening, scene = self.batches[batch]
        choice = {"openings": [opening], "scenes": [scene], "languages": self.languages[:count],
                  "closings": self.closings[:max(1, count // 20)]}
        status, body = marketer.send(
            "orders/place", choice=choice, terms={"campaign": longest(batch), **terms})
        assert status in (200, 400), (status, body)
        return body if status == 200 else body["message"]

    def fill(self, marketer, batches):
        for batch in batches:
            assert self.order(marketer, batch) == receipt(500)

    def open_ads(self, marketer=None):
        board = (marketer or self.artist).call("ads/board", shelf="assembled", only_mine=bool(marketer))
        return dict(board["counts"])["open"]

    def check_screens(self, waiting, pieces=61):
        start = time.monotonic()
        assert len(self.artist.call("ads/board", shelf="open", only_mine=False)["ads"]) == waiting
        queue = self.artist.call("queue/list")
        assert queue["waiting_ads"] == waiting
        assert self.artist.call("queue/next_step") == {"make": queue["jobs"][0]}
        assert len(self.artist.call("pieces/list")) == pieces
        listed = self.artist.call("campaigns/list", only_mine=False, with_finished=False)
        assert sum(it["tally"]["waiting"] for it in listed) == waiting
        first = listed[0]
        queue = self.artist.call("campaigns/sheet", owner_id=first["owner_id"], id=first["id"])["queue"]
        assert len(queue["jobs"]) == first["tally"]["videos"]
        assert len(campaign_ads(self.artist, first)) == first["tally"]["waiting"]
        print(f"The screens took {time.monotonic() - start:.2f} s with {waiting} waiting ads.")


@contextlib.contextmanager
def new_studio(is_wordless=False, marketers=1):
    with tempfile.TemporaryDirectory(dir=".") as data, mail_relay() as mail:
        with contextlib.ExitStack() as running:
            def restart():
                running.close()
                running.enter_context(server({**ADMIN, **mail, "DATA": data}))

            restart()
            yield Studio(is_wordless, marketers, restart)


def campaign_ads(person, summary):
    return person.call("campaigns/ads", owner_id=summary["owner_id"], id=summary["id"])


def receipt(placed, repeated=0, brought_forward=0):
    return {"placed": placed, "repeated": repeated, "brought_forward": brought_forward}


def at_once(calls):
    with ThreadPoolExecutor(len(calls)) as pool:
        return list(pool.map(lambda call: call(), calls))


def one_marketer_keeps_ordering():
    with new_studio() as studio:
        [mia] = studio.marketers
        with ThreadPoolExecutor(8) as pool:
            answers = list(pool.map(lambda batch: studio.order(mia, batch), range(320)))
        assert answers.count(receipt(500)) == 20
        assert answers.count(f"{OWN_LIMIT} No more ads fit.") == 300
        studio.check_screens(waiting=10_000)


def one_marketer_reaches_her_limit():
    with new_studio(is_wordless=True) as studio:
        [mia], artist = studio.marketers, studio.artist
        studio.fill(mia, range(19))
        assert studio.order(mia, 19, 100) == receipt(100)
        assert studio.order(mia, 20) == f"{OWN_LIMIT} 400 more ads fit."
        assert studio.open_ads(mia) == 9_600
        artist.call("ads/sheet", status=404, number=9_601)
        assert studio.order(mia, 20, 400, due="2100-03-20") == receipt(400)
        assert studio.order(mia, 20, 1, due="2100-03-05") == receipt(0, 1, brought_forward=1)
        assert studio.order(mia, 21, 1) == f"{OWN_LIMIT} No more ads fit."

        artist.call("assembly/mark", numbers=[1])
        assert studio.order(mia, 21, 20) == f"{OWN_LIMIT} 1 more ad fits."
        assert studio.order(mia, 21, 1) == receipt(1)
        artist.call("assembly/take_back", seen=artist.call("ads/sheet", number=1)["assembled"])
        assert studio.open_ads(mia) == 10_001

        # She's over the limit, which only stops an order that would take her further.
        assert studio.order(mia, 22, 1) == f"{OWN_LIMIT} No more ads fit."
        assert studio.order(mia, 0, due="2100-03-05") == receipt(0, 500, brought_forward=500)
        assert studio.order(studio.admin, 22, 1) == receipt(1)
        assert studio.order(mia, 22, 1) == f"{OWN_LIMIT} No more ads fit."
        artist.call("assembly/mark", numbers=[10_002])
        assert studio.order(mia, 22, 1) == receipt(1)


def an_ad_in_two_campaigns_counts_twice():
    with new_studio() as studio:
        [mia] = studio.marketers
        for batch in range(20):
            count = 500 if batch < 19 else 100
            assert studio.order(mia, batch, count, campaign="Spring", due="2100-03-20") == receipt(count)
        launch = {"campaign": "Launch", "due": "2100-03-05"}
        assert studio.order(mia, 0, **launch) == f"{OWN_LIMIT} 400 more ads fit."
        assert studio.order(mia, 0, 400, **launch) == receipt(400)
        assert studio.order(mia, 0, 400, **launch) == receipt(0, 400)
        assert studio.order(mia, 0, 1, campaign="Easter") == f"{OWN_LIMIT} No more ads fit."
        assert studio.open_ads() == 9_600

        mia.change_campaign("Spring", "move", due="2100-05-01")
        for title, count, due in [("Spring", 9_600, "2100-05-01"), ("Launch", 400, "2100-03-05")]:
            assert [ad["due"] for ad in campaign_ads(mia, mia.campaign(title)["summary"])] == [due] * count
        assert mia.cancel_campaign("Spring") == 9_200
        assert studio.open_ads() == 400


def several_order_the_last_ads_at_once():
    with new_studio(marketers=8) as studio:
        for n, marketer in enumerate(studio.marketers):
            studio.fill(marketer, range(n, 78, 8))
        answers = at_once([lambda n=n, it=it: studio.order(it, 100 + n, 400)
                           for n, it in enumerate(studio.marketers)])
        assert answers.count(receipt(400)) == 2
        assert answers.count(f"{STUDIO_LIMIT} 200 more ads fit.") == 6
        assert studio.open_ads() == 39_800

        # An order that's over both limits is told of the one that leaves less room.
        studio.fill(studio.admin, range(19))
        assert studio.order(studio.admin, 19, 200) == receipt(200)
        assert studio.order(studio.admin, 200) == f"{STUDIO_LIMIT} 200 more ads fit."
        assert studio.order(studio.admin, 20, 200) == receipt(200)
        assert studio.order(studio.admin, 200) == f"{OWN_LIMIT} 100 more ads fit."


def the_studio_is_full():
    with new_studio(marketers=5) as studio:
        *four, fifth = studio.marketers
        for n, marketer in enumerate(four):
            studio.fill(marketer, range(20 * n, 20 * n + 20))
        studio.check_screens(waiting=40_000)
        assert studio.order(fifth, 80, 1) == f"{STUDIO_LIMIT} No more ads fit."
        assert studio.order(fifth, 79, 1) == receipt(1)

        admin, leaver = studio.admin, studio.admin.id_of(four[0])
        assert admin.set_aside(four[0]) == 10_000
        assert studio.order(fifth, 80, 1) == receipt(1)
        people = admin.call("people/list")
        for refusal in [admin.call("people/bring_back", status=400, id=leaver),
                        admin.call("people/set_disabled", status=400, id=leaver, is_disabled=False)]:
            assert refusal["message"] == (
                "Bringing their orders back would make 40,001 open ads, "
                "and the studio can have at most 40,000.")
        assert admin.call("people/list") == people and studio.open_ads() == 30_001

        # With one of the leaver's ads open anyway, theirs add 9,999, which is still one too many.
        assert studio.order(fifth, 0, 1) == receipt(1)
        admin.call("people/bring_back", status=400, id=leaver)
        fifth.call("orders/cancel", seen=[fifth.own_orders(40_001)])

        # There's now room for the leaver's orders or for a new ad, but not for both.
        (brought_back, _), ordered = at_once([lambda: admin.send("people/bring_back", id=leaver),
                                              lambda: studio.order(fifth, 81, 1)])
        assert (brought_back, ordered, studio.open_ads()) in [
            (200, f"{STUDIO_LIMIT} No more ads fit.", 40_000), (400, receipt(1), 30_002)]


def the_studio_is_over_its_limit():
    with new_studio(is_wordless=True, marketers=5) as studio:
        (*four, fifth), admin, artist = studio.marketers, studio.admin, studio.artist
        studio.fill(fifth, [80])
        artist.call("assembly/mark", numbers=list(range(1, 501)))
        for n, marketer in enumerate(four):
            studio.fill(marketer, range(20 * n, 20 * n + 20))
        artist.call("assembly/take_back", seen=artist.call("ads/sheet", number=1)["assembled"])
        studio.restart()
        assert studio.open_ads() == 40_001
        assert studio.order(admin, 81, 1) == f"{STUDIO_LIMIT} No more ads fit."

        # None of this raises the studio's count.
        assert studio.order(admin, 80) == receipt(500)
        assert admin.set_aside(fifth) == 0
        admin.call("people/set_disabled", id=admin.id_of(fifth), is_disabled=False)
        assert studio.open_ads(fifth.sign_in()) == 1


def swaps_in_a_full_studio():
    with new_studio(is_wordless=True, marketers=5) as studio:
        (mia, *three, fifth), artist = studio.marketers, studio.artist
        batches = range(0, 320, 16)  # These all have the first scene.
        scenes = [scene for _, scene in studio.batches[:16]]
        for batch in batches:
            assert studio.order(mia, batch, campaign="Spring") == receipt(500)
        for n, marketer in enumerate(three):
            studio.fill(marketer, [batch + 1 + n for batch in batches])

        # She and the studio are both at their limits, and this raises neither count.
        start = time.monotonic()
        assert mia.swap("Spring", scenes[0], scenes[4]) == 10_000
        print(f"A swap of 10,000 ads took {time.monotonic() - start:.2f} s.")
        assert (studio.open_ads(mia), studio.open_ads()) == (10_000, 40_000)

        # Someone else's order keeps one of the old ads open.
        assert studio.order(fifth, 4, 1) == receipt(1)
        spring = mia.campaign("Spring")
        ads = campaign_ads(mia, spring["summary"])
        assert mia.swap("Spring", scenes[4], scenes[5]) == (
            "This swap would make 40,001 open ads, and the studio can have at most 40,000.")
        assert mia.campaign("Spring") == spring and campaign_ads(mia, spring["summary"]) == ads
        artist.call("ads/sheet", status=404, number=50_001)

        # There's room for the swap or for a new ad, but not for both.
        artist.call("assembly/mark", numbers=[10_001])
        swapped, ordered = at_once([lambda: mia.swap("Spring", scenes[4], scenes[5]),
                                    lambda: studio.order(fifth, 6, 1)])
        assert (swapped == 10_000) != (ordered == receipt(1)) and studio.open_ads() == 40_000


def swaps_over_both_limits():
    with new_studio(is_wordless=True, marketers=4) as studio:
        mia, artist = studio.marketers[0], studio.artist
        assert studio.order(mia, 80, 1, campaign="Spring") == receipt(1)
        artist.call("assembly/mark", numbers=[1])
        for n, marketer in enumerate(studio.marketers):
            studio.fill(marketer, range(20 * n, 20 * n + 20))
        artist.call("assembly/take_back", seen=artist.call("ads/sheet", number=1)["assembled"])
        assert mia.swap("Spring", *studio.closings[:2]) == 1
        assert (studio.open_ads(mia), studio.open_ads()) == (10_001, 40_001)


def no_two_ads_share_a_video():
    """This gives the longest ranking that the limits allow, for the studio and for a campaign."""
    with new_studio(marketers=4) as studio:
        artist = studio.artist
        languages = [artist.call("languages/add", name=longest(100 + n)) for n in range(500)]
        for n in range(80):
            details = {"name": longest(100 + n)}
            choice = {f"{kind}s": [artist.call("pieces/add", kind=kind, details=details)]
                      for kind in ["opening", "scene", "closing"]}
            studio.marketers[n % 4].call("orders/place", choice={**choice, "languages": languages},
                                         terms={"campaign": longest(n % 4), "due": "2100-01-01"})
        studio.check_screens(waiting=40_000, pieces=301)


one_marketer_keeps_ordering()
one_marketer_reaches_her_limit()
an_ad_in_two_campaigns_counts_twice()
several_order_the_last_ads_at_once()
the_studio_is_full()
the_studio_is_over_its_limit()
swaps_in_a_full_studio()
swaps_over_both_limits()
no_two_ads_share_a_video()
