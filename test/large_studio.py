#!/usr/bin/env python3
"""Has three marketers fill the built server with 10,000 ads, in orders of the largest size. They
and an artist then change things, all at once. The ads, the campaigns and the ranking are checked
against a slow model before that and after it, then once pieces are swapped, once a campaign is
canceled, with one marketer's orders set aside across a restart, and with those brought back. It also
starts the server with no settings."""
import collections, itertools, random, time
from concurrent.futures import ThreadPoolExecutor
from support.model import NEVER, WORDLESS, Piece, Studio
from support.server import ADMIN, Person, mail_relay, server

KINDS = ["opening", "scene", "closing"]
SHELVES = ["open", "ready", "waiting", "assembled"]
studio, ids = Studio(), {}


def some_terms(dice):
    terms = {"campaign": dice.choice(["Spring", "Summer", ""])}
    if dice.random() < 0.3:
        terms["due"] = dice.choice(["2100-12-31", "2101-01-02", "2101-02-01"])
    return terms


def tick(artist, name, language, is_made):
    piece = studio.pieces[name]
    version = piece.version_for(language)
    sent = "wordless" if version is WORDLESS else {"in_language": ids[version]}
    artist.call("pieces/set_made", video={"piece_id": ids[name], "version": sent}, is_made=is_made)
    (piece.made.add if is_made else piece.made.discard)(version)


def fill_lists(artist, dice):
    studio.languages = [f"Language {n}" for n in range(20)]
    for name in studio.languages:
        ids[name] = artist.call("languages/add", name=name)
    for kind, n in itertools.product(KINDS, range(20)):
        name, is_wordless, is_planned = f"{kind} {n}", n % 4 == 0, n % 8 == 0
        details = {"name": name, "is_wordless": is_wordless}
        ids[name] = artist.call("pieces/add", kind=kind, details=details, is_planned=is_planned)
        made = {WORDLESS} if is_wordless and not is_planned else set()
        studio.pieces[name] = Piece(is_wordless, made)
        for language in studio.languages:
            if not is_wordless and dice.random() < 0.5:
                tick(artist, name, language, True)


def place(marketer, lists, terms):
    fields = ["openings", "scenes", "closings", "languages"]
    choice = {field: [ids[name] for name in names] for field, names in zip(fields, lists)}
    ads = [studio.ad(recipe) for recipe in itertools.product(*lists)]
    told = collections.Counter(field for ad in ads for field in ad.order(marketer.name, terms))
    receipt = marketer.call("orders/place", choice=choice, terms=terms)
    assert receipt == {it: told[it] for it in ["placed", "repeated", "brought_forward"]}, receipt


def order_ads(marketers, dice):
    """The orders overlap, so some ads are shared, and some are asked for twice by one person."""
    while len(studio.ads) < 10_000:
        lists = [[f"{kind} {n}" for n in dice.sample(range(20), 5)] for kind in KINDS]
        lists.append(dice.sample(studio.languages, 4))
        place(dice.choice(marketers), lists, some_terms(dice))
        lists[0] = lists[0][:1]
        place(dice.choice(marketers), lists, some_terms(dice))


def change_order(marketer, ad, dice):
    listed = marketer.call("ads/sheet", number=ad.number)["orders"]
    order, now = dice.choice([it for it in listed if it["is_mine"]]), some_terms(dice)
    source, target = (marketer.name, order["terms"]["campaign"]), (marketer.name, now["campaign"])
    is_refused = target != source and target in ad.orders
    marketer.call("orders/change", status=400 if is_refused else 200, number=ad.number,
                  campaign_id=order["campaign_id"], terms={"was": order["terms"], "now": now})
    if not is_refused:
        del ad.orders[source]
        ad.orders[target] = now.get("due")


# A marketer's day only touches their own orders, and the artist's touches none, so the outcome is
# the same however they interleave.
def marketers_day(marketer, dice):
    for _ in range(40):
        mine = [ad for ad in studio.ads.values() if ad.orders_of(marketer.name)]
        edited, *canceled = dice.sample(mine, 21)
        change_order(marketer, edited, dice)
        marketer.call("orders/cancel", seen=[marketer.own_orders(ad.number) for ad in canceled])
        for ad in canceled:
            for key in ad.orders_of(marketer.name):
                del ad.orders[key]
        for ad in [canceled[0], dice.choice(list(studio.ads.values()))]:
            place(marketer, [[name] for name in (*ad.pieces, ad.language)], some_terms(dice))

    due = dice.choice(["2100-06-01", "2101-06-01", None])
    marketer.change_campaign("Spring", "move", due=due)
    for ad, _ in studio.take_orders((marketer.name, "Spring")):
        ad.orders[marketer.name, "Spring"] = due
    marketer.change_campaign("Summer", "rename", name="Autumn")
    for ad, due in studio.take_orders((marketer.name, "Summer")):
        ad.orders[marketer.name, "Autumn"] = due


def switch_wordless(artist, name, is_planned):
    piece = studio.pieces[name]
    was = {"name": name, "is_wordless": piece.is_wordless}
    change = {"was": was, "now": {**was, "is_wordless": not piece.is_wordless}}
    artist.call("pieces/update", id=ids[name], change=change, is_planned=is_planned)
    piece.is_wordless = not piece.is_wordless
    (piece.made.add if piece.is_wordless and not is_planned else piece.made.discard)(WORDLESS)


def artists_day(artist, dice):
    names, ads = list(studio.pieces), list(studio.ads.values())
    for turn in range(20):
        for is_made in [True, False] * 3:
            tick(artist, dice.choice(names), dice.choice(studio.languages), is_made)
        switch_wordless(artist, dice.choice(names[::3]), is_planned=turn % 2 == 0)

        batch = dice.sample([ad for ad in ads if not ad.is_assembled and not studio.lacks(ad)], 20)
        numbers = [ad.number for ad in batch]
        unready = dice.choice([ad for ad in ads if studio.lacks(ad)])
        artist.call("assembly/mark", status=400, numbers=numbers + [unready.number])
        artist.call("assembly/mark", numbers=numbers)
        seen = artist.call("ads/sheet", number=numbers[0])["assembled"]
        artist.call("assembly/take_back", seen=seen)
        for ad in batch[1:]:
            ad.is_assembled = True


def swap_pieces(marketer, name, dice):
    """Makes three swaps of each kind. Returns what the model says that they found."""
    key, title, found = (marketer.name, name), name or "No campaign", []
    for kind in KINDS * 3:
        in_use = {piece for ad in studio.shelf("open") if key in ad.orders for piece in ad.pieces}
        offered = marketer.call("swaps/candidates", campaign_id=marketer.campaign(title)["edition"]["id"])
        assert {it["name"] for it in offered if it["is_in_use"]} == in_use
        old = dice.choice(sorted(it for it in in_use if it.startswith(kind)))
        new = dice.choice([it["name"] for it in offered
                           if it["kind"] == kind and it["name"] != old and not it["is_retired"]])
        swapped = studio.swap(key, old, new)
        merging = sum(had_it for _, had_it in swapped)
        assert marketer.swap(title, ids[old], ids[new], merging) == len(swapped)
        found += swapped
    return found


def timed(person, export, **arguments):
    start = time.monotonic()
    result = person.call(export, **arguments)
    print(f"{export} {arguments}: {time.monotonic() - start:.2f} s")
    return result


def check_shelf(person, shelf, only_mine):
    board = timed(person, "ads/board", shelf=shelf, only_mine=only_mine)
    owner = person.name if only_mine else None
    assert dict(board["counts"]) == {it: len(studio.shelf(it, owner)) for it in SHELVES}
    ads = studio.shelf(shelf, owner)
    assert [row["number"] for row in board["ads"]] == [ad.number for ad in ads]
    for row, ad in zip(board["ads"], ads):
        missing = {name for name, _ in studio.lacks(ad)}
        parts = [{"name": name, "is_missing": name in missing} for name in ad.pieces]
        campaigns = {campaign for _, campaign in ad.orders} - {""}
        assert [row[kind] for kind in KINDS] == parts and row["language"] == ad.language, row
        assert (row["stage"], row.get("due")) == (studio.stage(ad), ad.due()), row
        assert row["marketers"] == ", ".join(sorted({marketer for marketer, _ in ad.orders})), row
        assert row["campaigns"] == ", ".join(sorted(campaigns)), row
        own_dates = collections.Counter(order.get("due") for order in row["own_orders"])
        assert own_dates == collections.Counter(ad.orders_of(person.name).values()), row


def check_queue(queue, studio):
    needs = studio.needs()
    videos = [(job["piece"], job.get("language")) for job in queue["jobs"]]
    assert queue["waiting_ads"] == len(studio.shelf("waiting"))
    assert collections.Counter(videos) == collections.Counter(needs.keys())
    ranks = [studio.rank_of(needs[video]) for video in videos]
    for job, (name, language), rank in zip(queue["jobs"], videos, ranks):
        needed_by = job["finishes"] + job["helps"]
        assert (-job["finishes"], -needed_by, job.get("due", NEVER)) == rank[:3], job
        assert job["title"] == (f"{name} in {language}" if language else name), job
    assert ranks == sorted(ranks)
    return ranks


def check_ranking(person):
    ranks = check_queue(timed(person, "queue/list"), studio)

    # Each of the four rules has to have settled some pair's order.
    for n in range(4):
        assert any(a[:n] == b[:n] and a[n] < b[n] for a, b in zip(ranks, ranks[1:])), n


def check_campaigns(person):
    listed = timed(person, "campaigns/list", only_mine=False, with_finished=True)
    keys = [(it["owner"], it["title"].replace("No campaign", "")) for it in listed]
    assert sorted(keys) == sorted(studio.campaigns())
    places = [(it["tally"].get("due", NEVER), it["title"], it["owner"]) for it in listed]
    assert places == sorted(places)
    for summary, key in zip(listed, keys):
        alone, tally = studio.only(key), summary["tally"]
        assert all(tally[it] == len(alone.shelf(it)) for it in SHELVES[1:]), summary
        assert tally["videos"] == len(alone.needs()), summary
        assert tally.get("due", NEVER) == min(ad.due() or NEVER for ad in alone.shelf("open")), summary

        which = {"owner_id": summary["owner_id"], "id": summary["id"]}
        sheet = person.call("campaigns/sheet", **which)
        assert sheet["summary"] == summary
        check_queue(sheet["queue"], alone)
        rows = person.call("campaigns/ads", **which)
        assert [(row["number"], row["stage"], row.get("due")) for row in rows] == [
            (ad.number, alone.stage(ad), ad.due()) for ad in alone.ads.values()]


def check_answers(artist, marketers):
    for shelf in ["open", "assembled"]:
        check_shelf(artist, shelf, only_mine=False)
    for marketer, shelf in zip(marketers, ["ready", "waiting", "assembled"]):
        check_shelf(marketer, shelf, only_mine=True)
    check_ranking(artist)
    check_campaigns(artist)


def check_variety():
    """Makes sure that the day has left ads that the ranking has to count once, or skip."""
    kinds = {(studio.stage(ad), min(len(ad.orders), 2), bool(studio.lacks(ad)))
             for ad in studio.ads.values()}
    assert kinds >= {("waiting", 2, True), ("canceled", 0, True), ("assembled", 1, True),
                     ("assembled", 0, False)}, kinds


with server({}):
    pass

with mail_relay() as mail, server({**ADMIN, **mail}):
    dice, admin = random.Random(1), Person("Admin").sign_in()
    artist = admin.invite("Ada", "artist")
    marketers = [admin.invite("Mia", "marketer"), admin.invite("Max", "marketer"), admin]
    fill_lists(artist, dice)
    order_ads(marketers, dice)
    check_answers(artist, marketers)

    with ThreadPoolExecutor(4) as pool:
        days = [pool.submit(marketers_day, it, random.Random(it.name)) for it in marketers]
        days.append(pool.submit(artists_day, artist, dice))
    for day in days:
        day.result()

    # The ads that have these go on as before.
    artist.call("pieces/set_retired", id=ids["opening 1"], is_retired=True)
    artist.call("languages/set_retired", id=ids["Language 1"], is_retired=True)
    check_variety()
    check_answers(artist, marketers)

    found = {it for marketer in marketers for name in ["Spring", "Autumn", ""]
             for it in swap_pieces(marketer, name, dice)}
    assert found >= set(itertools.product(["ready", "waiting", "assembled"], [False, True])), found
    check_answers(artist, marketers)

    were_open = len(studio.shelf("open"))
    studio.take_orders((admin.name, "Autumn"))
    assert admin.cancel_campaign("Autumn") == were_open - len(studio.shelf("open")) > 0
    check_answers(artist, marketers)

    leaver, *others = marketers
    were_open, kept = len(studio.shelf("open")), studio.set_aside(leaver.name)
    assert admin.set_aside(leaver) == were_open - len(studio.shelf("open")) > 0

with server(ADMIN):
    check_answers(artist, others)
    admin.call("people/set_disabled", id=admin.id_of(leaver), is_disabled=False)
    studio.bring_back(kept)
    check_answers(artist, [leaver.sign_in(), *others])
