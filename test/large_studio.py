#!/usr/bin/env python3
"""Fills the built server with 10,000 ads, in orders of the largest size, and checks the ads and the
ranking against answers that are worked out here, the slow way. It also starts it with no settings."""
import contextlib, http.client, itertools, json, os, random, subprocess, time

PORT = int(os.environ["PORT"])
ADMIN = {"ADMIN_EMAIL": "admin@example.com", "ADMIN_PASSWORD": "a-long-password"}
KINDS = ["opening", "scene", "closing"]
cookies = []


@contextlib.contextmanager
def server(settings):
    program = subprocess.Popen(
        [os.environ["PROGRAM"]], env={"PORT": str(PORT), **settings},
        stdout=subprocess.PIPE, stderr=subprocess.DEVNULL)
    try:
        assert program.stdout.readline().startswith(b"ready"), "the server didn't start"
        yield
    finally:
        program.terminate()
        program.wait()


def call(export, **arguments):
    with contextlib.closing(http.client.HTTPConnection("127.0.0.1", PORT, timeout=30)) as link:
        headers = {"content-type": "application/json", "cookie": "; ".join(cookies)}
        link.request("POST", f"/_calls/{export}", json.dumps(arguments), headers)
        reply = link.getresponse()
        body = reply.read()
    assert reply.status == 200, (export, reply.status, body)
    cookies.extend(value.split(";")[0] for value in reply.headers.get_all("set-cookie", []))
    return json.loads(body)


def timed(export, **arguments):
    start = time.monotonic()
    result = call(export, **arguments)
    print(f"{export}: {time.monotonic() - start:.2f} s")
    return result


def fill_lists(dice):
    """Returns the languages' ids, each kind's ids, and what's missing of each piece by language."""
    languages = [call("languages/add", name=f"Language {n}") for n in range(20)]
    pieces, missing = {kind: [] for kind in KINDS}, {}
    for kind, n in itertools.product(KINDS, range(20)):
        name, is_wordless, is_planned = f"{kind} {n}", n % 4 == 0, n % 8 == 0
        details = {"name": name, "is_wordless": is_wordless}
        piece = call("pieces/add", kind=kind, details=details, is_planned=is_planned)
        pieces[kind].append(piece)
        for position, language in enumerate(languages):
            if is_wordless:
                missing[piece, language] = name if is_planned else None
            elif dice.random() < 0.5:
                video = {"piece_id": piece, "version": {"in_language": language}}
                call("pieces/set_made", video=video, is_made=True)
                missing[piece, language] = None
            else:
                missing[piece, language] = f"{name} in Language {position}"
    return languages, pieces, missing


def order_ads(dice, languages, pieces):
    """Returns the ads. The orders overlap, so some ads are asked for more than once."""
    ads = set()
    while len(ads) < 10_000:
        lists = [dice.sample(pieces[kind], 5) for kind in KINDS] + [dice.sample(languages, 4)]
        choice = dict(zip(["openings", "scenes", "closings", "languages"], lists))
        new_ads = set(itertools.product(*lists)) - ads
        receipt = call("orders/place", choice=choice, terms={"campaign": "A campaign"})
        assert receipt == {"placed": len(new_ads), "repeated": 500 - len(new_ads)}, receipt
        ads |= new_ads
    return ads


def check_answers(lacks):
    board = timed("ads/board", shelf="open", only_mine=False)
    ready = sum(not titles for titles in lacks)
    expected = {"open": len(lacks), "ready": ready, "waiting": len(lacks) - ready, "assembled": 0}
    assert dict(board["counts"]) == expected, board["counts"]

    jobs = timed("queue/list")["jobs"]
    assert sorted(job["title"] for job in jobs) == sorted(set().union(*lacks))
    for job in jobs:
        needing = [titles for titles in lacks if job["title"] in titles]
        assert job["finishes"] == needing.count({job["title"]}), job
        assert job["finishes"] + job["helps"] == len(needing), job
    assert all(a["finishes"] >= b["finishes"] for a, b in zip(jobs, jobs[1:]))


with server({}):
    pass

with server(ADMIN):
    dice = random.Random(1)
    call("account/sign_in", email=ADMIN["ADMIN_EMAIL"], password=ADMIN["ADMIN_PASSWORD"])
    languages, pieces, missing = fill_lists(dice)
    ads = order_ads(dice, languages, pieces)
    lacks = [{missing[piece, ad[3]] for piece in ad[:3]} - {None} for ad in ads]
    check_answers(lacks)

with server(ADMIN):
    check_answers(lacks)
