"""The studio as NOTES.md describes it, worked out the slow way. It knows things by their names."""
from dataclasses import dataclass, field

WORDLESS = None  # A video is a piece's name, and either this or a language.
NEVER = "9999"  # sorts after any date


@dataclass
class Piece:
    is_wordless: bool
    made: set = field(default_factory=set)

    def version_for(self, language):
        return WORDLESS if self.is_wordless else language


@dataclass
class Ad:
    number: int
    pieces: tuple
    language: str
    orders: dict = field(default_factory=dict)  # each marketer's terms
    is_assembled: bool = False

    def due(self):
        return min((terms["due"] for terms in self.orders.values() if "due" in terms), default=None)

    def order(self, marketer, terms):
        """Returns what to tell the marketer, as some of the receipt's fields."""
        had = self.orders.get(marketer)
        if had is None:
            self.orders[marketer] = terms
            return ["placed"]
        kept = {**had, "campaign": had["campaign"] or terms["campaign"]}
        if terms.get("due", NEVER) < had.get("due", NEVER):
            self.orders[marketer] = {**kept, "due": terms["due"]}
            return ["repeated", "brought_forward"]
        self.orders[marketer] = kept
        return ["repeated"]


class Studio:
    def __init__(self):
        self.languages, self.pieces, self.ads = [], {}, {}

    def set_aside(self, marketer):
        """Until they're brought back, it's as if their orders were canceled. Returns those."""
        return [(ad, ad.orders.pop(marketer)) for ad in self.ads.values() if marketer in ad.orders]

    def bring_back(self, marketer, orders):
        for ad, terms in orders:
            ad.orders[marketer] = terms

    def ad(self, recipe):
        return self.ads.setdefault(recipe, Ad(len(self.ads) + 1, recipe[:3], recipe[3]))

    def lacks(self, ad):
        versions = {name: self.pieces[name].version_for(ad.language) for name in ad.pieces}
        return {(name, it) for name, it in versions.items() if it not in self.pieces[name].made}

    def stage(self, ad):
        if ad.is_assembled:
            return "assembled"
        if not ad.orders:
            return "canceled"
        return "waiting" if self.lacks(ad) else "ready"

    def shelf(self, shelf, owner=None):
        stages = ["ready", "waiting"] if shelf == "open" else [shelf]
        ads = [ad for ad in self.ads.values() if owner is None or owner in ad.orders]
        return [ad for ad in ads if self.stage(ad) in stages]

    def needs(self):
        """Gives each missing video the ads that wait for it."""
        needs = {}
        for ad in self.shelf("waiting"):
            for video in self.lacks(ad):
                needs.setdefault(video, []).append(ad)
        return needs

    def rank_of(self, ads):
        """The video that these ads wait for goes above any whose rank is greater."""
        finishes = sum(len(self.lacks(ad)) == 1 for ad in ads)
        return (-finishes, -len(ads), *min((ad.due() or NEVER, ad.number) for ad in ads))
