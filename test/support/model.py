"""The studio as NOTES.md describes it, worked out the slow way. It knows things by their names."""
from dataclasses import dataclass, field, replace

WORDLESS = None  # A video is a piece's name, and either this or a language.
NEVER = "9999"  # sorts after any date


@dataclass
class Piece:
    is_wordless: bool
    made: set = field(default_factory=set)

    def version_for(self, language):
        return WORDLESS if self.is_wordless else language


@dataclass
class Ad:
    number: int
    pieces: tuple
    language: str
    orders: dict = field(default_factory=dict)  # the due date, or None, by marketer and campaign
    is_assembled: bool = False

    def due(self):
        return min(filter(None, self.orders.values()), default=None)

    def orders_of(self, marketer):
        # It's copied first, since other marketers' threads may be changing it.
        return {key: due for key, due in self.orders.copy().items() if key[0] == marketer}

    def order(self, marketer, terms):
        """Returns what to tell the marketer, as some of the receipt's fields."""
        key, due = (marketer, terms["campaign"]), terms.get("due")
        if key not in self.orders:
            self.orders[key] = due
            return ["placed"]
        if (due or NEVER) < (self.orders[key] or NEVER):
            self.orders[key] = due
            return ["repeated", "brought_forward"]
        return ["repeated"]


class Studio:
    def __init__(self):
        self.languages, self.pieces, self.ads = [], {}, {}

    def set_aside(self, marketer):
        """Until they're brought back, it's as if their orders were canceled. Returns those."""
        return [(ad, key, ad.orders.pop(key))
                for ad in self.ads.values() for key in ad.orders_of(marketer)]

    def bring_back(self, orders):
        for ad, key, due in orders:
            ad.orders[key] = due

    def ad(self, recipe):
        return self.ads.setdefault(recipe, Ad(len(self.ads) + 1, recipe[:3], recipe[3]))

    def lacks(self, ad):
        versions = {name: self.pieces[name].version_for(ad.language) for name in ad.pieces}
        return {(name, it) for name, it in versions.items() if it not in self.pieces[name].made}

    def stage(self, ad):
        if ad.is_assembled:
            return "assembled"
        if not ad.orders:
            return "canceled"
        return "waiting" if self.lacks(ad) else "ready"

    def shelf(self, shelf, owner=None):
        stages = ["ready", "waiting"] if shelf == "open" else [shelf]
        ads = [ad for ad in self.ads.values() if owner is None or ad.orders_of(owner)]
        return [ad for ad in ads if self.stage(ad) in stages]

    def campaigns(self):
        """Each is its owner and its name."""
        return {key for ad in self.ads.values() for key in ad.orders}

    def only(self, campaign):
        """The studio as it would be with no ads or orders but this campaign's."""
        alone = Studio()
        alone.languages, alone.pieces = self.languages, self.pieces
        alone.ads = {recipe: replace(ad, orders={campaign: ad.orders[campaign]})
                     for recipe, ad in self.ads.items() if campaign in ad.orders}
        return alone

    def take_orders(self, campaign):
        return [(ad, ad.orders.pop(campaign)) for ad in self.ads.values() if campaign in ad.orders]

    def swap(self, campaign, old, new):
        """For each ad that's swapped, returns what the new one was: its stage, and whether the
        campaign had it."""
        found = []
        for ad in self.shelf("open"):
            if campaign in ad.orders and old in ad.pieces:
                other = self.ad((*(new if it == old else it for it in ad.pieces), ad.language))
                found.append((self.stage(other), campaign in other.orders))
                due = ad.orders.pop(campaign)
                if not (other.is_assembled and campaign in other.orders):
                    other.order(campaign[0], {"campaign": campaign[1], "due": due})
        return found

    def needs(self):
        """Gives each missing video the ads that wait for it."""
        needs = {}
        for ad in self.shelf("waiting"):
            for video in self.lacks(ad):
                needs.setdefault(video, []).append(ad)
        return needs

    def rank_of(self, ads):
        """The video that these ads wait for goes above any whose rank is greater."""
        finishes = sum(len(self.lacks(ad)) == 1 for ad in ads)
        return (-finishes, -len(ads), *min((ad.due() or NEVER, ad.number) for ad in ads))
