// The saved rows, and what they mean, for the claims of other modules. None of this runs, and it
// calls none of the code that it's used to judge.
part of state

pub spec fn State.saved_language(self, id: Str) -> Language? { @languages.row(id) }
pub spec fn State.saved_piece(self, id: Str) -> Piece? { @pieces.row(id) }
pub spec fn State.saved_ad(self, number: Int) -> Ad? { @ads.row(number) }

// Each ad once, with its number, oldest first.
pub spec fn State.saved_ads(self) -> List<(Int, Ad)> { @ads.entries() }

pub spec fn State.saved_campaign(self, key: CampaignKey) -> Campaign? { @campaigns.row(key) }

// It's that person's campaign, and has that name in some spelling.
pub spec fn State.is_called(self, key: CampaignKey, user_id: Str, name: Str) -> Bool {
  key.owner == user_id
    and @saved_campaign(key) is some(campaign)
    and naming.campaign_key(campaign.name) == naming.campaign_key(name)
}

// It's the campaign of that name that this person had `before`, or if they had none, a new one.
pub spec fn State.is_found_or_added(
  self,
  before: State,
  key: CampaignKey,
  user_id: Str,
  name: CampaignName,
) -> Bool {
  if before.is_called(key, user_id, name) {
    return @saved_campaign(key) == before.saved_campaign(key)
  }

  key.owner == user_id
    and before.saved_campaign(key) is none
    and @saved_campaign(key) == Campaign.named(name)
    and every other: CampaignKey { not before.is_called(other, user_id, name) }
}

pub spec fn State.saved_order(self, number: Int, campaign: CampaignKey) -> Order? {
  @orders.row((number, campaign.owner))?.by_campaign.get(campaign.id)
}

// How many ads the campaign has, open or assembled.
pub spec fn State.ad_count(self, campaign: CampaignKey) -> Int {
  @orders.entries()
    .count(((id, row)) => id.1 == campaign.owner and row.by_campaign.has(campaign.id))
}

// How many of that person's campaigns have this ad.
pub spec fn State.order_count_for(self, number: Int, user_id: Str) -> Int {
  @orders.row((number, user_id))?.by_campaign.size else 0
}

pub spec fn State.is_set_aside(self, user_id: Str) -> Bool { @set_aside.row(user_id) is not none }

// The saved order, unless it's set aside.
pub spec fn State.counted_order(self, number: Int, campaign: CampaignKey) -> Order? {
  if @is_set_aside(campaign.owner) { none } else { @saved_order(number, campaign) }
}

pub spec fn State.order_count(self) -> Int { @orders.sum(it => it.by_campaign.size) }

// It makes no difference how many people have ordered it, or for how many campaigns.
pub spec fn State.is_wanted(self, number: Int) -> Bool {
  any campaign: CampaignKey { @counted_order(number, campaign) is not none }
}

pub spec fn State.order_within(self, scope: Scope, number: Int, campaign: CampaignKey) -> Order? {
  if scope is none or scope == campaign { @counted_order(number, campaign) } else { none }
}

pub spec fn State.is_wanted_within(self, scope: Scope, number: Int) -> Bool {
  if scope is some(campaign) {
    @counted_order(number, campaign) is not none
  } else {
    @is_wanted(number)
  }
}

pub spec fn State.due_within(self, scope: Scope, number: Int) -> time.Date? {
  if scope is some(campaign) { @counted_order(number, campaign)?.due } else { @first_due(number) }
}

pub spec fn State.is_wanted_by(self, number: Int, user_id: Str) -> Bool {
  any id: Text {
    @counted_order(number, CampaignKey { owner: user_id, id }) is not none
  }
}

// It's ready or waiting.
pub spec fn State.is_open(self, number: Int) -> Bool {
  @saved_ad(number) is some(ad) and ad.assembly is none and @is_wanted(number)
}

pub spec fn State.open_count(self) -> Int { @saved_ads().count(((number, _)) => @is_open(number)) }

// The studio's count hasn't been raised above its limit. The number is written out so that a slip
// in capacity.stet's constant would show.
pub spec fn State.fits_studio_limit(self, before: State) -> Bool {
  @open_count() <= max(40_000, before.open_count())
}

// That person's campaign has an order that keeps this ad open, or would if it weren't set aside.
pub spec fn State.is_open_order(self, number: Int, user_id: Str, campaign_id: Str) -> Bool {
  @saved_ad(number) is some(ad)
    and ad.assembly is none
    and @saved_order(number, CampaignKey { owner: user_id, id: campaign_id }) is not none
}

// An ad counts once for each of their campaigns that has it.
pub spec fn State.open_order_count(self, user_id: Str) -> Int {
  @saved_ads().sum(((number, _)) => @open_orders_for(number, user_id))
}

pub spec fn State.open_orders_for(self, number: Int, user_id: Str) -> Int {
  if @saved_ad(number) is some(ad) and ad.assembly is none {
    @order_count_for(number, user_id)
  } else {
    0
  }
}

// The earliest date on any of this ad's orders that count.
pub spec fn State.first_due(self, number: Int) -> time.Date? {
  claim result is none
    or any campaign: CampaignKey { @counted_order(number, campaign)?.due == result }
  claim every campaign: CampaignKey {
    if @counted_order(number, campaign)?.due is some(day) { result is some(first) and first <= day }
  }

  earliest(@orders.entries()
    .map(((id, _)) => if id.0 == number { @first_due_of(number, id.1) } else { none }))
}

spec fn State.first_due_of(self, number: Int, owner: Str) -> time.Date? {
  claim result is none or any id: Text {
    @counted_order(number, CampaignKey { owner, id })?.due == result
  }

  claim every id: Text {
    if @counted_order(number, CampaignKey { owner, id })?.due is some(day) {
      result is some(first) and first <= day
    }
  }

  orders = @orders.row((number, owner)) else return none
  earliest(
    orders.by_campaign.keys().map(id => @counted_order(number, CampaignKey { owner, id })?.due)
  )
}

pub spec fn earliest(days: [time.Date?]) -> time.Date? {
  claim result is none or days.has(result)
  claim every due in days {
    if due is some(day) { result is some(first) and first <= day }
  }

  if days.is_empty() { return none }
  others = earliest(days[1..])
  day = days[0] else return others
  if others is some(other) and other < day { other } else { day }
}

// An ad with this recipe needs this video, which isn't made.
pub spec fn State.misses(self, recipe: Recipe, video: Video) -> Bool {
  [recipe.opening, recipe.scene, recipe.closing].has(video.piece_id)
    and @saved_piece(video.piece_id) is some(piece)
    and not piece.progress.made.has(video.version)
    and match video.version {
      :wordless => piece.progress.is_wordless
      :in_language(id) => not piece.progress.is_wordless and id == recipe.language
    }
}

pub spec fn State.misses_nothing(self, recipe: Recipe) -> Bool {
  every video: Video { not @misses(recipe, video) }
}

// The id of the artist who has said that they're making it. It's only shown while it isn't made.
pub spec fn State.maker_of(self, video: Video) -> Text? {
  @saved_piece(video.piece_id)?.progress.started.get(video.version)?.user_id
}

// The same artists are making the same videos in both, leaving out `except`.
pub spec fn State.has_same_makers(self, other: State, except: Video?) -> Bool {
  every video: Video { except == video or @maker_of(video) == other.maker_of(video) }
}

pub spec fn State.has_same_lists(self, other: State) -> Bool {
  identical(@languages, other.languages) and identical(@pieces, other.pieces)
}

pub spec fn State.has_same_ads(self, other: State) -> Bool { identical(@ads, other.ads) }

pub spec fn State.has_same_orders(self, other: State) -> Bool {
  identical(@orders, other.orders) and @has_same_campaigns(other) and @sets_same_aside(other)
}

pub spec fn State.has_same_campaigns(self, other: State) -> Bool {
  identical(@campaigns, other.campaigns)
}

pub spec fn State.sets_same_aside(self, other: State) -> Bool {
  identical(@set_aside, other.set_aside)
}

// Apart from people's names, and who invited them.
pub spec fn State.differs_only_in_people(self, other: State) -> Bool {
  @has_same_lists(other) and @has_same_ads(other) and @has_same_orders(other)
}

// Apart from whether that person's orders are set aside.
pub spec fn State.differs_only_in_setting_aside(self, other: State, user_id: Str) -> Bool {
  @has_same_lists(other)
    and @has_same_ads(other)
    and identical(@orders, other.orders)
    and @has_same_campaigns(other)
    and @set_aside.differs_only_at(other.set_aside, user_id)
}

pub spec fn State.differs_only_in_orders(self, other: State) -> Bool {
  @has_same_lists(other)
    and @has_same_ads(other)
    and @has_same_campaigns(other)
    and @sets_same_aside(other)
}

// Every ad is as it was `before`, or is new, isn't assembled and has all its parts.
pub spec fn State.only_adds_ads(self, before: State) -> Bool {
  every number: Int {
    identical(@saved_ad(number), before.saved_ad(number))
      or before.saved_ad(number) is none
        and @saved_ad(number) is some(ad)
        and ad.assembly is none
        and before.is_whole(ad.recipe)
  }
}

// Every order is as it was `before`, or is that person's and is for an ad that exists.
pub spec fn State.only_changes_orders_of(self, before: State, user_id: Str) -> Bool {
  every key: (Int, Text) {
    identical(@orders.row(key), before.orders.row(key))
      or key.1 == user_id and @saved_ad(key.0) is not none
  }
}

pub spec fn State.differs_only_in_campaign(self, other: State, key: CampaignKey) -> Bool {
  @has_same_lists(other)
    and @has_same_ads(other)
    and identical(@orders, other.orders)
    and @sets_same_aside(other)
    and @campaigns.differs_only_at(other.campaigns, key)
}

pub spec fn State.differs_only_in_ad(self, other: State, number: Int) -> Bool {
  @has_same_lists(other) and @has_same_orders(other) and @ads.differs_only_at(other.ads, number)
}

pub spec fn State.differs_only_in_piece(self, other: State, id: Str) -> Bool {
  @has_same_ads(other)
    and @has_same_orders(other)
    and identical(@languages, other.languages)
    and @pieces.differs_only_at(other.pieces, id)
}

// Apart from that piece's ticks, and who is making its videos.
pub spec fn State.differs_only_in_videos(self, other: State, id: Str) -> Bool {
  @differs_only_in_piece(other, id) and match (@saved_piece(id), other.saved_piece(id)) {
    (some(a), some(b)) => a.progress.is_wordless == b.progress.is_wordless
      and identical(a, Piece { ..b, progress: a.progress })
    (none, none) => true
    else => false
  }
}

// The same ads are wanted in both, and each misses the same videos.
pub spec fn State.has_same_work(self, other: State) -> Bool {
  @has_same_ads(other) and @has_same_orders(other) and every recipe: Recipe {
    every video: Video { @misses(recipe, video) == other.misses(recipe, video) }
  }
}
