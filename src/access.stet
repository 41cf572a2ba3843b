// Who may see and do what. Every way to read the studio's rows takes a Viewer, so a query can't
// forget to check its caller. If a row is missing, `_or_refuse` tells the caller so, which suits a
// key that they sent. `_or_panic` is for a key that came from another row.
part of state

// Someone whom an admin has let in. Only this module can make one.
pub check Viewer { pub readonly id: Text, pub readonly role: Role }

pub fn as_viewer(user: User) -> Viewer {
  claim succeeds == (roles.with_rank(user.role) != :newcomer)
  claim if succeeds { result.id == user.id }

  role = roles.with_rank(user.role)
  if not role.may(:look) {
    fail calls.forbidden("An admin has to give you a role before you can see the studio's work.")
      .with_code("newcomer")
  }

  Viewer { id: user.id, role }
}

pub fn as_artist(user: User) -> Viewer {
  claim succeeds == [Role.artist, Role.admin].has(roles.with_rank(user.role))

  viewer = as_viewer(user)
  if not viewer.role.may(:make) { fail calls.forbidden("Only artists can do that.") }
  viewer
}

pub fn as_marketer(user: User) -> Viewer {
  claim succeeds == [Role.marketer, Role.admin].has(roles.with_rank(user.role))

  viewer = as_viewer(user)
  if not viewer.role.may(:order) { fail calls.forbidden("Only marketers can order ads.") }
  viewer
}

// Only an admin is staff (`staff_role`, in rules.stet).
pub fn as_admin(staff: Staff) -> Viewer { Viewer { id: staff.id, role: :admin } }

// ## Languages

// By id, in the order that they were added.
pub fn State.all_languages(self, _viewer: Viewer) -> Map<Text, Language> {
  @languages.all().to_map()
}

pub fn State.language_or_refuse(self, _viewer: Viewer, id: Str) -> Language {
  @languages.get(id) else fail calls.not_found("That language isn't on the list.")
}

pub fn State.put_language(edit self, id: Str, take language: Language) {
  @languages.put(id, language)
}

// ## Pieces

// By id, in the order that they were added.
pub fn State.all_pieces(self, _viewer: Viewer) -> Map<Text, Piece> { @pieces.all().to_map() }

pub fn State.piece_or_refuse(self, _viewer: Viewer, id: Str) -> Piece {
  @pieces.get(id) else fail calls.not_found("That piece isn't on the list.")
}

pub fn State.add_piece(edit self, id: Str, take piece: Piece) { @pieces.insert(id, piece) }
pub fn State.put_piece(edit self, id: Str, take piece: Piece) { @pieces.put(id, piece) }

// ## Ads

// Oldest first. Ads are never removed, so a list of the ads themselves would outgrow a request.
pub fn State.ad_numbers(self, _viewer: Viewer) -> List<Int> {
  claim result == @saved_ads().map(it => it.0)

  @ads.all().keys()
}

pub fn State.ad_or_refuse(self, _viewer: Viewer, number: Int) -> Ad {
  @ads.get(number) else fail calls.not_found("There's no ad with that number.")
}

pub fn State.ad_or_panic(self, _viewer: Viewer, number: Int) -> Ad {
  claim result == @saved_ad(number)

  @ads.get(number) else panic("an order's ad exists, and an ad is never removed")
}

pub fn State.is_unassembled(self, _viewer: Viewer, number: Int) -> Bool {
  @ads.read(number, ad => ad.assembly is none) == true
}

pub fn State.find_ad(self, _viewer: Viewer, recipe: Recipe) -> (Int, Ad)? {
  @ads.find(it => it.recipe, recipe)
}

// Returns the ad's number.
pub fn State.find_or_add_ad(edit self, _viewer: Viewer, recipe: Recipe) -> Int {
  if @ads.find(it => it.recipe, recipe) is some((number, _)) { return number }
  next = @ads.size() + 1
  @ads.insert(next, Ad { recipe })
  next
}

pub fn State.put_ad(edit self, number: Int, take ad: Ad) { @ads.put(number, ad) }

// ## Campaigns

// Everyone in the studio may see every campaign, unless its orders are set aside.
pub fn State.campaign_keys(self, _viewer: Viewer) -> List<CampaignKey> {
  claim every key: CampaignKey {
    result.has(key) == (@saved_campaign(key) is not none and not @is_set_aside(key.owner))
  }

  claim result.all_distinct(it => it)

  @campaigns.all().keys().filter(key => not @set_aside.has(key.owner))
}

// One that's set aside gets the same answer as one that never was.
pub fn State.campaign_or_refuse(self, _viewer: Viewer, key: CampaignKey) -> Campaign {
  claim succeeds == (@saved_campaign(key) is not none and not @is_set_aside(key.owner))
  claim if succeeds { result == @saved_campaign(key) }

  if @campaigns.get(key) is some(found) and not @set_aside.has(key.owner) { return found }
  fail calls.not_found("There's no such campaign.")
}

// Refuses a campaign that doesn't exist or is set aside, before its ads are read.
pub fn State.check_campaign_is_shown(self, viewer: Viewer, key: CampaignKey) {
  _ = @campaign_or_refuse(viewer, key)
}

pub fn State.campaign_or_panic(self, _viewer: Viewer, key: CampaignKey) -> Campaign {
  @campaigns.get(key) else panic("a campaign is saved for as long as it has an order")
}

// The numbers of its ads, oldest first.
pub fn State.ads_in(self, _viewer: Viewer, key: CampaignKey) -> List<Int> {
  proved require not @is_set_aside(key.owner)
  claim every number: Int {
    result.has(number) == (@saved_order(number, key) is not none)
  }

  claim result.all_distinct(it => it)

  @orders.all_with_key(it => it.campaign, key).keys().map(it => it.0)
}

pub fn State.order_in(self, _viewer: Viewer, key: CampaignKey, number: Int) -> Order? {
  claim result == @counted_order(number, key)

  if @set_aside.has(key.owner) { return none }
  try @orders.read((number, key.owner), it => it.by_campaign.get(key.id).map(order => copy order))
}

// The viewer's own campaign with that name, however it's spelled.
pub fn State.find_campaign(self, viewer: Viewer, name: Str) -> CampaignKey? {
  claim every key: CampaignKey { (result == key) == @is_called(key, viewer.id, name) }

  @campaigns.find(it => it.name, (viewer.id, naming.campaign_key(name)))?.0
}

pub fn State.find_or_add_campaign(
  edit self,
  viewer: Viewer,
  name: CampaignName,
  new_id: Str,
) -> CampaignKey {
  claim @is_found_or_added(old self, result, viewer.id, name)
  claim @differs_only_in_campaign(old self, result)

  if @find_campaign(viewer, name) is some(found) { return found }
  key = CampaignKey { owner: viewer.id, id: new_id }
  @campaigns.insert(key, Campaign.named(name))
  key
}

pub fn State.put_campaign(edit self, viewer: Viewer, id: Str, take campaign: Campaign) {
  @campaigns.put(CampaignKey { owner: viewer.id, id }, campaign)
}

// ## Orders

// Everyone in the studio may see who has ordered an ad, and for which campaigns. This leaves out
// the orders that are set aside.
pub fn State.orders_for(self, _viewer: Viewer, number: Int) -> Map<CampaignKey, Order> {
  claim every campaign: CampaignKey { result.get(campaign) == @counted_order(number, campaign) }

  var found = Map<CampaignKey, Order>()
  for row in @orders.all().under(number) {
    invariant every campaign: CampaignKey {
      found.get(campaign)
        == if _rest.rows_left().has((number, campaign.owner)) {
          none
        } else {
          @counted_order(number, campaign)
        }
    }

    (_, owner) = row.key()
    if @set_aside.has(owner) { continue }
    spec earlier = found
    theirs = row.value().by_campaign
    for id, order in theirs {
      invariant every campaign: CampaignKey {
        is_done = campaign.owner == owner and theirs.has(campaign.id) and not _rest.has(campaign.id)
        found.get(campaign) == if is_done { theirs.get(campaign.id) } else { earlier.get(campaign) }
      }

      found[CampaignKey { owner, id }] = order
    }
  }

  found
}

pub fn State.orders_within(
  self,
  viewer: Viewer,
  scope: Scope,
  number: Int,
) -> Map<CampaignKey, Order> {
  claim every campaign: CampaignKey {
    result.get(campaign) == @order_within(scope, number, campaign)
  }

  campaign = scope else return @orders_for(viewer, number)
  var found = Map<CampaignKey, Order>()
  if @order_in(viewer, campaign, number) is some(order) { found[campaign] = order }
  found
}

pub fn State.has_set_aside(self, _viewer: Viewer, user_id: Str) -> Bool { @set_aside.has(user_id) }

pub fn State.put_set_aside(edit self, user_id: Str, is_set_aside: Bool) {
  if is_set_aside { @set_aside.put(user_id, ()) } else { @set_aside.remove(user_id) }
}
