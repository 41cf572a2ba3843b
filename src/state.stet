// What the server saves. Rows are held in memory, and each change is synced to a log on disk before
// the reply is sent. access.stet says who may see the rows, and rules.stet how they may change.
part access
part counting
part counting_proof
part old_orders
part own_orders
part rows
part rules
part validity

import calls
import codec
import sha256
import time
import unicode
import server/backend { Staff, User }
import server/members
import server/rules
import server/saved_state
import server/store
import ../share/kinds { Kind }
import ./due_dates
import ./lemmas { same_size }
import ./naming
import ./readiness { Progress, Stamp, Video }
import ./recipe { Recipe }
import ./roles { Role }

// A form shows the message that follows each `where`.
pub type UserName = Text
  where not it.is_blank() and it.char_count() <= 100, "Enter a name of up to 100 characters."

pub type Name = Text
  where not unicode.trim(it).is_empty() and it.char_count() <= 60,
    "Enter a name of up to 60 characters."

pub type Note = Text where it.char_count() <= 500, "Keep the note to 500 characters."

// Where videos are kept, such as a link or a folder on a shared drive.
pub type Location = Text where it.char_count() <= 1_000, "Keep this to 1,000 characters."

pub data Language { name: Name, is_retired: Bool = false }

pub data Piece {
  kind: Kind,
  name: Name,
  note: Note = "",
  location: Location = "",
  progress: Progress = Progress {},
  is_retired: Bool = false,
}

pub data Assembly { stamp: Stamp, location: Location = "" }

// An ad is added when it's first ordered. It's never removed, so it keeps its number.
pub data Ad { recipe: Recipe, assembly: Assembly? = none }

pub data AdIndexes { recipe: store.Index<Recipe> }

pub AdIndexes is store.Indexes<Int, Ad> {
  // The store refuses a second ad with the same recipe.
  fn add_keys(edit self, _number: Int, ad: Ad) { @recipe.add_unique(ad.recipe) }
}

pub type CampaignName = Text where it.char_count() <= 60, "Keep this to 60 characters."

// `owner` is a user's id. Two people's campaigns may have one `id`.
pub data CampaignKey { owner: Text, id: Text }

pub CampaignKey is Ordered

// Whose orders count: one campaign's, or with none, the whole studio's.
pub type Scope = CampaignKey?

// A campaign is saved for as long as it has an order. Its name is empty if it's for the orders that
// were given none. `revision` goes up whenever it or one of its orders changes (rules.stet).
pub data Campaign { name: CampaignName, revision: Int = 0 }

pub fn Campaign.title(self) -> Text {
  if @name.is_empty() { naming.no_campaign } else { @name }
}

pub fn Campaign.named(typed: CampaignName) -> Campaign {
  Campaign { name: if naming.campaign_key(typed).is_empty() { "" } else { unicode.trim(typed) } }
}

pub data CampaignIndexes { name: store.Index<(Text, Text)> }

pub CampaignIndexes is store.Indexes<CampaignKey, Campaign> {
  // The store refuses anyone a second campaign with the same name.
  fn add_keys(edit self, key: CampaignKey, campaign: Campaign) {
    @name.add_unique((key.owner, naming.campaign_key(campaign.name)))
  }
}

// `since` is the revision that its campaign had when the order came to this ad. So it differs from
// any earlier order there, even one that was swapped away and back.
pub data Order { due: time.Date?, at: Moment, since: Int = 0 }

// One person's orders for one ad, by their campaigns' ids. Only old_orders.stet uses `old_label`.
pub data Orders { by_campaign: Map<Text, Order>, old_label: CampaignName = "" }

pub data OrderIndexes { campaign: store.Index<CampaignKey> }

pub OrderIndexes is store.Indexes<(Int, Text), Orders> {
  fn add_keys(edit self, key: (Int, Text), orders: Orders) {
    claim every campaign: CampaignKey {
      @campaign.has(campaign)
        == ((old @campaign).has(campaign)
          or campaign.owner == key.1 and orders.by_campaign.has(campaign.id))
    }

    for id, _ in orders.by_campaign { @campaign.add(CampaignKey { owner: key.1, id }) }
  }
}

// The studio's tables are private to this module, so other code has to ask access.stet for a row.
pub type State {
  // By user id. Show these to others, and not email addresses.
  pub names: store.Table<Text, UserName> = store.Table(),

  // The id of the admin who sent each invitation's latest link, by its guest's id. An invitation
  // from before these were kept has none.
  pub senders: store.Table<Text, Text> = store.Table(),
  languages: store.Table<Text, Language> = store.Table(),                // by id
  pieces: store.Table<Text, Piece> = store.Table(),                      // by id
  ads: store.Table<Int, Ad, store.InMemory, AdIndexes> = store.Table(),  // by number, from 1
  campaigns: store.Table<CampaignKey, Campaign, store.InMemory, CampaignIndexes> = store.Table(),

  // By the ad's number and the user's id.
  orders: store.Table<(Int, Text), Orders, store.InMemory, OrderIndexes> = store.Table(),

  // The ids of those whose orders are set aside. Those orders are kept, but count for nothing.
  set_aside: store.Table<Text, ()> = store.Table(),
}

pub State is store.Tables

pub const database = saved_state.Database<State>.new()

// Users sign in with an email address that they've shown is theirs. Their session is in a cookie.
pub const store_options: saved_state.Options = saved_state.Options {
  members: members.Options {
    token_transport: :cookie,
    names: :confirmed_emails,
    top_role: Role.admin.rank(),  // so that an admin who leaves can be removed by another
  },
}
