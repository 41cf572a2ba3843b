// One campaign, with its ads and the videos that it lacks.
import icons { Icon }
import extra/data_table { Query }
import widgets/tabs
import ../../src/account
import ../../src/campaigns { Summary }
import ./ad_table { AdTable }
import ./campaign_actions { CampaignActions }
import ./campaigns_screen { CampaignDue }
import ./layout { Shell }
import ./queue_screen { JobTable }

type Listing = ads | videos

view CampaignScreen(
  owner_id: Text,
  id: Text,
  edit show: Listing = :ads,
  edit search: Text = "",
  edit filter: Text = "",
  edit sort: Text = "",
  edit page: Int = 1,
  edit page_size: Int = 25,
) at "/campaigns/{owner_id}/{id}" in Shell {
  live me = await Server.account.me()
  live sheet = await Server.campaigns.sheet(owner_id, id)
  live campaign = @sheet.summary

  <title>{@campaign.title}</title>
  <header>
    <hgroup>
      <h1>{@campaign.title}</h1>
      <p><Progress campaign={@campaign}/></p>
    </hgroup>
    if @campaign.is_mine {
      <CampaignActions sheet={@sheet} may_order={@me.may_order}/>
    }
  </header>
  <tabs.Tabs
    id="listings"
    aria-label="What to list"
    items={Listing.all}
    selected={@show}
    on.select={@show = value}
  >
    view label(it) {
      tally = @campaign.tally
      match it {
        :ads => {
          <span class="count">{(tally.assembled + tally.ready + tally.waiting).with_commas()}</span>
          <span>"Ads"</span>
        }
        :videos => {
          <span class="count waiting">{@sheet.queue.jobs.size.with_commas()}</span>
          <span>"Videos it lacks"</span>
        }
      }
    }
  </tabs.Tabs>
  <tabs.Panel id="listings">
    if @show is :ads {
      <CampaignAds
        campaign={@campaign}
        may_make={@me.may_make}
        query={Query {
          search: @search,
          filter: @filter,
          sort: @sort,
          page: @page,
          page_size: @page_size,
        }}
        on.query={(@search, @filter, @sort, @page, @page_size) = value.parts()}
      />
    } else if @sheet.queue.jobs.is_empty() {
      <p class="empty">
        <Icon name={icons.party_popper}/>"None of its ads is waiting for a piece."
      </p>
    } else {
      <JobTable jobs={@sheet.queue.jobs} may_make={@me.may_make} campaign={@campaign}/>
    }
  </tabs.Panel>
}

view Progress(campaign: Summary) {
  tally = campaign.tally

  "Ordered by {campaign.owner} · {tally.assembled.with_commas()} assembled, "
  "{tally.ready.with_commas()} ready, {tally.waiting.with_commas()} waiting"
  if campaign.is_finished { " · " } else if tally.due is not none { " · Due " }
  <CampaignDue campaign={campaign}/>
}

// The screen doesn't wait for these, so it still works if there are too many to fetch.
view CampaignAds(campaign: Summary, may_make: Bool, query: Query, on.query: Query) {
  live listed = Server.campaigns.ads(campaign.owner_id, campaign.id)

  if @listed.failure is some(error) {
    <p class="alert danger">{error.message}</p>
  } else {
    <AdTable
      rows={@listed}
      source={:campaign(campaign)}
      may_make={may_make}
      query={query}
      on.query={on.query(value)}
    />
  }
}
