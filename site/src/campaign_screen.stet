// One campaign, with its ads and its own dates.
import extra/data_table { Query }
import ../../src/account
import ../../src/campaigns { Summary }
import ./ad_table { AdTable }
import ./campaigns_screen { CampaignDue }
import ./layout { Shell }

view CampaignScreen(
  owner_id: Text,
  id: Text,
  edit search: Text = "",
  edit filter: Text = "",
  edit sort: Text = "",
  edit page: Int = 1,
  edit page_size: Int = 25,
) at "/campaigns/{owner_id}/{id}" in Shell {
  live me = await Server.account.me()
  live sheet = await Server.campaigns.sheet(owner_id, id)
  live campaign = @sheet.summary

  <title>{@campaign.title}</title>
  <header>
    <hgroup>
      <h1>{@campaign.title}</h1>
      <p><Progress campaign={@campaign}/></p>
    </hgroup>
  </header>
  <CampaignAds
    campaign={@campaign}
    may_make={@me.may_make}
    query={Query { search: @search, filter: @filter, sort: @sort, page: @page, page_size: @page_size }}
    on.query={(@search, @filter, @sort, @page, @page_size) = value.parts()}
  />
}

view Progress(campaign: Summary) {
  tally = campaign.tally

  "Ordered by {campaign.owner} · {tally.assembled.with_commas()} assembled, "
  "{tally.ready.with_commas()} ready, {tally.waiting.with_commas()} waiting"
  if campaign.is_finished { " · " } else if tally.due is not none { " · Due " }
  <CampaignDue campaign={campaign}/>
}

// The screen doesn't wait for these, so it still works if there are too many to fetch.
view CampaignAds(campaign: Summary, may_make: Bool, query: Query, on.query: Query) {
  live listed = Server.campaigns.ads(campaign.owner_id, campaign.id)

  if @listed.failure is some(error) {
    <p class="alert danger">{error.message}</p>
  } else {
    <AdTable
      rows={@listed}
      shelf={:open}
      campaign={campaign}
      may_make={may_make}
      query={query}
      on.query={on.query(value)}
    />
  }
}
