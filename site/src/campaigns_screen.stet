// Everyone's campaigns, with the one that's due first at the top.
import extra/data_table { Query }
import ../../src/campaigns { Summary }
import ./due_date { DueDate }
import ./layout { Shell }
import ./worded_table { worded_table, WordedTable }

const finished_text = "Finished"

view CampaignsScreen(
  edit mine: Bool = false,
  edit finished: Bool = false,
  edit search: Text = "",
  edit filter: Text = "",
  edit sort: Text = "",
  edit page: Int = 1,
  edit page_size: Int = 25,
) at "/campaigns" in Shell {
  live listed = await Server.campaigns.list(@mine, @finished)
  live columns = [
    data_table.column("title", "Campaign", cell_class: "wrap", also_shows: ["words"]),
    data_table.column("owner", "Owner", cell_class: "wrap"),
    count_column("tally.assembled", "Assembled"),
    count_column("tally.ready", "Ready"),
    count_column("tally.waiting", "Waiting"),
    count_column("tally.videos", "Videos it lacks"),
    data_table.column("tally.due", "Due", searchable: false),
  ]

  live table = worded_table(
    @listed,
    campaign => "{campaign.owner_id}/{campaign.id}",
    campaign => if campaign.is_finished { finished_text } else { "" },
    @columns,
    Query { search: @search, filter: @filter, sort: @sort, page: @page, page_size: @page_size },
    on.query: (@search, @filter, @sort, @page, @page_size) = value.parts(),
  )

  <title>"Campaigns"</title>
  <header>
    <hgroup>
      <h1>"Campaigns"</h1>
      <p>"A campaign is all of one person's orders that have its name."</p>
    </hgroup>
  </header>
  <WordedTable
    table={@table}
    label="Campaigns"
    empty={if @finished { "There are no campaigns." } else { "No campaign has an open ad." }}
  >
    view cell(campaign, field) { <CampaignCell campaign={campaign} field={field}/> }
    view filters() {
      <label><input type="checkbox" role="switch" checked={edit @mine}/>"Only mine"</label>
      <label><input type="checkbox" role="switch" checked={edit @finished}/>"Show finished"</label>
    }
  </WordedTable>
}

fn count_column(field: Str, label: Str) -> data_table.Column {
  data_table.column(field, label, numeric: true, searchable: false)
}

view CampaignCell(campaign: Summary, field: Str) {
  match field {
    "title" => <a class="row-link" href="/campaigns/{campaign.owner_id}/{campaign.id}">
      {campaign.title}
    </a>
    "owner" => "{campaign.owner}"
    "tally.assembled" => "{campaign.tally.assembled.with_commas()}"
    "tally.ready" => "{campaign.tally.ready.with_commas()}"
    "tally.waiting" => "{campaign.tally.waiting.with_commas()}"
    "tally.videos" => "{campaign.tally.videos.with_commas()}"
    else => <CampaignDue campaign={campaign}/>
  }
}

pub view CampaignDue(campaign: Summary) {
  if campaign.is_finished {
    <span class="badge primary">{finished_text}</span>
  } else {
    <DueDate due={campaign.tally.due}/>
  }
}
