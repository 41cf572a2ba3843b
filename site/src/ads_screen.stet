// The first screen, which shows which ads can be assembled now and what the others lack.
import locale
import extra/data_table { DataTable, Query }
import widgets/tabs
import ../../src/ads { Ad, Shelf }
import ./layout { Shell }
import ./parts { DueDate, PartChip, StageBadge }

table title_of(shelf: Shelf) -> Str {
  :open      => "All open"
  :ready     => "Ready to assemble"
  :waiting   => "Waiting for pieces"
  :assembled => "Assembled"
}

table when_empty(shelf: Shelf) -> Str {
  :open      => "There are no open orders."
  :ready     => "No ad can be assembled right now."
  :waiting   => "No ad is waiting for a piece."
  :assembled => "No ad has been assembled yet."
}

view AdsScreen(
  edit shelf: Shelf = :open,
  edit mine: Bool = false,
  edit search: Text = "",
  edit filter: Text = "",
  edit sort: Text = "",
  edit page: Int = 1,
  edit page_size: Int = 25,
) at "/" in Shell {
  live board = await Server.ads.board(@shelf, @mine)
  live query = Query {
    search: @search,
    filter: @filter,
    sort: @sort,
    page: @page,
    page_size: @page_size,
  }

  <title>"Ads"</title>
  <header>
    <hgroup>
      <h1>"Ads"</h1>
      <p>"Each ad is listed once, however many people have ordered it."</p>
    </hgroup>
  </header>
  <tabs.Tabs
    id="shelves"
    aria-label="Which ads"
    items={Shelf.all}
    selected={@shelf}
    on.select={(@shelf, @page) = (value, 1)}
  >
    view label(it) {
      count = @board.counts.first_where(pair => pair.0 == it)?.1 else 0
      <span class="count {it.name}">{count.with_commas()}</span>
      <span>{title_of(it)}</span>
    }
  </tabs.Tabs>
  <tabs.Panel id="shelves">
    <AdTable
      rows={@board.ads}
      shelf={@shelf}
      query={@query}
      on.query={(@search, @filter, @sort, @page, @page_size) = value.parts()}
    >
      <label><input type="checkbox" role="switch" checked={edit @mine}/>"Only mine"</label>
    </AdTable>
  </tabs.Panel>
}

view AdTable(rows: List<Ad>, shelf: Shelf, query: Query, on.query: Query, children: view()) {
  live columns = [
    data_table.column("number", "Ad"),
    data_table.column("stage", "Status", cell_class: "card-top"),
    data_table.column("opening.name", "Opening", filter: true),
    data_table.column("scene.name", "Scene", filter: true),
    data_table.column("closing.name", "Closing card", filter: true),
    data_table.column("language", "Language", filter: true),
    data_table.column("marketers", "Ordered by", cell_class: "wrap", also_shows: ["campaigns"]),
    if shelf is :assembled {
      data_table.column("assembled_at", "Assembled")
    } else {
      data_table.column("due", "Due")
    },
  ]

  live table = data_table.table(
    rows,
    ad => "{ad.number}",
    @columns,
    query,
    default_sort: if shelf is :assembled { "-assembled_at" } else { "stage,due" },
    on.query: on.query(value),
  )

  <DataTable table={@table} label="Ads" empty={when_empty(shelf)}>
    view cell(ad, field) { <AdCell ad={ad} field={field}/> }
    view filters() { children() }
  </DataTable>
}

view AdCell(ad: Ad, field: Str) {
  match field {
    "number" => <a class="row-link" href="/ads/{ad.number}">"#{ad.number}"</a>
    "stage" => <StageBadge stage={ad.stage} parts={[ad.opening, ad.scene, ad.closing]}/>
    "opening.name" => <PartChip part={ad.opening} kind={:opening}/>
    "scene.name" => <PartChip part={ad.scene} kind={:scene}/>
    "closing.name" => <PartChip part={ad.closing} kind={:closing}/>
    "language" => "{ad.language}"
    "due" => <DueDate due={ad.due}/>
    "assembled_at" => "{ad.assembled_at.map(at => locale.moment_date(at)) else ""}"
    else => <div class="two-lines">{ad.marketers}<small>{ad.campaigns}</small></div>
  }
}
