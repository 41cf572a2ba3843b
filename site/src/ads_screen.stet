// The first screen, which shows which ads can be assembled now and what the others lack.
import extra/data_table { Query }
import widgets/tabs
import ../../src/account
import ../../src/ads { Shelf }
import ../../src/queue
import ./ad_table { AdTable }
import ./layout { Shell }
import ./next_step { NextStepBanner }

table title_of(shelf: Shelf) -> Str {
  :open      => "All open"
  :ready     => "Ready to assemble"
  :waiting   => "Waiting for pieces"
  :assembled => "Assembled"
}

view AdsScreen(
  edit shelf: Shelf = :open,
  edit mine: Bool = false,
  edit search: Text = "",
  edit filter: Text = "",
  edit sort: Text = "",
  edit page: Int = 1,
  edit page_size: Int = 25,
) at "/" in Shell {
  live me = await Server.account.me()
  live board = await Server.ads.board(@shelf, @mine)
  live step = await Server.queue.next_step()
  live query = Query {
    search: @search,
    filter: @filter,
    sort: @sort,
    page: @page,
    page_size: @page_size,
  }

  <title>"Ads"</title>
  <header>
    <hgroup>
      <h1>"Ads"</h1>
      <p>"Each ad is listed once, however many people have ordered it."</p>
    </hgroup>
    if @me.may_order {
      <a class="button primary wide-only" href="/order">"Order ads"</a>
    }
  </header>
  <NextStepBanner step={@step}/>
  <tabs.Tabs
    id="shelves"
    aria-label="Which ads"
    items={Shelf.all}
    selected={@shelf}
    on.select={(@shelf, @page) = (value, 1)}
  >
    view label(it) {
      count = @board.counts.first_where(pair => pair.0 == it)?.1 else 0
      <span class="count {it.name}">{count.with_commas()}</span>
      <span>{title_of(it)}</span>
    }
  </tabs.Tabs>
  <tabs.Panel id="shelves">
    <AdTable
      rows={@board.ads}
      source={:shelf(@shelf)}
      may_make={@me.may_make}
      query={@query}
      on.query={(@search, @filter, @sort, @page, @page_size) = value.parts()}
    >
      <label><input type="checkbox" role="switch" checked={edit @mine}/>"Only mine"</label>
    </AdTable>
  </tabs.Panel>
}
