// Showing one kind's pieces a page at a time. It scrolls to the ids in pieces_screen.stet.
import extra/data_table/pagination { Pagination }
import extra/data_table/showing { PageSize }
import ../../share/kinds { Kind }

// Every box that's drawn slows each tick, so a page of one kind's pieces has about 150.
pub fn page_size_for(language_count: Size) -> PageSize {
  (150 / max(language_count, 1)).clamp(5, 25)
}

data Turn { search: Text, page: Int }

// Another search begins at its first page. This takes only the pieces' ids, since the page compares
// each argument again after every tick.
pub helper piece_pages(ids: List<Text>, page_size: PageSize, search: Text) {
  var turned = Turn { search: "", page: 1 }
  pub live count = showing.count_pages(ids.size, page_size)
  pub live number = if @turned.search == search { min(@turned.page, @count) } else { 1 }

  pub live start = (@number - 1) * page_size
  pub live end = min(@number * page_size, ids.size)

  var sought_id: Text? = none
  live sought_at = ids.find_where(id => id == @sought_id)

  pub fn turn_to(page: Int) { @turned = Turn { search, page } }

  // This waits until the piece is listed.
  pub fn bring_into_view(id: Text) { @sought_id = id }

  task show_sought {
    run while @sought_at is not none

    at = @sought_at else return
    turn_to(at / page_size + 1)
    Window.scroll_into_view("piece-{ids[at]}")
    @sought_id = none
  }
}

pub view PageButtons(pages: piece_pages, kind: Kind) {
  if pages.count > 1 {
    <Pagination
      page={pages.number}
      page_count={pages.count}
      label="Pages of {kind.plural.lower_ascii()}"
      on.change={
        pages.turn_to(value)
        Window.scroll_to("pieces-{kind.name}")
      }
    />
  }
}
