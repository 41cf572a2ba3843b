// The ads on one shelf or in one campaign, to search, filter, select and download.
import browser
import icons { Icon }
import locale
import extra/data_table { Query }
import ../../src/ads { Ad, Shelf }
import ../../src/campaigns { Summary }
import ./ad_actions { SelectionBar, spreadsheet }
import ./due_date { DueDate, lateness }
import ./parts { PartChip, stage_text, StageBadge }
import ./worded_table { worded_table, WordedTable }

// A campaign's ads may be open or assembled.
pub type Source = shelf(Shelf) | campaign(Summary)

fn when_empty(source: Source) -> Str {
  match source {
    :shelf(:open) | :campaign(_) => "There are no open orders."
    :shelf(:ready) => "No ad can be assembled right now."
    :shelf(:waiting) => "No ad is waiting for a piece."
    :shelf(:assembled) => "No ad has been assembled yet."
  }
}

// `children` is drawn after the filters.
pub view AdTable(
  rows: List<Ad>?,
  source: Source,
  may_make: Bool,
  query: Query,
  on.query: Query,
  children: view(),
) {
  live campaign: Summary? = if source is :campaign(it) { it } else { none }
  live is_assembled_shelf = source is :shelf(:assembled)
  live columns = [
    data_table.column("number", "Ad", also_shows: ["words"]),
    data_table.column(
      "stage",
      "Status",
      filter: @campaign is not none,
      cell_class: "card-top",
      also_shows: ["words"],
    ),
    data_table.column("opening.name", "Opening", filter: true, cell_class: "wrap"),
    data_table.column("scene.name", "Scene", filter: true, cell_class: "wrap"),
    data_table.column("closing.name", "Closing card", filter: true, cell_class: "wrap"),
    data_table.column("language", "Language", filter: true),
    data_table.column("marketers", "Ordered by", cell_class: "wrap", also_shows: ["campaigns"]),
    if @is_assembled_shelf {
      data_table.column("assembled_at", "Assembled")
    } else {
      data_table.column("due", "Due")
    },
  ]

  live table = worded_table(
    rows,
    ad => "{ad.number}",
    words_of,
    @columns,
    query,
    default_sort: if @is_assembled_shelf { "-assembled_at" } else { "stage,due" },
    selectable: true,
    on.query: on.query(value),
  )

  <WordedTable table={@table} label="Ads" empty={when_empty(source)}>
    view cell(ad, field) { <AdCell ad={ad} field={field}/> }
    view filters() { children() }
    view buttons() {
      <button
        class="icon"
        aria-label="Download as a spreadsheet"
        data-tip="Download as a spreadsheet"
        on.click={Files.download(
          spreadsheet(@table.matching(), with_videos: @campaign is not none)
        )}
      >
        <Icon name={icons.download}/>
      </button>
    }
  </WordedTable>
  if @table.has_selection {
    <SelectionBar
      selected={@table.selected()}
      campaign={@campaign}
      may_make={may_make}
      on.done={@table.clear_selection()}
    />
  }
}

fn words_of(ad: Ad) -> Text {
  stage = stage_text(ad.stage, [ad.opening, ad.scene, ad.closing])
  "#{ad.number} {stage} {lateness(ad.due, is_met: ad.stage is :assembled)}"
}

view AdCell(ad: Ad, field: Str) {
  match field {
    "number" => <a class="row-link" href="/ads/{ad.number}">"#{ad.number}"</a>
    "stage" => <StageBadge stage={ad.stage} parts={[ad.opening, ad.scene, ad.closing]}/>
    "opening.name" => <PartChip part={ad.opening} kind={:opening}/>
    "scene.name" => <PartChip part={ad.scene} kind={:scene}/>
    "closing.name" => <PartChip part={ad.closing} kind={:closing}/>
    "language" => "{ad.language}"
    "due" => <DueDate due={ad.due} is_met={ad.stage is :assembled}/>
    "assembled_at" => "{ad.assembled_at.map(at => locale.moment_date(at)) else ""}"
    else => <div class="two-lines">{ad.marketers}<small>{ad.campaigns}</small></div>
  }
}
