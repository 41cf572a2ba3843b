// The ads that an order would be for, and how far along each one is already.
import calls
import extra/data_table
import ../../src/order_form { Prospect }
import ../../src/recipe { Choice }
import ./parts { PartChip, StageBadge }

pub view OrderPreview(choice: Choice) {
  live latest = Server.order_form.preview(choice)
  live preview = calls.keep_previous(@latest)
  live columns = [
    data_table.column("opening.name", "Opening"),
    data_table.column("scene.name", "Scene"),
    data_table.column("closing.name", "Closing card"),
    data_table.column("language", "Language"),
    data_table.column("stage", "Status", cell_class: "card-top"),
    data_table.column("marketers", "Already ordered by", cell_class: "wrap"),
  ]

  live table = data_table.table(@preview.value, it => "{it.recipe}", @columns)

  if @latest.failure is some(error) {
    <p class="alert danger">{error.message}</p>
  } else {
    <data_table.Table table={@table} label="The ads in this order" aria-busy={@preview.is_stale}>
      view cell(prospect, field) { <ProspectCell prospect={prospect} field={field}/> }
    </data_table.Table>
    <data_table.Footer table={@table}/>
  }
}

view ProspectCell(prospect: Prospect, field: Str) {
  Prospect { opening, scene, closing, .. } = prospect

  match field {
    "opening.name" => <PartChip part={opening} kind={:opening}/>
    "scene.name" => <PartChip part={scene} kind={:scene}/>
    "closing.name" => <PartChip part={closing} kind={:closing}/>
    "language" => "{prospect.language}"
    "stage" => <StageBadge stage={prospect.stage} parts={[opening, scene, closing]}/>
    else => "{prospect.marketers}"
  }
}
