// Every exhibit on the floor, in a table to sort, search and filter.
import fields
import extra/data_table { DataTable }
import ../../share/reach { Reach }
import ../../share/soundscape { Reading, Soundscape }
import ../../src/gallery
import ./layout { Shell }
import ./marks { Marks }
import ./overview { Verdict }
import ./token { StatusBadge, Token }

data Line {
  id: Text,
  name: Text,
  builder: Text,
  square: Text,
  walk: Int?,
  noise: Int,
  tolerance: Int,
  hears: Int,
  excess: Int,
  drowns: Text,
}

Line is fields.Fields

fn Line.new(scape: Soundscape, reach: Reach, reading: Reading) -> Line {
  placed = reading.exhibit
  harmful = scape.shares_from(placed.id).filter(share => share.to.is_drowned())
  Line {
    id: placed.id,
    name: placed.details.name,
    builder: placed.builder,
    square: placed.square.name(),
    walk: reach.walk_to(placed.square),
    noise: placed.details.noise,
    tolerance: placed.details.tolerance,
    hears: reading.hears,
    excess: reading.excess(),
    drowns: harmful.map(share => "{share.to.exhibit.details.name} ({share.amount})").join(", "),
  }
}

view ReportScreen() at "/report" in Shell {
  live plan = await Server.gallery.plan()
  live scape = Soundscape(@plan.floor, @plan.exhibits)
  live reach = Reach.among(@plan.floor, @plan.exhibits)
  live marks = Marks(@plan.exhibits)
  live lines = @scape.readings.map(reading => Line(@scape, @reach, reading))
  live columns = [
    data_table.column("name", "Exhibit", cell_class: "wrap"),
    data_table.column("builder", "Builder", filter: true),
    data_table.column("square", "Square"),
    data_table.column("walk", "Walk"),
    data_table.column("noise", "Makes"),
    data_table.column("tolerance", "Tolerates"),
    data_table.column("hears", "Hears"),
    data_table.column("excess", "Status", cell_class: "card-top", searchable: false),
    data_table.column("drowns", "Helps to drown out", cell_class: "wrap"),
  ].filter(column => column.field != "walk" or @reach.has_entrance)
  live table = data_table.table(@lines, line => line.id, @columns, default_sort: "-excess")

  <title>"Noise report"</title>
  <header><hgroup><h1>"Noise report"</h1><Verdict scape={@scape} reach={@reach}/></hgroup></header>
  <DataTable
    table={@table}
    label="Exhibits"
    empty="Exhibits are listed here once they're on the floor."
  >
    view cell(line, field) {
      match field {
        "name" => <div class="named">
          <Token mark={@marks.of(line.id, line.name)}/>
          <a class="row-link" href="/?selected={line.id}">{line.name}</a>
        </div>
        "excess" => <StatusBadge excess={line.excess}/>
        else => "{@table.cell_text(line, field)}"
      }
    }
  </DataTable>
}
