// Who gets which passage of a topic. Each cell is one career, from the first day onward.
import fields
import extra/data_table
import ../../share/company { Company }
import ../../share/coverage
import ../../share/handbook { Topic }
import ../../share/problems
import ../../share/problems { Service, Stretch }
import ../../share/wording

data LocationRow { id: Text, location: Text }

LocationRow is fields.Fields

pub view CoverageMap(topic: Topic, lists: Company) {
  live starts = coverage.band_starts(topic)
  live rows = lists.locations.map(it => LocationRow { id: it.id, location: it.name })
  live columns = [data_table.column("location", "Location", sortable: false, width: 160)]
    + lists.contracts.map(it => data_table.column(it.id, it.name, has_data: false))
  live table = data_table.table(@rows, row => row.id, @columns)

  <data_table.Table
    table={@table}
    label="Who gets which passage"
    empty="The owner hasn't listed any locations yet."
    class="coverage pin-first"
  >
    view cell(row, field) {
      if field == "location" {
        {row.location}
      } else {
        <div class="career">
          for stretch in problems.career(topic, row.id, field) key stretch.service.from {
            <StretchBar stretch={stretch} starts={@starts}/>
          }
        </div>
      }
    }
  </data_table.Table>
  if @table.page_count > 1 or @rows.size > 25 { <data_table.Footer table={@table}/> }
}

// It's as wide as the bands that it spans, so that a year lines up from one row to the next.
view StretchBar(stretch: Stretch, starts: [Int]) {
  live letters = stretch.passages.map(place => wording.letter(place))
  live bands = starts.count(years => stretch.service.includes(years))

  <span
    class="stretch {stretch.verdict().name} tint-{(stretch.passages.first() else 0) % 5}"
    style.flex-grow="{@bands}"
    data-tip={wording.service(stretch.service)}
  >
    <b>
      if @letters.is_empty() { "None" } else { {@letters.join("+")} }
    </b>
    " "
    <Years service={stretch.service}/>
  </span>
}

view Years(service: Service) {
  <small>
    match service.under {
      none => "{service.from}+"
      some(under) if under == service.from + 1 => "{service.from}"
      some(under) => "{service.from}–{under - 1}"
    }
  </small>
}
