// Every scenario's ownership table, as one row of a CSV file.
import csv
import ./csv_rows { Layout, RowWriter, leading_columns }
import ./grid { Place }
import ./ownership { holding_names }
import ./rows { width }
import ./solver { OfferRows, Solver }
import ./terms { Company }
import ./terms_file { Terms }

pub fn write<E>(terms: Terms, add: fn([u8]) fails E) {
  Terms { company, grid } = terms
  columns = header(company)
  var heading = csv.Writer.for_people(',', line_ending: :lf)
  heading.write_row(columns)

  layout = Layout(Solver(company), columns.size)
  var writer = RowWriter(layout), out = heading.take_text().into_bytes(), place = Place {}
  while grid.count_from(place, width) > 0 {
    (valuation, raise) = grid.rows_from(place)
    writer.add_rows(layout, OfferRows.of(valuation, raise), grid.count_from(place, width), edit out)
    place = grid.after(place, width)
    if out.size >= 256 * 1024 {
      add(out)
      out.clear()
    }
  }

  add(out)
}

fn header(company: Company) -> List<Text> {
  leading_columns
    + holding_names(company)
    + company.agreements.map(agreement => "{agreement.name} priced by")
}
