// Every scenario's ownership table, as one row of a CSV file.
import csv
import parallel
import ./csv_columns
import ./csv_rows { Layout, RowWriter }
import ./grid { Grid, Place }
import ./rows { width }
import ./solver { OfferRows }
import ./terms_file { Terms }

// One core prints a page while the others fill in the next, a block at a time.
const blocks_per_page = 8

// Larger blocks take fewer writes, but push one another out of the cache.
const usual_block_bytes = 256 * 1024

pub fn write<E>(
  terms: Terms,
  add: nonblocking fn([u8]) fails E,
  block_bytes: Size = usual_block_bytes,
) {
  Terms { company, grid } = terms
  groups = csv_columns.of(company)
  layout = Layout(company, groups)
  titles = csv_columns.titles(groups)
  var heading = csv.Writer.for_people(',', line_ending: :lf)
  heading.write_row(titles)
  add(heading.take_text())

  block_rows = max(block_bytes / (usual_cell_bytes * titles.size * width), 1) * width
  var printing = List<Block>(), filling = List<Block>(), place = Place {}
  loop {
    blocks = grid.count_from(place, blocks_per_page * block_rows).ceil_div(block_rows)
    if blocks == 0 { break }

    filling.truncate(blocks)
    while filling.size < blocks { filling.push(Block(layout, block_bytes)) }
    _ = parallel.both_complete(
      () => {
        for block in printing { add(block.text) }
      },
      () => filling.parallel_each((at, edit block) => {
        block.fill(layout, grid, grid.after(place, at * block_rows), block_rows)
      }),
    )

    swap(edit printing, edit filling)
    place = grid.after(place, blocks * block_rows)
  }

  for block in printing { add(block.text) }
}

const usual_cell_bytes = 10

type Block { writer: RowWriter, text: List<u8> }

fn Block.new(layout: Layout, bytes: Size) -> Block {
  var text = List<u8>()
  text.reserve(bytes)
  Block { writer: RowWriter(layout), text }
}

simd fn Block.fill(edit self, layout: Layout, grid: Grid, start: Place, most_rows: Size) {
  @text.clear()
  count = grid.count_from(start, most_rows)
  for done in 0..count by width {
    (valuation, raise) = grid.rows_from(grid.after(start, done))
    @writer.add_rows(layout, OfferRows.of(valuation, raise), min(count - done, width), edit @text)
  }
}
