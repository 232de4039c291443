part of finch

// Combines several tables on one reference into one table, which has all of their birds.
pub type Combiner { header_text: Text, tables: List<Normalizer> }

// Takes each table's whole header. From then on, a table is known by its index here, from 0.
export fn Combiner.new(headers: [Text]) -> Combiner fails CombineProblem {
  require headers.size > 0, "there are no tables to combine"

  (header_text, own_headers) = combine_headers(headers)
  var tables = List<Normalizer>()
  for header in take own_headers { tables.push(Normalizer { header }) }
  Combiner { header_text, tables }
}

// Returns the header to write before the lines. Each of its lines ends with a line feed.
export fn Combiner.header_text(self) -> Text { @header_text }
