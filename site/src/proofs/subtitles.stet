// How the lines that aren't queried grow, as a paste is read.
part of subtitles

proof fn leaves_out_a_query(lines: [Text], position: Size, queries: [Query]) {
  require position < lines.size and every query in queries { query.line_number <= position }

  spec more = queries + [Query { line_number: position + 1, text: lines[position] }]
  spec so_far = unqueried(lines[..position], queries)
  claim unqueried(lines[..position + 1], queries) == so_far + [lines[position]]
  claim unqueried(lines[..position + 1], more) == so_far

  filter_same(
    range_list(0, position),
    it => not queries.any(query => query.line_number == it + 1),
    it => not more.any(query => query.line_number == it + 1),
  )
}
