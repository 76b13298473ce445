fn table_of(rows: [Str]) -> Text {
  var text = "{header}\n"
  for row in rows { text.add("{row} 0 0 0\n".replace(" ", "\t")) }
  text
}

test "a plan is read back as it was written" (
  paths: List<TreePath>,
  idle_count: u8,
  marker: Name,
  observed: List<List<u8>>,
  excluded: List<List<u8>>,
) {
  var starts = paths + [tree_path.top()]
  starts.sort_with((a, b) => a.is_before(b))
  starts.dedup()
  original = Plan.of(starts, starts.size + idle_count % 3) else panic("the starts are in order")

  rules = NameRules {
    marker,
    observations: observed.filter_map(source => patterns.parse(source)),
    exclusions: excluded.filter_map(source => patterns.parse(source)),
  }

  var bytes = List<u8>()
  write(original, [], rules, piece => bytes.extend(piece))
  saved = read(bytes.utf8() else panic("a plan is ASCII"))
  expect saved.rules == rules
  expect saved.plan.node_count == original.node_count
  for share in 1..=original.node_count { expect saved.plan.range(share) == original.range(share) }
}

test "a table that would lose a path, or give it out twice, is refused" {
  expect read(each("", "1\t.\tend\t0\t0\t0\n")) fails :no_header
  expect read(table_of([])) fails :cut_short
  expect read(table_of(["1 . ./a"])) fails :cut_short
  expect read(table_of(["1 ./a end"])) fails :gap(2)
  expect read(table_of(["1 . ./a", "2 ./b end"])) fails :gap(3)
  expect read(table_of(["1 . ./b", "2 ./a end"])) fails :gap(3)
  expect read(table_of(["1 . end", "2 end ./a", "3 ./a end"])) fails :gap(3)
  expect read(table_of(["1 . ./a", "2 ./a ./a", "3 ./a end"])) fails :out_of_order
  expect read(table_of(["1 . ./a", "3 ./a end"])) fails :bad_row(3)
  expect read(table_of([each("1 . a", "1 .", "")])) fails :bad_row(2)
}

test "a value is spelled with escapes for % and all that's outside ! to ~" {
  expect spelled(concat(["!*\\~ %\t\n", [0x7f, 0xe9]])) == `!*\~%20%25%09%0A%7F%E9`
}

test "options that no survey would write are refused" {
  rows = table_of(["1 . end"])
  expect read(
    "{each("#", "#marker", "#marker a", "#Marker\ta", "#note\ta")}\n{rows}"
  ) fails :bad_option(1)
  value = each("", "a/b", "%2F", "%00", "%", "%4", "%zz", "%c3", "%41", "a ", "a\tb", "é")
  expect read("{each("#marker", "#observation", "#exclude")}\t{value}\n{rows}") fails :bad_option(1)
  word = each("#observation", "#exclude")
  expect read("#marker\ta\n{word}\t{each("[", `a\`)}\n{rows}") fails :bad_option(2)
  expect read("#marker\t..\n{rows}") fails :bad_option(1)
  expect read("#marker\t.observation\n".repeat(2) + rows) fails :second_marker(2)
  expect read("#marker\ta\n") fails :no_header
  expect read("{rows}#marker\ta\n") fails :bad_row(3)
}

test "options are read in any order" {
  rows = table_of(["1 . end"])
  expect read("#exclude\tc\n#observation\tb\n#marker\ta\n{rows}").rules
    == read("#marker\ta\n#observation\tb\n#exclude\tc\n{rows}").rules
}

test "a damaged row's line number counts the options" {
  expect read("#marker\ta\n{table_of(["1 . ./a", "3 ./a end"])}") fails :bad_row(4)
  expect read("#marker\ta\n{table_of(["1 ./a end"])}") fails :gap(3)
}
