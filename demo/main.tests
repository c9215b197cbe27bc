test "every sample can be drawn" {
  expect to_svg(each(Sample.all).diagram()).ends_with("</svg>")
}

test "the samples show upright names, a key, collapsed runs, alternatives, details and edges" {
  expect tcp_header().panels[0].labels().count(label => label.is_upright) == 8
  expect control_register().panels[0].key.map(entry => entry.field) == [1, 3]
  expect memory_map().panels[0].collapsed_runs.map(run => run.hidden_rows) == [124, 130942, 30]
  expect icmp_header().panels.size == 3
  expect boot_sector().panels.map(panel => panel.detail) == [none, 0, 1]
  expect page_table_entry().panels[0].ruler.numbers.map(number => number.column)
    == [0, 1, 9, 11, 12, 51, 59, 62, 63]
}
