// Checks the rules in NOTES.md on generated records, one position at a time. It reads only what a
// reader of the picture would see, and shares no helper with the package.

import fieldrows {
  Alternative, Box, Diagram, Field, Label, Name, Options, Owner, Panel, Point, Shape, Span, layout,
}
import ./reader { block_of, every_label, hair, looks_thin, overlap, written_range, x_at }
import ./records {
  Draft, Part, Sample, Setup, covers, crowded_fields, diagram_of, end_of, last_end, must_be_refused,
  number_of, tag_of, target_of,
}

test "a generated record keeps every rule" (drafts: List<Draft>, setup: Setup) {
  var fields = List<Field>()
  for draft in drafts {
    field = draft.field(fields.size, setup.start())
    if fields.any(other => must_be_refused(other, field)) {
      expect layout(fields + [field], setup.options(fields + [field])) fails :overlap(_, _)
    } else {
      fields.push(field)
    }
  }

  check_diagram([Part { fields, options: setup.options(fields) }])
}

test "a crowded record keeps every rule" (drafts: List<Draft>, setup: Setup) {
  fields = crowded_fields(drafts, setup)
  check_diagram([Part { fields, options: setup.options(fields) }])
}

test "a record and its details keep every rule" (sample: Sample) { check_diagram(sample.parts()) }

test "labels() gives all of a panel's text, once" (sample: Sample) {
  for panel in sample.diagram().panels {
    given = panel.labels()
    expected = every_label(panel)
    expect given.size == expected.size
    expect expected.all(label => given.count(other => other == label) == 1)
  }
}

fn check_diagram(parts: [Part]) {
  diagram = diagram_of(parts)
  by_part = diagram.panels.chunks_by(panel => number_of(panel))
  expect by_part.map(panels => number_of(panels[0])) == List.filled_by(parts.size, at => at)
  for number, panels in by_part { check_part(panels, number, parts[number]) }
  check_panels_are_in_line(diagram)
  check_text_is_clear(diagram)
}

fn check_part(panels: [Panel], number: Int, part: Part) {
  Part { fields, options } = part
  for panel in panels {
    check_positions(panel, fields, options)
    check_collapsed_runs(panel, fields, options)
    check_stretches(panel, fields, options)
    check_heading(panel, number)
    check_captions(panel, fields, options)
    check_names(panel, fields)
  }

  for index in 0..fields.size {
    expect panels.any(panel => panel.shapes.any(shape => shape.owner == :field(index)))
  }

  check_panels(panels, fields)
}

// A panel shows its own alternative, the first of each other group, and the ordinary fields.
fn is_shown(field: Field, panel: Panel, fields: [Field]) -> Bool {
  own = field.alternative else return true
  if panel.alternative?.group == own.group { return panel.alternative == own }
  fields.first_where(other => other.alternative?.group == own.group)?.alternative == own
}

fn true_owner(position: i128, panel: Panel, fields: [Field]) -> Owner {
  index = fields.find_where(field => is_shown(field, panel, fields) and covers(field, position))
  if index is some(found) { return :field(found) }
  if fields.any(field => covers(field, position)) { :held } else { :gap }
}

// Returns the first position that a panel should show, and the one after its last.
fn true_span(panel: Panel, fields: [Field], options: Options) -> (i128, i128) {
  own = panel.alternative else return (options.start, end_of(fields, options))
  members = fields.filter(field => field.alternative?.group == own.group)
  (members.map(field => field.offset).min() else panic("an empty group"), last_end(members, 0))
}

// Counts the sides that a ray to the left crosses.
fn encloses(shape: Shape, point: Point) -> Bool {
  var is_inside = false
  for at, from in shape.outline {
    to = shape.outline[(at + 1) % shape.outline.size]
    if from.x < point.x and (from.y < point.y) != (to.y < point.y) { is_inside = not is_inside }
  }

  is_inside
}

fn area(shape: Shape) -> F64 {
  var total = 0.0
  for at, from in shape.outline {
    to = shape.outline[(at + 1) % shape.outline.size]
    expect (from.x == to.x) != (from.y == to.y)
    total += from.x * (to.y - from.y)
  }

  total
}

fn check_positions(panel: Panel, fields: [Field], options: Options) {
  (start, end) = true_span(panel, fields, options)
  var cell_area = 0.0
  for step in 0..Int(end - start) {
    position = start + step
    column = Int(position % options.row_length)
    rows = panel.rows.filter(row => row.start == position - column)
    runs = panel.collapsed_runs.filter(run => run.span.start <= position < run.span.end)
    expect rows.size + runs.size == 1

    owner = true_owner(position, panel, fields)
    expect runs.all(run => run.owner == owner)

    box = rows.first()?.box else runs[0].box
    point = Point { x: x_at(F64(column) + 0.5, panel, options), y: box.center().y }
    expect panel.shapes.filter(shape => encloses(shape, point)).map(shape => shape.owner) == [owner]
    cell_area += box.height / F64(runs.first()?.hidden_rows else 1) * box.width
      / F64(options.row_length)
  }

  // So the outlines enclose nothing else.
  expect panel.shapes.sum(shape => area(shape)).is_near(cell_area, 0.001)

  lines = (
    panel.rows.map(row => (row.start, row.box))
      + panel.collapsed_runs.map(run => (run.span.start, run.box))
  ).sorted_by(line => line.0)
  var bottom = panel.bounds.y
  for (first, box) in lines {
    expect first < end and first + options.row_length > start
    expect box.x == panel.bounds.x and box.width == options.style.row_width
    expect box.y.is_near(bottom, hair)
    bottom = box.bottom()
  }

  expect bottom.is_near(panel.bounds.bottom(), hair)
}

fn check_collapsed_runs(panel: Panel, fields: [Field], options: Options) {
  for run in panel.collapsed_runs {
    above = panel.rows.last_where(row => row.box.y < run.box.y)?.start else panic("no row above")
    below = panel.rows.first_where(row => row.box.y > run.box.y)?.start else panic("no row below")
    expect run.hidden_rows == (below - above) / options.row_length - 1
    expect run.hidden_rows + 2 > options.longest_run
    expect run.label.text == "{Int(run.hidden_rows).with_noun("row", "rows")} hidden"
    count = run.label.box
    expect count.center().y.is_near(run.box.center().y, hair)
    if count.width + 2.0 * options.style.padding <= run.box.width {
      expect count.center().x.is_near(run.box.center().x, hair)
    } else {
      expect count.x > run.box.right() - hair
    }

    for field in fields.filter(field => is_shown(field, panel, fields)) {
      expect [field.offset, field.offset + field.size].all(edge => edge <= above or edge > below)
    }
  }
}

// Finds each field and gap of a panel afresh, and checks how it's collapsed and joined.
fn check_stretches(panel: Panel, fields: [Field], options: Options) {
  (start, end) = true_span(panel, fields, options)
  positions = List.filled_by(Int(end - start), step => start + step)
  for stretch in positions.chunks_by(position => true_owner(position, panel, fields)) {
    span = Span { start: stretch[0], end: stretch[stretch.size - 1] + 1 }
    rows = stretch.chunks_by(position => position / options.row_length)
    whole = rows.filter(row => row.size == options.row_length)
    runs = panel.collapsed_runs.filter(run => span.has(run.span.start)).map(run => run.span)
    if whole.size > options.longest_run {
      expect runs == [Span { start: whole[1][0], end: whole[whole.size - 1][0] }]
    } else {
      expect runs.is_empty()
    }

    shapes = panel.shapes.filter(shape => span.has(shape.span.start))
    expect shapes.all(shape => shape.owner == true_owner(span.start, panel, fields))

    // Two pieces have a column in common only if together they're longer than a row.
    if rows.size == 2 and stretch.size <= options.row_length {
      wrap = rows[1][0]
      expect shapes.map(shape => shape.span)
        == [Span { start: span.start, end: wrap }, Span { start: wrap, end: span.end }]
      check_open_edge(shapes[0], x_at(F64(options.row_length), panel, options), options)
      check_open_edge(shapes[1], x_at(0.0, panel, options), options)
    } else {
      expect shapes.map(shape => shape.span) == [span] and shapes[0].open_edge is none
    }
  }
}

fn check_open_edge(shape: Shape, x: F64, options: Options) {
  expect (shape.open_edge is none) == looks_thin(shape, options)
  edge = shape.open_edge else return
  expect shape.outline.has(edge.from) and shape.outline.has(edge.to) and edge.from != edge.to
  expect edge.from.x.is_near(x, hair) and edge.to.x.is_near(x, hair)
}

// Each alternative but the first of its group has one panel. They go group by group, in the
// caller's order.
fn check_panels(panels: [Panel], fields: [Field]) {
  expect panels[0].alternative is none

  var listed = List<Alternative>()
  for own in fields.filter_map(field => field.alternative) { listed.push_unique(own) }
  later = listed.group_by(own => own.group).values().flat_map(group => copy group[1..])
  expect panels.size == 1 + later.size
  expect panels.filter_map(panel => panel.alternative) == later
}

fn check_panels_are_in_line(diagram: Diagram) {
  first = diagram.panels[0]
  for at in 1..diagram.panels.size {
    above = diagram.panels[at - 1]
    panel = diagram.panels[at]
    bottom = above.thin_list.last()?.label.box.bottom()
      else above.key.last()?.name.box.bottom()
      else above.bounds.bottom()
    expect panel.bounds.x == first.bounds.x
      and every_label(panel).all(label => label.box.y > bottom)
  }
}

// A detail's heading is above all of its panel's other text.
fn check_heading(panel: Panel, number: Int) {
  expect (panel.heading is none) == (number == 0)
  heading = panel.heading else return
  expect heading.text == "Detail {number}: part {number}" and heading.box.x == panel.bounds.x
  expect every_label(panel)
    .all(label => label == heading or label.box.y > heading.box.bottom() - hair)
}

// A panel's captions name the alternatives that it draws, beginning with its own, and give the
// positions where it draws each one's fields.
fn check_captions(panel: Panel, fields: [Field], options: Options) {
  (start, end) = true_span(panel, fields, options)
  drawn = fields.filter(field => is_shown(field, panel, fields) and start <= field.offset < end)
  var alternatives = List<Alternative>()
  if panel.alternative is some(own) { alternatives.push(own) }
  for field in drawn.sorted_by(field => field.offset) {
    if field.alternative is some(other) { alternatives.push_unique(other) }
  }

  record_end = end_of(fields, options)
  positions = List.filled_by(Int(end - start), step => start + step)
  expected = alternatives.map(own => {
    ranges = positions
      .split_where(at => not drawn.any(field => field.alternative == own and covers(field, at)))
      .filter(run => not run.is_empty())
      .map(run => written_range(run[0], run[run.size - 1], record_end, options.radix))
    "{own.group}: {own.name} ({ranges.join(", ")})"
  })

  expect panel.captions.map(caption => caption.text) == expected
  expect panel.captions.all(caption => caption.box.bottom() < panel.bounds.y)
}

fn check_names(panel: Panel, fields: [Field]) {
  for shape in panel.shapes {
    if block_of(shape) is some(block) {
      expect shape.owner is not :gap and is_inside(block, shape)
      expect not panel.collapsed_runs.any(run => overlap(run.box, block))
    }

    :field(index) = shape.owner else {
      expect shape.label.map(label => label.text == "other alternatives") else true
      expect shape.tag is none and shape.opens_into is none
      continue
    }

    name = fields[index].name
    tag = tag_of(fields[index])
    expect shape.opens_into == target_of(fields[index])
    if name.text.is_empty() and tag is none {
      expect shape.tag is none
      expect shape.label is none and not panel.key.any(entry => entry.field == index)
      continue
    }

    if shape.label is some(label) and label.font is :name {
      expect name.text != "" and shows(label, name) and shape.tag?.text == tag
      continue
    }

    if shape.tag is some(alone) {
      expect name.text == "" and shape.label is none and alone.text == tag
      continue
    }

    entries = panel.key.filter(entry => entry.field == index)
    expect entries.size == 1 and entries[0].tag?.text == tag
    expect if name.text == "" { entries[0].name.text == "" } else { shows(entries[0].name, name) }
    expect panel.key.count(entry => entry.marker.text == entries[0].marker.text) == 1
    if shape.label is some(marker) {
      expect marker.text == entries[0].marker.text
    } else {
      expect panel.rows.last_where(row => row.start <= shape.span.start)?.margin_note is not none
    }
  }
}

fn shows(label: Label, name: Name) -> Bool {
  size = if label.is_upright { (name.height, name.width) } else { (name.width, name.height) }
  label.text == name.text and (label.box.width, label.box.height) == size
}

// A box is inside an outline if its center is, and no side passes through it.
fn is_inside(box: Box, shape: Shape) -> Bool {
  for at, from in shape.outline {
    to = shape.outline[(at + 1) % shape.outline.size]
    side = Box {
      x: min(from.x, to.x),
      y: min(from.y, to.y),
      width: (from.x - to.x).abs(),
      height: (from.y - to.y).abs(),
    }

    if overlap(side, box) { return false }
  }

  encloses(shape, box.center())
}

fn check_text_is_clear(diagram: Diagram) {
  // Text that isn't a shape's or a collapsed run's has to keep off the rows too.
  var boxes = diagram.panels.flat_map(panel => every_label(panel).map(label => label.box))
  for at, box in boxes { expect not boxes[..at].any(other => overlap(box, other)) }
  for panel in diagram.panels {
    inside = panel.shapes.filter_map(shape => shape.label?.box)
      + panel.shapes.filter_map(shape => shape.tag?.box)
      + panel.collapsed_runs.map(run => run.label.box)
    expect boxes.all(box => inside.has(box) or not overlap(box, panel.bounds))
  }

  boxes.extend(diagram.panels.map(panel => panel.bounds))
  for box in boxes {
    expect box.x > -hair and box.right() < diagram.width + hair
    expect box.y > -hair and box.bottom() < diagram.height + hair
  }
}
