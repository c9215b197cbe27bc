import fieldrows { Detail, Diagram, Field, Name, Options, Problem, Style, layout }
import ./helpers { field, verdict }
import ./nested { detail, opening, page_table, peripherals }

const rows_of_four = Options { row_length: 4 }

// Its one field opens into the detail titled A.
fn record() -> List<Field> { [opening("f", 0, 4, "A")] }

fn into_a(details: [Detail]) -> Diagram fails Problem { layout(record(), rows_of_four, details) }

fn message(details: [Detail]) -> Text { verdict(record(), rows_of_four, details) }

fn plain_a() -> Detail { detail("A", [field("p", 0, 4)]) }

expect into_a([plain_a()]).panels.size == 2

test "a title has to be a detail's" {
  details = [detail("A", [opening("p", 0, 4, "Z")])]
  expect into_a(details) fails :unknown_title(_, "Z")
  expect message(details)
    == "field 0 (p) of detail 1 (A) opens into \"Z\", but no detail has that title"
  expect message([]) == "field 0 (f) opens into \"A\", but no detail has that title"
  expect into_a([detail(each("a", "A "), [field("p", 0, 4)])]) fails :unknown_title(_, "A")
}

test "two details can't have the same title" {
  expect into_a([plain_a(), plain_a()]) fails :same_title(_, _)
  expect message([plain_a(), plain_a()]) == "detail 1 (A) and detail 2 (A) have the same title"
}

test "a detail's fields may not overlap" {
  details = [detail("A", [field("p", 0, 4), field("q", 2, 2)])]
  expect into_a(details) fails :overlap(_, _)
  expect message(details)
    == "field 0 (p) of detail 1 (A) overlaps field 1 (q) of detail 1 (A), and they aren't alternatives"
}

test "a detail's fields have to be inside it" {
  expect peripherals(0) fails :outside(id) and "{id}" == "field 0 (TIM2) of detail 1 (APB1 bus)"
  expect message([Detail { ..plain_a(), start: 1, end: 5 }])
    == "field 0 (p) of detail 1 (A) reaches outside that detail"
}

test "a detail's fields need a size and a measured name" {
  expect message([detail("A", [field("p", 0, 4), field("q", 0, 0)])])
    == "field 1 (q) of detail 1 (A) needs a size of at least 1"
  unmeasured = Field { name: Name { text: "p", width: -1.0, height: 1.0 }, offset: 0, size: 4 }
  expect into_a([detail("A", [unmeasured])]) fails :bad_name(id) and id.detail?.title == "A"
}

test "a detail's bad option is refused with its title, and a bad style is the record's" {
  expect message([Detail { ..plain_a(), row_length: 0 }])
    == "the option row_length of detail 1 (A) has to be at least 1"
  expect into_a([Detail { ..plain_a(), longest_run: 1 }]) fails :bad_detail_option(
    _,
    "longest_run",
    _,
  )
  expect into_a([Detail { ..plain_a(), start: -1 }]) fails :bad_detail_option(_, "start", _)
  expect into_a([Detail { ..plain_a(), end: -1 }]) fails :bad_detail_option(_, "end", _)

  options = Options { row_length: 4, style: Style { padding: -1.0 } }
  expect layout([opening("f", 0, 4, "A")], options, [plain_a()]) fails :bad_option("padding", _)
}

// Says what becomes of a field of this size that opens into a detail of this length.
fn fill(size: i128, scale: i128, count: i128, length: i128) -> Text {
  fields = [opening("f", 0, size, "A", scale, count)]
  verdict(fields, rows_of_four, [Detail { ..detail("A", []), end: length }])
}

test "a scale and a count are at least 1, even if the products agree" {
  (scale, count) = each((0, 0), (-1, -1), (0, 1), (1, 0))
  expect fill(4, scale, count, 4) == "field 0 (f) needs a scale and a count of at least 1"
  details = [detail("A", [opening("p", 0, 4, "B", scale, count)]), detail("B", [field("q", 0, 4)])]
  expect into_a(details) fails :bad_scale_or_count(id) and "{id}" == "field 0 (p) of detail 1 (A)"
}

test "a field has to be filled exactly" {
  expect page_table(each(511, 513), 64) fails :misfit(_)
  expect page_table(512, none) fails :misfit(misfit)
    and "{misfit}"
      == "field 0 (Page table) isn't exactly filled by detail 1 (Entry): size 4096 × scale 8 isn't count 512 × the detail's length 52"
  expect message([detail("A", [opening("p", 0, 4, "B")]), detail("B", [])])
    == "field 0 (p) of detail 1 (A) isn't exactly filled by detail 2 (B): size 4 × scale 1 isn't count 1 × the detail's length 0"
}

test "the products are exact, however large" {
  all: i128 = 1 << 64
  most = i128.max_value()
  expect fill(all, 1, all, 1) == "accepted" and fill(1, all, 1, all) == "accepted"
  expect fill(all, most, most, all) == "accepted"
  expect fill(all, most, most - 1, all).contains("isn't exactly filled")

  // These differ by 2^128, so they'd be equal if they wrapped.
  expect fill(all, all + 1, 1, all).contains("isn't exactly filled")
}

test "a detail can't open into itself" {
  direct = [detail("A", [opening("p", 0, 4, "A")])]
  expect into_a(direct) fails :opens_into_itself(_)
  expect message(direct) == "detail 1 (A) opens into itself, directly or through others"
  expect into_a([
    detail("A", [opening("p", 0, 4, "B")]),
    detail("B", [opening("q", 0, 4, "A")]),
  ]) fails :opens_into_itself(_)
}

test "every detail has to be reached from the record" {
  details = [plain_a(), detail("B", [field("q", 0, 4)])]
  expect into_a(details) fails :unreachable(_)
  expect message(details)
    == "detail 2 (B) can't be reached from the record, as no field opens into it"
}

type Number = Int where 0 <= it <= 5

// An arrow says that the record, which is number 0, or a detail has a field that opens into a
// detail.
data Arrow { from: Number, to: Number }

// Returns the details that one or more arrows lead to from `start`.
fn reached_from(start: Int, arrows: [Arrow]) -> Set<Int> {
  var reached = Set<Int>()
  for _ in arrows {
    for arrow in arrows {
      if arrow.from == start or reached.has(arrow.from) { reached.add(arrow.to) }
    }
  }

  reached
}

test "details are refused just if one is in a loop or out of reach, and that one is named" (
  drawn: List<Arrow>,
  count: Number,
) {
  arrows = drawn.filter(arrow => arrow.from <= count and 1 <= arrow.to <= count)
  all = List.filled_by(count + 1, number => {
    own = arrows.filter(arrow => arrow.from == number)
    fields = List.filled_by(own.size, at => opening("f", at, 1, "{own[at].to}", scale: 1000))
    Detail { title: "{number}", fields, row_length: 1000, end: 1000 }
  })

  numbers = List.filled_by(count, index => index + 1)
  looping = numbers.filter(number => reached_from(number, arrows).has(number))
  unreached = numbers.filter(number => not reached_from(0, arrows).has(number))
  diagram = layout(all[0].fields, Options { row_length: 8 }, all[1..]) catch problem {
    match problem {
      :opens_into_itself(id) => expect looping.has(id.index + 1) and id.title == "{id.index + 1}"
      :unreachable(id) => expect unreached.has(id.index + 1) and id.title == "{id.index + 1}"
      else => panic("refused: {problem}")
    }

    return
  }

  expect looping.is_empty() and unreached.is_empty() and diagram.panels.size == count + 1
}
