import ../tests/helpers { compact_field }
import ./field { Name }
import ./span { end_of_space }

const anywhere = Span { start: 0, end: end_of_space }

test "fields come back in order, and may touch" {
  placed = place_fields(
    [compact_field("b", 4, 4), compact_field("c", 12, 1), compact_field("a", 0, 4)],
    anywhere,
  )
  expect placed.map(each => each.field) == [2, 0, 1]
  expect placed[1].span == Span { start: 4, end: 8 }
}

test "an overlap is refused, with both names" {
  message = {
    _ = place_fields([compact_field("b", 3, 4), compact_field("a", 0, 4)], anywhere)
    ""
  } catch e {
    "{e}"
  }

  expect message == "field 1 (a) overlaps field 0 (b), and they aren't alternatives"
}

test "a field needs a size" {
  expect place_fields([compact_field("a", 0, each(0, -1))], anywhere) fails :no_size(_)
}

test "a field may end where a 64-bit address space does, but no later" {
  expect place_fields([compact_field("all", 0, end_of_space)], anywhere)[0].span == anywhere
  expect place_fields([compact_field("a", 1, end_of_space)], anywhere) fails :outside(_)
  expect place_fields(
    [compact_field("a", i128.max_value(), i128.max_value())],
    anywhere,
  ) fails :outside(_)
}

test "a field has to be inside the part" {
  bounds = Span { start: 8, end: 16 }
  expect place_fields([compact_field("a", each(-1, 7, 15, 16), 2)], bounds) fails :outside(_)
}

test "a name needs a real measurement" {
  bad = each(-1.0, F64.nan(), F64.infinity())
  name =
    each(Name { text: "a", width: bad, height: 1.0 }, Name { text: "a", width: 1.0, height: bad })
  expect place_fields([Field { name, offset: 0, size: 1 }], anywhere) fails :bad_name(_)
}
