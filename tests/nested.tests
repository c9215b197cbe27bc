// Records with details that several tests use. Their names are in the default fixed-width font.

import fieldrows { Alternative, Detail, Diagram, Field, Opening, Options, Problem, layout }
import ./helpers { field }

pub fn opening(
  name: Str,
  offset: i128,
  size: i128,
  title: Str,
  scale: i128 = 1,
  count: i128 = 1,
) -> Field {
  Field { ..field(name, offset, size), opens_into: Opening { title, scale, count } }
}

pub fn in_union(name: Str, take member: Field) -> Field {
  Field { ..member, alternative: Alternative { group: "u", name } }
}

pub fn partition_entry() -> Detail {
  fields: List<Field> = [
    field("status", 0, 1),
    opening("first CHS", 1, 3, "CHS", scale: 8),
    field("type", 4, 1),
    opening("last CHS", 5, 3, "CHS", scale: 8),
    field("first LBA", 8, 4),
    field("sectors", 12, 4),
  ]

  Detail { title: "Partition entry", fields, row_length: 16 }
}

pub fn chs() -> Detail {
  fields: List<Field> = [
    field("head", 0, 8),
    field("sector", 8, 6),
    field("cylinder high", 14, 2),
    field("cylinder low", 16, 8),
  ]

  Detail { title: "CHS", fields, row_length: 8, direction: :right_to_left }
}

pub fn boot_sector(details: [Detail]) -> Diagram fails Problem {
  partitions =
    List.filled_by(4, at => opening("Partition {at + 1}", 446 + 16 * at, 16, "Partition entry"))
  fields = [field("Bootstrap code", 0, 446)] + partitions + [field("Signature", 510, 2)]
  layout(fields, Options { row_length: 16, radix: :hexadecimal }, details)
}

pub fn page_table(count: i128, end: i128?) -> Diagram fails Problem {
  entry = Detail {
    title: "Entry",
    fields: [field("P", 0, 1), field("address", 12, 40)],
    row_length: 32,
    direction: :right_to_left,
    end,
  }

  fields = [opening("Page table", 0, 4096, "Entry", 8, count)]
  layout(fields, Options { row_length: 64, radix: :hexadecimal }, [entry])
}

pub fn union_in_a_union() -> Diagram fails Problem {
  fields = [in_union("raw", field("raw", 0, 8)), in_union("packet", opening("body", 0, 8, "Body"))]
  parts: List<Field> = [in_union("short", field("s", 0, 2)), in_union("long", field("l", 0, 6))]
  body = Detail { title: "Body", fields: parts, row_length: 8, end: 8 }
  layout(fields, Options { row_length: 8 }, [body])
}

pub fn peripherals(timer_offset: i128) -> Diagram fails Problem {
  bus = Detail {
    title: "APB1 bus",
    fields: [field("TIM2", timer_offset, 0x400)],
    row_length: 0x400,
    radix: :hexadecimal,
    start: 0x4000_0000,
    end: 0x4000_8000,
  }

  options = Options { row_length: 0x1_0000, radix: :hexadecimal }
  layout([opening("APB1", 0x4000_0000, 0x8000, "APB1 bus")], options, [bus])
}

pub fn detail(title: Str, fields: [Field]) -> Detail { Detail { title, fields, row_length: 4 } }
