// Prints a sample diagram as SVG. Its argument says which: tcp, register, memory, icmp, boot or
// paging.

import fieldrows {
  Alternative, Detail, Diagram, Field, Name, Opening, Options, Problem, layout, to_svg,
}

type Sample = tcp | register | memory | icmp | boot | paging

fn field(name: Str, offset: i128, size: i128, take alternative: Alternative? = none) -> Field {
  Field { name: Name.monospace(name), offset, size, alternative }
}

// Bits from the left, as in an RFC. The flags' names are turned upright.
fn tcp_header() -> Diagram fails Problem {
  var fields: List<Field> = [
    field("Source port", 0, 16),
    field("Destination port", 16, 16),
    field("Sequence number", 32, 32),
    field("Acknowledgment number", 64, 32),
    field("Data\noffset", 96, 4),
    field("Window", 112, 16),
    field("Checksum", 128, 16),
    field("Urgent pointer", 144, 16),
    field("Options", 160, 320),
  ]

  for at, flag in ["CWR", "ECE", "URG", "ACK", "PSH", "RST", "SYN", "FIN"] {
    fields.push(field(flag, 104 + at, 1))
  }

  layout(fields, Options { row_length: 32 })
}

// Bits from the right, as in a data sheet. The long names move to the key.
fn control_register() -> Diagram fails Problem {
  fields = [
    field("Enable", 0, 1),
    field("Interrupt on overrun", 1, 1),
    field("Parity", 2, 2),
    field("Loop back for testing", 7, 1),
    field("Clock divider", 8, 12),
    field("Timeout", 26, 12),
    field("Busy", 63, 1),
  ]

  layout(fields, Options { row_length: 32, direction: :right_to_left })
}

// Bytes, 4 KiB to a row. The huge regions are collapsed, and the tiny ones noted in the margin.
fn memory_map() -> Diagram fails Problem {
  fields = [
    field("Vectors", 0x0, 0x400),
    field("Flash", 0x400, 0x7_f800),
    field("RAM", 0x2000_0000, 0x2_0000),
    field("Timer", 0x2002_0000, 0x10),
    field("Watchdog", 0x2002_0040, 0x8),
    field("Serial port", 0x2002_0400, 0x80),
    field("Frame buffer", 0x2002_0a00, 0x1a00),
  ]

  layout(fields, Options { row_length: 0x1000, radix: :hexadecimal })
}

// The second word means something different in each type of message.
fn icmp_header() -> Diagram fails Problem {
  echo = Alternative { group: "message", name: "echo" }
  redirect = Alternative { group: "message", name: "redirect" }
  problem = Alternative { group: "message", name: "parameter problem" }
  fields = [
    field("Type", 0, 8),
    field("Code", 8, 8),
    field("Checksum", 16, 16),
    field("Identifier", 32, 16, echo),
    field("Sequence number", 48, 16, echo),
    field("Gateway address", 32, 32, redirect),
    field("Pointer", 32, 8, problem),
  ]

  layout(fields, Options { row_length: 32 })
}

// The partition table is an array of entries, and each entry's two addresses open into bits.
fn boot_sector() -> Diagram fails Problem {
  entries = Opening { title: "Partition entry", count: 4 }
  fields = [
    field("Bootstrap code", 0, 446),
    Field { ..field("Partition table", 446, 64), opens_into: entries },
    field("Signature", 510, 2),
  ]

  address = Opening { title: "CHS", scale: 8 }
  entry = Detail {
    title: "Partition entry",
    fields: [
      field("Status", 0, 1),
      Field { ..field("First CHS", 1, 3), opens_into: address },
      field("Type", 4, 1),
      Field { ..field("Last CHS", 5, 3), opens_into: address },
      field("First LBA", 8, 4),
      field("Sectors", 12, 4),
    ],
    row_length: 16,
  }

  chs = Detail {
    title: "CHS",
    fields: [
      field("Head", 0, 8),
      field("Sector", 8, 6),
      field("Cylinder high", 14, 2),
      field("Cylinder low", 16, 8),
    ],
    row_length: 8,
    direction: :right_to_left,
  }

  layout(fields, Options { row_length: 16, radix: :hexadecimal }, [entry, chs])
}

// Only the fields' edges are numbered, as in a processor manual. Those with no room are stacked.
fn page_table_entry() -> Diagram fails Problem {
  fields = [
    field("P", 0, 1),
    field("RW", 1, 1),
    field("Free", 9, 3),
    field("Address", 12, 40),
    field("Key", 59, 4),
    field("XD", 63, 1),
  ]

  layout(fields, Options { row_length: 64, direction: :right_to_left, ruler: :edges })
}

fn Sample.diagram(self) -> Diagram fails Problem {
  match self {
    :tcp => tcp_header()
    :register => control_register()
    :memory => memory_map()
    :icmp => icmp_header()
    :boot => boot_sector()
    :paging => page_table_entry()
  }
}

fn main() -> u8 {
  if Env.args() is [word] and Sample.from_name(word.utf8_lossy()) is some(sample) {
    Console.print(to_svg(sample.diagram()))
    return 0
  }

  Log.line("usage: demo tcp|register|memory|icmp|boot|paging")
  2
}
