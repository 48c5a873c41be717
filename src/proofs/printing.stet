// What the ready-made pieces stand for, and how far a page has got.
part of printing

spec fn Piece.spells(self, text: [u8]) -> Bool {
  @size() < piece_size and @bytes[..@size()] == text
}

spec fn marks_wide_switches(is_wide: [Bool], columns: [Column]) -> Bool {
  every column in columns {
    every switch, high in column.high_exits { high == 0 or is_wide.get(switch) == true }
  }
}

spec fn is_band(word: u64, bytes: [u8], first: Int) -> Bool {
  every k in 0..band { u8.wrap(word >> (8 * k)) == (bytes.get(first + k) else 0) }
}

spec fn Page.holds(self, text: [u8]) -> Bool { @size <= @text.size and @text[..@size] == text }

spec fn Printer.has_printed(self, page: Page, switch: Size, count: Int) -> Bool {
  switch < @fabric.switches.size
    and count <= @columns.size
    and page.holds(table_up_to(@fabric, @columns, switch, count))
}

// Each exit's piece has its port and the end of the line, unless it's empty.
spec fn Printer.has_ports(self, switch: Size, ports: [Piece; 256]) -> Bool {
  switch < @is_wide.size
    and switch < @is_source.size
    and switch < @fabric.first_channel.size
    and every exit, piece in ports {
      piece.size() == 0
        or (exit > 0
          and not @is_wide[switch]
          and @fabric.channels.get(@fabric.first_channel[switch] + exit - 1) is some(channel)
          and piece.spells("{channel.port}{@line_end(switch)}".bytes))
    }
}
