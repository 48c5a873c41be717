// Prints the tables. They can run to gigabytes, so a line is put together from ready-made pieces.
part proofs/printing

import file_changes
import io
import ./fabric { Fabric }
import ./format { is_table, line_for, table_up_to }
import ./tables { Column }

const piece_size = 32

// A short text, padded so that copying it is one instruction. The next piece overwrites the
// padding. A text that doesn't fit has a size of 0.
type Piece { bytes: [u8; piece_size] }

fn Piece.new(text: Str) -> Piece {
  claim if text.size < piece_size { result.spells(text.bytes) } else { result.size() == 0 }

  var bytes = [u8(0); piece_size]
  if text.size < piece_size {
    bytes[..text.size].copy_from(text.bytes)
    bytes[piece_size - 1] = u8(text.size)
  }

  Piece { bytes }
}

inline fn Piece.size(self) -> Size { @bytes[piece_size - 1] }

// What follows the start of a line is never longer than this.
const longest_end = "4294967295 lane 255\n"

// Three pieces fit in this whatever their sizes say, so one bounds check does for a line.
const line_room = 3 * 256

// The columns are read for this many switches at a time, since each read misses the cache.
const band = 8

type Printer {
  fabric: read Fabric,
  columns: [Column],
  is_source: List<Bool>,  // whether each switch has a host
  is_wide: List<Bool>,    // whether any of each switch's exits takes more than a byte
  has_lanes: Bool,        // other than lane 0
  starts: List<Text>,     // of each host's lines
  start_pieces: List<Piece>,
  lane_pieces: List<Piece>,
  room: Size,  // for the lines of any one switch
  // The exits and lanes of the current band, with a word for each host and a byte for each switch.
  band_start: Size? = none,
  exits: List<u64> = [],
  lanes: List<u64> = [],
}
  claim @columns.size == @fabric.hosts.size
  claim every switch, is_source in @is_source {
    is_source == @fabric.hosts.any(host => host.switch == switch)
  }
  claim marks_wide_switches(@is_wide, @columns)
  claim @has_lanes or every column in @columns { column.lanes.is_empty() }
  claim @starts.size == @fabric.hosts.size and @start_pieces.size == @starts.size
  claim every id, host in @fabric.hosts { @starts[id] == "  {host.name} port " }
  claim every id, piece in @start_pieces { piece.size() == 0 or piece.spells(@starts[id].bytes) }
  claim every lane, piece in @lane_pieces { piece.spells(" lane {lane}\n".bytes) }
  claim if @band_start is some(first) {
    @exits.size == @columns.size
      and every id, column in @columns { is_band(@exits[id], column.exits, first) }
  }
  claim if @band_start is some(first) and @has_lanes {
    @lanes.size == @columns.size
      and every id, column in @columns { is_band(@lanes[id], column.lanes, first) }
  }

fn find_wide_switches(fabric: Fabric, columns: [Column]) -> List<Bool> {
  claim marks_wide_switches(result, columns)

  var is_wide = List.filled(fabric.switches.size, false)
  for column in columns {
    for switch, high in column.high_exits {
      if high != 0 { is_wide[switch] = true }
    }
  }

  is_wide
}

fn Printer.new(fabric: Fabric, columns: [Column]) -> Printer {
  require columns.size == fabric.hosts.size
  claim result.fabric == fabric and result.columns == columns

  starts: List<Text> = fabric.hosts.map(host => "  {host.name} port ")
  Printer {
    fabric,
    columns,
    is_source: fabric.source_flags(),
    is_wide: find_wide_switches(fabric, columns),
    has_lanes: columns.any(column => not column.lanes.is_empty()),
    room: starts.sum(start => start.size + longest_end.size) + line_room,
    starts,
    start_pieces: starts.map(start => Piece(start)),
    lane_pieces: List.filled_by(256, lane => Piece(" lane {lane}\n")),
  }
}

inline fn band_of(bytes: [u8], first: Size) -> u64 {
  claim is_band(result, bytes, first)

  bytes.le64(first) else bytes[min(first, bytes.size)..].load_le64_padded()
}

fn Printer.read_band(edit self, first: Size) {
  @band_start = first
  @exits = @columns.map(column => band_of(column.exits, first))
  if @has_lanes {
    @lanes = @columns.map(column => band_of(column.lanes, first))
  }
}

// `text` is longer than the table, whose size is `size`.
type Page { text: List<u8> = [], size: Size = 0 }

fn Page.add(edit self, text: [u8]) {
  claim old @size <= old @text.size and @holds((old @text)[..old @size] + text)

  @text[@size..@size + text.size].copy_from(text)
  @size += text.size
}

// Adds any host's line, if the switch has one for it.
fn Printer.add_line(self, switch: Size, id: Size, edit page: Page) {
  proved require @has_printed(page, switch, id)
  claim @has_printed(page, switch, id + 1)

  (host, column) = (@fabric.hosts[id], @columns[id])
  has_exit = column.exit(switch) != 0
  if not has_exit and host.switch != switch { return }
  port = if has_exit { @fabric.channels[column.channel(@fabric, switch)].port } else { host.port }
  page.add(@starts[id])
  page.add(if @is_source[switch] { "{port} lane {column.lane(switch)}\n" } else { "{port}\n" })
}

// What follows the port on every line, unless each line has a piece for its lane.
fn Printer.line_end(self, switch: Size) -> Str {
  if not @is_source[switch] { "\n" } else if @has_lanes { "" } else { " lane 0\n" }
}

fn Printer.port_pieces(self, switch: Size) -> [Piece; 256] {
  claim @has_ports(switch, result)

  end = @line_end(switch)
  channels = @fabric.channels_from(switch)
  var ports = [Piece(""); 256]
  if not @is_wide[switch] {
    for place, channel in channels.first_items(255) {
      ports[place + 1] = Piece("{channel.port}{end}")
    }
  }

  ports
}

// Adds the lines from host `first` on, as far as they can be made of pieces. Returns where it
// stopped.
inline fn Printer.add_pieces(
  self,
  switch: Size,
  first: Size,
  ports: [Piece; 256],
  shows_lanes: Bool,
  edit page: Page,
) -> Size {
  proved require @has_printed(page, switch, first) and @has_ports(switch, ports)
  proved require @band_start == switch - switch % band
  proved require shows_lanes == (@is_source[switch] and @has_lanes)
  claim @has_printed(page, switch, result)

  is_narrow = not @is_wide[switch]
  shift = 8 * (switch % band)
  starts = @start_pieces[..]
  exits = @exits[..starts.size]
  lanes = @lanes[..]
  lane_pieces = @lane_pieces[..256]
  edit text = page.text[..]
  var at = page.size, id = first
  while id < starts.size {
    invariant at <= text.size and text[..at] == table_up_to(@fabric, @columns, switch, id)

    exit = u8.wrap(exits[id] >> shift)
    (start_size, port_size) = (starts[id].size(), ports[exit].size())
    if start_size == 0 or port_size == 0 {
      is_unreachable = exit == 0 and is_narrow and @fabric.hosts[id].switch != switch
      if not is_unreachable { break }
      id += 1
      continue
    }

    spec before = text[..at]
    edit line = text[at..at + line_room]
    line[..piece_size].copy_from(starts[id].bytes)
    line[start_size..start_size + piece_size].copy_from(ports[exit].bytes)
    var size = start_size + port_size
    prove line[..size] == @starts[id].bytes + ports[exit].bytes[..port_size]
    if shows_lanes {
      lane = u8.wrap(lanes[id] >> shift)
      line[size..size + piece_size].copy_from(lane_pieces[lane].bytes)
      size += lane_pieces[lane].size()
    }

    prove text[..at + size] == before + line_for(@fabric, @columns[id], @fabric.hosts[id], switch)

    at += size
    id += 1
  }

  page.size = at
  id
}

simd fn Printer.print(edit self, switch: Size, edit page: Page) {
  claim page.size <= page.text.size and is_table(page.text[..page.size], @fabric, @columns, switch)
  claim @fabric == old @fabric and @columns == old @columns

  band_start = switch - switch % band
  if @band_start != band_start { @read_band(band_start) }

  shows_lanes = @is_source[switch] and @has_lanes
  ports = @port_pieces(switch)
  title = "switch {@fabric.switches[switch]}\n"
  page.text.grow_to(title.size + @room, 0)
  page.size = 0
  page.add(title)
  var id: Size = 0
  loop {
    id = if shows_lanes {
      @add_pieces(switch, id, ports, shows_lanes: true, edit page)
    } else {
      @add_pieces(switch, id, ports, shows_lanes: false, edit page)
    }

    if id == @columns.size { return }
    @add_line(switch, id, edit page)
    id += 1
  }
}

// Claims can't name a closure's calls, so they name this function's.
fn emit(text: [u8], add: fn([u8]) fails io.Error) { add(text) }

// Writes each switch's table, a switch at a time.
pub fn write(fabric: Fabric, columns: [Column], add: fn([u8]) fails io.Error) {
  // The text has each switch's table, once and in order, with the very ports and lanes that the
  // promises are about.
  claim before emit(text, _) { is_table(text, fabric, columns, emit.calls.size) }
  claim if succeeds { emit.calls.size == fabric.switches.size }

  var printer = Printer(fabric, columns), page = Page {}
  for switch in 0..fabric.switches.size {
    printer.print(switch, edit page)
    emit(page.text[..page.size], add)
  }
}

// Claims can't follow the calls of a pipeline, so each call proves that it has its switch's table.
fn append(
  _fabric: Fabric,
  _columns: [Column],
  _switch: Int,
  text: [u8],
  edit file: file_changes.Writer,
) {
  proved require is_table(text, _fabric, _columns, _switch)

  file.add(text)
}

// The same for a file, with one core printing while another writes.
pub fn save(fabric: Fabric, columns: [Column], edit file: file_changes.Writer) {
  claim never uses files except [append]

  var printer = Printer(fabric, columns), pages = List.filled(4, Page {})
  _ = pages.pipeline(
    fabric.switches.size,
    (switch, edit page) => {
      invariant printer.fabric == fabric and printer.columns == columns

      printer.print(switch, edit page)
      true
    },
    (switch, edit page) => append(fabric, columns, switch, page.text[..page.size], edit file),
  )
}
