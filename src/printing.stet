// Prints the tables. They can run to gigabytes, so a line is put together from ready-made pieces.
import file_changes
import io
import ./fabric { Fabric }
import ./tables { Column }

const piece_size = 32

// A short text, padded so that copying it is one instruction. The next piece overwrites the
// padding. A text that doesn't fit has a size of 0.
type Piece { bytes: [u8; piece_size] }

fn Piece.new(text: Str) -> Piece {
  var bytes = [u8(0); piece_size]
  if text.size < piece_size {
    bytes[..text.size].copy_from(text.bytes)
    bytes[piece_size - 1] = u8(text.size)
  }

  Piece { bytes }
}

inline fn Piece.size(self) -> Size { @bytes[piece_size - 1] }

// What follows the start of a line is never longer than this.
const longest_end = "4294967295 lane 255\n"

// Three pieces fit in this whatever their sizes say, so one bounds check does for a line.
const line_room = 3 * 256

// The columns are read for this many switches at a time, since each read misses the cache.
const band = 8

type Printer {
  fabric: read Fabric,
  columns: [Column],
  has_hosts: List<Bool>,
  has_lanes: Bool,     // other than lane 0
  starts: List<Text>,  // of each host's lines
  start_pieces: List<Piece>,
  lane_pieces: List<Piece>,
  room: Size,  // for the lines of any one switch
  // The exits and lanes of the current band, with a word for each host and a byte for each switch.
  exits: List<u64> = [],
  lanes: List<u64> = [],
}

fn Printer.new(fabric: Fabric, columns: [Column]) -> Printer {
  starts: List<Text> = fabric.hosts.map(host => "  {host.name} port ")
  Printer {
    fabric,
    columns,
    has_hosts: fabric.has_hosts(),
    has_lanes: columns.any(column => not column.lanes.is_empty()),
    room: starts.sum(start => start.size + longest_end.size) + line_room,
    starts,
    start_pieces: starts.map(start => Piece(start)),
    lane_pieces: List.filled_by(256, lane => Piece(" lane {lane}\n")),
  }
}

inline fn band_of(bytes: [u8], first: Size) -> u64 {
  bytes.le64(first) else bytes[min(first, bytes.size)..].load_le64_padded()
}

fn Printer.read_band(edit self, first: Size) {
  @exits = @columns.map(column => band_of(column.exits, first))
  if @has_lanes {
    @lanes = @columns.map(column => band_of(column.lanes, first))
  }
}

// `text` is longer than the table, whose size is `size`.
type Page { text: List<u8> = [], size: Size = 0 }

fn Page.add(edit self, text: [u8]) {
  @text[@size..@size + text.size].copy_from(text)
  @size += text.size
}

// Adds any host's line, if the switch has one for it.
fn Printer.add_line(self, switch: Size, id: Size, edit page: Page) {
  (host, column) = (@fabric.hosts[id], @columns[id])
  is_here = host.switch == switch
  if not is_here and column.exit(switch) == 0 { return }
  port = if is_here { host.port } else { @fabric.channels[column.channel(@fabric, switch)].port }
  page.add(@starts[id])
  page.add(if @has_hosts[switch] { "{port} lane {column.lane(switch)}\n" } else { "{port}\n" })
}

// Adds the lines from host `first` on, as far as they can be made of pieces. Returns where it
// stopped.
inline fn Printer.add_pieces(
  self,
  switch: Size,
  first: Size,
  ports: [Piece; 256],
  shows_lanes: Bool,
  edit page: Page,
) -> Size {
  is_narrow = @fabric.first_channel[switch + 1] - @fabric.first_channel[switch] < 256
  shift = 8 * (switch % band)
  starts = @start_pieces[..]
  exits = @exits[..starts.size]
  lanes = @lanes[..]
  lane_pieces = @lane_pieces[..256]
  edit text = page.text[..]
  var at = page.size, id = first
  while id < starts.size {
    exit = u8.wrap(exits[id] >> shift)
    (start_size, port_size) = (starts[id].size(), ports[exit].size())
    if start_size == 0 or port_size == 0 {
      is_unreachable = exit == 0 and is_narrow and @fabric.hosts[id].switch != switch
      if not is_unreachable { break }
      id += 1
      continue
    }

    edit line = text[at..at + line_room]
    line[..piece_size].copy_from(starts[id].bytes)
    line[start_size..start_size + piece_size].copy_from(ports[exit].bytes)
    var size = start_size + port_size
    if shows_lanes {
      lane = u8.wrap(lanes[id] >> shift)
      line[size..size + piece_size].copy_from(lane_pieces[lane].bytes)
      size += lane_pieces[lane].size()
    }

    at += size
    id += 1
  }

  page.size = at
  id
}

simd fn Printer.print(edit self, switch: Size, edit page: Page) {
  if switch % band == 0 { @read_band(switch) }

  shows_lanes = @has_hosts[switch] and @has_lanes
  end = if shows_lanes { "" } else if @has_hosts[switch] { " lane 0\n" } else { "\n" }
  channels = @fabric.channels[@fabric.first_channel[switch]..@fabric.first_channel[switch + 1]]
  var ports = [Piece(""); 256]
  if channels.size < 256 {
    for place, channel in channels { ports[place + 1] = Piece("{channel.port}{end}") }
  }

  title = "switch {@fabric.switches[switch]}\n"
  page.text.grow_to(title.size + @room, 0)
  page.size = 0
  page.add(title)
  var id: Size = 0
  loop {
    id = if shows_lanes {
      @add_pieces(switch, id, ports, shows_lanes: true, edit page)
    } else {
      @add_pieces(switch, id, ports, shows_lanes: false, edit page)
    }

    if id == @columns.size { return }
    @add_line(switch, id, edit page)
    id += 1
  }
}

// Writes each switch's table, a switch at a time.
pub fn write(fabric: Fabric, columns: [Column], add: fn([u8]) fails io.Error) {
  var printer = Printer(fabric, columns), page = Page {}
  for switch in 0..fabric.switches.size {
    printer.print(switch, edit page)
    add(page.text[..page.size])
  }
}

// The same for a file, with one core printing while another writes.
pub fn save(fabric: Fabric, columns: [Column], edit file: file_changes.Writer) {
  var printer = Printer(fabric, columns), pages = List.filled(4, Page {})
  _ = pages.pipeline(
    fabric.switches.size,
    (switch, edit page) => {
      printer.print(switch, edit page)
      true
    },
    (_, edit page) => file.add(page.text[..page.size]),
  )
}
