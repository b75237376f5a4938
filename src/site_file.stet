// Reads a site from the text format that README.md describes.
import ./compass { Angle, Arc, Degrees, clockwise, direction, full_turn, ticks_per_degree }
import ./geometry { Coordinate, Position }
import ./sites { Antenna, Customer, Positive, Site, Width }

pub table Problem | message: LogLine {
  not_utf8        | "the line isn't UTF-8"
  odd_line_break  | "a line has to end with LF or CR LF"
  unknown_kind    | "expected a line that begins with mast, antenna, forbid or customer"
  bad_mast        | "expected: mast EAST NORTH"
  bad_antenna     | "expected: antenna NAME width DEGREES range DISTANCE capacity CUSTOMERS [aimed BEARING]"
  bad_forbid      | "expected: forbid BEARING, or forbid FROM TO"
  bad_customer    | "expected: customer NAME EAST NORTH"
  bad_name        | "a name can't have control characters"
  bad_width       | "a width must be from 0.1 to 359.9 degrees, with at most one decimal place"
  bad_range       | "a range must be a whole number from 1 to 2^63 - 1"
  bad_capacity    | "a capacity must be a whole number from 1 to 2^63 - 1"
  bad_bearing     | "a bearing must be from 0 to 360 degrees, with at most two decimal places"
  bad_coordinate  | "a coordinate must be a whole number between -2^63 and 2^63"
  too_far         | "the customer is 2^63 or more from the mast"
  misplaced_mast  | "the mast can only be given once, before the first customer"
  same_antenna    | "another antenna has this name"
  same_customer   | "another customer has this name"
}

pub data InvalidLine { number: Int, problem: Problem }
pub data NoAntennas {}

type Reader {
  site: Site = Site { antennas: [], forbidden: [], customers: [] },
  mast: Position? = none,
  customer_names: Set<Text> = Set(),
}

pub fn parse(input: [u8]) -> Site uses nothing {
  var reader = Reader {}, number = 0
  for line in (input.strip_prefix("\u{feff}") else input).split('\n') {
    number += 1
    reader.add_line(line) catch problem { fail InvalidLine { number, problem } }
  }

  if reader.site.antennas.is_empty() { fail NoAntennas {} }
  reader.site
}

fn Reader.add_line(edit self, line: [u8]) {
  text = line.utf8() else fail Problem.not_utf8
  if text.trim().chars.any(is_line_break) { fail Problem.odd_line_break }
  words = text.words().list()
  comment = words.find_where(word => word.starts_with("#")) else words.size
  match words[..comment] {
    [] => {}
    ["mast", east, north] => @place_mast(parse_position(east, north))
    ["mast", ..] => fail Problem.bad_mast
    ["antenna", name, "width", width, "range", range, "capacity", capacity] => {
      @add_antenna(parse_antenna(name, width, range, capacity))
    }
    ["antenna", name, "width", width, "range", range, "capacity", capacity, "aimed", bearing] => {
      antenna = parse_antenna(name, width, range, capacity)
      aimed = direction(parse_angle(bearing) else fail Problem.bad_bearing)
      @add_antenna(Antenna { ..antenna, aimed })
    }
    ["antenna", ..] => fail Problem.bad_antenna
    ["forbid", bearing] => @site.forbidden.push(parse_arc(bearing, bearing))
    ["forbid", from, to] => @site.forbidden.push(parse_arc(from, to))
    ["forbid", ..] => fail Problem.bad_forbid
    ["customer", name, east, north] => @add_customer(parse_name(name), parse_position(east, north))
    ["customer", ..] => fail Problem.bad_customer
    else => fail Problem.unknown_kind
  }
}

// An editor may show a new line after one of these, which a comment before it would swallow.
fn is_line_break(c: Char) -> Bool {
  c is '\r' | '\u{b}' | '\u{c}' | '\u{85}' | '\u{2028}' | '\u{2029}'
}

fn Reader.place_mast(edit self, position: Position) {
  if @mast is not none or not @site.customers.is_empty() { fail Problem.misplaced_mast }
  @mast = position
}

fn Reader.add_antenna(edit self, take antenna: Antenna) {
  if @site.antennas.any(other => other.name == antenna.name) { fail Problem.same_antenna }
  @site.antennas.push(antenna)
}

fn Reader.add_customer(edit self, take name: Text, on_map: Position) {
  if @customer_names.has(name) { fail Problem.same_customer }
  mast = @mast else Position { east: 0, north: 0 }
  position = Position {
    east: offset(mast.east, on_map.east) else fail Problem.too_far,
    north: offset(mast.north, on_map.north) else fail Problem.too_far,
  }

  @customer_names.add(name)
  @site.customers.push(Customer { name, position })
}

fn offset(from: Coordinate, to: Coordinate) -> Coordinate? {
  Coordinate.of(try to.checked_sub(from))
}

fn parse_antenna(name: Str, width: Str, range: Str, capacity: Str) -> Antenna {
  Antenna {
    name: parse_name(name),
    width: parse_width(width) else fail Problem.bad_width,
    range: parse_positive(range) else fail Problem.bad_range,
    capacity: parse_positive(capacity) else fail Problem.bad_capacity,
  }
}

// Names are printed as they are, so they mustn't be able to control a terminal.
fn parse_name(word: Str) -> Text {
  if word.chars.any(c => c.is_unsafe_to_print()) { fail Problem.bad_name }
  word
}

fn parse_position(east: Str, north: Str) -> Position {
  Position {
    east: parse_coordinate(east) else fail Problem.bad_coordinate,
    north: parse_coordinate(north) else fail Problem.bad_coordinate,
  }
}

// An arc runs clockwise, so "350 10" passes due north. Only "0 360" is the whole compass.
fn parse_arc(from_word: Str, to_word: Str) -> Arc {
  from = parse_angle(from_word) else fail Problem.bad_bearing
  to = parse_angle(to_word) else fail Problem.bad_bearing
  start = direction(from)
  Arc {
    start,
    span: if to - from == full_turn { full_turn } else { clockwise(start, direction(to)) },
  }
}

fn parse_coordinate(word: Str) -> Coordinate? { Coordinate.of(try word.to_int()) }
fn parse_positive(word: Str) -> Positive? { Positive.of(try word.to_int()) }

fn parse_width(word: Str) -> Width? {
  angle = try parse_angle(word)
  if angle % (ticks_per_degree / 10) == 0 { Width.of(angle) } else { none }
}

fn parse_angle(word: Str) -> Angle? { Angle.of((try Degrees.read(word)).units) }
