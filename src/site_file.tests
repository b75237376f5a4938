import random

const antenna_line = "antenna a width 90 range 10 capacity 2"

fn problem_with(lines: Str) -> Problem? {
  _ = parse("{antenna_line}\n{lines}") catch InvalidLine(invalid) { return invalid.problem }
  none
}

fn arc_of(words: Str) -> Arc { parse("{antenna_line}\nforbid {words}").forbidden[0] }

test "reads every kind of line, with comments, CR LF and a byte-order mark" {
  text = "\u{feff}# Hill Farm\r\nmast 100 -50\r\n\r\nantenna a width 22.5 range 10 capacity 2\n"
    + "\tforbid 10.25 20  # the airfield\ncustomer lot#4 97 -46"
  expect parse(text) == Site {
    antennas: [Antenna { name: "a", width: 22_50, range: 10, capacity: 2 }],
    forbidden: [Arc { start: 10_25, span: 9_75 }],
    customers: [Customer { name: "lot#4", position: Position { east: -3, north: 4 } }],
  }
}

test "a forbidden arc runs clockwise" {
  expect arc_of("350 10") == Arc { start: 350_00, span: 20_00 }
  expect arc_of("10 350") == Arc { start: 10_00, span: 340_00 }
  expect arc_of("350 360") == Arc { start: 350_00, span: 10_00 }
  expect arc_of("0 360") == Arc { start: 0, span: 360_00 }
  expect arc_of(each("0", "360", "360 0", "0 0")) == Arc { start: 0, span: 0 }
}

test "each mistake has its own message" {
  expect problem_with("tower 1 2") == :unknown_kind
  expect problem_with("mast 1") == :bad_mast
  expect problem_with("antenna b 90 10 2") == :bad_antenna
  expect problem_with("forbid 1 2 3") == :bad_forbid
  expect problem_with("customer Ann Lee 1 2") == :bad_customer
  expect problem_with("customer \u{1b}[2J 1 2") == :bad_name
  expect problem_with("antenna b width 90 range 0 capacity 1") == :bad_range
  expect problem_with("antenna b width 90 range 1 capacity -1") == :bad_capacity
  expect problem_with("mast -1 0\ncustomer c 9223372036854775807 0") == :too_far
  expect problem_with("mast 0 0\nmast 0 0") == :misplaced_mast
  expect problem_with("customer c 1 1\nmast 0 0") == :misplaced_mast
  expect problem_with(antenna_line) == :same_antenna
  expect problem_with("customer c 1 1\ncustomer c 2 2") == :same_customer
}

test "a width that's out of range or too fine is refused" {
  width = each("0", "360", "-90", "22.52", "wide")
  expect problem_with("antenna b width {width} range 1 capacity 1") == :bad_width
}

test "a bearing that's out of range or too fine is refused" {
  expect problem_with("forbid {each("-1", "360.01", "1.005", "north", "1 1e99")}") == :bad_bearing
}

test "an antenna can be mounted, at a bearing that's written as a forbidden one is" {
  (word, tick) = each(("0", 0), ("70.5", 70_50), ("359.99", 359_99), ("360", 0))
  expect parse("{antenna_line} aimed {word} # since May").antennas[0].aimed == tick
  expect parse("{antenna_line} # aimed {word}").antennas[0].aimed is none
}

test "a mounted antenna needs just one good bearing" {
  line = "antenna b width 90 range 1 capacity 1"
  expect problem_with("{line} aimed {each("-1", "360.01", "1.005", "north")}") == :bad_bearing
  expect problem_with("{line} {each("aimed", "aimed 1 2", "aim 1", "1")}") == :bad_antenna
}

test "a coordinate is a whole number that fits" {
  east = each("1.5", "9223372036854775808", "-9223372036854775808")
  expect problem_with("customer c {east} 0") == :bad_coordinate
}

test "a failure names its line" {
  expect parse(concat(["# one\n\n", [0xff]])) fails InvalidLine { number: 3, problem: :not_utf8 }
  expect parse("customer c 1 1") fails NoAntennas {}
}

test "a comment that ends with a lone CR doesn't hide the forbidden direction after it" {
  expect problem_with("# the airfield\rforbid 40 50\ncustomer c 1 1") == :odd_line_break
}

// Unicode has these ways to end a line. Only the first two have to be understood.
const line_endings: List<Text> = [
  "\n",
  "\r\n",
  "\r",
  "\u{b}",
  "\u{c}",
  "\u{85}",
  "\u{2028}",
  "\u{2029}",
]

test "however the lines end, the site is read whole or else refused" (seed: u32) {
  lines = ["mast 1 2", antenna_line, "", "forbid 40 50", "customer c 3 4", "forbid 9"]
  var rng = random.new(seed), text = "", is_ordinary = true
  for line in lines {
    ending = if rng.below(6) == 0 { rng.below(line_endings.size) } else { rng.below(2) }
    if ending >= 2 { is_ordinary = false }
    text.add(line + ["", " # a note", "\t#"][rng.below(3)] + line_endings[ending])
  }

  site = parse(text) catch _ {
    expect not is_ordinary
    return
  }

  expect site == parse(lines.join("\n"))
}
