import ./testing/samples { Sketch }

fn refusal(file: [u8], seats: Positive = 1) -> Text {
  _ = parse(file, seats) catch problem { return problem.message() }
  "accepted"
}

test "reads names, rankings and copies" {
  election = parse("# 2027\ncandidates: Ada, Bo Li, Cy\n\nAda > Cy\n12: Bo Li>Ada\n", 2)
  expect election.names == ["Ada", "Bo Li", "Cy"]
  expect election.ballots
    == [Ballot { ranking: [0, 2], copies: 1 }, Ballot { ranking: [1, 0], copies: 12 }]
  expect election.ballots_cast() == 13
}

test "case, spacing, line endings and how an accent was typed don't matter" {
  election = parse("\u{feff}Candidates : Zo\u{eb},Bo\r\n\t2 :\u{a0}bo >  ZOE\u{308} \r\n", 1)
  expect election.ballots == [Ballot { ranking: [1, 0], copies: 2 }]
}

test "every ballot is read as it was written" (sketch: Sketch, style: u8) {
  election = sketch.election()
  var lines: List<Text> = ["candidates: {election.names.join(", ")}"]
  for at, ballot in election.ballots {
    lines.extend(["", "# 2: C0", " "][..(style + at) % 4].map(filler => "{filler}"))
    ranking = ballot.ranking.map(candidate => election.names[candidate]).join(" > ")
    lines.push(if ballot.copies == 1 { ranking } else { "{ballot.copies}: {ranking}" })
  }

  expect parse(lines.join(each("\n", "\r\n")), election.seats) == election
}

test "one unreadable line stops the count, wherever it is" {
  var lines: List<Text> = ["candidates: Ada, Bo", "Ada", "# box 2", "", "2: Bo > Ada"]
  at = each(1..=5)
  lines.insert(
    at,
    each(
      "Ad",
      "Adam",
      "Ada Bo",
      "Ada >",
      "> Ada",
      "Ada # box 2",
      "2 Ada",
      "1.5: Ada",
      ": Ada",
      "2: 3: Ada",
    ),
  )
  expect refusal(lines.join("\n")).starts_with("line {at + 1}: ")
}

test "a ballot that can't be read stops the count" {
  for (ballot, message) in [
    ("Ada > Bob", "\"Bob\" isn't a candidate"),
    ("Ada, Bo", "\"Ada, Bo\" isn't a candidate"),
    ("Ada > Bo > ada", "\"ada\" is named twice"),
    ("Ada > > Bo", "a name is missing"),
    ("3:", "a name is missing"),
    ("0: Ada", "expected a number of ballots before the colon, not \"0\""),
    ("-1: Ada", "expected a number of ballots before the colon, not \"-1\""),
    ("candidates: Cy", "expected a number of ballots before the colon, not \"candidates\""),
    ("9223372036854775807: Ada", "there are too many ballots to count"),
  ] {
    expect refusal("candidates: Ada, Bo\nBo\n{ballot}\nAda") == "line 3: {message}"
  }

  expect refusal(concat(["candidates: Ada\n", [0xff]])) == "line 2: the line isn't UTF-8"
}

test "a comment can't hide ballots behind an odd line break" {
  (line_break, code) = each(
    ("\r", "000D"),
    ("\u{b}", "000B"),
    ("\u{c}", "000C"),
    ("\u{85}", "0085"),
    ("\u{2028}", "2028"),
    ("\u{2029}", "2029"),
  )
  expect refusal("candidates: A, B\nA\n# second box{line_break}B{line_break}B{line_break}")
    == "line 3: the line has a line break or a control character in it: U+{code}"
  expect refusal("candidates: A, B\r\n# first box\r\nA\r\n") == "accepted"
  expect refusal("candidates: A, B\nA\n\u{c}\n\u{c}# second page\nB\n") == "accepted"
}

// Unicode's own tables say which characters aren't text, and so may be shown as a new line.
test "whatever is in a comment, only text on the comment's own line is passed over" {
  for code in 0..0x10000 {
    c = Char.of(u32(code)) else continue
    is_text =
      c == '\t' or unicode.category(c) is not :control | :line_separator | :paragraph_separator
    file = "candidates: A, B\nA\n# second box{c}B\n"
    if c == '\n' {
      expect parse(file, 1).ballots_cast() == 2
    } else if is_text {
      expect parse(file, 1).ballots_cast() == 1
    } else {
      expect parse(file, 1) fails :on_line(3, _)
    }
  }
}

test "the candidates come first, with names that a ballot can use" {
  expect refusal(each("Ada > Bo", "2: Ada")).starts_with("line 1: expected the candidates first")
  expect refusal("candidates: Ada, ADA") == "line 1: \"ADA\" is named twice"
  expect refusal("candidates: Ada,") == "line 1: a name is missing"
  expect refusal("candidates: Ada, a\u{1b}b")
    == "line 1: the line has a line break or a control character in it: U+001B"
  name = each("#1", "a>b", "a:b", "a\tb", "a\u{202e}b")
  expect refusal("candidates: Ada, {name}").starts_with("line 1: the name \"{name}\" can't")
}

// Takes the characters from Unicode's lists of properties, which the code doesn't use.
fn has_property(ranges: [Int], code: Int) -> Bool {
  ranges.chunks(2).any(range => range[0] <= code <= range[1])
}

test "a character tells two names apart, or is a name, only if it can be seen" {
  ignorable = unicode.property_ranges("Default_Ignorable_Code_Point") else panic("it's a property")
  spaces = unicode.property_ranges("White_Space") else panic("it's a property")
  plane = each(0, 1, 14)  // No other has an invisible character or a space.
  for code in plane * 0x10000..(plane + 1) * 0x10000 {
    c = Char.of(u32(code)) else continue
    if unicode.category(c) is :control | :line_separator | :paragraph_separator { continue }

    (is_invisible, is_space) = (has_property(ignorable, code), has_property(spaces, code))
    expect (refusal("candidates: 12, 1{c}2") == "line 1: \"1{c}2\" is named twice") == is_invisible
    expect (refusal("candidates: 1 2, 1{c} 2") == "line 1: \"1{c} 2\" is named twice")
      == (is_invisible or is_space)
    if c != ',' {
      expect (refusal("candidates: {c}") == "line 1: a name is missing")
        == (is_invisible or is_space)
    }
  }
}

// No two of these look the same. The last has a Cyrillic A.
const looks: List<Text> = [
  "",
  "Ann",
  "Ann Lee",
  "AnnLee",
  "An n Lee",
  "Zoe",
  "Zo\u{eb}",
  "C#",
  "\u{410}nn",
]

const gaps: List<Text> = [" ", "  ", "\u{a0}", "\u{3000}\u{2009}", " \u{200b} "]
const unseen: List<Text> = ["\u{200b}", "\u{ad}", "\u{34f}", "\u{3164}", "\u{feff}", "\u{e0041}"]

// One way to type one of `looks`.
data Typing { look: u8, gap: u8, is_upper: Bool, is_padded: Bool, insertions: List<(u8, u8)> }

fn Typing.seen(self) -> Text { looks[@look % looks.size] }

fn Typing.typed(self) -> Text {
  name = if @is_upper { unicode.nfd(unicode.upper(@seen())) } else { @seen() }
  spaced = (if @is_padded { " {name} " } else { name }).replace(" ", gaps[@gap % gaps.size])
  var pieces = spaced.chars.map(c => "{c}")
  for (at, pick) in @insertions {
    pieces.insert(at % (pieces.size + 1), unseen[pick % unseen.size])
  }

  unicode.trim(pieces.join(""))
}

test "names are accepted exactly when each can be seen, and no two look the same" (
  first: Typing,
  others: List<Typing>,
) {
  typings = [first] + others
  names = typings.map(typing => typing.typed())
  file = "candidates: {names.join(",")}\n{names.reversed().join(">")}"
  for at, typing in typings {
    if typing.seen().is_empty() {
      expect refusal(file) == "line 1: a name is missing"
      return
    }

    if typings[..at].any(earlier => earlier.seen() == typing.seen()) {
      expect refusal(file) == "line 1: \"{names[at]}\" is named twice"
      return
    }
  }

  election = parse(file, 1)
  expect election.names == names
  expect election.ballots[0].ranking.map(candidate => names[candidate]) == names.reversed()
}

test "a ballot has to have the spaces and invisible characters of the declared name" {
  name = each("Ann  Lee", "Ann\u{a0}Lee", "An\u{200b}n Lee")
  expect refusal("candidates: Ann Lee\n{name}") == "line 2: \"{name}\" isn't a candidate"
  expect refusal("candidates: {name}\nAnn Lee") == "line 2: \"Ann Lee\" isn't a candidate"
}

// These differ only in case. Without the zero-width space, the accent would be on different
// letters.
test "two names are refused if a ballot couldn't tell them apart" {
  (one, other) = ("\u{3b1}\u{345}\u{200b}\u{301}", "\u{3b1}\u{3b9}\u{200b}\u{301}")
  expect refusal("candidates: {one}, {other}") == "line 1: \"{other}\" is named twice"
}

test "a name with two faults is refused as a repeat only if it looks like the earlier name" {
  expect refusal("candidates: Ann, An\u{200e}n") == "line 1: \"An\u{200e}n\" is named twice"

  // U+226F is > with a stroke through it, so only the second way of typing it has a separator.
  (one, other) = ("\u{226f}", ">\u{338}")
  expect refusal("candidates: {one}, {other}") == "line 1: \"{other}\" is named twice"

  (unlike, its_twin) = ("\u{3b1}\u{345}\u{200b}\u{301}", "\u{3b1}\u{3b9}\u{200b}\u{301}")
  expect refusal("candidates: {one}{unlike}, {other}{its_twin}")
    .ends_with("can't begin with #, or have >, : or a control character")
}

const remarks: List<Text> = ["", " ", "1", "Di", ",", ":", ">", "#", "\t", "\u{200b}", "\u{200e}"]

test "no comment is read as names, however it's set off from them" (remark: List<u8>, after: u8) {
  comment = "#" + remark.map(pick => remarks[pick % remarks.size]).join("")
  names: List<Text> = ["", "Ada", "Ada, C#", "Ada, Bo Li", "Ada,"]
  before = names[after % names.size] + each(gaps + ["\t"]) + each(unseen + ["", "\u{200e}"])
  expect refusal("{comment}\ncandidates: Ada\nAda") == "accepted"

  name = unicode.trim((before.cut_last(',').1 else before) + comment.cut(',').0)
  expect refusal("candidates: {before}{comment}\nAda")
    == "line 1: the name \"{name}\" can't have a word that begins with #: a comment needs its own line"
}

test "a # inside a word, or at its end, is part of the name" {
  name = each("C#", "C#9", "F# major", "Bo C##", "C{each(unseen)}#")
  expect parse("candidates: Ada, {name}\n{name}", 1).names == ["Ada", name]
}

test "an election needs ballots, and a candidate for each seat" {
  expect refusal(each("", "candidates: Ada\n")) == "there are no ballots"
  expect refusal("candidates: Ada, Bo\nAda", 3) == "2 candidates can't fill 3 seats"
  expect refusal("candidates: Ada, Bo\nAda", 2) == "accepted"
}

test "a damaged file is refused or read, and never panics" (position: u8, new_byte: u8?) {
  var file = copy "# x\ncandidates: Ada, Bo\nAda > Bo\n12: Bo\n".bytes
  index = Int(position) % file.size
  if new_byte is some(byte) { file[index] = byte } else { file.truncate(index) }
  expect not refusal(file).is_empty()
}
