// Reads a file of ballots, such as this one:
//
//     # The candidates come first.
//     candidates: Ada, Bo, Cy
//     Ada > Cy
//     12: Bo > Ada > Cy
import unicode
import ./election { Ballot, Candidate, Election, Positive, Ranking, find_candidate }

pub type Mistake =
  | not_utf8
  | control_character(Char)
  | no_candidates
  | blank_name
  | bad_name(Text)
  | comment_in_name(Text)
  | repeated_name(Text)
  | unknown_name(Text)
  | bad_copies(Text)
  | too_many_ballots

pub type Problem =
  | on_line(Int, Mistake)
  | no_ballots
  | too_few_candidates(candidates: Int, seats: Int)

fn Mistake.message(self) -> Text {
  match self {
    :not_utf8 => "the line isn't UTF-8"
    :control_character(c) =>
      "the line has a line break or a control character in it: U+{Int(c).hex(4).upper_ascii()}"
    :no_candidates => "expected the candidates first, as in \"candidates: Ada, Bo, Cy\""
    :blank_name => "a name is missing"
    :bad_name(name) => "the name \"{name}\" can't begin with #, or have >, : or a control character"
    :comment_in_name(name) =>
      "the name \"{name}\" can't have a word that begins with #: a comment needs its own line"
    :repeated_name(name) => "\"{name}\" is named twice"
    :unknown_name(name) => "\"{name}\" isn't a candidate"
    :bad_copies(copies) => "expected a number of ballots before the colon, not \"{copies}\""
    :too_many_ballots => "there are too many ballots to count"
  }
}

pub fn Problem.message(self) -> Text {
  match self {
    :on_line(number, mistake) => "line {number}: {mistake.message()}"
    :no_ballots => "there are no ballots"
    :too_few_candidates(candidates, seats) =>
      "{candidates.with_noun("candidate")} can't fill {seats.with_noun("seat")}"
  }
}

// Drops a name's invisible characters, and leaves one space in each gap and none at the ends.
fn appearance(name: Str) -> Text {
  var visible = ""
  for c in name.chars {
    if not unicode.is_default_ignorable(c) { visible.push_char(c) }
  }

  unicode.words(visible).join(" ")
}

// Names that look the same have the same key.
fn look_key(name: Str) -> Text { unicode.name_key(appearance(name)) }

// They differ only in case, in invisible characters, or in the spaces in a gap.
spec fn look_the_same(one: Str, other: Str) -> Bool {
  unicode.name_key(appearance(one)) == unicode.name_key(appearance(other))
}

// Every name can be seen, and no two look the same.
spec fn can_be_told_apart(names: [Text]) -> Bool {
  every at, name in names {
    not appearance(name).is_empty()
      and every earlier in names[..at] { not look_the_same(earlier, name) }
  }
}

// Such a name is probably a remark. One that began with # would also turn ballots into comments.
fn has_comment(name: Str) -> Bool { appearance(name).words().any(word => word.starts_with("#")) }

// A ballot is split at these characters, so it couldn't give a name that had one.
fn fits_on_a_ballot(name: Str) -> Bool { not name.has('>') and not name.has(':') }

// This asks more of a name than `is_control` does of a line. A tab or a direction mark can't hide a
// ballot, but it would garble the output where the name is printed.
fn is_safe_to_print(name: Str) -> Bool { name.chars.all(c => not c.is_unsafe_to_print()) }

// The candidates who have been declared so far.
type CandidateList { names: List<Text> = [], look_keys: Set<Text> = Set() }
  claim can_be_told_apart(@names)
  claim every name in @names { @look_keys.has(look_key(name)) }

// A name is a repeat if a reader would take it for an earlier one, or if a ballot for it would be
// counted for an earlier one. Neither check covers the other:
//
// - "Ann Lee" looks the same with one space as with two, but a ballot tells those apart.
// - The letter ι and the accent U+0345 differ only in case. So α, either of those, a zero-width
//   space and an acute accent make one name on a ballot. But they look different, since with that
//   space dropped the acute is on the ι in one, and on the α in the other.
fn CandidateList.has_already(self, name: Str) -> Bool {
  @look_keys.has(look_key(name))
    or (fits_on_a_ballot(name) and find_candidate(@names, name) is not none)
}

fn CandidateList.add(edit self, name: Str) {
  if appearance(name).is_empty() { fail Mistake.blank_name }
  if @has_already(name) { fail Mistake.repeated_name(name) }
  if has_comment(name) { fail Mistake.comment_in_name(name) }
  if not fits_on_a_ballot(name) or not is_safe_to_print(name) { fail Mistake.bad_name(name) }

  @names.push(name)
  @look_keys.add(look_key(name))
}

fn parse_candidates(line: Str) -> List<Text> {
  claim if succeeds { can_be_told_apart(result) }

  (label, some(list)) = line.cut(':') else fail Mistake.no_candidates
  if unicode.name_key(label) != "candidates" { fail Mistake.no_candidates }

  var candidates = CandidateList {}
  for part in list.split(',') { candidates.add(unicode.trim(part)) }
  candidates.names
}

fn parse_ranking(names: [Text], text: Str) -> Ranking {
  var ranking = Ranking()
  for part in text.split('>') {
    name = unicode.trim(part)
    if name.is_empty() { fail Mistake.blank_name }
    candidate = find_candidate(names, name) else fail Mistake.unknown_name(name)
    if ranking.has(candidate) { fail Mistake.repeated_name(name) }
    ranking.push(candidate)
  }

  ranking
}

fn parse_ballot(names: [Text], line: Str) -> Ballot {
  (before, some(after)) = line.cut(':')
    else return Ballot { ranking: parse_ranking(names, line), copies: 1 }

  digits = unicode.trim(before)
  number = digits.parse_digits(10) else fail Mistake.bad_copies(digits)
  copies = Positive.of(number) else fail Mistake.bad_copies(digits)
  Ballot { ranking: parse_ranking(names, after), copies }
}

// An editor or a terminal may start a new line at one of these, so a comment that had one could
// hide ballots. A tab is only a space.
fn is_control(c: Char) -> Bool {
  c != '\t' and c is '\u{0}'..='\u{1f}' | '\u{7f}'..='\u{9f}' | '\u{2028}' | '\u{2029}'
}

// What the lines so far have said.
type Contents { names: List<Text> = [], ballots: List<Ballot> = [], cast: Int = 0 }

fn Contents.add_line(edit self, bytes: [u8]) {
  // Once the candidates are known, a line is refused, is blank or a comment, or adds one ballot.
  claim if succeeds and (old @names).size > 0 {
    bytes.utf8() is some(text)
      and if unicode.trim(text).size == 0 or unicode.trim(text)[0] == '#' {
        @ballots == old @ballots
      } else {
        @ballots.size == (old @ballots).size + 1 and (old @ballots).is_prefix_of(@ballots)
      }
  }

  line = unicode.trim(bytes.utf8() else fail Mistake.not_utf8)
  if line.chars.first_where(c => is_control(c)) is some(c) { fail Mistake.control_character(c) }
  if line.is_empty() or line.starts_with("#") { return }

  if @names.is_empty() {
    @names = parse_candidates(line)
  } else {
    ballot = parse_ballot(@names, line)
    @cast = @cast.checked_add(ballot.copies) else fail Mistake.too_many_ballots
    @ballots.push(ballot)
  }
}

pub fn parse(file: [u8], seats: Positive) -> Election {
  var contents = Contents {}
  without_mark = file.strip_prefix("\u{feff}") else file
  for index, line in without_mark.split('\n').list() {
    contents.add_line(line) catch mistake { fail Problem.on_line(index + 1, mistake) }
  }

  Contents { names, ballots, .. } = take contents
  if ballots.is_empty() { fail Problem.no_ballots }
  if names.size < seats { fail Problem.too_few_candidates(names.size, seats) }
  Election { names, ballots, seats }
}
