// What the report and the rounds have in common on the page.
import unicode
import ./count { Count }
import ./election { Election }

pub fn heading(election: Election) -> Text {
  ballots = election.ballots_cast().with_noun("ballot")
  candidates = election.names.size.with_noun("candidate")
  seats = election.seats.with_noun("seat")
  totals = "{ballots}, {candidates}, {seats}. The quota is {Count.start(election).quota()}.\n"
  if election.tie_rule == :lot { return totals }
  "{totals}Ties are broken {election.tie_rule.name}, then by lot.\n"
}

// Lines up columns, below a heading.
pub fn indented_table(rows: [List<Text>], alignments: [unicode.Align]) -> Text {
  unicode.format_table(rows, alignments).lines().map(line => "  {line}\n").join("")
}
