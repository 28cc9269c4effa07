import ./samples { series_b, tidy, tidy_text }
import ./terms { Company, LaterRound }

// The report's lines, with one space between their words.
fn report(later: List<LaterRound>) -> List<Text> {
  given = Terms { ..terms_file.parse(tidy_text), company: Company { ..tidy, later } }
  text(given).lines().map(line => line.words().list().join(" "))
}

test "a round that's impossible or a wipeout leaves the points before it alone" {
  (last, summary) = each(
    (
      LaterRound { name: "Last", offer: Offer { valuation: 1, raise: 1 }, pool_target: 5000 },
      "x 8 impossible",
    ),
    (LaterRound { name: "Last", offer: Offer { valuation: 1, raise: 10_000 } }, "0 6 wiped out"),
  )
  (before, lines) = (report([series_b]), report([series_b, last]))
  expect lines[2].starts_with(summary)
  expect lines.has("Ownership after raising $5M, through Last")
  expect lines.last_items(4) == before.last_items(3) + ["Keeps it through Last never never"]
  expect before.last_items(3)[..2] == report([]).last_items(2)
}
