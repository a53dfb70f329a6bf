// How the page writes its numbers and verdicts.
import ../rules/matching { Finding }
import ../rules/series { Fit }

// A number of hundredths, such as a fit or a voltage.
pub fn hundredths(number: Int) -> Text {
  "{if number < 0 { "−" } else { "" }}{number.abs() / 100}.{(number.abs() % 100).zero_pad(2)}"
}

pub fn fit_text(fit: Fit?) -> Text { fit.map(it => hundredths(it)) else "–" }

pub fn kilowatt_hours(wh: Int) -> Text {
  "{(wh / 1000).with_commas()}.{(wh % 1000).zero_pad(3)} kWh"
}

// A finding without its details, to color a mark by or to filter a table on.
pub table Standing | label: Str {
  suggested        | "Move suggested"
  too_far          | "Match is too far"
  unclear          | "No clear match"
  too_few          | "Too few readings"
  fits             | "Fits its record"
  left_out         | "Not brushed"
}

pub fn standing(finding: Finding?) -> Standing {
  match finding?.verdict {
    some(:move(_)) => :suggested
    some(:too_far(_)) => :too_far
    some(:unclear) => :unclear
    some(:too_few) => :too_few
    some(:fits) => :fits
    none => :left_out
  }
}

expect [-5, 0, 97, 100, 24_003].map(it => hundredths(it))
  == ["−0.05", "0.00", "0.97", "1.00", "240.03"]

expect kilowatt_hours(1_234_056) == "1,234.056 kWh"
