// How the page writes its numbers, verdicts and questions.
import ../rules/brushes { Brush }
import ../rules/load { Energy, Strain }
import ../rules/logbook { Row, visits_left }
import ../rules/matching { Finding }
import ../rules/plan { MeterId, Street, address, transformer_name }
import ../rules/series { Fit }
import ../rules/week { time_label, whole_week }

// A number of hundredths, such as a fit or a voltage.
pub fn hundredths(number: Int) -> Text {
  "{if number < 0 { "−" } else { "" }}{number.abs() / 100}.{(number.abs() % 100).zero_pad(2)}"
}

pub fn fit_text(fit: Fit?) -> Text { fit.map(it => hundredths(it)) else "–" }

fn kilowatt_hours(wh: Int) -> Text { "{(wh / 1000).with_commas()}.{(wh % 1000).zero_pad(3)} kWh" }

pub fn energy(week: Energy) -> Text {
  claim week.is_complete() or result.starts_with("at least ")

  amount = kilowatt_hours(week.known_wh)
  if week.is_complete() { amount } else { "at least {amount}" }
}

// It's rounded down, so that "at least" stays true.
fn kilowatts(watts: Int) -> Text { "{watts / 1000}.{watts % 1000 / 100} kW" }

pub fn power(watts: Int, is_complete: Bool) -> Text {
  claim is_complete or result.starts_with("at least ")

  if is_complete { kilowatts(watts) } else { "at least {kilowatts(watts)}" }
}

pub fn hours(slots: Int) -> Text { "{slots / 2}{if slots % 2 == 1 { ".5" } else { "" }} h" }

pub fn brush_text(brush: Brush) -> Text {
  span = if brush.span == whole_week {
    "Whole week"
  } else {
    "{time_label(brush.span.start)} to {time_label(brush.span.end)}"
  }

  names = brush.streets.map(street => street.label).join(", ")
  streets = if brush.streets == Street.all { "Every street" } else { names }
  "{span} · {brush.day_part.label} · {streets}"
}

pub fn visits_text(log: [Row]) -> Text { "{visits_left(log).with_noun("visit", "visits")} left" }

// What the page asks before a change that can't be undone. `yes` is the button that agrees.
pub data Question { title: Text, detail: Text, yes: Text }

pub fn take_back_question(row: Row) -> Question {
  Question {
    title: "Take back the move of {address(row.meter)} to {transformer_name(row.to)}?",
    detail: "Its row and its evidence will leave the log.",
    yes: "Take it back",
  }
}

pub fn crew_question(meter: MeterId, log: [Row]) -> Question {
  Question {
    title: "Send a crew to {address(meter)}?",
    detail: "Its record will go to the transformer that really feeds it. This town has {visits_text(log)}, and a visit can't be taken back.",
    yes: "Send it",
  }
}

pub const new_town_question = Question {
  title: "Open a new town?",
  detail: "It has new readings and new mistakes. This town's log will be lost, with all its moves and visits.",
  yes: "Open it",
}

// While readings are missing, nobody can say that a transformer stayed within its rating.
pub fn strain_text(strain: Strain) -> Text {
  claim (result == "Within its rating") == (strain.is_complete() and not strain.is_overloaded())
  claim result.starts_with("Overloaded ") == strain.is_overloaded()

  match (strain.is_overloaded(), strain.is_complete()) {
    (true, false) => "Overloaded ≥ {hours(strain.overloaded_slots)}"
    (true, true) => "Overloaded {hours(strain.overloaded_slots)}"
    (false, false) => "No overload seen"
    (false, true) => "Within its rating"
  }
}

// A finding without its details, to color a mark by or to filter a table on.
pub table Standing | label: Str {
  suggested        | "Move suggested"
  too_far          | "Match is too far"
  week_disagrees   | "The week disagrees"
  unclear          | "No clear match"
  too_few          | "Too few readings"
  fits             | "Fits its record"
  settled          | "Settled"
  confirmed        | "Confirmed by crew"
  left_out         | "Not brushed"
}

pub fn standing(finding: Finding?) -> Standing {
  match finding?.verdict {
    some(:move(_)) => :suggested
    some(:too_far(_)) => :too_far
    some(:week_disagrees(_, _)) => :week_disagrees
    some(:unclear) => :unclear
    some(:too_few) => :too_few
    some(:fits) => :fits
    some(:done(:settled(_))) => :settled
    some(:done(:confirmed)) => :confirmed
    none => :left_out
  }
}

expect [-5, 0, 97, 100, 24_003].map(it => hundredths(it))
  == ["−0.05", "0.00", "0.97", "1.00", "240.03"]

expect kilowatt_hours(1_234_056) == "1,234.056 kWh"
expect [power(35_099, true), power(900, false)] == ["35.0 kW", "at least 0.9 kW"]
expect [hours(1), hours(8)] == ["0.5 h", "4 h"]
