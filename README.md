# Meters on the Wrong Transformer

Homes fed by one transformer see their voltage rise and dip together. This page makes up a town of
96 meters and 12 transformers, with a week of half-hourly readings and nine mistakes in its wiring
records, and lets you find them. It runs in the browser, with no server. It's written in Stet, whose
pages are experimental and have been tried mostly in Chromium.

    stet run --watch       # serves it at http://127.0.0.1:8080
    stet test --scripts    # runs the tests, some of them in Chromium
    stet prove             # proves the claims

## Limits

- **Where the whole week is itself unclear, a narrow brush can still mislead.** The week overrules a
  brush only when it passes the record or finds a clearly better transformer. Otherwise a chance
  resemblance in a few hours can still suggest a wrong move, or pass a wrong record. And if both find
  a better transformer, the brush's is the one that's offered.
- **A move made on a misleading brush can be Settled too.** "Settled" says that the move's own brush
  still bears it out, and not that it's the true wiring. Only a crew finds that.
- **A move or a visit applies to the whole week.** So once the record of the home that was rewired on
  Thursday has been corrected, its earlier load counts on the new transformer too.
- **The saved log is trusted.** Its moves and their evidence load without being held to the rules
  again, even if they were edited into the browser's storage by hand. If two tabs save within about
  5 ms, one change may be lost without a word.

## Using it

- **Click a home,** and the homes whose voltage wiggles like it light up. Its traces are laid over
  its recorded group's and a rival's. Click any transformer to make that the rival.
- **Click or tap in the fit chart** to choose the home whose dot is nearest, within 12 pixels. The
  tooltip names it first.
- **Accept a suggested move,** and both load charts redraw. One of them may be over its rating. The
  two transformers keep their colors, through an Undo too.
- **Brush** hours by dragging over the week, and streets by dragging over the map or clicking their
  names. Some mistakes only show in the right hours.
- **Send a crew** to the chosen home, to put its record where its line really goes. A town has three
  visits, and none can be taken back.
- **Read the Log,** beside the two tables, for each move and its evidence, and each visit. **Show**
  chooses a row's home and restores its brush, and **Take back** asks, and then removes that move
  alone. **Undo** takes back the last row without asking, if that's a move.
- **Bring Open down to 0,** and the audit is finished.
- **Replay** plays the week on the map, **Show answers** gives away all nine mistakes, and **New town**
  makes up another. The town and its log are kept in the browser, even if it crashes.
- **Print it,** and it comes out dark on white, drawings included, with whichever table is showing.
- **Download loads,** in the Load panel, saves every transformer's week for a spreadsheet.

## The file of loads

It's a CSV file named for the town, such as `town-1-loads.csv`, in plain ASCII with CR LF after each
line. After the headings come 4,032 rows: T1's 336 half-hours in order of time, then T2's, up to
T12's. Like the charts, it goes by the records as they now stand, and covers the whole week and every
street, whatever is brushed or chosen. Downloading it changes nothing.

| Column | What it holds |
|-|-|
| Transformer | `T1` to `T12`. |
| Time | When the half-hour begins, such as `Mon 00:00`. |
| Load kW | The average power in that half-hour, from the readings that arrived. |
| Rating kW | The transformer's rating. |
| Spare kW | The rating less the load, which is negative in an overload. |
| Missing readings | How many of the transformer's meters sent no reading for that half-hour. |
| Note | `Load is at least this and spare is at most this` if any is missing, and otherwise empty. |

Kilowatts are exact, with three decimals, a hyphen for minus, and no unit or thousands separator.

**Look at Missing readings before you rely on a spare figure.** Where it isn't 0, the real load may be
higher, and the room may not be there. Those are the half-hours that the charts mark "At least".
Even at 0, the figure is only as right as the records. The note doesn't warn of a mistake that you
haven't corrected yet, or of the days before a home was rewired (see Limits).

## The rules, and how they're checked

Each rule below says what's proved and what's only tested. These gaps apply to all of them:

- **The proofs cover the calculations, and not the screen.** It's only tested that the page gives them
  the right town, brush and home, and shows their answers in its words, charts, marks and tables.
- **Nothing proves that a suggested move is the true wiring.** That's tested on made-up towns, with
  every street brushed, for the week and for each day. The making of those towns is only tested too.
- **Correlations and distances are only tested,** against a second formula and against the map. So is
  the choice between "Too few readings" and "No clear match".
- **Saving and reloading are only tested,** and a browser's crash was tried only by hand.
- **A proof doesn't rule out a panic,** where a calculation stops with an error and gives no answer.

The town's *swing* is the median of how far each meter's voltage is from its own mean. A meter's
*wiggle* is its voltage less that swing, centered on zero. Its *fit* with a transformer is the
correlation of its wiggle with the average wiggle of that transformer's homes, rounded to two places.
*Clearly better* means a fit of 0.70 or more that's at least 0.20 above the fit with the recorded
transformer, over 48 or more brushed half-hours in which the meter and both averages have a value.

**A move is suggested only to a nearby transformer that fits clearly better over enough shared
readings.** It's proved that:

- The swing and the wiggles are worked out as above.
- A transformer's average counts each home that's recorded on it and on a brushed street, once. It
  leaves out the meter that's being judged.
- Every suggestion is for another transformer, within 100 m, that fits clearly better.
- If a meter on a brushed street has any such transformer, the one that fits best is suggested, unless
  the week disagrees or the home is done (both below).
- A meter "Fits its record" only at 0.70 or more, over 48 or more half-hours, and only if no other
  transformer, however far away, fits clearly better.

**A brush can't overrule the whole week.** Each meter is also judged over every hour and every street,
on the records as they now stand. It's proved that, whatever is brushed:

- A meter that fits its record over the whole week is never offered a move, and Accept adds none.
- A meter is never said to fit its record while the whole week finds a clearly better transformer.
- Unless the home is done, the finding is "The week disagrees" just when the brush passes the record
  and the week finds a clearly better transformer, or the other way round. It offers no move, and
  gives the week's fit with the recorded transformer. Which transformer it names is only tested.
- Any other finding is the brush's own, unless the home is done. The other figures are the brush's.

**Only a suggested move can be accepted.** It's proved that Accept adds just the move that's suggested
on the records as they're saved, so never the same move twice running. A tab that's up to date is
never refused that move.

**The log isn't changed behind your back.** It's proved that a tab makes no change unless what's saved
is what it showed (but see Limits, on two tabs at once). So is that New town asks before it drops any
rows, and that Send a crew always asks. The compiler checks that the page saves only by an Accept, a
visit, a Take back, an Undo or a New town. Which button does which is only tested.

**Take back removes no move without a yes, and then only the one that its question named.** It's proved
that the page takes a row back only after a yes to the question that's made from that row, and only if
what's saved is still the audit that it asked about. The question's wording is only tested, and so is
that a no changes nothing, and that the page says when another tab has changed the audit.

**The records are the original ones with just the log's rows applied in order.** That's proved, and
so is each change to the log. Accept and a visit add one row at its end. Take back removes just the
one row, and only a move that's its home's latest. Undo removes the last row if that's a move, and
otherwise does nothing. The Log's From column is only tested.

**A move's evidence is what passed the rules at Accept, and never changes.** It's proved that the row
keeps the brush, the distance, the count of shared readings and both fits, and that no later change
alters a row.

**A visited home stays where the crew found it, and no town gets a fourth visit.** Both are proved.
So is that only New town removes a visit, and that a tab that's up to date is refused one only if none
is left or the home has had one. That the crew finds the real wiring at the week's end is only tested.

**A home that's done is offered no move.** A home is *done* if it has either of these findings:

- "Confirmed by crew", once it has been visited, and never before. That's proved.
- "Settled", while its latest row is a move with evidence, the whole week gives "No clear match", and
  that move's brush passes the record as it now stands. That's proved, and so is that the row which
  is used is the home's last in the log, where it has several. A page test also settles a home by its
  second row, and undoes that. Finding the hours of that brush is only tested.

It's proved that a done home has no suggestion, and that Accept adds no move for it. Its finding is
the same under any brush that includes its street, and changes no figure and no other home's finding.

**Open is 0 just when every home is done or fits its record over the whole week.** That's proved, but
it doesn't mean that every record is right (see Limits). Open's other values are only tested, and so
is that seven moves and two visits finish each of twenty towns.

**Missing readings are never treated as zero.** It's proved that:

- A missing reading gets no wiggle, and is left out of every mean, median and correlation.
- A load or a week's energy counts as complete just if every reading behind it arrived. The wording
  for any other begins "at least".
- "Within its rating" is the wording just for a complete week with no half-hour over the rating.
- A transformer's peak and its overloaded hours are those of the readings that arrived. Where some are
  missing, the real ones may be higher.

**Every meter belongs to one transformer.** It's proved that, after any number of rows, each meter is
counted once, on the transformer where its last row sent it or else where it began. A saved log is
checked as it's read, which is only tested. If a row names a meter or a transformer that doesn't
exist, or breaks the rules for visits, none is loaded, and the page says so.

**Moves and visits leave total consumption exactly unchanged.** Energy is in whole watt-hours. It's
proved that the transformers' totals add up to the readings that arrived whatever the records say,
both for the week and for each half-hour. So is that a transformer's week is the sum of its own load
chart, and that a move takes just that meter's readings off one chart and puts them on the other.

**The file of loads agrees with the charts.** It's proved that each transformer and half-hour gets one
row, in order, with its load, rating and spare exact to the watt. A row has its count of missing
readings, and has the note just if any is missing. The rest is only tested: that the button uses the
charts' loads, that the headings, names and times are the right ones, and that the rows are written
out as plain ASCII. Tests compare the file with all twelve charts after moves, a visit, an Undo and a
Take back, and with the raw readings.

**Downloading changes nothing.** That's only tested, for the log and the records as well as for the
brush and the chosen home.

**A press in the fit chart chooses the home whose dot has its middle nearest, within 12 pixels.** Given
the distance to each dot's middle, it's proved that a home is found just if a dot is within 12 pixels,
and that no dot is nearer than that home's. Measuring those distances is only tested, and so is that
the click and the tooltip use the answer. A script presses all 96 middles on three screens, by mouse
and by finger, and other places around them.

**No shortcut acts while a filter, a list of choices or a dialog is open.** That's only tested, for
each shortcut under each list and dialog, as Tab moves the focus. A phone's Sort by list was tried
only by hand.

Page tests read back the figures, traces, loads, dots and lights, and compare them with the raw
readings or with a second, plain model of the fits. They also play a whole audit, interrupt drags,
compare a finger with a mouse, use two tabs at once, and use a tab that has missed another's saves.

A page test can't read colors, or press with a wide finger, so three scripts in test/ drive Chromium
from Node. One presses the dots, and one checks that transformers keep their colors. The third measures
the contrast of every text and key in print, in six states of the page. Where the sheets break was
checked only by eye, for Letter and A4, and before there was a log.

## Choices that the brief left open

- Brushed streets limit both the meters that are examined and the meters that stand for each
  transformer. A group needs two of them reporting. The town's swing always comes from every street.
- Loads always cover the whole week and every street, so that a brush can't hide an overload.
  Kilowatts are compared directly with a transformer's rating.
- Two of the nine mistakes, a weak radio and a wrong address, can't be corrected under the rules,
  so each needs a visit.
- A tab that has missed another tab's change refuses to make one of its own. It catches up and
  says so, and the next click acts on what it now shows. A change that the other tab has since undone
  doesn't count.
- A home's recorded transformer starts out violet, and its rival teal. A move trades their roles and
  not their colors, so once a home has been moved, it's the recorded one that's teal. A visit that
  changes the record does the same.
- Take back chooses the row's home, as Undo does, so that both loads are seen to change.
- The file of loads has two columns after the five that were asked for, so that a missing reading
  can't pass for zero. Load and Spare stay plain numbers in every row, to sort and chart.
- A press in the fit chart goes by where it began, and chooses nothing if it's dragged over 12 pixels.
- A slow second tap on Take back can land on the question's own "Take it back". That's a yes, for the
  row that was tapped.
- A shortcut acts once for each press, however long its key is held.

## The code

| In site/src | What's there |
|-|-|
| rules/ | The rules and their claims, with no vars or views. Begin at matching.stet. Longer lemmas are in rules/proofs/. |
| made_up/ | The town's wiring, homes and readings, from a seed. |
| state/ | The saved log, the brush, the chosen meter and the replay. |
| views/ | The panels, each with its styles and its page tests. |

The page uses Stet's look, data table, tabs, dialogs, toasts, tooltips, shortcuts, range slider and
icons. It leaves out extra/zoomable, since a drag on the map brushes streets and can't also pan. It
leaves out extra/undo, since the saved log is already the history, and outlasts a reload. A
toast only tells of a refusal, since one for a move would cover the load charts just as those change.
