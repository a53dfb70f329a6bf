# Meters on the Wrong Transformer

Homes fed by one transformer see their voltage rise and dip together. This page makes up a town of
96 meters and 12 transformers, with a week of half-hourly readings and nine mistakes in its wiring
records, and lets you find them. It runs in the browser, with no server. It's written in Stet, whose
pages are experimental and have been tried mostly in Chromium.

    stet run --watch       # serves it at http://127.0.0.1:8080
    stet test --scripts    # runs the tests, some of them in Chromium
    stet prove             # proves the claims

## Limits

- **Where the whole week is itself unclear, a narrow brush can still mislead.** The week overrules a
  brush only when it passes the record or finds a clearly better transformer. Otherwise a chance
  resemblance in a few hours can still suggest a wrong move, or pass a wrong record. And if both find
  a better transformer, the brush's is the one that's offered.
- **A move made on a misleading brush can be Settled too.** "Settled" says that the move's own brush
  still bears it out, and not that it's the true wiring. Only a crew finds that.
- **A move or a visit applies to the whole week.** So once the record of the home that was rewired on
  Thursday has been corrected, its earlier load counts on the new transformer too.
- **The saved log is trusted.** Its moves and their evidence load without being held to the rules
  again, even if they were edited into the browser's storage by hand. If two tabs save within about
  5 ms, one change may be lost without a word.

## Using it

- **Click a home,** and the homes whose voltage wiggles like it light up. Its traces are laid over
  its recorded group's and a rival's. Click any transformer to make that the rival.
- **Accept a suggested move,** and both load charts redraw. One of them may be over its rating. The
  two transformers keep their colors, through an Undo too.
- **Brush** hours by dragging over the week, and streets by dragging over the map or clicking their
  names. Some mistakes only show in the right hours.
- **Send a crew** to the chosen home, to put its record where its line really goes. A town has three
  visits, and none can be taken back.
- **Read the Log,** beside the two tables, for each move and its evidence, and each visit. **Show**
  chooses a row's home and restores its brush, and **Take back** removes that move alone. **Undo** takes
  back the last row, if that's a move.
- **Bring Open down to 0,** and the audit is finished.
- **Replay** plays the week on the map, **Show answers** gives away all nine mistakes, and **New town**
  makes up another. The town and its log are kept in the browser, even if it crashes.
- **Print it,** and it comes out dark on white, drawings included, with whichever table is showing.
- **Download loads,** in the Load panel, saves every transformer's week for a spreadsheet.

## The file of loads

It's a CSV file named for the town, such as `town-1-loads.csv`, in plain ASCII with CR LF after each
line. After the headings come 4,032 rows: T1's 336 half-hours in order of time, then T2's, up to
T12's. Like the charts, it goes by the records as they now stand, and covers the whole week and every
street, whatever is brushed or chosen. Downloading it changes nothing.

| Column | What it holds |
|-|-|
| Transformer | `T1` to `T12`. |
| Time | When the half-hour begins, such as `Mon 00:00`. |
| Load kW | The average power in that half-hour, from the readings that arrived. |
| Rating kW | The transformer's rating. |
| Spare kW | The rating less the load, which is negative in an overload. |
| Missing readings | How many of the transformer's meters sent no reading for that half-hour. |
| Note | `Load is at least this and spare is at most this` if any is missing, and otherwise empty. |

Kilowatts are exact, with three decimals, a hyphen for minus, and no unit or thousands separator.

**Look at Missing readings before you rely on a spare figure.** Where it isn't 0, the real load may be
higher, and the room may not be there. Those are the half-hours that the charts mark "At least".

## The rules, and how they're checked

A meter's *wiggle* is its voltage less the town's swing, which is the median of every meter's
departure from its own mean. Its *fit* with a group is the correlation of its wiggle with their
average, rounded to two places. A meter is left out of its own group's average.

**A move is suggested only to a nearby transformer that fits clearly better over enough shared
readings.** It's proved that:

- The swing is that median, and each wiggle is the reading less the swing and one level for the week.
- A group's average is of just the meters that are recorded on it and on a brushed street, each
  counted once, without the meter that's being judged.
- Every suggestion is for another transformer within 100 m, with a fit of 0.70 or more that's at
  least 0.20 above the recorded group's, over 48 or more brushed half-hours in which the meter and
  both groups all have a value.
- A meter on a brushed street is compared with every other transformer. If any passes that rule, a
  move is suggested unless the week disagrees or the home is done (below), and none that passes fits
  better.
- A meter is said to fit its record only at 0.70 or more, over 48 or more half-hours, and only if no
  other transformer, however far away, fits clearly better.

These proofs take the correlation and the distance as the code works them out. Both are only tested,
against a second formula and against the map. So is the choice between "too few readings" and "no
clear match". Nothing proves that a suggested move is the true wiring. That's tested on made-up
towns, with every street brushed, for the week and for each day.

**A brush can't overrule the whole week.** The *week's finding* is what the rules above say of a
meter over every hour and every street, on the records as they now stand. If one of the brush and the
week passes the record, and the other finds a clearly better transformer, near or far, the finding is
"The week disagrees". Such a meter is in doubt, and has no move to accept. It's proved that, whatever
is brushed:

- A meter that fits its record over the whole week is never offered a move, and Accept adds none.
- A meter is never said to fit its record while the whole week finds a clearly better transformer.
- The week disagrees in just those cases, and the finding then has the week's fit with the recorded
  group. Any other verdict is the brush's own, unless the home is done, and so are the figures in
  every case.

Which transformer its sentence names is only tested, and so are its marks on the map, in the table
and for Next.

**Only a suggested move can be accepted.** It's proved that Accept adds only the suggested move, and
only if it passes both rules on the records that the saved log gives, so never the same move twice
running. A tab that's up to date isn't refused such a move, unless the home is done. No change is made
unless what's saved is what the tab showed. New town asks before it drops any rows, and Send a crew
always asks. The compiler checks that the page saves only through those three, Take back and Undo.
That each of the five hands the rules what's on the screen is only tested. So is saving where a crash
can't reach, and the crash itself was tried only by hand.

**The records are the original ones with just the log's rows applied in order.** That's proved, and
so is each change to the log. Accept and a visit add one row at its end. Take back removes just the
one row, and only a move that's its home's latest. Undo removes the last row just if it's a move. The
transformer that a row is shown as leaving is only tested.

**A move's evidence is what passed the rules at Accept, and never changes.** It's proved that the row
keeps the brush, the distance, and the count and the two fits that the readings gave under that brush,
and that no later change alters a row. That it reads back the same after a reload is only tested.

**A visited home stays where the crew found it, and no town gets a fourth visit.** It's proved that a
log has at most three visits, that only New town removes one, that no row for the same home follows
one, and that the home's record is where the visit put it. A tab that's up to date is refused a visit
only if none is left or the home has had one. That the crew is handed the real wiring at the week's
end is only tested.

**A home that's done is offered no move.** It's "Confirmed by crew" once it has been visited. It's
"Settled" while its latest row is a move with evidence, its week's finding is "No clear match", and
that row's brush passes its record as the records now stand. It's proved that:

- A home gets those two findings in just those cases. They replace its verdict under any brush that
  includes its street, and change none of its figures and no other home's finding.
- Such a home has no suggestion, and Accept adds no move for it.
- A home is *open* just if it isn't done and doesn't fit its record over the whole week, and Open is 0
  just if no home is.

Open's other values are only tested. So are the marks on the map, in the table and for Next, what
"Audit finished" reports, and that seven moves and two visits finish each of twenty towns.

**Missing readings are never treated as zero.** It's proved that a missing reading gets no wiggle,
that a correlation is only taken where both sides have a value, and that a mean or a median is that
of the readings that arrived. A half-hour's load counts as complete only if every meter in the group
reported, and a week only if all its half-hours are. The words "Within its rating" are given just for
a complete week with no half-hour over the rating. The peak, and the counts of overloaded and
incomplete half-hours, are proved exact. A home's, a transformer's or the town's energy counts as
complete just if every reading behind it arrived, and is otherwise worded as "at least". It's only
tested that the page uses those words, marks an incomplete load likewise, and breaks its traces at
gaps.

**Every meter belongs to one transformer.** The records' type has exactly one transformer for each
meter. A saved log is checked as it's read. If a row names a meter or a transformer that doesn't
exist, or breaks the rules for visits, none is loaded, and the page says so. It's proved that, after
any number of rows, each meter is where its last row sent it or else where it began, and that it's in
just the group that its record names, once.

**Moves and visits leave total consumption exactly unchanged.** Energy is in whole watt-hours. It's
proved that the transformers' totals add up to the readings that arrived whatever the records say,
both for the week and for each half-hour. A transformer's week is the sum of its own load chart, and a
move takes just that meter's readings off one chart and puts them on the other.

**The file of loads agrees with the charts.** It's proved that the loads that it's given become one
row for each transformer and half-hour, in order, and that each row's load, rating and spare read back
to the watt. A row has its count of missing readings, and lacks the note just if every meter on that
transformer reported. It's only tested that the button hands over the loads that the charts draw, how
names, times and figures are spelled, and that the rows are joined into plain ASCII. Tests compare the
file with all twelve charts after moves, a visit, an Undo and a Take back, and with the raw readings.

**Downloading changes nothing.** The compiler's check on saving, above, covers the button too. That it
leaves the brush and the chosen home alone is only tested.

The proofs are about calls that return, so they don't rule out a panic. Nothing that's drawn is
proved, and nor is the made-up town, or the code in state/ that feeds one rule's answer to the next.
Page tests read back the figures, traces, loads, dots and lights, and compare them with the raw
readings or with a second, plain model of the fits. They also play a whole audit, interrupt drags,
compare a finger with a mouse, use two tabs at once, and use a tab that has missed another's saves.

A page test can't read colors, so two scripts in test/ drive Chromium from Node. One checks that
transformers keep their colors. The other measures the contrast of every text and key in print, in
six states of the page. Where the sheets break was checked only by eye, for Letter and A4, and before
there was a log.

## Choices that the brief left open

- Brushed streets limit both the meters that are examined and the meters that stand for each
  transformer. A group needs two of them reporting. The town's swing always comes from every street.
- Loads always cover the whole week and every street, so that a brush can't hide an overload.
  Kilowatts are compared directly with a transformer's rating.
- Two of the nine mistakes, a weak radio and a wrong address, can't be corrected under the rules,
  so each needs a visit.
- A tab that has missed another tab's change refuses to make one of its own. It catches up and
  says so, and the next click acts on what it now shows.
- A home's recorded transformer starts out violet, and its rival teal. A move trades their roles and
  not their colors, so once a home has been moved, it's the recorded one that's teal. A visit that
  changes the record does the same.
- Take back chooses the row's home, as Undo does, so that both loads are seen to change.
- The file of loads has two columns after the five that were asked for, so that a missing reading
  can't pass for zero. Load and Spare stay plain numbers in every row, to sort and chart.
- A shortcut acts once for each press, however long its key is held.

## The code

| In site/src | What's there |
|-|-|
| rules/ | The rules and their claims, with no vars or views. Begin at matching.stet. Longer lemmas are in rules/proofs/. |
| made_up/ | The town's wiring, homes and readings, from a seed. |
| state/ | The saved log, the brush, the chosen meter and the replay. |
| views/ | The panels, each with its styles and its page tests. |

The page uses Stet's look, data table, tabs, dialogs, toasts, tooltips, shortcuts, range slider and
icons. It leaves out extra/zoomable, since a drag on the map brushes streets and can't also pan. It
leaves out extra/undo, since the saved log is already the history, and outlasts a reload. A
toast only tells of a refusal, since one for a move would cover the load charts just as those change.
