# Meters on the Wrong Transformer

Homes fed by one transformer see their voltage rise and dip together. This page makes up a town of
96 meters and 12 transformers, with a week of half-hourly readings and nine mistakes in its wiring
records, and lets you find them. It runs in the browser, with no server. It's written in Stet, whose
pages are experimental and have been tried mostly in Chromium.

    stet run --watch       # serves it at http://127.0.0.1:8080
    stet test --scripts    # runs the tests, some of them in Chromium
    stet prove             # proves the claims

## Limits

- **Where the whole week is itself unclear, a narrow brush can still mislead.** The week overrules a
  brush only when it passes the record or finds a clearly better transformer. Otherwise a chance
  resemblance in a few hours can still suggest a wrong move, or pass a wrong record. And if both find
  a better transformer, the brush's is the one that's offered.
- **A move made on a misleading brush can be Settled too.** "Settled" says that the move's own brush
  still bears it out, and not that it's the true wiring. Only a crew finds that.
- **A move or a visit applies to the whole week.** So once the record of the home that was rewired on
  Thursday has been corrected, its earlier load counts on the new transformer too.
- **Saved moves are trusted.** They load without being held to the rules again, even if they were
  edited into the browser's storage by hand. If two tabs save within about 5 ms, one change may be
  lost without a word.

## Using it

- **Click a home,** and the homes whose voltage wiggles like it light up. Its traces are laid over
  its recorded group's and a rival's. Click any transformer to make that the rival.
- **Accept a suggested move,** and both load charts redraw. One of them may be over its rating. The
  two transformers keep their colors, through an Undo too.
- **Brush** hours by dragging over the week, and streets by dragging over the map or clicking their
  names. Some mistakes only show in the right hours.
- **Replay** plays the week on the map, **Show answers** gives away every mistake, and **New town**
  makes up another. The town and your moves are kept in the browser, even if it crashes, and **Undo**
  takes a move back.
- **Print it,** and it comes out dark on white, drawings included.

## The rules, and how they're checked

A meter's *wiggle* is its voltage less the town's swing, which is the median of every meter's
departure from its own mean. Its *fit* with a group is the correlation of its wiggle with their
average, rounded to two places. A meter is left out of its own group's average.

**A move is suggested only to a nearby transformer that fits clearly better over enough shared
readings.** It's proved that:

- The swing is that median, and each wiggle is the reading less the swing and one level for the week.
- A group's average is of just the meters that are recorded on it and on a brushed street, each
  counted once, without the meter that's being judged.
- Every suggestion is for another transformer within 100 m, with a fit of 0.70 or more that's at
  least 0.20 above the recorded group's, over 48 or more brushed half-hours in which the meter and
  both groups all have a value.
- A meter on a brushed street is compared with every other transformer. If any passes that rule, a
  move is suggested unless the week disagrees, and none that passes fits better.
- A meter is said to fit its record only at 0.70 or more, over 48 or more half-hours, and only if no
  other transformer, however far away, fits clearly better.

These proofs take the correlation and the distance as the code works them out. Both are only tested,
against a second formula and against the map. So is the choice between "too few readings" and "no
clear match". Nothing proves that a suggested move is the true wiring. That's tested on made-up
towns, with every street brushed, for the week and for each day.

**A brush can't overrule the whole week.** The *week's finding* is what the rules above say of a
meter over every hour and every street, on the records as they now stand. If one of the brush and the
week passes the record, and the other finds a clearly better transformer, near or far, the finding is
"The week disagrees". Such a meter is in doubt, and has no move to accept. It's proved that, whatever
is brushed:

- A meter that fits its record over the whole week is never offered a move, and Accept adds none.
- A meter is never said to fit its record while the whole week finds a clearly better transformer.
- The week disagrees in just those cases, and the finding then has the week's fit with the recorded
  group. Any other verdict is the brush's own, and so are the figures in every case.

Which transformer its sentence names is only tested, and so are its marks on the map, in the table
and for Next.

**Only a suggested move can be accepted.** It's proved that Accept adds only the suggested move, and
only if it passes both rules on the records that the saved moves give, so never the same move twice
running, and that a tab that's up to date isn't refused such a move. Undo takes off just the last
move, and Undo and New town do nothing unless what's saved is what the tab showed. New town asks
before it drops any moves. The compiler checks that the page saves in no other way. That each of the
three hands the rules what's on the screen is only tested. So is saving where a crash can't reach,
and the crash itself was tried only by hand.

**The records are the original ones with just the log's rows applied in order.** The log has a row
for each accepted move and each visit. A move can be taken back only while it's its home's latest row.

**A move's evidence is what passed the rules at Accept, and never changes.**

**A visited home stays where the crew found it, and no town gets a fourth visit.**

**A home that's done is offered no move.** It's "Confirmed by crew" once it has been visited. It's
"Settled" while its latest row is a move with evidence, its week's finding is "No clear match", and
that row's brush passes its record. *Open* counts the homes that aren't done and don't fit their
records over the whole week, and the audit is finished while that's 0.

**Missing readings are never treated as zero.** It's proved that a missing reading gets no wiggle,
that a correlation is only taken where both sides have a value, and that a mean or a median is that
of the readings that arrived. A half-hour's load counts as complete only if every meter in the group
reported, and a week only if all its half-hours are. The words "Within its rating" are given just for
a complete week with no half-hour over the rating. The peak, and the counts of overloaded and
incomplete half-hours, are proved exact. A home's, a transformer's or the town's energy counts as
complete just if every reading behind it arrived, and is otherwise worded as "at least". It's only
tested that the page uses those words, marks an incomplete load likewise, and breaks its traces at
gaps.

**Every meter belongs to one transformer.** The records' type has exactly one transformer for each
meter. Saved moves are checked as they're read. If one names a meter or a transformer that doesn't
exist, none is loaded, and the page says so. It's proved that, after any number of moves, each meter
is where its last move sent it or else where it began, and that it's in just the group that its
record names, once.

**Moves leave total consumption exactly unchanged.** Energy is in whole watt-hours. It's proved that
the transformers' totals add up to the readings that arrived whatever the records say, both for the
week and for each half-hour. A transformer's week is the sum of its own load chart, and a move takes
just that meter's readings off one chart and puts them on the other.

The proofs are about calls that return, so they don't rule out a panic. Nothing that's drawn is
proved, and nor is the made-up town, or the code in state/ that feeds one rule's answer to the next.
Page tests read back the figures, traces, loads, dots and lights, and compare them with the raw
readings or with a second, plain model of the fits. They also play a whole audit, interrupt drags,
compare a finger with a mouse, use two tabs at once, and use a tab that has missed another's saves.

A page test can't read colors, so two scripts in test/ drive Chromium from Node. One checks that
transformers keep their colors. The other measures the contrast of every text and key in print, in
five states of the page. Where the sheets break was checked only by eye, for Letter and A4.

## Choices that the brief left open

- Brushed streets limit both the meters that are examined and the meters that stand for each
  transformer. A group needs two of them reporting. The town's swing always comes from every street.
- Loads always cover the whole week and every street, so that a brush can't hide an overload.
  Kilowatts are compared directly with a transformer's rating.
- Two of the nine mistakes, a weak radio and a wrong address, can't be corrected under the rules,
  and are left for the crew.
- A tab that has missed another tab's change refuses Accept, Undo and New town. It catches up and
  says so, and the next click acts on what it now shows.
- A home's recorded transformer starts out violet, and its rival teal. A move trades their roles and
  not their colors, so once a home has been moved, it's the recorded one that's teal.
- A shortcut acts once for each press, however long its key is held.

## The code

| In site/src | What's there |
|-|-|
| rules/ | The rules and their claims, with no vars or views. Begin at matching.stet. Longer lemmas are in rules/proofs/. |
| made_up/ | The town's wiring, homes and readings, from a seed. |
| state/ | The saved moves, the brush, the chosen meter and the replay. |
| views/ | The panels, each with its styles and its page tests. |

The page uses Stet's look, data table, tabs, dialogs, toasts, tooltips, shortcuts, range slider and
icons. It leaves out extra/zoomable, since a drag on the map brushes streets and can't also pan. It
leaves out extra/undo, since the saved list of moves is already the history, and outlasts a reload. A
toast only tells of a refusal, since one for a move would cover the load charts just as those change.
