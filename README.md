# Meters on the Wrong Transformer

A utility keeps a *record* of which transformer feeds each home's meter, and some of those records are
wrong. A wrong record counts a home's power on the wrong transformer. That can hide an *overload*, where
a transformer carries more than its *rating*, which is the most that it should. Homes that share a
transformer see their voltage rise and dip together, so the readings can expose the mistake.

This page makes up a town of 96 homes and 12 transformers, named T1 to T12, with a week of half-hourly
readings and nine mistakes in its records. Finding and correcting them is an *audit*. The page runs in
the browser, with no server. It's written in Stet, whose pages are experimental and have been tried
mostly in Chromium.

## Starting it

    stet run --watch       # serves the page at http://127.0.0.1:8080
    stet test --scripts    # runs the tests, some of them in Chromium
    stet prove             # proves the rules

The page begins in town 1. It keeps your audit in the browser, even through a crash, so to get back to
the beginning, open it in a private window.

## Auditing a town

### How a home is judged

The whole town's voltage rises and sags together. That *swing* is the median of how far each meter's
voltage is from its own mean. A home's *wiggle* is its voltage less the swing, centered on zero.

The *brush* is the hours and the streets that you're looking at. It begins as the *whole week*, which
means every hour on every street, but some mistakes only show in the right hours. Only the homes on the
brushed streets are judged, though the swing always comes from every street.

A transformer's *average* is the mean wiggle of the homes that are recorded on it and on a brushed
street. It leaves out the home that's being judged, and needs two others to have reported. A home's
*fit* with a transformer is the correlation of its wiggle with that average over the brushed hours,
rounded to two places. A fit of 1.00 is perfect, and 0.00 is no likeness at all.

Another transformer fits *clearly better* if its fit is 0.70 or more and at least 0.20 above the recorded
one's, over 48 or more *shared readings*. Those are the brushed half-hours in which the home and both
averages have a value. A transformer is *nearby* if it's within 100 m. A brush *passes* a record if the
home fits it at 0.70 or more, over 48 or more half-hours, and no other transformer fits clearly better,
however far away it is.

A *move* changes a home's record to another transformer. For a home that the readings can't place, you
can send a crew, whose *visit* puts the record where the line really goes at the week's end. The *log*
has a row for each move and each visit. A move's row keeps its *evidence*, which is the brush, the
distance, the count of shared readings and both fits.

Each home has one *finding*, which is the first of these that applies. Every finding goes by the records
as they now stand.

| Finding | What it means |
|-|-|
| Not brushed | The home is off the brushed streets. |
| Confirmed by crew | The home has been visited. |
| Settled | The home's latest row is a move with evidence, and that move's brush passes the record, while the whole week gives "No clear match". |
| The week disagrees | One of the brush and the whole week passes the record, and the other finds a clearly better transformer. |
| Move suggested | A nearby transformer fits clearly better. If several do, the best of them is suggested. |
| Match is too far | A transformer fits clearly better, but it isn't nearby. |
| Fits its record | The brush passes the record. |
| Too few readings | The home shares fewer than 48 readings with its recorded transformer's average. |
| No clear match | None of the others applies. |

A home is *done* if it's confirmed by crew or settled. It's *open* unless it's done or the whole week
passes its record. The top of the page counts the open homes, and the audit is finished when Open is 0.

### An example in town 1

1. The page opens on 8 Garden Walk, with Open at 9. The home is recorded on T9, but T10 is 68 m away
   and fits it better over 336 shared readings, at 0.92 vs 0.05. Press **Accept move to T10**. T10 now
   carries that home's car charger, and turns out to be overloaded.
2. **Next** goes to the next home that's worth a look. Press it and then **Accept move**, four times over.
   That moves 9 Alder Row to T1, 9 Dynamo Way to T7, 2 Foundry St to T11 and 7 Ember Lane to T10, and
   Open falls to 4.
3. Press **Next**. 13 Ember Lane has "No clear match", because its solar roof drowns its wiggle by day.
   In the Hours panel, press **Dark**. Press **Accept move to T6**, and then **Reset hours**. The home is
   "Settled".
4. Press **Next**. 9 Beacon Hill has "No clear match", because its line was moved on Thursday. In the
   Hours panel, click **Sat** to brush that day. Press **Accept move to T3**, and then **Reset hours**.
5. Press **Next**. 6 Cooper St says "Match is too far", because its address is wrong, so no move can
   correct it. Press **Send a crew**, and then **Send it**. The crew finds that T11 feeds it.
6. Press **Next**. 11 Cooper St has "Too few readings", because its radio is weak, so it needs a visit
   too. Press **Send a crew**, and then **Send it**. The crew finds that T2 feeds it.

Open is now 0, and the page says "Audit finished. 9 records changed. T10 overloaded."

### Looking around

- **Click a home** on the map to choose it, and the homes that wiggle like it light up. The Voltage panel
  lays its wiggle over the averages of its recorded transformer and of one other, called its *rival*.
  Click any other transformer to make that the rival.
- **The Load panel** charts the *load* on those two transformers, which is the power that their recorded
  homes drew. A load always covers the whole week, so that a brush can't hide an overload. Its kilowatts
  are compared directly with the transformer's rating.
- **The recorded transformer starts out violet, and the rival teal.** A move, a visit that changes the
  record, or undoing a move trades their roles and not their colors. So once a home has been moved, it's
  the recorded one that's teal.
- **The fit chart** has a dot for each home, at the height of its fit with its recorded transformer. A
  click or a tap chooses the home whose dot has its middle nearest, within 12 pixels, and the tooltip
  names that home first. A press goes by where it began, and chooses nothing if it's dragged over 12 pixels.
- **To brush hours,** drag over the week in the Hours panel, click a day, or choose Daylight or Dark. To
  brush streets, drag over the map or click their names.
- **Replay** plays the brushed hours on the map, and **Show answers** gives away all nine mistakes.
- **The ⓘ button** lists the keyboard's shortcuts. Each acts once for a press, however long its key is
  held, and none acts while a filter, a list of choices or a dialog is open.
- **A printout** is dark on white, drawings included, and has whichever table is showing.

### Changing the audit

There are five ways to change an audit.

- **Accept move** makes the move that's suggested for the chosen home, and both load charts redraw.
- **Send a crew** asks, and then visits the chosen home. A town has three visits, a home gets one at
  most, and none can be taken back.
- **Take back,** in the Log tab beside the two tables, asks and then removes that move alone. The move
  has to be its home's latest row. A slow second tap can land on the question's own "Take it back", and
  that counts as a yes for the row that was tapped.
- **Undo** takes back the last row without asking, if that's a move. Like Take back, it chooses the row's
  home, so that both loads are seen to change.
- **New town** makes up another town, and asks first if the log has any rows to lose.

In the Log, **Show** changes nothing in the audit. It chooses a row's home, and restores the row's brush
if it has one.

A tab that has missed another tab's change refuses to make one of its own. It catches up and says so, and
the next click acts on what it now shows. A change that the other tab has since undone doesn't count. If
a saved log names a meter or a transformer that doesn't exist, or breaks the rules for visits, none of it
is loaded, and the page says so.

### The file of loads

**Download loads,** in the Load panel, saves what the load charts show for all twelve transformers,
whatever is brushed or chosen. It's a CSV file named for the town, such as `town-1-loads.csv`, in plain
ASCII with CR LF after each line. After the headings come 4,032 rows, which are T1's 336 half-hours in
order of time, then T2's, and so on up to T12's.

| Column | What it holds |
|-|-|
| Transformer | `T1` to `T12`. |
| Time | When the half-hour begins, such as `Mon 00:00`. |
| Load kW | The average power in that half-hour, from the readings that arrived. |
| Rating kW | The transformer's rating. |
| Spare kW | The rating less the load, which is negative in an overload. |
| Missing readings | How many of the transformer's meters sent no reading for that half-hour. |
| Note | `Load is at least this and spare is at most this` if any is missing, and otherwise empty. |

Kilowatts are exact, with three decimals, a hyphen for minus, and no unit or thousands separator. They're
plain numbers in every row, so that they can be sorted and charted, and the last two columns keep a
missing reading from passing for zero.

**Look at Missing readings before you rely on a spare figure.** Where it isn't 0, the real load may be
higher, and the room may not be there. Those are the half-hours that the charts mark "At least". Even at
0, the figure is only as right as the records, and the note doesn't warn of a wrong one.

## What's proved, and what's only tested

A rule that's *proved* is written as a claim, which Stet's prover has shown to hold for every input. A
rule that's *tested* has been tried on examples. These gaps apply to every rule:

- **The proofs cover the calculations, and not the screen.** It's only tested that the page gives them
  the right town, brush and home, that it shows their answers, and that each button does its own job.
- **Nothing proves that a suggested move is the true wiring.** That's tested on made-up towns, with every
  street brushed, for the week and for each day. The making of those towns is only tested too.
- **Correlations and distances are only tested,** against a second formula and against the map.
- **Saving, reloading and the check on a saved log are only tested.** A browser's crash was tried only
  by hand.
- **A proof doesn't rule out a panic,** where a calculation stops with an error and gives no answer.

**A move is suggested only to a nearby transformer that fits clearly better over enough shared
readings.** That's proved, and so is that:

- The swing, the wiggles and the averages are worked out as above, with each home counted once.
- If a home on a brushed street has any such transformer, the one that fits best is suggested, unless
  the week disagrees or the home is done.
- "Fits its record" is said only where the brush passes the record.

The choice between "Too few readings" and "No clear match" is only tested.

**A brush can't overrule the whole week.** It's proved that, whatever is brushed:

- A home whose record the whole week passes is never offered a move, and Accept adds none for it.
- A home is never said to fit its record while the whole week finds a clearly better transformer.
- "The week disagrees" is said just when the table above says, and gives the week's fit with the recorded
  transformer. Which other transformer it names is only tested.
- Any other finding is the brush's own, unless the home is done. The other figures are the brush's.

**A home that's done is offered no move,** and Accept adds none for it. That's proved, and so is that a
home is "Confirmed by crew" or "Settled" just when the table says, going by the last of its rows where it
has several. Its finding is the same under any brush that includes its street, and changes no figure and
no other home's finding. Finding the hours of a move's brush is only tested.

**Open is 0 just when no home is open.** That's proved. Its other values are only tested, and so is that
seven moves and two visits finish each of twenty towns.

**Only a suggested move can be accepted.** It's proved that Accept adds just the move that's suggested on
the records as they're saved, so never the same move twice running, and that a tab that's up to date is
never refused it. So is that the row's evidence is what passed the rules at that moment.

**The log changes only as you ask.** The compiler checks that the page saves only by the five changes.
It's proved that:

- A tab makes no change unless what's saved is the audit that it showed, or that it asked about.
- Accept and a visit each add one row at the end. Take back and Undo each remove just the one row, and
  only where they're said to above. No change alters a row.
- Send a crew always needs a yes, and New town needs one before it drops any rows. Take back needs a yes
  to the question that's made from that very row.

The questions' wording is only tested. So is that a no changes nothing, that the page says when another
tab has changed the audit, and that the Log's From column is right.

**A visited home stays where the crew found it, and no town gets a fourth visit.** Both are proved. So is
that only New town removes a visit, and that a tab that's up to date is refused one only if none is left
or the home has had one. That the crew finds the real wiring is only tested.

**Every meter belongs to one transformer.** It's proved that the records are the original ones with just
the log's rows applied in order. So each meter is counted once, on the transformer where its last row
sent it, or else where it began.

**Moves and visits leave total consumption exactly unchanged.** Energy is counted in whole watt-hours.
It's proved that the transformers' totals add up to the readings that arrived whatever the records say,
both for the week and for each half-hour. So is that a transformer's week is the sum of its own load
chart, and that a move takes just that meter's readings off one chart and puts them on the other.

**Missing readings are never treated as zero.** It's proved that:

- A missing reading gets no wiggle, and is left out of every mean, median and correlation.
- A load or a week's energy counts as complete just if every reading behind it arrived. The wording for
  any other begins "at least".
- "Within its rating" is the wording just for a complete week with no half-hour over the rating.
- A transformer's peak and its overloaded hours are those of the readings that arrived. Where some are
  missing, the real ones may be higher.

**The file of loads agrees with the charts.** It's proved that each transformer and half-hour gets one
row, in order, with its load, rating and spare exact to the watt, its count of missing readings, and the
note just if any is missing. It's only tested that the button uses the charts' loads, that the headings,
names and times are right, and that the rows are written out as plain ASCII. Tests compare the file with
the raw readings, and with all twelve charts after moves, a visit, an Undo and a Take back. They also
check that downloading changes nothing in the log, the records, the brush or the chosen home.

**The fit chart chooses the nearest dot.** Given the distance to each dot's middle, it's proved that a
home is found just if a dot is within 12 pixels, and that no dot is nearer than that home's. Measuring
those distances is only tested, and so is that the click and the tooltip use the answer.

**The rest is only tested.** Page tests run the example above. They read back the figures, traces, loads,
dots and lights, and compare them with the raw readings or with a second, plain model of the fits. They
also interrupt drags, compare a finger with a mouse, use two tabs at once, and use a tab that has missed
another's saves. They try each shortcut under each list and dialog as Tab moves the focus, apart from a
phone's Sort by list, which was tried only by hand.

A page test can't read colors or press with a wide finger, so three scripts in test/ drive Chromium from
Node. One presses the middles of all 96 dots, and places around them, on three screens, by mouse and by
finger. One checks that transformers keep their colors. The third measures the contrast of every text and
key in print, in six states of the page. Where the sheets break was checked only by eye, for Letter and
A4, and before there was a log.

### Limits

- **Where the whole week is itself unclear, a narrow brush can still mislead.** A chance resemblance in a
  few hours can then suggest a wrong move, or pass a wrong record. And if the brush and the week both find
  a better transformer, the brush's is the one that's offered.
- **A finished audit can still have a wrong record.** A move that was made on a misleading brush can be
  Settled too, since that says only that its own brush still bears it out. Only a crew finds the true wiring.
- **A move or a visit applies to the whole week.** So once the record of the home that was rewired on
  Thursday has been corrected, its earlier load counts on the new transformer too. Neither the charts nor
  the file of loads warns of that.
- **The saved log is trusted.** Its moves and their evidence load without being held to the rules for a
  move again, even if they were edited into the browser's storage by hand. If two tabs save within about
  5 ms, one change may be lost without a word.

## The code

| In site/src | What's there |
|-|-|
| app.stet | It lays out the page, and claims when the page may save. |
| rules/ | These are the rules and their claims, with no vars or views. Longer lemmas are in rules/proofs/. |
| made_up/ | These make a town's wiring, homes and readings from its number. |
| state/ | These hold the saved audit (desk.stet), the brush, the chosen home (focus.stet) and the replay (cursor.stet). |
| views/ | These are the panels, each with its styles and its page tests, and the files that they share. |
| testing/ | These are the page tests' helpers, and the plain model of the fits, which must stay separate from the rules. |

- **To see how a home is judged,** begin at rules/rulebook.stet, which states the rules for the claims.
  The code is in witnesses.stet, which works out the averages, matching.stet, which compares a home with
  them, survey.stet, which weighs that against the whole week, and progress.stet, which finds the homes
  that are done. leads.stet chooses the rival and the next home.
- **To follow a change to the audit,** begin at views/changes.stet, which asks any question. It calls
  state/desk.stet, which saves, and rules/audit.stet makes the change. Each change has the same name in all
  three.
- **For the controls,** views/keys.stet has the shortcuts, and views/pointer.stet tells a click from a drag.

The page uses Stet's look, data table, tabs, dialogs, toasts, tooltips, shortcuts, range slider and
icons. It leaves out extra/zoomable, since a drag on the map brushes streets and can't also pan. It
leaves out extra/undo, since the saved log is already the history, and outlasts a reload. A toast only
tells of a refusal, since one for a move would cover the load charts just as those change.
