# Reviews

## 2027-01-09, at 4207eff

**One small bug.** It loses no data, and makes no figure wrong.

### The bug: clicking a dot in the fit chart often chooses the home beside it

- **Input.** Open town 1 in Chromium, in a window of 1400 by 1000. In "Fit with the recorded group",
  point at the very middle of the dot for 3 Ember Lane, and click. It's the second dot from the left in
  T9's column, at 0.82, and there's clear space between it and the next.
- **The right answer.** The tooltip names 3 Ember Lane, and the click chooses it. The chart has "a dot
  for each meter", and this is the only one that's drawn under the pointer.
- **What it did.** The tooltip said "5 Ember Lane: fit 0.77", and the click chose 5 Ember Lane.
- **How often.** I clicked the middle of each of town 1's 96 dots, with 8 Garden Walk chosen before each
  click. Another home was chosen for 42 of them at 1400 by 1000, 46 at 1366 by 650, and 10 at 1920 by
  950. In none of those was the pointer on that other home's painted dot.
- **It can happen with a suggested move too,** as it did for 4 of the 270 marked dots in towns 1 to 30.
  In town 8, at 1400 by 1000, click the middle of 15 Ember Lane's dot, the teal one in T10's column.
  13 Ember Lane stays chosen, and "Accept move to T6" is still for that home.

### What else I tried

All of it was on the built site in Chromium, apart from the last line.

- Ten screens from 320 to 2560 pixels wide, with phones on their side. Nothing runs off the page, and
  the middle of every home and transformer on the map can be hit.
- Double clicks and double taps on Take back, Send a crew and Send it. Each acts once.
- The Meters table: searches, a filter whose last row has been accepted, and reaching all 96 rows by
  Tab and by scrolling a phone's cards. Sorting the Transformers table, and a visit by keyboard alone.
- Audits saved by two earlier versions (9c3fea7 and ad8e890) load in full. A tab that's still running
  one of those didn't overwrite the new log.
- Storage that's blocked, that's full and then freed, or that holds a save cut short. The page says so
  each time. Going Back to the page shows what another tab did meanwhile.
- Serving it from a subfolder, and over plain HTTP by a name. Opened as a file, it says that it needs
  a web server. A replay that runs round the week and starts again.
- Through the rules: in towns 1 to 1,000, no one correction shows an overload on its new transformer
  that the real wiring lacks. In towns 1 to 200, I brushed every street and pair of streets with each
  day, Daylight, Dark and the whole week, before and after the week's moves. That found one wrong move.

### For the owner to decide

1. **That wrong move takes only three clicks to find.** It's the known limit in item 2 of the review
   below, with no dragging. In town 116, click Cooper St, Ember Lane and Wednesday. 8 Ember Lane is
   offered T10, at 0.71 vs −0.15, though T6 feeds it. Accept, and it's Settled. Six rightly recorded
   homes on T10 then turn to "No clear match", and Open goes from 9 to 14. So the doubt falls on them,
   and the wrong home has a ✓.
2. **A slow double tap on Take back can remove two moves.** With five moves in the log, on a phone, tap
   the first row's Take back twice, 350 ms apart. The next row slides under the finger, and three are
   left. At 200 ms, only one goes. Undo doesn't bring a move back, so it has to be found and accepted
   again. Should a Take back be undoable?
3. **The A key accepts a move that's out of sight.** Scroll down to the Meters table, open the Finding
   filter, and type "clear", as if to pick "No clear match". 8 Garden Walk moves to T10, with its
   address and the Accepted count off the screen. Should shortcuts rest while a filter is open?

## 2027-01-09, at b0478fc

**No bug found.**

### What I tried

- The built site in Chromium, with 660 random steps over towns 1, 2 and 10: drags, streets, Accept,
  Undo, Take back, Show, visits, replays and reloads. After each step, every home's finding and fit,
  Open and the offered move matched a separate model that I wrote in JavaScript. So did 66 downloads,
  byte for byte.
- A whole audit of towns 1 to 1,000, through the rules. Seven moves and two visits put every record
  right, and showed one overload. Only town 104 was left with a home open, and it had a visit to spare.
- Doing things twice: double clicks, a double tap, a held Enter, and shortcuts in a dialog or in the
  search box. Also moving one home twice, and saying yes to a crew after another tab opened a new town.
- Killing the browser a second after a visit, and after New town. Both were kept. With storage full,
  the page says that it couldn't save.
- Sorting and filtering the Meters table, the slider's ends, a phone's screen, a PDF with all 96
  meters, a log of 2,000 rows, every home on one transformer, and the last town's number.

### For the owner to decide

README.md names each of these under Limits. This is what they come to.

1. **After a faultless audit, the file can overstate a transformer's spare room, with no note.** Finish
   town 1 with 9 of 9, and download. The file has `T4,Tue 18:00,18.274,35.000,16.726,0,`. But T4 fed
   9 Beacon Hill until Thursday noon, and that home drew 4.444 kW then, so the real spare was 12.282.
   Every town has such a home. The limit that a move applies to the whole week was accepted before the
   file was used to find room for a charger. Should the file mark those rows, or moves have a date?
2. **"Audit finished" can show while a record is wrong.** In town 106, brush Thu 06:00 to Fri 06:00 on
   every street. 7 Dynamo Way is offered T4, at 0.73 vs −0.42, though T3 feeds it. Accept, and it's
   Settled. Correct the other eight, and the page says "Audit finished. 9 records changed.", while
   Show answers gives 8 of 9. It's rare: searching thousands of brushes in each of 200 towns, my model
   found a wrong move in six towns, and in five it was Settled at once. Should a move made on barely
   enough evidence need a wider brush, or a visit, to be Settled?
3. **Two tabs that save at the same instant can lose a move without a word.** A script that pressed
   Accept in both did so in at least 4 of 10 tries. A move written into storage by hand also loads
   unchecked. A person is unlikely to do either, and you've said that storage needs no more guarding.

### What's called proved

I made these slips in a scratch copy, and `stet prove` still passed. README.md now says so.

| Slip | Do the tests catch it? |
|-|-|
| Settled goes by a home's first row, and not its latest (`logbook.latest`) | **No.** The page is right today, tried by hand. |
| Settled ignores the part of day in the kept brush (`Brush.slots`) | Yes |
| Download loads also does an Undo | Yes |
| The file's Load and Spare headings change places | Yes |
| The file's times are half an hour late | Yes |
