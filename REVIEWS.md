# Reviews

## 2027-01-09, at b0478fc

**No bug found.**

### What I tried

- The built site in Chromium, with 660 random steps over towns 1, 2 and 10: drags, streets, Accept,
  Undo, Take back, Show, visits, replays and reloads. After each step, every home's finding and fit,
  Open and the offered move matched a separate model that I wrote in JavaScript. So did 66 downloads,
  byte for byte.
- A whole audit of towns 1 to 1,000, through the rules. Seven moves and two visits put every record
  right, and showed one overload. Only town 104 was left with a home open, and it had a visit to spare.
- Doing things twice: double clicks, a double tap, a held Enter, and shortcuts in a dialog or in the
  search box. Also moving one home twice, and saying yes to a crew after another tab opened a new town.
- Killing the browser a second after a visit, and after New town. Both were kept. With storage full,
  the page says that it couldn't save.
- Sorting and filtering the Meters table, the slider's ends, a phone's screen, a PDF with all 96
  meters, a log of 2,000 rows, every home on one transformer, and the last town's number.

### For the owner to decide

README.md names each of these under Limits. This is what they come to.

1. **After a faultless audit, the file can overstate a transformer's spare room, with no note.** Finish
   town 1 with 9 of 9, and download. The file has `T4,Tue 18:00,18.274,35.000,16.726,0,`. But T4 fed
   9 Beacon Hill until Thursday noon, and that home drew 4.444 kW then, so the real spare was 12.282.
   Every town has such a home. The limit that a move applies to the whole week was accepted before the
   file was used to find room for a charger. Should the file mark those rows, or moves have a date?
2. **"Audit finished" can show while a record is wrong.** In town 106, brush Thu 06:00 to Fri 06:00 on
   every street. 7 Dynamo Way is offered T4, at 0.73 vs −0.42, though T3 feeds it. Accept, and it's
   Settled. Correct the other eight, and the page says "Audit finished. 9 records changed.", while
   Show answers gives 8 of 9. It's rare: searching thousands of brushes in each of 200 towns, my model
   found a wrong move in six towns, and in five it was Settled at once. Should a move made on barely
   enough evidence need a wider brush, or a visit, to be Settled?
3. **Two tabs that save at the same instant can lose a move without a word.** A script that pressed
   Accept in both did so in at least 4 of 10 tries. A move written into storage by hand also loads
   unchecked. A person is unlikely to do either, and you've said that storage needs no more guarding.

### What's called proved

I made these slips in a scratch copy, and `stet prove` still passed. README.md now says so.

| Slip | Do the tests catch it? |
|-|-|
| Settled goes by a home's first row, and not its latest (`logbook.latest`) | **No.** The page is right today, tried by hand. |
| Settled ignores the part of day in the kept brush (`Brush.slots`) | Yes |
| Download loads also does an Undo | Yes |
| The file's Load and Spare headings change places | Yes |
| The file's times are half an hour late | Yes |
