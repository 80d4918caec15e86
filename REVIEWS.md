# Reviews

## 2027-01-09, of 4d60b38

I drove the page in Chromium. On 400 random boards, its totals, headline, schedule, "Safe in" months and CSV all matched a separate model of README.md's rules. I also tried pasting, double clicks, Undo during a drag, two tabs, full storage, damaged files, replacing a board and getting it back, names that look like formulas, the turn of a month and a 320 px screen. A move takes 0.4 s with 60 features and 200 versions, and 3.7 s with 150 and 300. I didn't open the CSV in a spreadsheet.

There are five bugs, none of them in the counting. Each starts from the example in January 2027, unless it says otherwise.

### Bugs, worst first

1. **Hiding the welcome note destroys a saved board that couldn't be read.**
   - Input: cut the last five characters off `retirement-board` in local storage, and reload. Click the × ("Hide this note") just under the warning.
   - Right: the saved board can still be downloaded, or the page asks first. The warning is about "your next change", and README.md calls the example untouched "with or without its note".
   - Seen: the example overwrites what may be the team's only copy. The warning and its download go, and Undo doesn't bring them back.
2. **A column that's pasted into an open cell is saved as one number.**
   - Input: under Customers, double-click 4.2's 1,150 and select its text. Paste two spreadsheet cells, 950 above 380 (`950\r\n380\r\n`), and press Enter.
   - Right: a refusal, or two counts and 1,330 who can't update, as when the cell is only picked. The page says to "paste a block of numbers from a spreadsheet".
   - Seen: the field shows "950 380", and 950,380 is saved with no message. The board has 950,760 who can't update, and "No safe month".
3. **A page that's left open records an announcement in the wrong month, which cuts its notice short.**
   - Input: on a test tab's clock, load the page at 09:50 on 1 March 2027, and set 12 months' notice. At 00:30 on 1 April, announce Cheque scanning v1.
   - Right: announced in April 2027, and off no sooner than April 2028. README.md says that announcing "records this month".
   - Seen: March 2027 is saved, and March 2028 is suggested. Both remain an hour later, when the rest of the page has moved on to April.
4. **A refused count is dropped without a word on leaving the tab.**
   - Input: under Customers, pick 4.2's 1,150, type "6,15" as a slip for 6,150, and click Board.
   - Right: the page says that it wasn't kept, as it does on clicking another row's pencil. README.md says "A field that refuses an entry says what's allowed".
   - Seen: no message, and the board still suggests January 2028 from the old count.
5. **Replacing an unreadable board reports things that aren't so.**
   - Input: with the damaged board of bug 1, choose "Load the example" or "Start a blank board", and then Replace.
   - Right: the board is replaced, with no promise of Undo, since the question has just said "Undo won't bring it back".
   - Seen: both say "Undo brings back the last one". After the blank board, Undo gives the example. After "Load the example", nothing has been replaced, and the warning stays, even after a reload.

### For the owner to decide

README.md's rules allow each of these, but they could hurt. Where a case gives its own versions, they run on any phone unless it says otherwise, the pace is 50%, and the limit is 700.

- **A card can say "cuts off nobody new" while its row has 6,000 to write to and stranded.** Put 6,000 on 1.0, which uses Fax, and add an empty 2.0 that uses Chat. With a limit of 8,000, date Chat March 2027 and Fax January 2028. Chat's card leaves them out, since they're affected already, though their update would stop working ten months before their version does. Should it name them?
- **Their letter would name the wrong feature.** On that board, their CSV line is `v1.0,2–3 years,6000,can't update,Fax,2027-03`, though Fax goes in 2028. Should the line name Chat?
- **A green "Safe in" can put another card's date at risk.** Put 4,000 on 1.0 (Fax) and 100 on 2.0 (Chat), all at 10+ years, and 100 with new phones on a safe 3.0 for phones up to 5 years old. Set new phones to 10%, and date Fax April 2027, which holds. Chat says "Safe in Jun 2028", but announcing it takes April's stranded from 500 to 2,916. Should the badge warn of that?
- **Some who may be cut off get no letter.** With October 2026's counts of 50,000 on a safe 1.0 and 100 on 2.0 (Chat), and an empty, safe 3.0, Chat's row has 392 stranded but 100 to write to. And 40,000 on a safe version whose update uses a feature that's off are "Already off" in the CSV, though their app works and the Off column says "0 cut off". Should either group be written to?
- **One tester brings a shutdown forward six months.** With July 2026's count of 40,000 on 1.0 (Fax) and an empty, safe 2.0, Fax gets July 2027. With one customer on 2.0, it gets this month, since everyone is taken to have been offered 2.0 since July. Is that acceptable for a beta?
- **A paste ignores its own version numbers.** Paste the example's own table at 7.0's name, with its version column and oldest first. The counts land on the wrong versions, and "Can't update" goes from 1,530 to 0. The grid only says "Changed 34 cells. 7 cells can't be edited." Should it refuse?
- **A tick that's cleanly deleted from a saved board isn't noticed.** Without 4.2's two retired features, the example opens with nobody who can't update, and October 2027 in place of January 2028. Is that worth guarding against?
