# Reviews

## 2027-01-09, of 4d60b38

I drove the page in Chromium. On 400 random boards, its totals, headline, schedule, "Safe in" months and CSV all matched a separate model of README.md's rules. I also tried pasting, double clicks, Undo during a drag, two tabs, full storage, damaged files, replacing a board and getting it back, names that look like formulas, the turn of a month and a 320 px screen. A move takes 0.4 s with 60 features and 200 versions, and 3.7 s with 150 and 300. I didn't open the CSV in a spreadsheet.

There are five bugs, none of them in the counting. Each starts from the example in January 2027, unless it says otherwise.

### Bugs, worst first

1. **Hiding the welcome note destroys a saved board that couldn't be read.**
   - Input: cut the last five characters off `retirement-board` in local storage, and reload. Click the × ("Hide this note") just under the warning.
   - Right: the saved board can still be downloaded, or the page asks first. The warning is about "your next change", and README.md calls the example untouched "with or without its note".
   - Seen: the example overwrites what may be the team's only copy. The warning and its download go, and Undo doesn't bring them back.
2. **A column that's pasted into an open cell is saved as one number.**
   - Input: under Customers, double-click 4.2's 1,150 and select its text. Paste two spreadsheet cells, 950 above 380 (`950\r\n380\r\n`), and press Enter.
   - Right: a refusal, or two counts and 1,330 who can't update, as when the cell is only picked. The page says to "paste a block of numbers from a spreadsheet".
   - Seen: the field shows "950 380", and 950,380 is saved with no message. The board has 950,760 who can't update, and "No safe month".
3. **A page that's left open records an announcement in the wrong month, which cuts its notice short.**
   - Input: on a test tab's clock, load the page at 09:50 on 1 March 2027, and set 12 months' notice. At 00:30 on 1 April, announce Cheque scanning v1.
   - Right: announced in April 2027, and off no sooner than April 2028. README.md says that announcing "records this month".
   - Seen: March 2027 is saved, and March 2028 is suggested. Both remain an hour later, when the rest of the page has moved on to April.
4. **A refused count is dropped without a word on leaving the tab.**
   - Input: under Customers, pick 4.2's 1,150, type "6,15" as a slip for 6,150, and click Board.
   - Right: the page says that it wasn't kept, as it does on clicking another row's pencil. README.md says "A field that refuses an entry says what's allowed".
   - Seen: no message, and the board still suggests January 2028 from the old count.
5. **Replacing an unreadable board reports things that aren't so.**
   - Input: with the damaged board of bug 1, choose "Load the example" or "Start a blank board", and then Replace.
   - Right: the board is replaced, with no promise of Undo, since the question has just said "Undo won't bring it back".
   - Seen: both say "Undo brings back the last one". After the blank board, Undo gives the example. After "Load the example", nothing has been replaced, and the warning stays, even after a reload.

### For the owner to decide

README.md's rules allow each of these, but they could hurt. Where a case gives its own versions, they run on any phone unless it says otherwise, the pace is 50%, and the limit is 700.

- **A card can say "cuts off nobody new" while its row has 6,000 to write to and stranded.** Put 6,000 on 1.0, which uses Fax, and add an empty 2.0 that uses Chat. With a limit of 8,000, date Chat March 2027 and Fax January 2028. Chat's card leaves them out, since they're affected already, though their update would stop working ten months before their version does. Should it name them?
- **Their letter would name the wrong feature.** On that board, their CSV line is `v1.0,2–3 years,6000,can't update,Fax,2027-03`, though Fax goes in 2028. Should the line name Chat?
- **A green "Safe in" can put another card's date at risk.** Put 4,000 on 1.0 (Fax) and 100 on 2.0 (Chat), all at 10+ years, and 100 with new phones on a safe 3.0 for phones up to 5 years old. Set new phones to 10%, and date Fax April 2027, which holds. Chat says "Safe in Jun 2028", but announcing it takes April's stranded from 500 to 2,916. Should the badge warn of that?
- **Some who may be cut off get no letter.** With October 2026's counts of 50,000 on a safe 1.0 and 100 on 2.0 (Chat), and an empty, safe 3.0, Chat's row has 392 stranded but 100 to write to. And 40,000 on a safe version whose update uses a feature that's off are "Already off" in the CSV, though their app works and the Off column says "0 cut off". Should either group be written to?
- **One tester brings a shutdown forward six months.** With July 2026's count of 40,000 on 1.0 (Fax) and an empty, safe 2.0, Fax gets July 2027. With one customer on 2.0, it gets this month, since everyone is taken to have been offered 2.0 since July. Is that acceptable for a beta?
- **A paste ignores its own version numbers.** Paste the example's own table at 7.0's name, with its version column and oldest first. The counts land on the wrong versions, and "Can't update" goes from 1,530 to 0. The grid only says "Changed 34 cells. 7 cells can't be edited." Should it refuse?
- **A tick that's cleanly deleted from a saved board isn't noticed.** Without 4.2's two retired features, the example opens with nobody who can't update, and October 2027 in place of January 2028. Is that worth guarding against?

## 2027-01-09, a second review, of 6b2f796

The code hasn't changed since the review above, so its five bugs are still open. On its bug 1: the damaged board does survive in local storage, as `retirement-board.unread`, though the page no longer offers it.

I drove the page in Chromium, with a mouse, keys and emulated touch. On 300 random boards I took each way out, made each card's next move, took each suggested date and cleared each date at risk. Each did what the page had said it would, and Undo brought the page back. I also tried clicking while a field is half entered, drops outside the columns, Ctrl+Z in fields and dialogs, oddly shaped pastes, boards saved by three earlier commits, blocked storage, Back after another tab's change, eight browser languages, and the other tabs with 100 features and 300 versions, where Features takes 3.5 s to open. I didn't open the CSV in a spreadsheet either.

There are three more bugs, none of them in the counting. Each starts from the example in January 2027, unless it says otherwise.

### Bugs, worst first

1. **"Keep it" can keep a different feature, and erase that feature's date.**
   - Input: the board below, with the example's pace and a limit of 4,000. Fax and Chat were announced in June 2026, in that order, and Fax is dated June 2027. The first way out is "Keep Chat", and no other feature is offered. Type 7000 in the limit, don't press Enter, and click or tap that "Keep it".

     | Version | Runs on phones | Uses | Customers, by phone age |
     |-|-|-|-|
     | 1.0 | of any age | Fax | 3,000 at 10+ years |
     | 2.0 | up to 9 years old | Chat | 6,000 at 8–9 |
     | 3.0 | up to 5 years old | nothing | 100 at 0–1 |

   - Right: Chat is kept, or nothing is, since the button was beside "Keep Chat" when it was pressed.
   - Seen: Fax goes to Supported, and loses its date and its month of announcement, with no message. Chat stays announced, and the headline is now January 2027, which would strand Chat's 6,000 this month. Undo brings Fax back, if someone notices before a reload.
2. **The supported cards' months don't follow a held card.**
   - Input: hold SMS login codes over Announced, by mouse or keyboard.
   - Right: Cheque scanning v1 and Old push gateway say "No safe month", as they do once it's dropped. README.md says that while a card is held, "the cards' months" show what dropping it would do.
   - Seen: they keep their green "Safe in Jan 2028" and "Safe in Apr 2028", while the announced cards and the headline change. So the preview hides that the move costs two other features their months.
3. **Undo stops after 200 changes, and nothing says so.**
   - Input: announce Old push gateway, start a blank board, and choose Replace. Make 200 changes, and then Undo as far as it goes. I changed the limit 200 times, but each tick and each typed count is a change too.
   - Right: the replaced board comes back, as it does after 199, or the page says that there's a limit. README.md says "Changes can be undone until the page is reloaded or another tab changes the board", and the question before replacing names only those two.
   - Seen: Undo stops at the blank board, and the replaced one is gone.

### For the owner to decide

Undo reverses each of these, but they're easy to miss.

- **A card that's let go outside the columns still moves.** Drag Old push gateway onto the chart, and it goes Off. Give Payments API v1 a date and drag it onto the page's title, and it goes to Supported and loses the date, with no message. Should that call the drag off?
- **One click on a card's grip makes the next click a drop,** and only a shadow shows it. Click the grip of a dated Payments API v1, and then "Announce" on Cheque scanning v1. Cheque scanning isn't announced, and Payments goes to Supported and loses its date. Should the page say when a move forgets a date?
- **The space bar wipes a count.** Pick 4.2's 1,150, press Space as if to scroll, and click elsewhere. It's saved as 0 with no message, "Can't update" falls from 1,530 to 380, and the headline comes forward to December 2027. Should a lone space be ignored?
- **Ctrl+Z in the limit or the notice changes only the field, until it's left.** Enter a limit of 20000, and press Ctrl+Z. The field says 5000, while the page still suggests May 2027, with 19,730 stranded. Clicking Undo then puts 20000 back. Should the key undo the saved change there?
- **A version loses its leading zeros.** 4.05 is listed as 4.5, and so as newer than 4.2. Does the team number any versions like decimals?
