# Old Feature Retirement Board

Before a mobile banking team switches off an old server feature, it needs to know who still relies on it. This page moves features toward shutdown, counts the customers that each move would strand, and suggests a month for each. It has no server, and keeps its data in the browser.

    stet run --watch    # serves it at http://127.0.0.1:8080
    stet prove          # proves the rules
    stet test           # runs the tests, some of them in Chromium
    stet release        # writes the site to site/dist

It's written in Stet, whose pages are experimental. It has only been tried in Chromium.

## Using it

It opens on a made-up bank. Choose "start your own board" to enter yours.

- **Board.** Drag a card from Supported through Announced to Off, or use its buttons or the keyboard. While you hold it, the totals, the announced cards' months, the schedule, the forecast and the table show what dropping it would do. So does its own badge, over Announced. The other supported cards' badges don't change until it's dropped. Set your limit and your period of notice under the chart, and give an announced card the date that customers were told. If a card has no safe month, the page offers ways out.
- **Features.** List the server's features, and tick the app versions that use each.
- **Customers.** Enter or paste the counts by version and phone age, and say how old a phone each version runs on. A point can mark thousands, so "523.125" is 523,125.
- **Pace.** Enter how many customers updated in each of the three months before the count.

The limit is typed as a count is, and the rate of new phones may have a percent sign. A field that refuses an entry says what's allowed, and a refusal that's repeated is on the screen once. The setup list mentions the limit and the notice, but doesn't wait for them, since either may be meant to be 0.

The last 200 changes can be undone, until the page is reloaded or another tab changes the board. Each tick and each typed count is a change, and so is replacing the board. The File menu saves the board and opens one, and the groups that are affected, or would be by their update, can be downloaded as CSV.

**A paste that covers the Version column** is taken only if each number there is the version of the row that it lands on, where "7" and "v7.0" both mean 7.0. Otherwise nothing changes, and the page names the first mismatch. If every cell there is blank, as when a block is copied from the grid itself, it's a block of counts alone, but counts beside a blank among numbers are refused. The pace's Month column is checked in the same way, and a month can be written "Dec 2026", "December 2026" or "2026-12".

**Several cells that are pasted into an open cell,** or into any other field for a number, are refused, and the saved value stays. One cell that ends in a line break is fine. The page tells them apart as they're pasted, so a space can still mark thousands.

**Pressing a button while a field is half entered** saves the field first. If that changes the way out or the month that the button offered, or whether its card says "Safe in", the press does nothing more.

**Changing a count that's dated before this month** asks which month the counts are from, once for a whole paste. The answer dates all the counts, and is saved with the edit as one step of Undo. Cancelling saves neither, and retyping the same number isn't a change. After an answer, or a month that's picked by hand, it doesn't ask until the page is reloaded, the board is replaced, or the counts' month or the calendar's changes in another way. That includes by Undo, Redo or another tab. The pace's figures stay with their own months, so a new month may need new ones.

**Replacing the board** with a blank one, the example or a file asks first, and offers to save it. The question stays open after saving. It doesn't ask if the file is refused, or if the board has no features and no versions, or is the untouched example, from any month and with or without its note. It does ask if the browser has a saved board that couldn't be read.

A saved board is refused if it has lost a field, or holds what the editors wouldn't take: a blank or repeated feature name, a repeated version, or a tick for a feature that isn't listed. The page then offers what the browser had saved as a download, until the next change replaces it. The editors also refuse a name that only looks blank or repeated, but a saved board may have one. The page's first release could save such a tick itself, so its boards are read with that tick dropped, which changes no figure. No release from before there was notice can read the boards that are saved now, so none can drop their dates.

## How it counts

- **Retired** means announced or off. A version that uses an announced feature is nobody's way out.
- **A customer is offered one update:** the newest version that runs on their phone, by its number, if that's newer than theirs. They can update only if it avoids every retired feature.
- **Some would update into a retired feature,** though their own version is safe. They aren't affected today, so the totals and the columns have them as unaffected. The forecast counts them from its first month with those who can't update, and new phones help them alike. A card names those that its next move adds, whether that's announcing or switching off.
- **Stranded**, in the forecast, means those who can't update or would update into a retired feature, plus those who are yet to update. The limit applies to that sum, including customers of features that are already off.
- **The forecast** runs until 36 months after the count. The chart's bars show it with everything that's announced switched off, as its label says, so a bar can be higher than the schedule's figure for that month.
- **The pace** is updates installed over updates waiting, pooled across the three months. One pace serves everyone. That share of the remaining customers updates each month. Both are rounded down, so a handful may never update, and a limit of zero is seldom met. It's a projection: the last people to update may be slower than the recent ones.
- **Nobody is assumed to buy a new phone,** unless the team enters a rate. That rate is ignored while the newest version uses a retired feature.
- **A release is offered as a way out** for no older phones than it takes. Its month is the headline once the version is entered.
- **A version that nobody was on at the count** is on offer from this month, since there are no release dates. Customers get credit for earlier months only if what they were offered without such versions was safe too. If that was unsafe and today's offer is safe, they're yet to update from this month, even if their own version is safe, and the chart's past bars show them as not having updated. Such a version gives no credit for phones that were replaced earlier. So the month can slip with each month that passes, until there are new counts that include it.
- A card may go straight to Off, with a warning. Customers on a phone that's too old for their own version are flagged, and still counted.

## The schedule

- **Notice** is from 0 to 24 whole months, and starts at 0, on older boards too. It runs from a feature's month of announcement. With a notice of 0, nothing waits for it.
- **Announcing a supported feature records this month,** which can be changed to an earlier one. The card lists the last 24, since any notice from before those has ended. Where none is recorded, this month is used, so the notice ends later with each month that passes, until a month is picked or a date is set.
- **A month's figure** is the forecast over just the customers who are reached by a feature that's off by then, each counted once. A feature reaches those whose version uses it, or whose update does, today's or the one that was offered before this month. A version with any retired feature is no way out, however late that feature goes.
- **Suggested months.** Features with dates are placed first, and then the other announced cards from the top of the column down. Each gets the earliest month, from this one and the end of its notice on, that keeps that month and all later ones within the limit, counting the features already placed. A card with no such month isn't placed. A supported card's "Safe in" is its own month, if it were announced now at the column's foot.
- **"Puts others at risk"**, in amber, takes the place of "Safe in" if announcing the card would put a date that holds at risk, or leave a card that has a month with none. The card names those features. A card that's held over Announced is judged in that place. A suggested month that only shifts, or a date that's at risk already, gives no warning. "No safe month" and "Needs new counts" come first.
- **A date** is from this month to the forecast's end, and never moves by itself. One that has passed is overdue, and counts as this month. It holds if it's in the forecast, its notice has ended by then, and that month's figure is within the limit. Otherwise it's at risk, and the card gives each reason, and the month that it would get if its date were cleared.
- **Switching a feature off** before its date or the end of its notice gives a warning. Restoring it keeps its date and its month of announcement, and records none if it had none. Moving it to Supported forgets both.
- **The headline** is "A date is at risk" if one is, else "No safe month" if a card has none, else the schedule's last month, which the chart flags. Counts that the forecast has outrun put every date at risk, and with no dates they're "too old", as before.
- **Ways out** appear under "No safe month", each only if it gives the headline a month, and with that month. "Raise limit" proposes the limit that would allow everything off within a year, though notice or a date may make the headline later.

## Whom to write to

- **"To write to"** in the schedule is the customers whom that row's shutdown would cut off, through their own version or the update that they're offered today, whether or not they can update. They're as counted, with no forecast. A row that's at risk has its number, as does "No month", and "Total" adds the column up.
- **"Goes off"** in the CSV is the month of the group's row, as in "2027-09", or "No month". Filtering on it gives that row's customers. An overdue date counts as this month here too.
- **A group that several features would cut off is written to once,** for the first of them to go. It's under "No month" only if none of them has one. So a row can have 0 to write to.
- **"Retired features"** lists those of the group's own version, or of its update if there are none. The feature that goes first may be one that only the update uses. So if none of those listed goes in the line's month, it adds those of the update that do, as in "Fax, Chat (in the update)".
- **"Already off"** is for a group whose own version uses a feature that's off, or whose version uses nothing retired but whose update uses one that's off. They're in no row. An update that's off already has no say in the month of a version that still works.
- **Those who only may have taken an unsafe update** before this month are in the forecast, but have no line and aren't written to, since their version and today's update are both safe.

## Known limits

REVIEWS.md has inputs that show most of these.

- **An unreadable saved board** is replaced by any change, even hiding the welcome note. It's then only in local storage, as `retirement-board.unread`. Replacing it promises an Undo that doesn't bring it back, and "Load the example" leaves it and its warning in place.
- **The question before replacing a board** doesn't say that Undo stops after 200 changes.
- **A tick, a date or a version that's cleanly deleted** from a saved board isn't noticed.
- **For up to an hour after a month ends,** a page that's left open records an announcement in the old month, which cuts its notice short.
- **A count that's refused** is dropped with no message on leaving the tab.
- **The space bar empties a picked count,** which is saved as 0 on leaving it.
- **Ctrl+Z in the limit or the notice** changes only the field, until it's left.
- **A version loses its leading zeros,** so 4.05 is 4.5, and newer than 4.2.
- **A paste's versions are checked only in the Version column.** Pasted one column to the right, a "7" is taken for a count.
- **A card that's let go outside the columns still moves,** and one click on its grip makes the next click a drop. A move to Supported forgets its date with no message.
- **A card can say "cuts off nobody new"** though its row has customers to write to, if they're affected already.
- **Some who may be cut off get no letter:** those who may have taken an unsafe update since the count, and those on a safe version whose update is "Already off".
- **One tester on a version** makes it count as on offer to everyone since the count, which can bring a shutdown forward by months.
- **Large boards are slow.** A move takes up to 0.4 s with 60 features and 200 versions, and from 1 to 4 s with 150 and 300.

## The rules, and what's proved

The rules are in site/src/rules. Their claims compare the code with the definitions in promises.stet, for every board. They're about the figures that are worked out, and not how the page shows them. They take the counts and the current month as given, and say nothing about a call that panics.

1. **A customer who's affected by several retirements is counted once.** It's proved that:
   - The affected total is the customers of the versions that use any retired feature, each taken once. No version can be listed twice.
   - The unaffected, those who can update and those who can't add up to everyone. Each column's totals are proved in the same way.
   - A card counts the customers whose own version uses its feature. For announcing, it leaves out those who are affected already, and for switching off, those who are cut off already. Its "can't update" is how much the move would add to that figure, for the whole board or for the Off column.
   - A card's "would update into it" counts the customers whose own version is safe, and whose update today the move would be the first to make unsafe, or to switch off. It leaves out anyone who's affected already, so a card can say "nobody new" though its row in the schedule has customers to write to.
2. **Nobody is counted as able to update unless the newest version that runs on their phone avoids every retired feature.** It's proved that affected customers are counted as able just when that version is safe and newer than theirs, and that others are said to update into a retired feature just when it's unsafe and newer. Both are pointed to that version. Retiring more never makes a stuck customer able to update.
3. **From a feature's suggested month on, no month of the schedule is over the limit,** counting once each customer who's reached by anything that's off by then. It's proved that:
   - Each month's figure is that count. The cards are placed as "The schedule" says, each in the earliest month that fits, and in none only if none does.
   - **No suggested month, and no date that's said to hold, cuts a feature's notice short,** and no suggested month has passed. A date that has passed is judged as this month, so it can still hold. A date is said to be at risk for just the reasons that are true of it.
   - **With no notice and no dates, the headline is the earliest month that's within the limit with everything announced switched off,** if there is one. Without a rate of new phones, there's none while those who can't update, or would update into a retired feature, are over the limit.
   - The headline is as "The schedule" says, and "No safe month" always has the limit or a notice that outlasts the forecast to blame.
   - The pace is the three months before the count, pooled and rounded down, and is never above the best of them.
   - Nobody is taken to have installed a version before this month unless it had customers at the count, and was the safe one that they were offered then.
   - The forecast counts nobody as more than one of these: affected, due to update into a retired feature, or perhaps updated into one already.
   - Both numbers behind each of the chart's bars follow "How it counts". Which bar is "now", and the reason that's chosen when the limit leaves no month, are right too.
   - A card's "Safe in" is the month that it would get if it were announced at the column's foot, or where it's held. **Announcing it there leaves every date that held holding, and every card that had a month with one.** A card that would get a month says "Puts others at risk" just when that isn't so, and names just the cards that are harmed. That the page passes in the right two schedules, and that a card that's safe at the foot is safe in any place, are only tested.
   - The month that a card "would get" without its date is the one that it gets once that's cleared.
   - Each month under "Ways out" is the headline after that change. That holds wherever a kept card is dropped, and for any release that's the newest, avoids the retired features and has no customers yet.
   - Ways out are only offered under "No safe month". Each announced feature whose keeping would give the headline a month is offered then. So is a release if one would, for no older phones than it takes.
4. **An edit changes only what it's about.** For each edit below, it's proved when it's accepted, what it changes, and that every other feature, date, tick and count stays as it was. None leaves a tick for a feature that isn't listed.
   - Adding, renaming, moving or removing a feature, and setting its date or its month of announcement. That includes where a moved card lands, and which of its months a move records, keeps or forgets.
   - Adding, revising or removing a version, ticking a use, and setting a count or a month's updates.
   - Dropping an old board's stray ticks, which keeps all its others.
5. **A row's "To write to" is the customers on the CSV's lines for its month, or for "No month".** Both are drawn from one list. Putting that list into the table and the file is only tested. It's proved that:
   - Each group that's affected, or would be by its update, is on the list once, and no other is.
   - Each is under the first shutdown that would cut it off, or is "Already off", as "Whom to write to" says. A month's number adds up just that month's groups.
   - **A line with a month names a feature that goes in that month.** Those marked "(in the update)" are just the update's that go then, and only where none that's listed does. Which are listed unmarked is only tested.
   - If a shutdown would stop the version that a customer was counted on, they're in its row or an earlier one. Someone who has taken an unsafe update since the count may be in none.

These are checked as the page runs:

- No feature's name is blank or repeated. It's proved that adding and renaming refuse such a name, and the whole list is checked again whenever it changes or is read.
- A board that's read keeps the rules on versions and ticks above, and its counts and notice are in range.

These are only tested:

- Which limit "Raise limit" proposes, and whether it's offered.
- The warning for switching off early, the "Overdue" mark, grouping the schedule's rows by month, and their total.
- That a repeated refusal shows once, and that the schedule fits a screen 320 pixels wide, with numbers of up to nine digits.
- Which of two version numbers is the newer, and which names look alike. The claims share those with the code.
- That the controls pass the right values to the proved edits, also while another tab changes the board.
- **That a paste or a button saves only what was given or chosen.** Tests paste right and wrong versions and months, paste several cells into each field for a number, and press each button of the cards and the ways out with a field half entered.
- Setting the limit, the notice, the rate of new phones and the month of the counts.
- When the page asks for the month of the counts or before replacing the board, and what each answer saves.
- Opening a board from before there was notice, and noticing that a saved board has lost a field.
- Reading the clock. The page does so when it loads and then once an hour, so it can be late to notice a new month.
- Reading typed numbers and files, saving, undo, the CSV, and all that the page draws. Page tests read back the figures, the sentences, the tables and the chart's geometry.

## The code

site/src/rules has no vars or views, and its lemmas.stet and timing_lemmas.stet hold only steps of proofs. timeline.stet works out each month's figure, schedule.stet places the features, and mailing.stet says whom to write to. The code calls those who would update into a retired feature *exposed*. state.stet holds the saved board and its history, board/ draws the first tab, and entry/ draws the other three.

The page uses Stet's look, sortable, data_table and its grid, undo, uploads, icons, tabs, menus, dialog, toasts, tooltips and shortcuts. It leaves out MultiSelect for a version's features, since checkboxes also show what isn't ticked, which is the mistake to catch there. A refusal's toast has an OK button, since only a toast with a button can be replaced by its repeat. Stet has no part for charts, so the forecast and the crowd of phones are SVG.
