# Old Feature Retirement Board

Before a mobile banking team switches off an old server feature, it needs to know who still relies on it. This page counts the customers that each shutdown would strand, suggests a month that keeps them within the team's limit, and lists whom to write to. It has no server, and keeps its data in the browser.

## Try it

Run `stet run --watch`, and open http://127.0.0.1:8080. Stet's pages are experimental, and this one has only been tried in Chromium.

The page opens on a made-up bank whose customers were counted this month. If you've used it before, choose "Load the example" from the File menu.

1. **Read the answer.** Two features are announced and one is off. That affects 45,960 customers, of whom 1,530 can't update. Within the limit of 5,000, XML statements can go six months from now, with 4,423 stranded. Payments API v1 can go twelve months from now, with 4,585, and that month is the headline.
2. **Drag SMS login codes to Announced.** Now 18,250 can't update, so the headline is "No safe month", and the page offers three ways out.
3. **Press "Raise limit".** The limit becomes 26,726, and the headline is twelve months from now again.
4. **Press "Download CSV"** for the groups of customers to write to.

To enter your own bank, choose "start your own board". Under **Features**, list the server's features and tick the app versions that use each. Under **Customers**, enter the counts by version and phone age, and how old a phone each version runs on. Under **Pace**, enter how many updated in each of the three months before the count. Then set your limit and your period of notice under the chart on the **Board**.

## What is proved and what is tested

`stet prove` proves these for every board. They're about the figures that are worked out, and not how the page shows them. They take the counts and the current month as given, and say nothing about a call that panics.

- **A customer who's affected by several retirements is counted once,** in the totals, the columns, the cards and the forecast.
- **Nobody is counted as able to update** unless the newest version that runs on their phone avoids every retired feature.
- **From a suggested month on, no month of the schedule is over the limit.** Each card gets the earliest month that fits, and the pace, the chart's bars and the headline follow the rules below.
- **No month that's suggested or said to hold cuts a notice short,** and a date is said to be at risk for just the reasons that are true of it.
- **The months that the page offers are the ones that you'd get.** That covers "Safe in", a card's month without its date, and each way out. Announcing a card where it says "Safe in" puts no other at risk.
- **Each group that's affected is on the mailing list once,** under the first shutdown that would cut it off, or as "Already off". A line with a month names a feature that goes in that month.
- **An edit to a feature, a version, a count or a month's updates changes only what it's about.**

The page checks as it runs that no feature's name is blank or repeated, and that a board which it opens keeps the rules.

`stet test` runs the tests, some of them in Chromium. These are only tested:

- All that the page draws or writes in the CSV, including its warnings, the schedule's rows and total, and which features a line lists unmarked.
- That the controls pass the right values to the proved rules, also while a card is held, a field is half entered or another tab changes the board.
- That a card which is safe at its column's foot is safe in any place.
- Which limit "Raise limit" proposes, and whether it's offered.
- Which of two versions is the newer, and which names look alike, since the claims share those with the code.
- Typing and pasting, the settings, the page's questions, the clock, Undo, saving, and opening older or damaged boards.

## The rules

### Who is counted

- **A feature is retired** once it's announced or off. A customer is **affected** if their version uses one, and is in the column of the furthest feature that it uses.
- **A customer is offered one update,** which is the newest version that runs on their phone, by its number, if that's newer than theirs. They **can update** only if it's safe, which means that it avoids every retired feature.
- **Some would update into a retired feature,** though their own version is safe. The totals and the columns have them as unaffected, but the forecast counts them from its first month.
- **A card counts those whom its next move would add.** For announcing, it leaves out those who are affected already, and for switching off, those who are cut off already. Its "can't update" is what the move would add to that figure, for the whole board or for the Off column. It also names the unaffected whose update the move would be the first to make unsafe, or to switch off.
- **Customers on a phone that's too old for their own version** are flagged, and still counted.

### The forecast

- **The stranded** are those who can't update, those who would update into a retired feature, and those who are yet to update. The limit applies to that sum, including customers of features that are off already.
- **The forecast runs until 36 months after the count.** The chart shows it with everything that's announced switched off, so a bar can be higher than the schedule's figure for that month.
- **The pace** is updates installed over updates waiting, pooled across the three months before the count. That share of everyone who's yet to update does so each month. The pace and each month's updates are rounded down, so a limit of zero is seldom met. It's only a projection, since the last to update may be slower.
- **Nobody is assumed to buy a new phone** unless the team enters a rate. It helps those who can't update and those who would update into a retired feature alike, and is ignored while the newest version uses a retired feature.
- **A version that nobody was on at the count** is on offer from this month, since there are no release dates. Earlier updates and new phones count only if what was on offer without it was safe too. Those whose offer was unsafe then and is safe now are yet to update from this month, even if their own version is safe, and the chart's past bars have them as not having updated. So a month can keep slipping until new counts include that version.

### The schedule

- **A month's figure** is the forecast over just the customers who are reached by a feature that's off by then. A feature reaches those whose version uses it, or whose update does, whether that's today's or the one that was offered before this month. A version with any retired feature is no way out, however late that feature goes.
- **Notice** is from 0 to 24 whole months, and runs from a feature's month of announcement. It starts at 0, when nothing waits for it.
- **Announcing a supported feature records this month,** which can be changed to any of the 24 before it. Where none is recorded, notice runs from the current month, and so keeps moving until a month is picked or a date is set.
- **Features with dates are placed first,** and then the other announced cards from the top of the column down. Each of those gets the earliest month, from this one and the end of its notice on, that keeps that month and all later ones within the limit, counting the features already placed. A card with no such month isn't placed.
- **A date** is the month that customers were told. It's from this month to the forecast's end, and never moves by itself. One that has passed is overdue, and counts as this month everywhere. It **holds** if it's in the forecast, its notice has ended by then, and that month's figure is within the limit. Otherwise it's **at risk**, and the card gives each reason, and the month that it would get without its date.
- **The headline** is "A date is at risk" if one is, else "No safe month" if a card has none, else the schedule's last month, which the chart flags. Counts that the forecast has outrun put every date at risk, and with no dates the headline says that they're too old. With no notice and no dates, the headline's month is the first in which everything could be off within the limit.
- **A supported card's "Safe in"** is the month that it would get if it were announced now, at the column's foot. It says "Puts others at risk" instead, in amber, and names them, if that would put a date that holds at risk or leave a card that has a month with none. A suggested month that only shifts gives no warning. "No safe month" and "Needs new counts" come before either.
- **Ways out** appear under "No safe month", each only if it gives the headline a month, and with that month. The page offers each announced feature that could be kept, and a release for no older phones than it takes. "Raise limit" proposes the limit that would allow everything off within a year, though notice or a date may make the headline later.

### Moving a card

- **A card moves** by dragging, by its buttons or by the keyboard.
- **While it's held,** the totals, the announced cards' months, the schedule, the forecast and the table show what dropping it would do. Over Announced, its own badge is judged in that place. The other supported cards' badges don't change until it's dropped.
- **Switching a feature off gives a warning** if it was never announced, or if its date or the end of its notice is still to come.
- **Restoring a feature** keeps its date and its month of announcement, and records none if it had none. Moving it to Supported forgets both.

### Whom to write to

- **The CSV has a line for each group** that's affected, or would be by its update. Those who only may have taken an unsafe update before this month are in the forecast, but have no line.
- **A group is written to once,** for the first shutdown that would cut it off, through its own version or today's update, whether or not it can update. "Goes off" is that month, as in "2027-09", or "No month" if none of those shutdowns has one.
- **"Already off"** is for a group whose own version uses a feature that's off, or whose version is safe but whose update uses one that's off. An update that's off already has no say in the month of a version that still works.
- **"To write to"** in the schedule adds up the lines for that row, as counted and with no forecast, so it can be 0. A row that's at risk has its number, as does "No month", and "Total" adds the column up. Those who are "Already off" are in no row.
- **"Retired features"** lists those of the group's own version, or of its update if there are none. If none of those goes in the line's month, it adds those of the update that do, as in "Fax, Chat (in the update)".

### Entering figures

- **In a count or the limit,** a comma, a point or a space can mark thousands, so "523.125" is 523,125. The rate of new phones may have a percent sign.
- **A field that refuses an entry** says what's allowed, and a refusal that's repeated is on the screen once.
- **No version can be listed twice,** and no feature's name can be blank or repeated, or even look so. Removing a feature removes its ticks.
- **A paste that covers the Version column** is taken only if each number there is the version of the row that it lands on, where "7" and "v7.0" both mean 7.0. Otherwise nothing changes, and the page names the first mismatch. If every cell there is blank, as in a block that's copied from the grid, the counts are taken alone, but counts beside a blank among numbers are refused. The pace's Month column is checked in the same way, and takes "Dec 2026", "December 2026" or "2026-12".
- **Several cells that are pasted into an open cell,** or into any other field for a number, are refused, and the saved value stays. One cell that ends in a line break is fine.
- **Pressing a button while a field is half entered** saves the field first. If that changes the way out or the month that the button offered, or whether its card says "Safe in", the press does nothing more.
- **Changing a count that's dated before this month** asks which month the counts are from, once for a whole paste. The answer dates all the counts, and is saved with the edit as one change. Cancelling saves neither, and retyping the same number isn't a change. The pace's figures stay with their own months, so a new month may need new ones.
- **That answer lasts,** as does a month that's picked by hand, until the page is reloaded, the board is replaced, or the counts' month or the calendar's changes in another way. That includes by Undo, Redo or another tab.
- **The setup list** mentions the limit and the notice, but doesn't wait for them, since either may be meant to be 0.

### Undoing, saving and opening

- **The last 200 changes can be undone,** until the page is reloaded or another tab changes the board. Each tick and each typed count is a change, and so is replacing the board.
- **The File menu** saves the board to a file, or replaces it with a file, a blank one or the example.
- **Replacing the board asks first,** and offers to save it. The question stays open after saving. It doesn't ask if the file is refused, if the board has no features and no versions, or if it's the untouched example, from any month and with or without its note. It does ask if the browser has a saved board that couldn't be read.
- **A saved board is refused** if it has lost a field, or holds what the editors wouldn't take: a blank or repeated name, a repeated version, a tick for a feature that isn't listed, or a count or a notice that's out of range. It may have a name that only looks blank or repeated. If the browser's own board is refused, the page offers it as a download until the next change replaces it.
- **Older boards still open.** One from before there was notice opens with a notice of 0. The page's first release could save a tick for a feature that isn't listed, so its boards are read with that tick dropped, which changes no figure. No release from before there was notice can read the boards that are saved now, so none can drop their dates.

## Known limits

- **An unreadable saved board** is replaced by any change, even hiding the welcome note. It's then only in local storage, as `retirement-board.unread`. Replacing it promises an Undo that doesn't bring it back, and "Load the example" leaves it and its warning in place.
- **The question before replacing a board** doesn't say that Undo stops after 200 changes.
- **A tick, a date or a version that's cleanly deleted** from a saved board isn't noticed.
- **The clock is read on loading and then once an hour.** So for up to an hour after a month ends, a page that's left open records an announcement in the old month, which cuts its notice short.
- **A count that's refused** is dropped with no message on leaving the tab.
- **The space bar empties a picked count,** which is saved as 0 on leaving it.
- **Ctrl+Z in the limit or the notice** changes only the field, until it's left.
- **A version loses its leading zeros,** so 4.05 is 4.5, and newer than 4.2.
- **A paste's versions are checked only in the Version column.** Pasted one column to the right, a "7" is taken for a count.
- **A card that's let go outside the columns still moves,** and one click on its grip makes the next click a drop. A move to Supported forgets its date with no message.
- **A card can say "cuts off nobody new"** though its row has customers to write to, if they're affected already.
- **Some who may be cut off get no letter:** those who may have taken an unsafe update since the count, and those on a safe version whose update is "Already off".
- **One tester on a version** makes it count as on offer to everyone since the count, which can bring a shutdown forward by months.
- **Large boards are slow.** A move takes up to 0.4 s with 60 features and 200 versions, and from 1 to 4 s with 150 and 300.

## The code

The code is in site/src, and `stet release` writes the site to site/dist.

- **rules/** has no vars or views. impact.stet counts who is affected, timeline.stet works out who is left each month, schedule.stet places the features, and mailing.stet says whom to write to. The code calls those who can't update *stuck*, and those who would update into a retired feature *exposed*.
- **rules/promises.stet** is the map of the proofs. Its parts define the rules that the claims compare the code with, and rules/lemmas/ holds only steps of proofs.
- **state.stet** holds the saved board and its history. **board/** draws the first tab, where shown.stet has the preview of a held card, and **entry/** draws the other three.

The page uses Stet's look, sortable, data_table and its grid, undo, uploads, icons, tabs, menus, dialog, toasts, tooltips and shortcuts. It leaves out MultiSelect for a version's features, since checkboxes also show what isn't ticked, which is the mistake to catch there. A refusal's toast has an OK button, since only a toast with a button can be replaced by its repeat. Stet has no part for charts, so the forecast and the crowd of phones are SVG. The board fits a screen 320 pixels wide, with numbers of up to nine digits in the schedule.
