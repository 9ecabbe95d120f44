# Notes

## Open questions for the owner
There are none.

## Rules that must always hold
### Who may do what
- A shopper needs no account to check a can or a case, or to read a notice. They never see a supplier, a flag, a batch's ingredients, a history, a store or a member of staff.
- A viewer can read all of the desk's records, and change none.
- Quality staff can also record and correct tanks, deliveries, batches, stores and shipments, and record calls and returns. They can flag a delivery or add a finding at any time.
- Only a manager can publish, update or withdraw a notice, dismiss findings, or invite and manage people. Correcting the records never changes a notice.
- Nobody joins without an invitation. Disabling or demoting a manager ends, for good, every unaccepted invitation that they're known to have sent last.

### The trace
- A batch is caught if it used the suspect delivery, took leftovers from a caught batch, or followed a caught batch in its tank with no recorded cleaning between them, however much time passed. No other batch is caught. Batches go by when they started, and not by when they were typed in.
- The ranges cover every can of every caught batch, and no other can. They're in order, and ranges that touch are joined.
- A batch that filled no cans is caught, explained and passes suspicion on like any other. It adds no number and no product to a notice.

### The records
- A batch has one range of up to 1,000,000 cans, unless staff say explicitly that it filled none. Blank numbers are refused, and a correction can go either way. A larger batch from an earlier release can be removed, or corrected to fit.
- No can belongs to two batches, and no two batches start in one tank at the same moment.
- A batch's tank, deliveries and leftovers are all on record, and its leftovers come from batches that started earlier. So a batch can't be removed while another lists its leftovers. No tank, delivery or store is ever removed.
- No new name of a tank or a store, or code of a delivery or a batch, differs from another of its kind only by case, invisible characters, or the kind or number of its spaces. One of two look-alikes that are already saved can be used, corrected and renamed, but can't be given another spelling of the same name.
- Every change to a batch, a store or a shipment, and every correction of a delivery, stays in its history with the old and new details, who made it and when. A correction or a removal takes a reason. A history is never rewritten, and a correction that changes nothing isn't added to it.

### Findings and notices
- Shoppers hear nothing of a flag, a finding or a dismissal. So a can that's clear stays so, though its delivery is flagged, until a manager publishes.
- A finding waits until a manager publishes, withdraws the notice, or dismisses the findings with a reason. Meanwhile the desk shows that recall as waiting for a manager, without hiding that its notice is in force or needs updating.
- A manager never answers a finding without being shown it. The delivery's panel and each of those dialogs list every waiting finding, oldest first, and one that arrives meanwhile stops the first press.
- Those dialogs, and a call's, open at their titles, and a press that's stopped goes back there for the reason. So the way to the button passes each finding and each change of cans.
- A notice covers exactly the cans that the trace caught when it was published, which are the ones that the manager was shown. The desk says that it needs updating whenever the records give it different cans or products.
- Every earlier version of a notice is kept.

### Stores
- No can is in two shipments, even if it has come back.
- A shipment, or its correction, can't add a can that no batch has. It never blocks correcting or removing a batch, and then shows which of its cans no batch has.
- No store, shipment, call or return changes a notice, or anything that a shopper is sent.
- A delivery's cans are those that its trace catches now, together with those that its notice in force covers. Each is in exactly one row: its store's, or "Not shipped".
- A call is only recorded while the delivery's notice is in force. It keeps who, when, and the ranges that the caller was shown, which are all of the row's. If those change meanwhile, the first press is stopped, even if the row has gone and come back, or the dialog has been opened again. So is a press in a dialog that was open through a withdrawal.
- No store is shown as told while its row has a can that it wasn't told of. A call only counts for its own delivery, and not if the notice has been withdrawn since.
- A store's sheet names no supplier and no other store, and has no can that isn't in its row.
- Every returned can was shipped and stays shipped, and none is back twice. It counts for the store that it was shipped to, under every delivery that has it. That store still has to be called about it.
- A call or a return is never changed or removed. It can be struck out once, with a reason, and then stays visible, with who struck it out, and counts for nothing.

### Checking cans
- A can that a notice in force covers is reported as recalled, whatever has happened to its batch's record since. Any other number that no batch has is reported as unknown, never as clear.
- A can is never reported as clear while the records trace it to a delivery whose notice is in force. If the notice doesn't cover it yet, it's "being checked". That follows the records, so a correction by staff can end it.
- Each can in a case has the answer that it would have alone, so a case is only green if every can in it is clear. Its recalled cans, those that are being checked and its unknown numbers are listed apart, each in merged ranges, in order, with their count.
- A shopper never sees an all-clear that the server hasn't just confirmed. That's a green can or case, "No recall notice is in force" and a withdrawal. Each is shown only if the server gave that very answer to a question from the last 40 seconds, whatever has gone wrong. Otherwise it's taken down, and the page says why. Neither Back nor dismissing a message brings it back.
- The shoppers' screens ask again every 30 seconds, and on a return to the tab, so one that's being answered doesn't flicker. If that fails, a warning stays until the shopper checks again or leaves the tab, and a case's warning says that the cans which it doesn't list can't be called safe.

## Other rules that a user would notice
### At the desk
- A batch's start can't be before 2000, or over ten minutes ahead of the server's clock. A delivery's or a shipment's date can't be a day that no time zone has reached, and plays no part in the trace.
- A batch needs at least one delivery or some leftovers, and can have up to 50 of each.
- A store's name has up to 80 characters. Its contact details are needed, and they and a call's note have up to 1,000.
- A batch's form warns of a suspect tank, delivery or leftovers, and a shipment's form of cans that are recalled or trace to a flagged or recalled delivery. Both still save, since the records have to say what really happened.
- A refused shipment or return names the lowest can that's at fault.
- The desk lists the latest ten corrections and removals.
- People can rename themselves. Colleagues then see both names, as in "Bo (joined as Ann)", so that a new name can't hide who did something.
- Any delivery can be traced, and a manager can publish without a flag. A delivery has at most one notice, which needs at least one can. Withdrawing it takes a public reason, and it then covers nothing until it's published again.
- A delivery's rows have the most cans first, with ties by name, ignoring case, and "Not shipped" last.
- Only while a delivery's notice is in force is a store "Told" or "To call", and has a sheet. Only then are cans marked as not on the notice yet, in a row and on a sheet.
- An unfinished batch, delivery, finding, notice, store, shipment, call or return is kept on the device until it's saved or canceled, or its author's sign-in ends, since staff share computers. That includes a sign-in that expires, or is ended by a disabling or a change of password. The reason for a correction is only quoted back.
- The map of a trace with over 300 batches is only drawn when it's asked for. In a window under 1,000 pixels wide, a map opens at full size, at its start, and is dragged or zoomed out to see the rest.
- A search of over 500 characters is refused, and so is a filter of much over 500 tanks or stores.

### For shoppers
- A can number is a whole number of up to 12 digits. A shopper may type spaces and leading zeros, and paste a tab or a line break at either end. Anything else makes the number unknown, since a guess could give the answer for a different can.
- A check of a case has up to 10,000 cans, counting both ends. It's refused, with the reason, if it has more, if its last number is lower than its first, or if either end can't be read as a can's number.
- A clear can's or case's answer names its products, so that a shopper can notice a mistyped number. No other case's does. They're in alphabetical order, ignoring case and accents, and names that differ only in case or in spaces at their ends count as one.
- A case's answer has the advice and a link for each notice that covers any of its cans, once each, newest first.
- A screen says "Checking…" in place of an all-clear until it has asked the server itself. So a page whose script doesn't run lists the recalls, and shows no all-clear.
- Pressing either check's button brings the start of its answer or refusal into view. The page's own later checks never scroll it.
