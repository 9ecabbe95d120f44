# Notes

## Open questions for the owner
There are none.

## Rules that must always hold
### Who may do what
- A shopper needs no account. They can check a can or a case, and read published notices. They never see a supplier, a flag, a batch's ingredients, a history, a store or a member of staff.
- A viewer, such as an inspector or someone who answers the phone, can read all of the desk's records, and change none.
- Quality staff can also record and correct tanks, deliveries and batches, and flag a delivery as suspect. They can add a finding at any time, even while its notice is in force. They also record stores, shipments, calls and returns.
- A manager can also publish, update and withdraw notices, dismiss flags, and invite and manage people. Nobody joins without an invitation.
- Disabling or demoting a manager ends, as Delete does, every unaccepted invitation that they were the last to send. Restoring them revives none. An older invitation, whose sender isn't known, stays.

### The trace
- A batch is caught if it used the suspect delivery, took leftovers from a caught batch, or followed a caught batch in its tank with no recorded cleaning between them. No other batch is caught.
- Suspicion stays in a tank until a recorded cleaning, however much time passes. A cleaning doesn't clear what's put in the tank afterward.
- A batch that filled no cans is caught, explained, and passes suspicion through its tank and leftovers like any other. It adds no number and no product to a notice.
- The ranges cover every can of every caught batch, and no other can, even where suspicion passes through a batch that filled none. They're in order, and ranges that touch are joined.

### The records
- A batch has one range of cans, unless staff say explicitly that it filled none. Blank numbers are refused, and a correction can go either way.
- No can number belongs to two batches.
- No batch is recorded or corrected with over 1,000,000 cans. A larger one that was saved earlier still opens, and can be removed or corrected to fit.
- A batch's tank, deliveries and leftovers are all on record, and its leftovers come from batches that started earlier.
- No new or corrected name of a tank or a store, or code of a delivery or a batch, differs from another of its kind only by case, invisible characters, or the kind or number of its spaces. Look-alikes that are already saved stay separate, and can be used, corrected and renamed.
- No two batches start in one tank at the same moment.
- Every change to a batch is kept, with who made it and when, and that history is never rewritten.
- No delivery changes without a lasting record of its old and new details, and of who changed them, when and why. That history is never rewritten either.
- A history holds only real changes. A correction that changes nothing adds no entry.

### Findings
- A flag, and each finding that's added to it, stays internal. Neither it nor its dismissal changes anything for shoppers, who hear nothing until a manager publishes.
- A finding waits until a manager publishes, withdraws the notice, or dismisses the findings with a reason. Meanwhile the desk shows that recall as waiting for a manager, and the delivery's panel lists every waiting finding, oldest first.
- Only a manager can answer a finding, and never without being shown it. Each of those dialogs lists the waiting findings, and one that arrives meanwhile stops the first press.
- Those dialogs, and a call's, open at their titles, and a press that's stopped goes back there for the reason. So the way to the button passes each finding and each change of cans.
- A finding never hides that a notice is in force or needs updating.

### Notices
- Only a manager can change what a published notice covers or says. Correcting the records never does.
- A notice covers exactly the cans that the trace caught when it was published, which are the ones that the manager was shown.
- The desk says that a notice needs updating whenever the records give it different cans or products.
- Every earlier version of a notice is kept.

### Stores and shipments
- No can is in two shipments. A can is only shipped once, even if it has come back.
- A shipment, or its correction, can't add a can that no batch has. It never blocks correcting or removing a batch, and then stays, and shows which of its cans no batch has.
- Every change to a store or a shipment is kept in its history, as for a batch. No store is removed.
- No store, shipment, call or return changes a notice, or anything that a shopper is sent.

### Where the cans went
- A delivery's cans are those that its trace catches now, together with those that its notice in force covers. Each is in exactly one row: its store's, or "Not shipped".
- A call is only recorded while the delivery's notice is in force. It keeps who, when, and the ranges that the caller was shown. If those change meanwhile, the first press is stopped, even if the row has gone and come back, or the dialog has been opened again.
- No store is shown as told while its row has a can that it wasn't told of. A call only counts for its own delivery, and not if it was struck out or the notice has been withdrawn since.
- A store's sheet names no supplier and no other store, and has no can that isn't in its row.
- Every returned can was shipped and stays shipped, and none is back twice. It counts for the store that it was shipped to, under every delivery that has it. Returns don't affect who is to call.
- A call or a return is never changed or removed. It can be struck out once, with a reason, and then stays visible, with who struck it out, and counts for nothing.

### Checking a can
- A can that a notice in force covers is reported as recalled, whatever has happened to its batch's record since.
- An unrecognized number is reported as unknown, never as clear.
- A can is never reported as clear while the records trace it to a delivery whose notice is in force. If the notice doesn't cover it yet, it's "being checked". That follows the records, so a correction by staff can end it.
- A shopper never sees an all-clear that the server hasn't just confirmed. That's a green can or case, "No recall notice is in force" and a withdrawal. Each is shown only if the server gave that very answer to a question from the last 40 seconds, whatever has gone wrong. Otherwise it's taken down, and the page says why. Neither Back nor dismissing a message brings it back.
- The shoppers' screens ask again every 30 seconds, and on a return to the tab, so one that's being answered doesn't flicker. A warning stays until the shopper checks again or leaves the tab.

### Checking a case
- The cans that are listed as recalled are exactly those, from the first number to the last, that a notice in force covers. They're in merged ranges, in order, and the count is the number of cans in that list.
- Each can in a case has the answer that it would have alone. So a case is only green if every can in it is clear. Numbers that are unknown, and cans that are being checked, are counted and listed apart from the recalled ones, even when some are recalled.
- A case's answer is kept up to date as one can's is. If that fails, a green answer is taken down. A warning stays, and says that the cans which it doesn't list can't be called safe.

## Other rules that a user would notice
- Batches are ordered by when they started, and not by when they were typed in. A start can't be before 2000, or over ten minutes ahead of the server's clock.
- A start is read in the device's time zone, which the form names. An hour that's repeated is the earlier one.
- A batch needs at least one delivery or some leftovers, and can have up to 50 of each.
- A can number is a whole number of up to 12 digits.
- Tanks and deliveries can be corrected but not removed.
- One of two saved look-alikes can keep its name through a correction, but can't be given another spelling of it, even by a change of case.
- A delivery's or a shipment's date can't be in the future, which to the server is a day that no time zone has reached. Neither plays a part in the trace.
- People can rename themselves. Colleagues then see both names, as in "Bo (joined as Ann)", so that a new name can't hide who did something.
- Correcting a delivery or a store, or correcting or removing a batch or a shipment, takes a reason, and the desk lists the latest ten. Renaming a tank needs none. A batch can't be removed while another lists its leftovers.
- A delivery has at most one notice, which needs at least one can, so there's none for a delivery that only reached batches with no cans. Withdrawing it takes a public reason, and it then covers nothing until it's published again.
- A shopper may type spaces and leading zeros, and paste a tab or a line break at either end. Anything else that isn't a digit makes the number unknown, since a guess could give the answer for a different can.
- A shoppers' screen says "Checking…" in place of an all-clear until it has asked the server itself. So a page whose script doesn't run lists the recalls, and shows no all-clear.
- Pressing either check's button brings the start of its answer or refusal into view. The page's own later checks never scroll it.
- A shopper whose can is clear is also told its product, so that they can notice a mistyped number.
- A check of a case has up to 10,000 cans, counting both ends. It's refused, with the reason, if it has more, if its last number is lower than its first, or if either end can't be read as a can's number.
- A case's answer has the advice and a link for each notice that covers any of its cans, once each, newest first.
- Only a green case names its products. They're in alphabetical order, ignoring case and accents, and names that differ only in case or in spaces at their ends count as one.
- Any delivery can be traced, and a manager can publish without a flag. Raising a flag or adding a finding sends no mail.
- An unfinished batch, delivery, finding, notice, store, shipment, call or return is kept on the device until it's saved or canceled, or its author's sign-in ends, since staff share computers. That includes a sign-in that expires, or is ended by a disabling or a change of password. The reason for a correction is only quoted back.
- The map of a trace with over 300 batches is only drawn when it's asked for. In a window under 1,000 pixels wide, a map opens at full size, at its start, and is dragged or zoomed out to see the rest.
- A search of over 500 characters is refused, and so is a filter of much over 500 tanks or stores.
- A batch's form warns about a suspect tank, delivery or leftovers, but still saves, since the records have to say what really happened.
- A shipment's form warns of cans that are recalled, or that trace to a flagged or recalled delivery, but still saves. A refused shipment or return names the lowest can that's at fault.
- A store's name has up to 80 characters. Its contact details are needed, and they and a call's note have up to 1,000.
- A delivery's rows have the most cans first, with ties by name, ignoring case, and "Not shipped" last.
- Cans are marked as not on the notice yet, in a row and on a sheet, only while that delivery's notice is in force. Only then is a store "Told" or "To call", and has a sheet.
- A call is about all of its row's cans, including any that aren't on the notice yet. Its first press is also stopped if the notice was withdrawn and published again while its dialog was open.
