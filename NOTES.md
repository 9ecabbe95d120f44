# Notes

## Open questions for the owner
Please answer the first four before a release, since each lets a shopper be told "not recalled" when they perhaps shouldn't be.
1. **Should shoppers be warned before anything is published?** They aren't. A flag is internal and sends no mail, so even after staff find a toxin, its cans get a green "not recalled" until a manager notices and publishes. They could be "being checked" instead, but then any of the quality staff could start a public scare.
2. **What should a shopper hear when the records catch a can that the published notice doesn't cover yet?** That happens when staff add or correct a batch after publication. Only a manager may widen the notice, but "clear" would be false. So the shopper is told that the can is being checked, and to put it aside. If staff then tick a cleaning, it's clear again without a manager. It could instead stay on hold until a manager decides.
3. **Can a batch fill no cans, or several ranges?** The brief gives each batch a range, so each has exactly one. A batch that was dumped needs a spare can number, which shoppers are then told about as if it were real. If it's left out, the trace misses what it left in its tank. The range could be made optional.
5. **Should correcting a delivery or a tank leave a history?** It leaves none. Staff who swap two deliveries' codes change what every batch appears to have used, and so which cans a manager would recall for that code. A code could instead be fixed once a batch has used it.
6. **Should staff be able to add a finding while a notice is in force?** They can't, so a manager may withdraw it without hearing of a worse result.
7. **Which time zone is the cannery in?** A start is read in the zone of the device that it's typed on, and in the hour that's repeated when the clocks go back it's taken as the earlier one. Either can put a tank's batches in the wrong order. The form could use one zone, and ask about that hour.

## Rules that must always hold
### Who may do what
- A shopper needs no account. They can check a can and read published notices. They never see a supplier, a flag, a batch's ingredients or a member of staff.
- A viewer, such as an inspector or someone who answers the phone, can read all of the desk's records, and change none.
- Quality staff can also record and correct tanks, deliveries and batches, and flag a delivery as suspect.
- A manager can also publish, update and withdraw notices, dismiss flags, and invite and manage people. Nobody joins without an invitation.
- Disabling or demoting a manager ends, as Delete does, every unaccepted invitation that they were the last to send. Restoring them revives none. An older invitation, whose sender isn't known, stays.

### The trace
- A batch is caught if it used the suspect delivery, took leftovers from a caught batch, or followed a caught batch in its tank with no recorded cleaning between them. No other batch is caught.
- Suspicion stays in a tank until a recorded cleaning, however much time passes. A cleaning doesn't clear what's put in the tank afterward.
- The ranges cover every can of every caught batch, and no other can. They're in order, and ranges that touch are joined.

### The records
- No can number belongs to two batches.
- No batch is recorded or corrected with over 1,000,000 cans. A larger one that was saved earlier still opens, and can be removed or corrected to fit.
- A batch's tank, deliveries and leftovers are all on record, and its leftovers come from batches that started earlier.
- No two batches start in one tank at the same moment.
- Every change to a batch is kept, with who made it and when, and that history is never rewritten.

### Notices
- Only a manager can change what a published notice covers or says. Correcting the records never does.
- A notice covers exactly the cans that the trace caught when it was published, which are the ones that the manager was shown.
- The desk says that a notice needs updating whenever the records give it different cans or products.
- Every earlier version of a notice is kept.

### Checking a can
- A can that a notice in force covers is reported as recalled, whatever has happened to its batch's record since.
- An unrecognized number is reported as unknown, never as clear.
- A can is never reported as clear while the records trace it to a delivery whose notice is in force.
- An all-clear on an open page doesn't outlive the facts. The shoppers' screens ask again every 30 seconds, and on a return to the tab. If that fails, "not recalled", "No recall notice is in force" and every withdrawal are taken down, and the page says why. A warning stays until the shopper checks again or leaves the tab.

## Other rules that a user would notice
- Batches are ordered by when they started, and not by when they were typed in. A start can't be before 2000, or over ten minutes ahead of the server's clock.
- A batch needs at least one delivery or some leftovers, and can have up to 50 of each.
- A can number is a whole number of up to 12 digits.
- Tanks' names, deliveries' codes and batches' codes are each unique, ignoring case. Tanks and deliveries can be corrected but not removed.
- A delivery's date can't be in the future. It plays no part in the trace.
- People can rename themselves. Colleagues then see both names, as in "Bo (joined as Ann)", so that a new name can't hide who did something.
- Correcting or removing a batch takes a reason. A batch can't be removed while another lists its leftovers.
- A delivery has at most one notice, which needs at least one can. Withdrawing it takes a public reason, and it then covers nothing until it's published again.
- A shopper may type spaces and leading zeros, and paste a tab or a line break at either end. Anything else that isn't a digit makes the number unknown, since a guess could give the answer for a different can.
- A shopper whose can is clear is also told its product, so that they can notice a mistyped number.
- Any delivery can be traced, and a manager can publish without a flag. A flag stands until a manager publishes a notice or dismisses it with a reason, and a finding that's added while they decide stops their first press. Raising one sends no mail.
- An unfinished batch, delivery, finding or notice is kept on the device until it's saved or canceled, or its author signs out. The reason for a batch's correction is only quoted back.
- A search of over 500 characters is refused, and so is a filter of much over 500 tanks.
- A batch's form warns about a suspect tank, delivery or leftovers, but still saves, since the records have to say what really happened.
