# Cannery recall notices

A cannery's recall desk. Quality staff record each batch, and flag a suspect delivery. The desk traces it through tanks and leftovers, says why each batch is caught, and merges the can numbers into ranges. A manager publishes the notice, and shoppers check the number on a can, or a whole case by its first and last numbers, without an account. Staff also record shipments to stores, so each delivery's screen shows which stores have its cans, who is still to call, and how many cans have come back. NOTES.md has the rules.

    ADMIN_EMAIL=you@example.com ADMIN_PASSWORD=a-long-password stet run --watch

Shoppers use http://127.0.0.1:8081, and staff use /desk. Those two settings add the first manager, who invites everyone else. Managers can demote or disable each other, which ends the invitations that the other left open. With no mail settings, invitations are printed. It needs Node 22.15 or later, and two of the test scripts need Python 3.

    stet prove --thorough
    stet test --thorough --scripts

slow/large_shipping.py times the server at its full size. Those commands don't run it, and its first lines say how to.

## Limits
- A batch can have up to 1,000,000 cans, which stops a range such as 7000–79999999. Smaller slips get through: 7000–79999 for 7000–7999 is saved, and the extra numbers are then "not recalled". So check the count that the form shows.
- A batch's start is read in the time zone of the device that it's typed on, which the form names. In the hour that's repeated when the clocks go back, it's the earlier one. Either can put a tank's batches in the wrong order, so keep every device in the cannery's zone.
- A can is only shipped once. One that has come back can't be recorded as going out again, to the same store or another, so a recall would miss where it went next.
- A call can't be saved for a store whose row has over about 20,000 separate ranges, since the request would be too large.

## What's proved
- **The trace.** A batch is caught if, and only if, it used the delivery, took leftovers from an earlier caught batch, or followed one in its tank with no cleaning between. The trace is given every saved batch, in the order that they started.
- **The ranges** cover every can of the caught batches and no other, even if some of those batches filled none. They're in order, and no two touch.
- **The trace that staff are sent** has those ranges, every caught batch, and each batch that came straight after one in its tank. Each has all of its causes and no other, and has a cause just if it's caught. A tank is marked as suspect just if no cleaning has been recorded since a caught batch was in it.
- **Reading a number.** Text is read as a can's number just if it's digits and spaces, apart from tabs or line breaks at its ends, and its digits spell a number from 1 to 999,999,999,999. It's then read as that number, and any other text is "unknown".
- **The answer for a number.** It's "recalled" just when a notice covers it, and "unknown" just when no notice or batch has it. It's "clear" just when a batch has it, no notice covers it, and it doesn't trace to a delivery whose notice is in force. It comes with its own batch's product, and with the latest version of every notice that covers it and no other. It has nothing else, such as the batch's ingredients. The public list has the latest version of every notice.
- **The answer for a case.** A check is answered just if both ends are read as numbers, in order, with up to 10,000 cans. The cans that it lists as recalled are exactly those, from the first number to the last, that a notice in force covers. Those that it lists as being checked, or as unknown, are exactly those that would get that answer alone. Each list is in merged ranges, in order, and its count is the number of cans in it. The case is called clear just if all three are empty, and then every can in it is clear. It comes with the latest words of every notice that covers any of its cans, and of no other. A clear case names every product that's in its cans, ignoring case and spaces at the ends, and no other. That each notice and product comes only once, and their order, are only tested.
- **Notices.** No mutation lets anyone but a manager change one, publishes one with other cans than the trace catches, or loses an earlier version. Publishing saves the ranges and products that the manager's page says it showed, and those are the products of the batches that have cans in the ranges. A withdrawn notice covers nothing.
- **A notice that's behind.** The desk only calls a notice published, and not in need of updating, if it has the trace's ranges and names the product of each batch in them.
- **Findings.** Staff are sent the words of every finding since the last dismissal or version of the notice, with a count of the flags. Publishing, withdrawing and dismissing only succeed if the count that the manager's page sends back is still right. Adding or dismissing findings changes only the flags, and a notice in force is always called published or in need of updating. Fetching a delivery's flags, and showing the findings, are only tested.
- **Who changes the records.** No mutation lets a viewer change a tank, a delivery, a batch or a flag, lets anyone but a manager dismiss a flag, or saves a flag as already answered or in another's name.
- **Histories.** No mutation changes a batch, or corrects a delivery, without adding that to its history, with who did it and when. A delivery's entry has its old and new details. None alters an entry, or adds one with no change behind it. That an entry has the reason that was typed is only tested.
- **The records agree.** Starting from an empty store, no mutation gives a can to two batches, saves a batch with over 1,000,000 cans, starts two batches in a tank at once, removes a tank or a delivery, or leaves a batch with a tank, a delivery or leftovers that aren't on record, or with leftovers from a batch that isn't earlier.
- **Where the cans went.** Each of a delivery's cans, whether its trace catches it or its notice covers it, is in exactly one of the rows that staff are sent: that of the store which it was shipped to, or else "Not shipped". No row has any other can. The rows' order, their counts and the marks for cans that aren't on the notice are only tested.
- **Who is told.** A row lists as unheard just those of its cans that no call to that store about that delivery has, leaving out calls that were struck out or came before a withdrawal. A call is only saved under the notice in force, with its author, its time and the ranges that the caller's page says it showed. That the page says "Told" just when none is unheard is only tested.
- **Shipments and returns agree.** Starting from an empty store, no mutation puts a can in two shipments, has a can back twice, leaves a returned can unshipped, removes a store, or saves a shipment whose store isn't on record. Recording or correcting a shipment adds no can that no batch has. The lookups that refuse a shipment or a return find the lowest can that's at fault. That the refusal names it is only tested.
- **Who changes the shipping records.** No mutation lets a viewer change a store, a shipment, a call or a return, or changes one of those along with a notice or a batch. Each change to a store or a shipment goes in its history, with who and when, and that has nothing else and is never rewritten. A call or a return can only be struck out, once, in the name of whoever did that. That the reason is the one that was typed is only tested.
- **Secrets.** Nothing that the shoppers' four queries send, even a refusal, depends on the saved deliveries, flags, tanks, histories, stores, shipments, calls, returns, staff's names or who invited whom. A new public query, or a new secret table, has to be added to src/privacy.stet by hand.

The proofs stop at what an export returns or saves. They say nothing of the page, or of a call that panics, and they take Stet's store at its word. A server that refused every change would pass them.

## What's checked at run time
The rules in src/state.stet are also checked on every change. Rows that another release saved aren't covered by the proofs, so a server checks that those agree when it starts.

## What's only tested
- Every screen, including the words of the explanations, the map and the totals.
- That a shopper's open page follows the facts, and takes down an all-clear that it can't confirm. It can be about 40 seconds behind.
- That a batch's form refuses blank can numbers unless "filled no cans" is ticked, that the desk's unfinished forms come back, and that a huge search is refused.
- That the people who may do something can, that correcting the records leaves a notice alone even when a manager does it, and that a recall's other stages and the desk's list are right. Drawn days of corrections, removals, flags, decisions and crashes are compared with a plain model, in src/drawn_days.tests.
- How many cans are back, the desk's figures, what's on a store's sheet, the warnings on a shipment's form, and that a changed row stops a call's first press. Drawn days of shipments, calls, returns, corrections and withdrawals are compared with a plain model, in src/drawn_shipping.tests.
- That the stores' screens, the map and a case's answer can be read on a phone.
- That refusals say why, that codes and stores' names are unique and dates are in range, and the order of lists.
- That a manager's page sends the ranges that it showed, that a notice has the words that they typed, that each dialog lists the waiting findings and is stopped by a new one, and that a notice is published once, despite lost replies, crashes and other people's changes.
- That no other route tells a shopper of a flag, a supplier, a delivery's history or a batch's ingredients. The compiler also checks that deliveries, their histories and flags' reasons are opened only by a function that takes a signed-in user, apart from the index of deliveries' codes.
- Accounts, invitations and roles, and that a history shows the name that its author joined under. Drawn invitations, deletions, disablings and demotions are compared with a plain model, in src/drawn_invitations.tests.
- That it works with 10,000 batches. Traces aren't cached, so a check takes longer as batches and notices in force add up, and each page that's showing an answer checks again every 30 seconds. Measured by hand with 20 notices in force, a server answered about 1,100 checks a second with 10,000 batches, and 130 with 50,000.
- That a case is answered within a second, with 20,000 batches and 20 notices in force. test/large_cases.py times the server's part, which took under 0.2 s for the longest answers. Measured by hand in Chromium on the server's own machine, 24 cans took 0.1 s, 10,000 cans in 5,000 recalled ranges 0.25 s, and 10,000 cans of as many products 0.8 s. The notices had 5,000 ranges between them. Each check, of a can or a case, also fetches the list of notices again, so with 100,000 ranges in that, both took 0.8 s or more.
- That the desk and a delivery's screen open within a second, with 20,000 batches, 300 stores, 50,000 shipments, 10,000 returns and 20 notices in force. The slow script times the server's part. Measured by hand in Chromium on the server's own machine, the desk took about 0.7 s, a delivery that caught 1,000 batches 0.6 s, and one that caught nearly all of them 0.9 s. Each notice in force adds about 20 ms to the desk.

## Reading the code
Start with src/records.stet for the data, src/state.stet for its rules and src/access.stet for who may do what. The heart is src/tracing.stet, src/explaining.stet, src/verdicts.stet, src/destinations.stet and share/cans.stet. The screens are in site/src/, and src/sample.tests has the cannery that the tests share.

The page uses Stet's look, icons, data table, zoomable frame, dialogs, toasts, MultiSelect and SelectField. It leaves out tree_view, since a batch can have several causes and so a trace isn't a tree; diff_view, since what differs between notices is ranges of numbers and not text; and tabs, so that a whole trace can be read and printed as one page, and a shopper sees both ways of checking at once.

## Putting it online
Stet's pages are experimental, and `stet doc KNOWN.pages` lists their known bugs.

For a hosting service, run `stet release --verify --target x86_64-linux-gnu` and then `stet deploy docker`, which adds a Dockerfile and out/backup. Ship everything in out/, and give it these settings. `stet doc DEPLOY BACKUPS` has the rest.
- HOST=0.0.0.0 serves other machines, and PORT is 8080 by default. HOSTS lists the names that people call it by, separated by commas, such as notes.example.com or a router's nas.lan or nas.fritz.box. The server refuses any other, apart from an address or a local name such as localhost.
- STET_BEHIND_PROXY=https says that a proxy in front of it handles TLS. With no proxy, as on a local network, set it to `none`. Passwords and cookies then travel unencrypted.
- DATA is the folder that it saves in, which has to be on a disk that lasts. After the first start, set DATA_THERE=1, so that it won't start empty if that disk is missing. Back it up with `out/backup --from FOLDER --to NEW_FOLDER`, and never with cp.
- ADMIN_EMAIL and ADMIN_PASSWORD add a manager. Use an address that's yours, since its mail can reset the password. If no manager can sign in, a new address adds another.
- SMTP is the mail relay's HOST:PORT, and SMTP_LOGIN is user:password@HOST if it needs a login. MAIL_FROM is the sender's address, and SITE_URL is where a mail's links lead.
