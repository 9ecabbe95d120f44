# Cannery recall notices

A cannery's recall desk. Quality staff record each batch, and flag a suspect delivery. The desk traces it through tanks and leftovers, says why each batch is caught, and merges the can numbers into ranges. A manager publishes the notice, and shoppers check the number on a can, or a whole case by its first and last numbers, without an account. Staff also record shipments to stores, so each delivery's screen shows which stores have its cans, who is still to call, and how many cans have come back. NOTES.md has the rules.

    ADMIN_EMAIL=you@example.com ADMIN_PASSWORD=a-long-password stet run --watch

Shoppers use http://127.0.0.1:8081, and staff use /desk. Those two settings add the first manager, who invites everyone else. Managers can demote or disable each other, which ends the invitations that the other left open. With no mail settings, invitations are printed. It needs Node 22.15 or later, and two of the test scripts need Python 3.

    stet prove --thorough
    stet test --thorough --scripts

slow/large_shipping.py times the server at its full size. Those commands don't run it, and its first lines say how to.

## Limits
- A batch can have up to 1,000,000 cans, which stops a range such as 7000–79999999. Smaller slips get through: 7000–79999 for 7000–7999 is saved, and the extra numbers are then "not recalled". So check the count that the form shows.
- A batch's start is read in the time zone of the device that it's typed on, which the form names. In the hour that's repeated when the clocks go back, it's the earlier one. Either can put a tank's batches in the wrong order, so keep every device in the cannery's zone.
- A name or a code is refused as a duplicate if it only differs from another in case, spaces or invisible characters. Similar letters, such as O and 0, aren't caught, and nor is a space that's left out. Look-alikes that an earlier release saved aren't pointed out, so look through the tanks for any.
- A can is only shipped once. One that has come back can't be recorded as going out again, to the same store or another, so a recall would miss where it went next.
- A call can't be saved for a store whose row has over about 20,000 separate ranges, since the request would be too large.

## What's proved
The proofs are about the server, and these gaps apply to all of them:
- They say nothing of the page, or of a request that panics, and they take Stet's store at its word.
- They show that no saved change breaks the rules below. That a valid change is accepted, and that a record, a finding or a reason is saved as it was typed, are only tested.

### Tracing a delivery
- **Which batches are caught.** A batch is caught if it used the delivery, took leftovers from an earlier caught batch, or followed one in its tank with no cleaning between. No other is. The trace goes through every saved batch, in the order that they started.
- **The ranges** cover every can of the caught batches and no other, even if some of those batches filled none. They're in order, and no two touch.
- **The explanation.** A delivery's screen is sent those ranges, each caught batch with all of its causes and no false one, and each batch that a cleaning spared. It's told to mark a tank as suspect exactly when no cleaning has been recorded since a caught batch was in it. The marks on other screens are only tested.

### What shoppers are told
- **Reading a number.** Digits and spaces are read as the number that they spell, from 1 to 999,999,999,999. Tabs and line breaks at the ends are ignored. Anything else is "unknown".
- **One can** is "recalled" if a notice covers it, or else "unknown" if no batch has it, or else "being checked" if it traces to a delivery whose notice is in force. Otherwise it's clear. The answer has its batch's product, the latest version of each notice that covers it, and nothing more.
- **A case** is answered if its ends are numbers, in order, with up to 10,000 cans, and is otherwise refused. The cans that are listed as recalled, being checked or unknown are exactly those that would get that answer alone. Each list is in merged ranges, in order, with the right count. The case is clear exactly when every can in it is.
- **A case's advice and products.** It has the latest words of every notice that covers any of its cans, and of no other. A clear case names every product in its cans, and no other. That each comes only once, and in order, is only tested.
- **The public list** has the latest version of every notice.
- **Secrets.** No answer about a can, a case or a notice depends on the saved deliveries, flags, tanks, histories, stores, shipments, calls, returns, staff's names or who invited whom. That a case's answer gives away none of a batch's ingredients is only tested. A new public query, or a new secret table, has to be added to src/privacy.stet by hand.

### Notices and findings
- **Only a manager** can publish, change or withdraw a notice, or dismiss a finding. No earlier version of a notice is lost, and a withdrawn one covers nothing.
- **A notice is published** with exactly the cans that the trace catches, and with the cans and products that the manager's page says it showed. Listing the products in those cans is proved too, but that this is the list which gets published is only tested.
- **A notice in force** is either "published" or "needs updating", whatever findings there are. It's only "published" if it has the trace's cans and names each of their products. Passing that status on to the desk and the other screens is only tested.
- **Findings.** A delivery's screen is sent every finding since the last dismissal or version of its notice. A manager can't publish, withdraw or dismiss if their page has missed one. Fetching the saved findings, which both rest on, is only tested. A finding is never saved as already answered or in another's name, and adding or dismissing one changes nothing else.

### The records
- **A viewer** can't change a tank, a delivery, a batch, a finding, a store, a shipment, a call or a return.
- **Batches agree.** No can is in two batches, no batch is saved with over 1,000,000 cans, and no two start in one tank at once. A batch's tank, deliveries and leftovers are on record, and its leftovers come from batches that started earlier. No tank, delivery or store is ever removed.
- **Look-alikes.** The check of a tank's or a store's name, or of a delivery's or a batch's code, refuses it exactly when another of its kind looks the same. Which names count as looking the same, and that each new or changed one is checked, are only tested.
- **Histories.** Each change to a batch, a store or a shipment, and each correction of a delivery, goes in its history, with who made it and when. A delivery's entry has its old and new details. No entry is altered, or added with no change behind it. Reading a history back is only tested.

### Stores
- **Where the cans went.** Each can that a delivery's trace catches or its notice covers is in exactly one row: that of the store which it was shipped to, or else "Not shipped". No row has any other can. The rows' order, their counts and the marks for cans that aren't on the notice are only tested.
- **Who is still to call.** A row lists exactly the cans that its store hasn't been told of in a call about that delivery. A call doesn't count if it was struck out, or came before a withdrawal. It's only saved while the notice is in force, with who made it, when, and the cans that their page says it showed.
- **Shipments and returns agree.** No can is in two shipments or back twice, every returned can is in a shipment, and a shipment's store is on record. A shipment or its correction is refused if it adds a can that no batch has. The lowest can that can't be shipped or returned is found correctly, but that the refusal names it is only tested.
- **A call or a return** is never changed or removed. It can only be struck out, once, in the name of whoever did that.
- **Shipping is separate.** No change to a store, a shipment, a call or a return changes a notice or a batch.

## What's checked at run time
The rules in src/state.stet are also checked on every change. Rows that another release saved aren't covered by the proofs, so a server checks that those agree when it starts.

## What's only tested
- Every screen, including the words of the explanations, the map and the totals.
- That a shopper's open page follows the facts, and shows no all-clear that the server hasn't given in the last 40 seconds. Drawn refusals, delays and moves are tried in src/all_clears.tests. A page that's being answered doesn't flicker, but a silence of 8 seconds about the notices counts as an outage.
- That a batch's form refuses blank can numbers unless "filled no cans" is ticked, that the desk's unfinished forms come back, and that a huge search is refused.
- That the people who may do something can, that correcting the records leaves a notice alone even when a manager does it, and that a recall's other stages and the desk's list are right. Drawn days of corrections, removals, flags, decisions and crashes are compared with a plain model, in src/drawn_days.tests.
- How many cans are back, the desk's figures, what's on a store's sheet, the warnings on a shipment's form, and that a changed row stops a call's first press. Drawn days of shipments, calls, returns, corrections and withdrawals are compared with a plain model, in src/drawn_shipping.tests, and src/drawn_calls.tests draws the changes that come before a press.
- That the stores' screens, the map and a case's answer can be read on a phone, that a press brings a check's answer into view, and that the dialogs which answer findings or record a call start at their titles.
- That refusals say why, that dates are in range, and the order of lists.
- That look-alike names and codes are refused, and that saved ones can still be corrected and renamed, with drawn spellings in src/look_alikes.tests. Starting the server on an earlier release's look-alikes was only tried by hand.
- That a manager's page sends the ranges that it showed, that a notice has the words that they typed, that each dialog lists the waiting findings and is stopped by a new one, and that a notice is published once, despite lost replies, crashes and other people's changes.
- That no other route tells a shopper of a flag, a supplier, a delivery's history or a batch's ingredients. The compiler also checks that deliveries, their histories and flags' reasons are opened only by a function that takes a signed-in user, apart from the index of deliveries' codes.
- Accounts, invitations and roles, and that a history shows the name that its author joined under. Drawn invitations, deletions, disablings and demotions are compared with a plain model, in src/drawn_invitations.tests.
- That it works with 10,000 batches. Traces aren't cached, so a check takes longer as batches and notices in force add up, and each page that's showing an answer checks again every 30 seconds. Measured by hand with 20 notices in force, a server answered about 1,100 checks a second with 10,000 batches, and 130 with 50,000.
- That a case is answered within a second, with 20,000 batches and 20 notices in force. test/large_cases.py times the server's part, which took under 0.2 s for the longest answers. Measured by hand in Chromium on the server's own machine, 24 cans took 0.1 s, 10,000 cans in 5,000 recalled ranges 0.25 s, and 10,000 cans of as many products 0.8 s. The notices had 5,000 ranges between them. Each check, of a can or a case, also fetches the list of notices again, so with 100,000 ranges in that, both took 0.8 s or more.
- That the desk and a delivery's screen open within a second, with 20,000 batches, 300 stores, 50,000 shipments, 10,000 returns and 20 notices in force. The slow script times the server's part. Measured by hand in Chromium on the server's own machine, the desk took about 0.7 s, a delivery that caught 1,000 batches 0.6 s, and one that caught nearly all of them 0.9 s. Each notice in force adds about 20 ms to the desk.

## Reading the code
Start with src/records.stet for the data, src/state.stet for its rules and src/access.stet for who may do what. The heart is src/tracing.stet, src/explaining.stet, src/verdicts.stet, src/destinations.stet and share/cans.stet. The screens are in site/src/, and src/sample.tests has the cannery that the tests share.

The page uses Stet's look, icons, data table, zoomable frame, dialogs, toasts, MultiSelect and SelectField. It leaves out tree_view, since a batch can have several causes and so a trace isn't a tree; diff_view, since what differs between notices is ranges of numbers and not text; and tabs, so that a whole trace can be read and printed as one page, and a shopper sees both ways of checking at once.

## Putting it online
Stet's pages are experimental, and `stet doc KNOWN.pages` lists their known bugs.

For a hosting service, run `stet release --verify --target x86_64-linux-gnu` and then `stet deploy docker`, which adds a Dockerfile and out/backup. Ship everything in out/, and give it these settings. `stet doc DEPLOY BACKUPS` has the rest.
- HOST=0.0.0.0 serves other machines, and PORT is 8080 by default. HOSTS lists the names that people call it by, separated by commas, such as notes.example.com or a router's nas.lan or nas.fritz.box. The server refuses any other, apart from an address or a local name such as localhost.
- STET_BEHIND_PROXY=https says that a proxy in front of it handles TLS. With no proxy, as on a local network, set it to `none`. Passwords and cookies then travel unencrypted.
- DATA is the folder that it saves in, which has to be on a disk that lasts. After the first start, set DATA_THERE=1, so that it won't start empty if that disk is missing. Back it up with `out/backup --from FOLDER --to NEW_FOLDER`, and never with cp.
- ADMIN_EMAIL and ADMIN_PASSWORD add a manager. Use an address that's yours, since its mail can reset the password. If no manager can sign in, a new address adds another.
- SMTP is the mail relay's HOST:PORT, and SMTP_LOGIN is user:password@HOST if it needs a login. MAIL_FROM is the sender's address, and SITE_URL is where a mail's links lead.
