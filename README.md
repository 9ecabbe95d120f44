# Cannery recall notices

This is a web app for a cannery that has to recall a delivery of vegetables. Quality staff record each batch, and the app traces a suspect delivery through tanks and leftovers to the numbers on the cans. A manager publishes the notice. Shoppers, who need no account, can then check one can or a whole case.

Staff also record shipments, so the desk shows which stores have the cans, which are still to be called, and how many cans have come back. SPEC.md is the owner's brief, and NOTES.md has the rules.

## Running it
You need Stet, and Node 22.15 or later. This starts the server, and adds its first manager:

    ADMIN_EMAIL=you@example.com ADMIN_PASSWORD=a-long-password stet run --watch

Shoppers use http://127.0.0.1:8081, and staff use http://127.0.0.1:8081/desk. Everyone else is invited by a manager, under "People". With no mail settings, `stet run` prints each invitation's link. The built program only does that with SMTP=log.

## An example
Start with an empty server, open /desk, and sign in with the address and password above.

1. Under "Tanks", add Tank A.
2. Under "Deliveries", record two deliveries of green beans from Moor Farm, with the codes D-1 and D-2.
3. Under "Batches", record these three. Each is of "Cut green beans", in Tank A, on September 1, 2026.

   | Batch code | Started | Tank cleaned first | Deliveries used | First can | Last can |
   |-|-|-|-|-|-|
   | B-1 | 08:00 | yes | D-1 | 1000 | 1999 |
   | B-2 | 12:00 | no | D-2 | 2000 | 2999 |
   | B-3 | 16:00 | yes | D-2 | 3000 | 3999 |

4. Suppose that D-1 turns out to be bad, and open it under "Deliveries". Its trace catches cans 1000–2999, since B-1 used it and B-2 followed B-1 with no cleaning. Press "Publish a notice", and then "Publish to shoppers".
5. Go to the shoppers' page, and check three numbers.

   | Can number | Answer |
   |-|-|
   | 2500 | Can 2500 is recalled |
   | 3500 | Can 3500 is not recalled |
   | 9000 | Number 9000 is unknown |

src/readme.tests takes the same steps.

## Limits
A trace is only as good as the records, and these slips get into them:
- A batch can have up to 1,000,000 cans, so 7000–79999 typed for 7000–7999 is saved, and the extra numbers are then "not recalled". Check the count that the form shows.
- A batch's start is read in the time zone of the device that it's typed on, which the form names. In the hour that's repeated when the clocks go back, it's the earlier one. Either can put a tank's batches in the wrong order, so keep every device in the cannery's zone.
- Names with similar letters, such as O and 0, or with a space left out, aren't refused as duplicates. Look-alikes that an earlier release saved aren't pointed out, so look through the tanks for any.
- If two people change a batch's deliveries at once, "Keep mine" drops the other's without naming them, which can take the batch out of a trace. Its history does show that.
- Typing a code that's already picked, and then Enter, picks the next match, such as B-10 for B-1.
- A batch that's typed in late gets no warning about its tank if that has been cleaned since, though the trace does catch it.

These can't be recorded:
- Leftovers can't go into a batch that started before the one which they came from. Staff have to change a start, since leaving them out hides that batch from the trace.
- A can that has come back can't be shipped again, so a recall would miss where it went next.

Watch for these during a recall:
- A store stays "Told" when a notice's hazard or advice gets worse.
- A store's sheet names the notice's products, which may not be those of its cans that aren't on the notice yet.
- Cancel doesn't stop a withdrawal that's waiting for the network, so it's saved when the connection comes back.
- If the list of notices takes over 8 seconds to arrive, a shopper's page takes that for an outage, so "No recall notice is in force" and withdrawals come and go.

Very large recalls are slow, or are refused:
- A request can have up to 2 MB, which is about 46,000 separate ranges of 12-digit numbers, or more of shorter ones. Past that, a store's call can't be saved, and a delivery's notice can't be published, updated or withdrawn.
- Large notices slow the shoppers' page. With 20 notices of 5,000 ranges each, it took 7 seconds to load, and 24 at a phone's speed.
- A large notice gets slower with each update. With 4,000 ranges, its delivery's screen took 0.9 seconds at version 1 and 8 at version 100, and the data had grown to 3.8 GB by version 400.

## Checking it
A change has to pass both of these. The scripts in test/ need Python 3.

    stet prove --thorough
    stet test --thorough --scripts

### What's proved
The proofs are about the server, and not the page. They take Stet's store at its word, and say nothing of a request that panics. They show that no saved change breaks the rules below. That a valid change is accepted, and is saved as it was typed, is only tested.

**The trace catches the right cans.** It catches a batch exactly when that used the delivery, took leftovers from an earlier caught batch, or followed one in its tank with no cleaning. Its ranges have every can of those batches and no other, in order and merged. A delivery's screen is sent each caught batch's true causes, the batches that a cleaning spared, and the tanks that are still suspect.

**A shopper gets the right answer.** Digits and spaces are read as the number that they spell, and tabs and line breaks at the ends are ignored. Anything else is "unknown". A can is "recalled" if a notice covers it, or else "unknown" if no batch has it, or else "being checked" if it traces to a delivery whose notice is in force. Otherwise it's clear. The answer has its batch's product and the latest version of each notice that covers it, and the public list has the latest of every notice.

**A case agrees with its cans.** It's answered exactly when its ends are numbers, in order, with up to 10,000 cans. Its lists and counts have just the cans that would get those answers alone, and it's clear exactly when they all are. It has the advice of just the notices that cover any of them, and a clear case names just their products.

**Shoppers learn no secrets.** No answer about a can, a case or a notice depends on the deliveries, flags, tanks, histories, shipping records, staff's names or who invited whom. A new public query or secret table has to be added to src/privacy.stet by hand. The compiler also checks that deliveries, their histories and findings are only opened for someone who is signed in, apart from the indexes of deliveries' codes.

**Only a manager decides.** Nobody else can publish, change or withdraw a notice, or dismiss a finding, and a manager can't if their page has missed a finding. A delivery's screen is sent every finding that's waiting. A notice gets exactly the trace's cans, and the cans and products that the manager's page says it showed. No earlier version is lost, and a withdrawn notice covers nothing. One in force only counts as "published" while it has the trace's cans and names their products. A finding is never saved as already answered or in another's name, and adding or dismissing one changes nothing else.

**The records agree.** A viewer can't change them. No can is in two batches, no batch is saved with over 1,000,000 cans, and no two start in one tank at once. A batch's tank, deliveries and earlier leftovers are on record, and no tank, delivery or store is removed. The check of a new name or code refuses it exactly when another of its kind looks the same.

**Histories are true.** Each change to a batch, a store or a shipment, and each correction of a delivery, goes in its history with who made it and when. Nothing there is altered, or added with no change behind it.

**No store is missed.** Each of a delivery's cans is in exactly one row, which is its store's or "Not shipped". A row lists exactly the cans that its store hasn't been told of, in a call about that delivery which wasn't struck out and didn't come before a withdrawal. A call is only saved while the notice is in force, with the cans that the caller's page says it showed.

**Shipments and returns agree.** No can is in two shipments or back twice, every returned can is in a shipment, and a shipment has a store and adds no can that no batch has. A call or a return can only be struck out, once, in the name of whoever did that. No change to the shipping records changes a notice or a batch.

The rules about saved rows are also checked on every change. The proofs don't cover rows that another release saved, so a server checks that those agree when it starts.

### What's only tested
**Every screen is only tested.** That includes the words of explanations and refusals, the map, the totals, the forms' warnings and drafts, where dialogs open, and fitting on a phone. So is that a page sends what it showed, and stops a first press when that has changed. So is that a shopper's open page follows the facts, and shows no all-clear that's over 40 seconds old.

**So are the steps around the proofs.** These are fetching a delivery's findings, publishing the right list of products, and passing a recall's stage and its suspect tanks on to the other screens. They're also which names look alike and that each new one is checked, which can a refusal names, and reading a history back.

**So are the lists and figures.** These are the order of lists and rows, that a case's products and notices come once each, the marks for cans that aren't on the notice, the counts of cans that are back, and what's on a store's sheet.

**So are accounts, and the rest of access.** The tests cover invitations, roles, people's names, the limits on dates and searches, and that correcting the records leaves a notice alone even when a manager does it. They also check that no route tells a shopper of a flag, a supplier, a history or a batch's ingredients.

The files src/drawn_*.tests play random days of work, most with crashes, and compare the server with a plain model. test/earlier_release.py starts it on data that an earlier release saved.

### How fast it is
Traces aren't cached, so answers slow down as batches and notices add up. These times were measured by hand in Chromium, on the server's own machine, with 20,000 batches and 20 notices in force.

| What | With | Seconds |
|-|-|-|
| Checking a case of 24 cans | 5,000 ranges on the notices | 0.1 |
| Checking a case of 10,000 cans | as many different products | 0.8 |
| Opening the desk | 300 stores, 50,000 shipments and 10,000 returns | 0.7 |
| Opening a delivery that caught nearly every batch | the same | 0.9 |

With 20 notices, a server answered about 1,100 checks a second at 10,000 batches, and 130 at 50,000. Each page that's showing an answer checks again every 30 seconds.

The scripts in test/ run large canneries on the built server, and require a case's answer within a second. slow/large_shipping.py requires the same of the desk and a delivery. The commands above don't run it, and its first lines say how to.

## Reading the code
Start with src/records.stet and src/state.stet for what's saved, and src/access.stet for who may do what. src/change_rules.stet says how saved rows may change, and src/row_rules.stet what's true of them all.

The heart is src/tracing.stet, src/explaining.stet, src/verdicts.stet and src/destinations.stet. They rest on share/cans.stet for ranges, and src/stock.stet finds records by a can's number. The screens are in site/src/, and src/sample.tests has the cannery and the helpers that the tests share.

The page uses Stet's look, icons, data table, zoomable frame, dialogs, toasts, MultiSelect and SelectField. It leaves out tree_view, since a batch can have several causes and so a trace isn't a tree; diff_view, since what differs between notices is ranges of numbers and not text; and tabs, so that a whole trace can be read and printed as one page, and a shopper sees both ways of checking at once.

## Putting it online
Stet's pages are experimental, and `stet doc KNOWN.pages` lists their known bugs.

For a hosting service, run `stet release --verify --target x86_64-linux-gnu` and then `stet deploy docker`, which adds a Dockerfile and out/backup. Ship everything in out/, and give it these settings. `stet doc DEPLOY BACKUPS` has the rest.
- HOST=0.0.0.0 serves other machines, and PORT is 8080 by default. HOSTS lists the names that people call it by, separated by commas, such as notes.example.com or a router's nas.lan or nas.fritz.box. The server refuses any other, apart from an address or a local name such as localhost.
- STET_BEHIND_PROXY=https says that a proxy in front of it handles TLS. With no proxy, as on a local network, set it to `none`. Passwords and cookies then travel unencrypted.
- DATA is the folder that it saves in, which has to be on a disk that lasts. After the first start, set DATA_THERE=1, so that it won't start empty if that disk is missing. Back it up with `out/backup --from FOLDER --to NEW_FOLDER`, and never with cp.
- ADMIN_EMAIL and ADMIN_PASSWORD add a manager. Use an address that's yours, since its mail can reset the password. If no manager can sign in, a new address adds another.
- SMTP is the mail relay's HOST:PORT, and SMTP_LOGIN is user:password@HOST if it needs a login. MAIL_FROM is the sender's address, and SITE_URL is where a mail's links lead. Without them the built program can't invite anyone or reset a password. To try it on your own machine, set SMTP=log, and it prints each mail instead.
