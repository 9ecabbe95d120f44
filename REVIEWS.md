# Reviews

## 2027-01-08, of 559543b
I read the server and the page, and ran the built program in Chromium. The cannery is that of src/sample.tests unless another is given. I found no wrong trace, range or answer from the server, no leak and no lost record.

These held up:
- A stranger calling every export, and a viewer and quality staff going beyond their roles. Inviting an address that's in use, and a disabled manager's invitation.
- Sixteen overlapping shipments at once, a request repeated across a killed server, two managers publishing, and an upgrade from the last release.
- Old drafts against a colleague's correction, forms used twice, the pickers, "no cans" both ways, and correcting a batch that started in a repeated hour.
- Odd numbers, dates and addresses, a case on a phone, and printing a trace with 70 more batches and stores.
- An open shoppers' page when the server hangs or dies, or a proxy answers 400, 403, 404, 429, 500, 502, 503 or with a page of its own.

### Bugs, worst first
**1. An all-clear stays up for as long as the page's checks are refused in some ways.** NOTES.md says that an all-clear doesn't outlive the facts, and is taken down if asking again fails. README.md allows about 40 seconds. So in both of these, the green answer should have gone.
- *The release changes under an open page.* With no notice, check the case 2888 to 2911, and leave it open. Restart the server on the same data and port with the last release, b75be48, as in a rollback. Publish D-41, which recalls 12 of those cans. After 150 s the page still said "None of these 24 cans is recalled", in green, above the new notice. A bar at the bottom said "This page is out of date. Please reload it." Once that was dismissed it didn't come back, and 65 s later the case was still green, with no warning.
- *A proxy answers 401,* as when a password is put on the site. With no notice, check can 2250 and that same case. Have the proxy answer every request with 401, and publish D-41. After 180 s the page still said "Can 2250 is not recalled", "None of these 24 cans is recalled" and "No recall notice is in force", with no warning of any kind.

**2. Back shows "Recall withdrawn" for a notice that has been in force for minutes.** Publish D-41 and withdraw it. Open its notice as a shopper, and press "Check a can". Publish D-41 again, and wait four minutes, by when the page lists it under "Current recalls". Pause the server (SIGSTOP), to stand for a connection that hangs, and press Back. The page shouldn't show a withdrawal that it can't confirm, by the same rule. It showed "Recall withdrawn" with no warning for 8 s, and then took it down. With a wait of 65 s it did the same, and with 330 s it didn't.

**3. A notice can't be updated or withdrawn once its trace has 50,000 separate ranges.** This takes an unusual cannery. Record 100 batches in one tank that's never cleaned, with the first using the suspect delivery. Batch n has 900 cans, from 100,000,000,000 + 1,000 × n. Publish, and then record more in the same way, up to 50,000. A manager should be able to update or withdraw the notice, since README.md measures the server at that many batches, and gives a limit on ranges only for calls. The server refused both with 413, and the Withdraw dialog said "the request is too large". So the 100 batches stayed recalled, and the rest "being checked". With 30,000 batches both worked.

### For the owner to decide
I tried each of these, and each could hurt someone.
- **Large notices slow the shoppers' page.** Take 20,000 batches in four tanks, one of them never cleaned, and 20 notices of about 5,000 ranges each. The page took 7 s to load, and a case of 24 took 0.8 s. With the processor slowed four times, to stand for a phone, those were 24 s and 2.6 to 4.4 s. The ticket asks for a second.
- **Leftovers that go into a batch which is already running can't be recorded.** A batch that started an hour before B-2 was refused B-2's leftovers. Staff have to change a start or leave them out, and leaving them out hides that batch from D-41's trace.
- **"Keep mine" can drop a suspect delivery unseen.** Ann adds D-40 to B-4 while a colleague adds D-41. Her form says that the deliveries changed, but never names D-41. "Keep mine" and Save then take D-41 off B-4, which leaves its trace. The history does show it.
- **A batch that's typed in late gets no warning about its tank.** With D-41 published, record an uncleaned batch in Tank A between B-3 and B-6. It's caught, but the form says nothing, since that tank has been cleaned since.

An earlier ticket accepted these, and they're still so:
- Can 2250 is "not recalled", in green, while D-41 is flagged and not yet published.
- Quality staff turned a can from "being checked" to "not recalled", with no manager, by ticking "cleaned first" on its batch.
- In London on 2026-10-25, a suspect batch started at the first 01:40, and the next in its tank, with no cleaning, at the second 01:20. They were saved in the wrong order, and after publishing, the second one's cans were "not recalled".
- With 70000–709999 typed for 70000–70999, the unstamped number 500000 is "not recalled".
- Cans that came back from one store can't be recorded as going to another, so a later recall wouldn't call that store.

## 2027-01-08, of 098906c
A second review of the same code, which looked where the one above didn't. That one's bugs haven't been mended, and I didn't try them again. I ran the built program in Chromium, on the cannery and shipments of src/sample.tests unless another is given. I too found no wrong trace, range or answer from the server, no leak and no lost record.

These held up:
- An upgrade from 1b22e4b, which is older than the stores, and a rollback to it. A data file that's cut short or missing, and a second server on the same folder.
- Restarting with ADMIN_EMAIL set to a disabled manager, a member of staff or an invited address. Invitations that race their sender's demotion, and returns that race their shipment's removal.
- A trace, a wording or a notice that changes under an open dialog, a finding that arrives during a dismissal, and two people's edits that would make a backward range.
- Drafts in two tabs, on two deliveries, on the next day and after a sign-out. Someone who is disabled with screens open.
- The shoppers' page on a slow line, with its script blocked, frozen and woken, and after Back from another site. What the server draws for a stranger at the desk's addresses.
- Scrolling through 300 stores on a phone, and printing them with 4,000 caught batches. Shoppers' checks beside six open desks, with 20,000 batches, 50,000 shipments and 20 notices.

### Bugs, worst first
**1. On a phone, a manager can dismiss a finding that was never on their screen.** Ann flags D-40 with "Botulinum toxin found in B-2.", and then adds two reassuring findings of about 300 characters each. In a window of 390 by 664, the manager opens D-40 and presses "It's a false alarm". They should be shown all three, since NOTES.md says that a manager never answers a finding without being shown it. The delivery's panel quoted only the last. The dialog opened scrolled to its end, with the two reassuring findings, the question and the buttons in view, and its title and the toxin out of sight above. Only its scroll bar hinted at more. Typing a reason and pressing once dismissed all three, and D-40 was "Not under suspicion". The only other mention of the toxin was in the history, five screens down.
- One later finding of 900 characters does the same.
- With a notice in force, the dialogs that withdraw it and dismiss its findings also opened past the first of three, even on a laptop's 1366 by 650. On the phone, "Update the notice" opened past that and "To take off: 900 cans". There the panel behind the dialog does list them.

**2. A call's first press isn't stopped if the store's row goes and comes back with other cans.** Ship 4500–4599 to Cedar, and publish D-41. Ann opens "Record a call" for Cedar, which lists those 100 cans. The manager removes that shipment, and Ann's dialog closes. Ten seconds later 4500–4699 is shipped to Cedar in its place. NOTES.md says that the first press is stopped if the ranges change, as it is when the shipment is corrected instead. But the dialog opened again by itself, with the new range and no word that it had changed, and Ann's first press saved a call about 4500–4699. So Cedar was "Told" of 200 cans, when she had read out 100.

**3. Unfinished work is erased when a session ends without a sign-out.** Ann types the finding "Toxin in B-2" on D-41, and closes the tab without saving. Her session ends, and she opens D-41 and signs in again. The finding should be there, since NOTES.md keeps it "until it's saved or canceled, or its author signs out", and it is there if her session has lasted. It was gone, and the page said only "Your last change may not have been saved before you left." I ended the session by disabling and enabling her. A batch's sheet was lost in the same way after she changed her password on another device. Every session also ends 30 days after its sign-in, which I didn't wait for.

### For the owner to decide
I tried each of these, and each could hurt someone.
- **Two tanks can have names that look the same.** "Tank C" with two spaces in it is accepted beside "Tank C", and the batch's form then offers "Tank C" twice. An uncleaned batch that followed B-9, but was recorded in the second, was "not recalled" under D-41. A delivery "D-41" with an invisible character after it is accepted too.
- **Stores stay "Told" when a notice gets worse.** After both of D-41's stores were told, the manager changed the hazard to botulinum toxin and the advice to seeing a doctor. The desk still said "No stores to call".
- **A store's sheet can name the wrong products for its cans.** With D-41 published, correct B-6 to "Bean soup", not cleaned. Cedar's sheet lists 4000–4399, which are all soup, under the notice's products, which don't include it. They're marked as not on the notice yet.
- **Cancel doesn't stop a withdrawal that's waiting for the network.** Offline, the manager pressed "Withdraw notice" and then Cancel. The dialog stayed, saying that it was waiting. When the connection came back, the notice was withdrawn and can 2250 was clear.
- **Typing a code that's already picked adds another.** In "Leftovers from", B-1 and Enter picks B-1. The same again adds B-10, whose chip does show.
- **A large notice gets slower with each update.** With 20,000 batches and a notice of 4,000 ranges, its delivery's screen opened in 0.9 s at version 1, 2.9 s at version 30 and 8 s at version 100. README.md says a second. The data folder grew from 44 MB to 269 MB by version 100, and to 3.8 GB by version 400.

An earlier ticket accepted this, and it's still so:
- A suspect batch was typed as starting at 09:00 on a device set to New York, and the next in its tank, with no cleaning, at 11:00 on one set to UTC. They were saved in the wrong order, and after publishing, the second one's cans were "not recalled".
