# Reviews

## 2027-01-08, of 559543b
I read the server and the page, and ran the built program in Chromium. The cannery is that of src/sample.tests unless another is given. I found no wrong trace, range or answer from the server, no leak and no lost record.

These held up:
- A stranger calling every export, and a viewer and quality staff going beyond their roles. Inviting an address that's in use, and a disabled manager's invitation.
- Sixteen overlapping shipments at once, a request repeated across a killed server, two managers publishing, and an upgrade from the last release.
- Old drafts against a colleague's correction, forms used twice, the pickers, "no cans" both ways, and correcting a batch that started in a repeated hour.
- Odd numbers, dates and addresses, a case on a phone, and printing a trace with 70 more batches and stores.
- An open shoppers' page when the server hangs or dies, or a proxy answers 400, 403, 404, 429, 500, 502, 503 or with a page of its own.

### Bugs, worst first
**1. An all-clear stays up for as long as the page's checks are refused in some ways.** NOTES.md says that an all-clear doesn't outlive the facts, and is taken down if asking again fails. README.md allows about 40 seconds. So in both of these, the green answer should have gone.
- *The release changes under an open page.* With no notice, check the case 2888 to 2911, and leave it open. Restart the server on the same data and port with the last release, b75be48, as in a rollback. Publish D-41, which recalls 12 of those cans. After 150 s the page still said "None of these 24 cans is recalled", in green, above the new notice. A bar at the bottom said "This page is out of date. Please reload it." Once that was dismissed it didn't come back, and 65 s later the case was still green, with no warning.
- *A proxy answers 401,* as when a password is put on the site. With no notice, check can 2250 and that same case. Have the proxy answer every request with 401, and publish D-41. After 180 s the page still said "Can 2250 is not recalled", "None of these 24 cans is recalled" and "No recall notice is in force", with no warning of any kind.

**2. Back shows "Recall withdrawn" for a notice that has been in force for minutes.** Publish D-41 and withdraw it. Open its notice as a shopper, and press "Check a can". Publish D-41 again, and wait four minutes, by when the page lists it under "Current recalls". Pause the server (SIGSTOP), to stand for a connection that hangs, and press Back. The page shouldn't show a withdrawal that it can't confirm, by the same rule. It showed "Recall withdrawn" with no warning for 8 s, and then took it down. With a wait of 65 s it did the same, and with 330 s it didn't.

**3. A notice can't be updated or withdrawn once its trace has 50,000 separate ranges.** This takes an unusual cannery. Record 100 batches in one tank that's never cleaned, with the first using the suspect delivery. Batch n has 900 cans, from 100,000,000,000 + 1,000 × n. Publish, and then record more in the same way, up to 50,000. A manager should be able to update or withdraw the notice, since README.md measures the server at that many batches, and gives a limit on ranges only for calls. The server refused both with 413, and the Withdraw dialog said "the request is too large". So the 100 batches stayed recalled, and the rest "being checked". With 30,000 batches both worked.

### For the owner to decide
I tried each of these, and each could hurt someone.
- **Large notices slow the shoppers' page.** Take 20,000 batches in four tanks, one of them never cleaned, and 20 notices of about 5,000 ranges each. The page took 7 s to load, and a case of 24 took 0.8 s. With the processor slowed four times, to stand for a phone, those were 24 s and 2.6 to 4.4 s. The ticket asks for a second.
- **Leftovers that go into a batch which is already running can't be recorded.** A batch that started an hour before B-2 was refused B-2's leftovers. Staff have to change a start or leave them out, and leaving them out hides that batch from D-41's trace.
- **"Keep mine" can drop a suspect delivery unseen.** Ann adds D-40 to B-4 while a colleague adds D-41. Her form says that the deliveries changed, but never names D-41. "Keep mine" and Save then take D-41 off B-4, which leaves its trace. The history does show it.
- **A batch that's typed in late gets no warning about its tank.** With D-41 published, record an uncleaned batch in Tank A between B-3 and B-6. It's caught, but the form says nothing, since that tank has been cleaned since.

An earlier ticket accepted these, and they're still so:
- Can 2250 is "not recalled", in green, while D-41 is flagged and not yet published.
- Quality staff turned a can from "being checked" to "not recalled", with no manager, by ticking "cleaned first" on its batch.
- In London on 2026-10-25, a suspect batch started at the first 01:40, and the next in its tank, with no cleaning, at the second 01:20. They were saved in the wrong order, and after publishing, the second one's cans were "not recalled".
- With 70000–709999 typed for 70000–70999, the unstamped number 500000 is "not recalled".
- Cans that came back from one store can't be recorded as going to another, so a later recall wouldn't call that store.
