# Cannery recall notices

A cannery's recall desk. Quality staff record each batch, and flag a suspect delivery. The desk traces it through tanks and leftovers, says why each batch is caught, and merges the can numbers into ranges. A manager publishes the notice, and shoppers check the number on a can without an account. NOTES.md has the rules, and the open questions.

    ADMIN_EMAIL=you@example.com ADMIN_PASSWORD=a-long-password stet run --watch

Shoppers use http://127.0.0.1:8081, and staff use /desk. Those two settings add the first manager, who invites everyone else. Managers can demote or disable each other. With no mail settings, invitations are printed. It needs Node 22.15 or later, and one of the test scripts needs Python 3.

    stet prove --thorough
    stet test --thorough --scripts

## What's proved
- **The trace.** A batch is caught if, and only if, it used the delivery, took leftovers from an earlier caught batch, or followed one in its tank with no cleaning between. The trace is given every saved batch, in the order that they started.
- **The ranges** cover every can of the caught batches and no other. They're in order, and no two touch.
- **The answer for a number.** It's "recalled" just when a notice covers it, and "unknown" just when no notice or batch has it. It's "clear" just when a batch has it, no notice covers it, and it doesn't trace to a delivery whose notice is in force. Text that isn't read as a number is "unknown". Reading the number from the text is only tested.
- **Notices.** No mutation lets anyone but a manager change one, publishes one with other ranges than the trace's, or loses an earlier version.
- **The records.** No mutation lets a viewer change a tank, a delivery, a batch or a flag, lets anyone but a manager dismiss a flag, or alters an entry in a batch's history.

## What's checked on every change, but not proved
No can belongs to two batches, no two batches start in a tank at once, a batch's ingredients are on record, its leftovers come from earlier batches, and each change to it goes in its history.

## What's only tested
- Every screen, including the explanations, the map and the totals.
- That the people who may do something can, and that refusals say why.
- That a manager publishes only the ranges that they were shown, and once, despite lost replies, crashes and other people's changes.
- That shoppers can't learn of a flag or a supplier. The compiler also checks that deliveries and flags' reasons are opened only by a function that takes a signed-in user, apart from the index of deliveries' codes.
- That it works with 10,000 batches. Traces aren't cached, so a check takes longer as batches and notices in force add up.

## Reading the code
Start with src/records.stet for the data, src/state.stet for its rules and src/access.stet for who may do what. The heart is src/tracing.stet, src/verdicts.stet and share/cans.stet. The screens are in site/src/, and src/sample.tests has the cannery that the tests share.

The page uses Stet's look, icons, data table, zoomable frame, dialogs, toasts and MultiSelect. It leaves out tree_view, since a batch can have several causes and so a trace isn't a tree; diff_view, since what differs between notices is ranges of numbers and not text; and tabs, so that a whole trace can be read and printed as one page.

## Putting it online
Stet's pages are experimental, and `stet doc KNOWN.pages` lists their known bugs.

For a hosting service, run `stet release --verify --target x86_64-linux-gnu` and then `stet deploy docker`, which adds a Dockerfile and out/backup. Ship everything in out/, and give it these settings. `stet doc DEPLOY BACKUPS` has the rest.
- HOST=0.0.0.0 serves other machines, and PORT is 8080 by default. HOSTS lists the names that people call it by, separated by commas, such as notes.example.com or a router's nas.lan or nas.fritz.box. The server refuses any other, apart from an address or a local name such as localhost.
- STET_BEHIND_PROXY=https says that a proxy in front of it handles TLS. With no proxy, as on a local network, set it to `none`. Passwords and cookies then travel unencrypted.
- DATA is the folder that it saves in, which has to be on a disk that lasts. After the first start, set DATA_THERE=1, so that it won't start empty if that disk is missing. Back it up with `out/backup --from FOLDER --to NEW_FOLDER`, and never with cp.
- ADMIN_EMAIL and ADMIN_PASSWORD add a manager. Use an address that's yours, since its mail can reset the password. If no manager can sign in, a new address adds another.
- SMTP is the mail relay's HOST:PORT, and SMTP_LOGIN is user:password@HOST if it needs a login. MAIL_FROM is the sender's address, and SITE_URL is where a mail's links lead.
