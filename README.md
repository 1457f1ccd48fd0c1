# One On, One Off

A hawker stall's menu has room for only a handful of dishes. In this web app, anyone who works there can propose a dish and name the one that it should replace. After a tasting everyone votes, and the owner closes the vote. Customers see the menu, each dish's record of defenses, and when it can next be challenged. NOTES.md has the rules, and who may do what.

    ADMIN_EMAIL=you@example.com ADMIN_PASSWORD=a-long-password stet run

Open http://127.0.0.1:8080 and sign in with those, as the owner. Set up the menu, and invite everyone else from Crew. With no mail settings, each invitation's link is printed in the terminal. The server also starts with no settings, but then has no owner. This and the tests need Node 22.15 or later.

## What's proved
`stet prove --thorough` shows that no mutation can break these. They're also checked before each change is saved.
- Once the owner has opened the menu, it never changes size, and changes only as a vote is closed.
- A challenger takes the incumbent's place only with more votes, so a tie keeps the incumbent.
- A dish that survives can't be challenged for thirty days.
- No proposal puts a dish in a second open challenge, on either side. The index that finds a dish's challenges is only tested, and so is telling that two spellings are the same dish.
- An account has one ballot in a vote, which only it can cast or change, and only between the tasting and the close.
- Only an owner closes a vote, its score is the count of its ballots, and its result is never changed or removed. Finding a vote's ballots is only tested.
- A challenge can't be withdrawn after its tasting, and a dish is never renamed.

These rest on one fact that's checked at every close, and not proved: that the incumbent is still on the menu, and the challenger still off it.

It's also proved that the checks on a proposal's two dishes, and on who may vote or close, refuse nothing that the rules in NOTES.md allow. That the proposal or ballot is then saved as it was sent is only tested. The compiler checks that a ballot is opened only for its voter, or to be counted as a change is saved.

## What's only tested
`stet test --thorough --scripts` covers the rest: all that the screens show, including the count of defenses; people acting at the same moment, lost replies, crashes and restarts; which routes each role may call; and that no reply gives away a ballot or tells a visitor who said what, though the ballot tests skip three mutations that they find no arguments for. Generated seasons are compared with a plain model.

Ballots are private, but not anonymous. The crew see who voted and the final score, so a lopsided score gives votes away. Whoever can read the server's disk can read the ballots.

## The code
- src/ is the server. Start at state.stet and the three `_rules.stet` files. access.stet says who may do what.
- site/ is the page, which starts in site/src/app.stet. share/ has what both sides use.
- After a change to a saved type, run `stet accept` and commit saved/.

The page uses Stet's look, data_table, dialog, menus, tabs, toasts and icons. It leaves two parts that might have fitted. A comeback is picked from a plain select and not a combobox, since the list is short and a phone's own picker suits it. Dishes have drawings and not uploads, so that one which nobody has cooked yet has a picture too.

## Putting it online
Stet's pages are experimental, and `stet doc KNOWN.pages` lists their known bugs.

For a hosting service, run `stet release --verify --target x86_64-linux-gnu` and then `stet deploy docker`, which adds a Dockerfile and out/backup. Ship everything in out/, and give it these settings. `stet doc DEPLOY BACKUPS` has the rest.
- HOST=0.0.0.0 serves other machines, and PORT is 8080 by default. HOSTS lists the names that people call it by, separated by commas, such as notes.example.com or a router's nas.lan or nas.fritz.box. The server refuses any other, apart from an address or a local name such as localhost.
- STET_BEHIND_PROXY=https says that a proxy in front of it handles TLS. With no proxy, as on a local network, set it to `none`. Passwords and cookies then travel unencrypted.
- DATA is the folder that it saves in, which has to be on a disk that lasts. After the first start, set DATA_THERE=1, so that it won't start empty if that disk is missing. Back it up with `out/backup --from FOLDER --to NEW_FOLDER`, and never with cp.
- ADMIN_EMAIL and ADMIN_PASSWORD add an owner. Use an address that's yours, since its mail can reset the password. If no owner can sign in, a new address adds another. Owners can demote or disable each other.
- SMTP is the mail relay's HOST:PORT, and SMTP_LOGIN is user:password@HOST if it needs a login. MAIL_FROM is the sender's address, and SITE_URL is where a mail's links lead.
