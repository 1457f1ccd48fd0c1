# One On, One Off

A hawker stall's menu has room for only a handful of dishes. In this web app, anyone who works there can propose a dish and name the one that it should replace. Those who tasted both dishes vote, and once enough of them have, the owner closes the vote. Customers see the menu, each dish's record of defenses, and when it can next be challenged. NOTES.md has the rules, and who may do what.

    ADMIN_EMAIL=you@example.com ADMIN_PASSWORD=a-long-password stet run

Open http://127.0.0.1:8080 and sign in with those, as the owner. Set up the menu, and invite everyone else from Crew. With no mail settings, each invitation's link is printed in the terminal. The server also starts with no settings, but then has no owner. This and the tests need Node 22.15 or later.

## What's proved
`stet prove --thorough` shows all of this. The proofs are about the server, and not the screens. They trust Stet's libraries to store the data and to say who is calling, and they say nothing of a call that stops with an internal error (a panic).

**No request can break these,** and they're also checked before each change is saved.
- Only an owner lists the first dishes and opens the menu. It then never changes size, and changes only as a vote is closed. So a vote with no result moves no dish, and gives no rest.
- A challenger takes the incumbent's place only with more votes, so a tie keeps the incumbent.
- A dish that survives can't be challenged for thirty days, by the server's clock.
- No proposal puts a dish in a second open challenge, on either side.
- A dish is never renamed, and a new one never has another's name. Telling that two spellings are the same name, or that a name can't be read, is only tested.
- An account has one ballot in a vote, which only it can cast or change, and only while the vote is open. If the vote has a roll, the account has to be on it.
- A vote opens only with a roll, which has more than half of the crew and nobody else. The crew are the accounts in Stet's list that aren't disabled or only invited. That those are the ones who can sign in is only tested.
- A vote needs ballots from more than half of the roll that it opened with, and that number never changes. Only an owner adds to a roll, from the crew and while its vote is open. Nobody comes off one.
- Only an owner closes a vote, and only with the ballots that it needs, or with at least one if it was opened before there were rolls. Its score is the count of its ballots, and its result is never changed or removed.
- Only an owner ends a vote with no result, and only if it has a roll, has too few ballots, and opened at least 168 hours ago by the server's clock. That's never undone.
- A challenge can't be withdrawn once its vote has opened. Until then it can be, even if the tasting is over.
- Only the family or an owner change a dish's price, description or picture, and only an owner the signboard.
- A note is in its author's name and is never edited. Only its author removes it, unless its challenge is withdrawn.
- Only an owner sets or removes someone else's name.
- Nobody takes another person's name. Finding who has a name, in any spelling, is only tested.
- Nobody adds a note to a challenge on which they already have fifty. Finding a person's notes to count them is only tested.

**Only an owner is given permission to change the crew,** and an owner always is. Inviting someone, withdrawing an invitation, disabling, enabling and giving a role all need that permission, even in code that's added later. It goes by the caller's role as their request arrives. That a demotion also stops a request that's under way is only tested, and so is that "Forgot your password?" doesn't send an invitation again. The owner that ADMIN_EMAIL adds needs nobody's permission.

**Disabling someone withdraws exactly their own challenges whose votes haven't opened,** with the notes on those, in the same change. Every other challenge and note stays as it was, and so do the ballots and the menu. Enabling someone changes none of those. That's proved of a disabling that succeeds. These are only tested: that an owner's disabling isn't refused, that a crash saves all of it or none, and that a proposal sent at the same moment doesn't survive it.

**The saved rows always agree.** In an open challenge the incumbent is on the menu and the challenger is off it, no two open challenges share a dish, and every dish that the menu or a challenge names exists. Every ballot is in a vote that has opened, and is from someone on its roll, if it has one. Every change is proved to keep that true. Rows that another release saved are checked as the server starts, and it won't start if they fail. That sound rows pass is only tested.

**What the rules allow isn't refused.**
- An owner can close any vote that has the ballots that it needs. From 168 hours after a vote with a roll opens, exactly one of closing it and ending it would work, so it never gets stuck. None of this app's code can panic in either.
- A proposal or a ballot is accepted exactly when NOTES.md allows it, and is saved as it was sent. The limits on a price and on a text's length aren't part of that proof. Working out today's date in Singapore is only tested, and so are finding a dish by its name and telling whether a name can be read.
- The family can open any proposal's vote with any roll that's allowed, which is saved as it was sent. Until then its proposer or an owner can withdraw it. An owner can add any of the crew to an open vote's roll, which adds nobody else.
- A dish's standing is "can be challenged" exactly when it's on the menu, free and has no rest left. While it rests, its date is when the thirty days end. Showing those is only tested.

**A saved ballot doesn't leak into anyone else's reply.** If it were for the other dish, everyone else would get the same reply, or the same refusal.
- That covers reading the menu, the records, the challenges, the notes, one's own ballot and what a disabling would withdraw. It also covers proposing, moving a tasting, withdrawing, opening a vote, adding to a roll, voting, closing, ending, adding or removing a note, and disabling someone. src/privacy.stet lists them, and a new request isn't covered until it's added there.
- It doesn't cover anything else that's saved, such as the final score, which is public. So it's only tested that voting leaves no other trace of a choice, such as a running score, that someone could be shown. Nor does it cover how long a reply takes.
- The compiler also checks that a ballot is opened only for its voter, or to be counted at the close. That check wouldn't notice two ballots being compared.

## What's only tested
`stet test --thorough --scripts` covers the rest.
- What each button sends, and all that the screens show, including the count of defenses, the scores, the order of results, the roll, the reminders, the time from which a vote can be ended, and what voters and owners are told or asked.
- That a ballot ends as the dish that was pressed last, or its voter is told. That's tried with generated presses on slow, lossy and broken lines.
- That opening a screen by its address doesn't panic, and that a challenge's arrives drawn at every stage. test/drawing.sh tries every screen through a few generated seasons. Crew and the setup screen are left for the browser to draw.
- That names which run right to left are drawn in their places. That's checked against a small model of how a browser orders words, and not against the pixels.
- That dates and times are Singapore's. The compiler also checks that the page's own code never asks for the reader's zone.
- That the longest names fit a phone 390 pixels wide, in Chromium.
- That a vote with no result isn't counted as a defense, and that its notes stay and its challenger stays in Records.
- That data from before there were rolls opens, and is shown as it was. src/before_rolls/ has what that release saved in a scene.
- That changing a role withdraws nothing, and nor does starting on data in which someone was already disabled. src/before_leaving/ has such data, from the release before.
- That a withdrawn challenge leaves no new dish behind, nor any notes if it's withdrawn by hand, and that the first dishes are numbered in order.
- Signing in, what an invitation does, that nobody joins without one, and which routes each role may call. The proofs count accounts, and can't tell if one person has two.
- That a tasting is moved to the day that was asked for, and that a note or a name that's allowed is saved.
- People acting at the same moment, though a race is tried in as few as six orders. Also lost replies, crashes and restarts.
- That no other route gives away a ballot, including the list of who has voted. Nor does any tell a visitor who said what or who is on a roll, a helper someone's email address, or anyone but an owner the list of first dishes.
- Generated seasons, which are compared with a plain model after every turn. They have an owner, one of the family and two helpers, who draw and add to rolls, change their ballots, hold several votes open through pauses and restarts, and end some with no result. One helper is disabled and enabled as they go.

## Known limits
Some different names look alike, such as "laksa" and "Iaksa" with a capital i, or "Kopi" and a "Корі" that's all Cyrillic. A rare mark that only looks like an apostrophe, such as ❜, makes a different name too. No owner approves a new name, so only the crew's eyes would stop someone from using that to put a dish in two challenges. A name may also hold control characters.

An invitation whose mail was refused, or whose link has ended, is still listed. Sending it again gives the role that's on the form, and not the one that it had.

The server leaves a screen for the browser to draw if its data takes over 250 ms to read, or if it would be over 16 MB, which takes over two thousand of the longest notes on one challenge.

Someone who resets their password while signed in is asked to sign in twice.

Ballots are private, but not anonymous. The crew see who voted and the final score, so a one-sided result gives votes away, and someone who is alone on their side, as in a 2–1, can work out how the rest voted. The ballot tells them both. Whoever can read the server's disk can read the ballots.

## The code
- src/ is the server. Start at state.stet, the six `_rules.stet` files and validity.stet. access.stet says who may do what.
- site/ is the page, which starts in site/src/app.stet. share/ has what both sides use.
- After a change to a saved type, run `stet accept` and commit saved/.

The page uses Stet's look, data_table, dialog, menus, tabs, toasts and icons. It leaves some parts that might have fitted. A comeback or an added taster is picked from a plain select and not a combobox, since the list is short and a phone's own picker suits it. A roll is plain boxes to tick and not combobox's MultiSelect, so that the opener sees the whole crew at once. Dishes have drawings and not uploads, so that one which nobody has cooked yet has a picture too. A note's time is written out and isn't relative_time's, which goes by the reader's zone and language.

## Putting it online
Stet's pages are experimental, and `stet doc KNOWN.pages` lists their known bugs.

For a hosting service, run `stet release --verify --target x86_64-linux-gnu` and then `stet deploy docker`, which adds a Dockerfile and out/backup. Ship everything in out/, and give it these settings. `stet doc DEPLOY BACKUPS` has the rest.
- HOST=0.0.0.0 serves other machines, and PORT is 8080 by default. HOSTS lists the names that people call it by, separated by commas, such as notes.example.com or a router's nas.lan or nas.fritz.box. The server refuses any other, apart from an address or a local name such as localhost.
- STET_BEHIND_PROXY=https says that a proxy in front of it handles TLS. With no proxy, as on a local network, set it to `none`. Passwords and cookies then travel unencrypted.
- DATA is the folder that it saves in, which has to be on a disk that lasts. After the first start, set DATA_THERE=1, so that it won't start empty if that disk is missing. Back it up with `out/backup --from FOLDER --to NEW_FOLDER`, and never with cp. Once a vote has opened with a roll, a release from before there were rolls won't start on it.
- ADMIN_EMAIL and ADMIN_PASSWORD add an owner. Use an address that's yours, since its mail can reset the password. If no owner can sign in, a new address adds another. Owners can demote or disable each other.
- SMTP is the mail relay's HOST:PORT, and SMTP_LOGIN is user:password@HOST if it needs a login. MAIL_FROM is the sender's address, and SITE_URL is where a mail's links lead.
