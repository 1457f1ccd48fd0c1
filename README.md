# One On, One Off

A Singapore hawker stall has room for only a handful of dishes, so a new one gets on the menu only by beating an old one in a vote. This web app runs those votes for the stall's family and helpers. It also shows customers the menu, each dish's record, and when each can next be challenged.

It makes four promises, and [all four are proved](#whats-proved).
1. The menu never changes size.
2. A tie keeps the dish that's already on the menu.
3. A dish that survives a vote can't be challenged for thirty days.
4. A dish is in only one open challenge, even when two people propose one at the same moment.

## How it works
The **crew** are the people who can sign in. Each is a helper, one of the family, or an owner, and they join when an owner invites them. An owner **disables** someone who leaves, which takes them off the crew.

Any of the crew can propose a **challenge**, which sets a dish that's off the menu, the **challenger**, against one that's on it, the **incumbent**. After a tasting, one of the family or an owner opens the vote by ticking who tasted both dishes. That list is the vote's **roll**. It has to include most of the crew, and only those on it get a ballot.

Once most of the roll have voted, an owner can **close** the vote, which counts the ballots. A challenger that wins takes the incumbent's place. Otherwise the incumbent earns a **defense** on its record and a **rest**, which is its thirty days without a challenge. If too few have voted after a week, an owner can instead **end** the vote with no result.

NOTES.md has the exact rules, and who may do what.

## Try it
You need Stet, and Node 22.15 or later. In this folder, start the server on an empty folder of data:

    DATA=$(mktemp -d) ADMIN_EMAIL=you@example.com ADMIN_PASSWORD=a-long-password stet run

1. **Sign in as the owner.** Open http://127.0.0.1:8080, choose "Crew sign-in", and sign in with that address and password.
2. **Open the menu.** Choose "Set up the menu". Type Laksa as the name and 5 as the price, and choose "Add dish". Add Satay at 8 in the same way. Choose "Open the menu", and then "Open it".
3. **Invite a helper.** Choose "Crew", type Ann and ann@example.com, and choose "Invite". No mail is sent, and the terminal shows her link instead.
4. **Join as Ann.** Open that link in a private window, without its quotation marks. Type another-password, and choose "Set password" and then "Sign in with it". Sign in as ann@example.com.
5. **Propose a dish.** As Ann, choose "Challenge" on Laksa. Type Otah as the name and 4 as the price, and choose "Propose it".
6. **Open the vote.** As the owner, choose "Challenges", then Otah's challenge, and then "We've tasted both". Tick Owner and Ann, and choose "Open the vote".
7. **Vote.** Press Otah on the ballot in each window. The owner's screen then says "2 of 2 voted, 2 needed".
8. **Close the vote.** As the owner, choose "Close the vote", and then "Close and count". The screen says "Otah replaced Laksa", and "Menu" now has 1 Otah and 2 Satay.

Ctrl-C stops the server. To keep your data, leave out DATA, and it's saved in data/.

## What's proved
`stet prove --thorough` shows that everything in this section holds for every request. The proofs are about the server, and not the screens. They trust Stet's libraries to store the data and to say who is calling, and they say nothing of a call that stops with an internal error (a panic). Where a proof relies on something that's only tested, this section says so.

### The four promises
1. Once the menu is open it never changes size, and it changes only as a vote is closed. So a vote with no result moves no dish, and gives no rest.
2. A challenger takes the incumbent's place only with more votes, so a tie keeps the incumbent.
3. A dish that survives can't be challenged for thirty days, by the server's clock.
4. No proposal puts a dish in a second open challenge, on either side. Stet's store makes one change at a time, so that covers proposals that arrive together. A dish is never renamed, and a new one never has another's name. Telling that two spellings are the same name, or that a name can't be read, is only tested.

### Votes are fair
A vote opens only with a roll, which has more than half of the crew and nobody else. Only an owner adds to a roll, from the crew and while its vote is open, and nobody comes off one. The proofs take the crew to be the accounts that aren't disabled or only invited. That those are the ones who can sign in is only tested.

An account on the roll has at most one ballot, which only it can cast or change, and only while the vote is open. No other account has one. The vote needs ballots from more than half of the roll that it opened with, and that number never changes. A vote that was opened before the app had rolls has none, so any account may vote in it, and it needs just one ballot.

Only an owner closes a vote, and only with the ballots that it needs. Its score is the count of its ballots. Only an owner ends a vote with no result, and only if it has a roll, has too few ballots, and opened at least 168 hours ago by the server's clock. Neither is ever changed or undone, and a challenge can't be withdrawn once its vote has opened.

### Ballots are private
If someone's saved ballot were for the other dish, everyone else would get the same reply, or the same refusal. That covers reading the menu, the records, the challenges, the notes, one's own ballot and what a disabling would withdraw. It also covers proposing, moving a tasting, withdrawing, opening a vote, adding to a roll, voting, closing, ending, adding or removing a note, and disabling someone. A new request isn't covered until it's added to src/privacy.stet.

That proof doesn't cover how long a reply takes, or anything else that's saved, such as the final score, which is public. So it's only tested that voting leaves no other trace of a choice, such as a running score, that someone could be shown. The compiler also checks that a ballot is opened only for its voter, or to be counted at the close, though that check wouldn't notice two ballots being compared.

### People do only what their role allows
Only an owner lists the first dishes, opens the menu, edits the signboard, or sets or removes someone else's name. Only the family or an owner change a dish's price, description or picture.

Nobody takes another person's name. A tasting note is in its author's name and is never edited, and only its author removes it, unless its challenge is withdrawn. Nobody adds a note to a challenge on which they already have fifty. Finding who has a name in any spelling, and finding a person's notes to count them, are only tested.

Only an owner is given permission to change the crew, and an owner always is. Inviting someone, withdrawing an invitation, disabling, enabling and giving a role all need that permission, even in code that's added later. It goes by the caller's role as their request arrives. That a demotion also stops a request that's under way is only tested, and so is that "Forgot your password?" doesn't send an invitation again. The owner that ADMIN_EMAIL adds needs nobody's permission.

### Someone who leaves takes only their own proposals
A disabling that succeeds withdraws exactly that person's challenges whose votes haven't opened, with the notes on those, in the same change. Every other challenge and note stays as it was, and so do the ballots and the menu. Enabling someone changes none of those. It's only tested that an owner's disabling isn't refused, that a crash saves all of it or none, and that a proposal sent at the same moment doesn't survive it.

### What the rules allow isn't refused
An owner can close any vote that has the ballots that it needs. From 168 hours after a vote with a roll opens, exactly one of closing it and ending it would work, so it never gets stuck. None of this app's code can panic in either.

A proposal or a ballot is accepted exactly when NOTES.md allows it, and is saved as it was sent. The limits on a price and on a text's length aren't part of that proof. Working out today's date in Singapore is only tested, and so are finding a dish by its name and telling whether a name can be read.

The family can open any proposal's vote with any roll that's allowed, which is saved as it was sent. Until then its proposer or an owner can withdraw it, even if the tasting is over. An owner can add any of the crew to an open vote's roll, which adds nobody else.

The server says that a dish can be challenged exactly when it's on the menu, isn't in a challenge and has no rest left. While it rests, the date that's given is when the thirty days end. Showing those on a screen is only tested.

### The saved data always agrees with itself
In an open challenge the incumbent is on the menu and the challenger is off it. No two open challenges share a dish, and every dish that the menu or a challenge names exists. Every ballot is in a vote that has opened, and is from someone on its roll, if it has one. Data that another release saved is checked for all this as the server starts, and it won't start if that fails. That sound data passes is only tested.

## What's only tested
`stet test --thorough --scripts` tries everything in this section on chosen and generated examples, so it could miss a case. Most of the tests are scenes, which run the real page against the real server on a simulated network, disk and clock.

**The screens.** Scenes check what each button sends and what each screen shows or asks, including the defenses, the scores, the order of results, the roll and the reminders. One follows the steps in "Try it". Others check that the longest names fit a phone 390 pixels wide, in Chromium, and that dates and times are Singapore's. The compiler also checks that the page's own code never asks for the reader's time zone. Names that run right to left are checked against a small model of how a browser orders words, and not against the pixels.

**Opening a screen by its address.** test/drawing.sh checks that this doesn't panic, through a few generated seasons of challenges, and that a challenge arrives drawn at every stage. Crew and the setup screen are left for the browser to draw.

**Bad networks and races.** A ballot ends as the dish that was pressed last, or its voter is told, which is tried with generated presses on slow, lossy and broken lines. Other scenes try lost replies, crashes, restarts and people acting at the same moment, though a race is tried in as few as six orders.

**Accounts and secrets.** Scenes check signing in, what an invitation does, that nobody joins without one, and which requests each role may make. The proofs count accounts, and can't tell if one person has two. Scenes also check that no request outside the privacy proof gives away a ballot, including the list of who has voted. Nor does any tell a visitor who said what or who is on a roll, a helper someone's email address, or anyone but an owner the list of first dishes.

**The smaller rules.** A vote with no result isn't counted as a defense, keeps its notes, and leaves its challenger in Records. A withdrawn challenge leaves no new dish behind, nor any notes if it's withdrawn by hand. Changing a role withdraws nothing. The first dishes are numbered in order, a tasting is moved to the day that was asked for, and a note or a name that's allowed is saved.

**Data from earlier releases.** What was saved before the app had rolls still opens, and is shown as it was. Starting on data in which someone was already disabled withdraws nothing.

**Whole seasons.** Generated runs of challenges are compared with a plain model after every turn. An owner, one of the family and two helpers open votes, add to rolls, change their ballots, keep several votes open through pauses and restarts, and end some with no result. One helper is disabled and enabled as they go.

## Known limits
Some different names look alike, such as "laksa" and "Iaksa" with a capital i, or "Kopi" and a "Корі" that's all Cyrillic. A rare mark that only looks like an apostrophe, such as ❜, makes a different name too. No owner approves a new name, so only the crew's eyes would stop someone from using that to put a dish in two challenges. A name may also hold control characters.

An invitation whose mail was refused, or whose link has ended, is still listed. Sending it again gives the role that's on the form, and not the one that it had.

The server leaves a screen for the browser to draw if its data takes over 250 ms to read, or if it would be over 16 MB, which takes over two thousand of the longest notes on one challenge.

Someone who resets their password while signed in is asked to sign in twice.

Ballots are private, but not anonymous. The crew see who voted and the final score, so a one-sided result gives votes away, and someone who is alone on their side, as in a 2–1, can work out how the rest voted. The ballot tells them both. Whoever can read the server's disk can read the ballots.

## The code
The server is in src/, the page is in site/, and share/ has what both use. To read the server, start at src/state.stet, which checks every change against the six `_rules.stet` files before it's saved. src/validity.stet says how the saved data agrees with itself, and src/access.stet says who may do what. The page starts in site/src/app.stet. AGENTS.md says where a change and its tests go.

The page uses Stet's look, data_table, dialog, menus, tabs, toasts and icons. It leaves some parts that might have fitted. A comeback or an added taster is picked from a plain select and not a combobox, since the list is short and a phone's own picker suits it. A roll is plain boxes to tick and not combobox's MultiSelect, so that the opener sees the whole crew at once. Dishes have drawings and not uploads, so that one which nobody has cooked yet has a picture too. A note's time is written out and isn't relative_time's, which goes by the reader's zone and language.

## Putting it online
Stet's support for web pages is still experimental, so try each release before the stall relies on it.

1. Run `stet release --target x86_64-linux-gnu`, which proves, tests and builds the app for a Linux server. Copy all of out/ to that machine.
2. Put a proxy that handles TLS in front of it, such as nginx or Caddy. Have that pass requests to 127.0.0.1:8080 with their Host header, and add the caller's address to X-Forwarded-For.
3. Start the server with your own values for these settings, and have the machine start it again if it stops.

       DATA=/srv/stall HOSTS=stall.example.com STET_BEHIND_PROXY=https \
       ADMIN_EMAIL=you@example.com ADMIN_PASSWORD=a-long-password \
       SMTP=mail.example.com:587 MAIL_FROM=stall@example.com SITE_URL=https://stall.example.com \
       out/main

4. After the first start, add DATA_THERE=1, so that the server won't start empty if its disk is missing.

| Setting | What it does |
|-|-|
| DATA | It names the folder that the server saves in, which has to be on a disk that lasts. |
| HOST, PORT | The server listens on 127.0.0.1 and 8080 by default. HOST=0.0.0.0 serves other machines, as a hosting service needs. |
| HOSTS | It lists the names that people call the server by, separated by commas. The server refuses any other, apart from an address or a local name such as localhost. |
| STET_BEHIND_PROXY | `https` says that a proxy handles TLS. With no proxy, as on a local network, set it to `none`. Passwords and cookies then travel unencrypted. |
| ADMIN_EMAIL, ADMIN_PASSWORD | They add an owner, and without them a new server has none. Use an address that's yours, since its mail can reset the password. If no owner can sign in, a new address adds another. Owners can demote or disable each other. |
| SMTP, SMTP_LOGIN | SMTP is the mail relay's HOST:PORT. If the relay needs a login, SMTP_LOGIN is user:password@HOST. |
| MAIL_FROM, SITE_URL | They give the sender's address, and where a mail's links lead. |

To make a backup, stop the server, copy the whole of DATA to another machine, and start it again. Never copy the folder while the server is running. To restore one, stop the server and point DATA at the copy. Once a vote has opened with a roll, a release from before there were rolls won't start on that data.

Some copies of Stet can do more. If `stet deploy backup` works in yours, it writes out/backup, and `out/backup --from FOLDER --to NEW_FOLDER` backs up a server that's running. `stet deploy docker` also writes a Dockerfile.
