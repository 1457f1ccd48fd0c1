# Reviews

## 2027-01-08, at 02fba1b
I found two small bugs, both with unusual names. I found no lost data, panic or wrong count, and no way round a role.

### What I tried
- **The built server:** 100 rounds of ten proposals at once against one dish, and 15 of a disabling among twelve of the leaver's proposals. A stranger, a cross-site call, the first and last tasting days just after midnight in Singapore, and a roll that names one person 50,000 times. After 2,000 votes the slowest list took 22 ms, and a kill lost none of the dishes' records. A second server on the same folder, and a log that was cut short, were both refused.
- **The page, in scenes:** voting, notes and Disable with slow, lost and offline calls, and across a restart. A roll or a first menu that changes under its dialog, a rest that ends on an open screen, two people on one browser, and a disabled person's open tab. Odd prices, markup in a name, the longest text on a phone, and 450 random steps.
- **Accounts and names:** inviting a member's or a disabled address, eight spellings of an invited address in "Forgot your password?", and restarts with ADMIN_EMAIL's owner disabled or demoted. Every Unicode space and cased letter, and twenty marks like an apostrophe.

### Bugs
1. **The question before a disabling shows the wrong pairs, if the dishes' names run right to left.**
   - Input: the menu is لقسا (Laksa) and ساتي (Satay), in Arabic script. Ann proposes اوتق (Otak) against Laksa, and then روجق (Rojak) against Satay. The owner chooses Disable for Ann.
   - Right: the question shows Otak vs Laksa, and Rojak vs Satay. NOTES.md says that it names each challenge, and these names are allowed.
   - Seen, in a screenshot from Chromium: it shows Otak vs Rojak, and Laksa vs Satay, neither of which exists. Only the drawing is wrong, so a test that reads the text won't see it.
2. **Some quotation marks make a second dish of the same name.**
   - Input: "Ah Ma's Curry" is on the menu. A helper proposes "Ah Ma❜s Curry" against Satay. Its mark is U+275C, an ornamental quotation mark. U+A78C and U+02BD, which are drawn as apostrophes, get through too.
   - Right: it's refused, as it is with ’. NOTES.md says that names are the same if they differ only in "apostrophes or quotation marks of any kind".
   - Seen: it's accepted as a new dish, and the first can then be challenged too, so the curry is in two open challenges. This does no more harm than "Iaksa" for "laksa", which the owner has accepted.

### For the owner to decide
I saw each of these. They follow the rules as they're written, but could hurt someone.
1. **A split vote can give a ballot away too.** On a roll of three, Ann votes for Otah and Bo for Laksa, and the owner closes. Ann sees 1–1 and that just the two of them voted, so she knows Bo's choice. Whoever is alone on a side learns everyone else's in that way. The ballot warns only of "a one-sided result". Should it warn of this too?
2. **A proposer can withdraw after a bad tasting, until the vote is opened.** The day after Otah's tasting, Bo's note says that Laksa is far better, and Ann withdraws. His note goes, and Laksa gets no defense and no rest. Rule 9 says "tasted", but the app only knows when the vote opened. Should only an owner withdraw from the tasting's day on?
3. **A leaver's challenge stays once its vote is open,** which is the open question in NOTES.md. The owner disables Ann, and is told nothing of it. Laksa stays taken, for up to a week if too few vote. With enough ballots, counting Ann's own, Otah went on the menu after its cook had left. Should the owner at least be told?
4. **An owner can change the menu alone.** In a crew of five, the owner disables the others, opens a vote with a roll of one, enables them again, and wins 1–0. The crew can see that roll, but nothing stops it.
5. **On a slow line, a quick change of mind can be dropped.** Ann presses Otah, Laksa and Otah again before the first is saved. The third press is ignored, so her ballot is for Laksa. The screen does then mark Laksa.

## 2027-01-08, second review, at 8b56145
I found two more small bugs: a panic that the page recovers from, and a time in the wrong zone. I found no lost data or wrong count, and no way round a role. I didn't try the bugs above again, and no code has changed since.

### What I tried
- **The built server with Chromium,** which draws the first screen on the server, as a plain scene doesn't. Every screen by its address, typing before the script has come, and markup, line breaks, Tamil and Chinese in names. Four time zones, and prices in seven locales.
- **The page:** two people editing one dish, Back and reload under dialogs and forms, and a select whose choice goes away. Records with 37 dishes, paged, sorted and searched as it changes. A crew of 27 on a phone, and a new password with two tabs open.
- **Calls:** 336 with empty, huge or nearly right ids, and tastings in the years 0 and 9999. Five changes that were held half sent while their caller was demoted or disabled, which were all refused.
- **Mail, through a local relay:** refused, deferred and hanging addresses among good ones, and a kill while the relay was down. The good invitations all arrived.
- **An upgrade from the first release (22c893e),** with twins, namesakes, unreadable names, sixty notes by one person, open votes, a pending invitation and a tab left open.
- **Not tried:** out/backup and the Dockerfile, since this copy of Stet lacks the tool for `stet deploy docker`. `stet release` passed, but couldn't verify, for a like reason.

### Bugs
1. **Loading a vote's address panics on the server, if anyone on its roll hasn't voted.**
   - Input: run the built server. Ann proposes Otah against Laksa, and the owner opens the vote with a roll of three. One of the crew reloads /challenges/ID, or opens a link to it. It's the same once the vote is closed with two of the three ballots.
   - Right: the screen is drawn with no panic, as it is before the vote opens and once all three have voted. This is an ordinary visit to the ballot.
   - Seen, on each such load, from both `stet build` and `stet release`: the log has `task stopped: Panic at site/src/vote_panel.stet:101 "a first draw can't keep a live value that borrows"`, and the page is sent undrawn. The browser then draws it, and voting works. At 400 kbit/s the challenge took 3.4 seconds to show, where a proposal took 0.9.
2. **A tasting note's date and time are the reader's, and not Singapore's.**
   - Input: Ann writes a note at 1:08am on 9 January in Singapore. The owner opens the challenge in a browser that's on London's time, and points at the "now" under the note.
   - Right: 9 Jan 2027, 1:08am. NOTES.md says "Dates and times are Singapore's, wherever the reader is."
   - Seen: its tooltip is "8 Jan 2027, 17:08", with no zone named, while the tasting's date beside it is Singapore's. In Los Angeles it's "Jan 8, 2027, 9:08 AM".

### For the owner to decide
I saw each of these. They break no written rule, but could hurt someone.
1. **A ballot for a dish can be what takes it off the menu.** A roll of five needs three ballots. Ann and Bo vote for Otah, and a close is refused. Mei votes for Satay, and Otah then wins 2–1. Had she stayed away with the other two, it could only have ended with no result, and Satay would have stayed. The crew see who has voted, so they can play for that. Is that wanted?
2. **Any helper can put words on the public menu at once.** Bo proposes a dish named "Ah Seng waters the broth", and visitors read "Challenged by Ah Seng waters the broth". An owner can withdraw it, but only until its vote opens. Should a proposal be hidden from visitors until then?
3. **An owner isn't told that an invitation is dead.** If the relay refuses the address, inviting still succeeds, and only the server's log says so. Disabling an invited person and enabling them again also ends their link. Either way, Crew goes on listing them as invited.
4. **Sending an invitation again can take a role away.** It's done from the blank form, whose role starts as helper. Mei was invited as family, and joined as a helper after a second invitation with that role.
5. **Resetting a password where you're still signed in looks as if it failed.** Mei sets it, and sees only "Your session has ended" and the sign-in form. She signs in, and only then reads "Your password has been set". Its button, "Sign in with it", signs her out again.
6. **A dish's name may hold a NUL character,** which I sent by a direct call. With such a dish off the menu, a proposal that's typed before the script has come is wiped from the form, though a notice quotes it. Should control characters be refused?
