# Reviews

## 2027-01-08, at 02fba1b
I found two small bugs, both with unusual names. I found no lost data, panic or wrong count, and no way round a role.

### What I tried
- **The built server:** 100 rounds of ten proposals at once against one dish, and 15 of a disabling among twelve of the leaver's proposals. A stranger, a cross-site call, the first and last tasting days just after midnight in Singapore, and a roll that names one person 50,000 times. After 2,000 votes the slowest list took 22 ms, and a kill lost none of the dishes' records. A second server on the same folder, and a log that was cut short, were both refused.
- **The page, in scenes:** voting, notes and Disable with slow, lost and offline calls, and across a restart. A roll or a first menu that changes under its dialog, a rest that ends on an open screen, two people on one browser, and a disabled person's open tab. Odd prices, markup in a name, the longest text on a phone, and 450 random steps.
- **Accounts and names:** inviting a member's or a disabled address, eight spellings of an invited address in "Forgot your password?", and restarts with ADMIN_EMAIL's owner disabled or demoted. Every Unicode space and cased letter, and twenty marks like an apostrophe.

### Bugs
1. **The question before a disabling shows the wrong pairs, if the dishes' names run right to left.**
   - Input: the menu is لقسا (Laksa) and ساتي (Satay), in Arabic script. Ann proposes اوتق (Otak) against Laksa, and then روجق (Rojak) against Satay. The owner chooses Disable for Ann.
   - Right: the question shows Otak vs Laksa, and Rojak vs Satay. NOTES.md says that it names each challenge, and these names are allowed.
   - Seen, in a screenshot from Chromium: it shows Otak vs Rojak, and Laksa vs Satay, neither of which exists. Only the drawing is wrong, so a test that reads the text won't see it.
2. **Some quotation marks make a second dish of the same name.**
   - Input: "Ah Ma's Curry" is on the menu. A helper proposes "Ah Ma❜s Curry" against Satay. Its mark is U+275C, an ornamental quotation mark. U+A78C and U+02BD, which are drawn as apostrophes, get through too.
   - Right: it's refused, as it is with ’. NOTES.md says that names are the same if they differ only in "apostrophes or quotation marks of any kind".
   - Seen: it's accepted as a new dish, and the first can then be challenged too, so the curry is in two open challenges. This does no more harm than "Iaksa" for "laksa", which the owner has accepted.

### For the owner to decide
I saw each of these. They follow the rules as they're written, but could hurt someone.
1. **A split vote can give a ballot away too.** On a roll of three, Ann votes for Otah and Bo for Laksa, and the owner closes. Ann sees 1–1 and that just the two of them voted, so she knows Bo's choice. Whoever is alone on a side learns everyone else's in that way. The ballot warns only of "a one-sided result". Should it warn of this too?
2. **A proposer can withdraw after a bad tasting, until the vote is opened.** The day after Otah's tasting, Bo's note says that Laksa is far better, and Ann withdraws. His note goes, and Laksa gets no defense and no rest. Rule 9 says "tasted", but the app only knows when the vote opened. Should only an owner withdraw from the tasting's day on?
3. **A leaver's challenge stays once its vote is open,** which is the open question in NOTES.md. The owner disables Ann, and is told nothing of it. Laksa stays taken, for up to a week if too few vote. With enough ballots, counting Ann's own, Otah went on the menu after its cook had left. Should the owner at least be told?
4. **An owner can change the menu alone.** In a crew of five, the owner disables the others, opens a vote with a roll of one, enables them again, and wins 1–0. The crew can see that roll, but nothing stops it.
5. **On a slow line, a quick change of mind can be dropped.** Ann presses Otah, Laksa and Otah again before the first is saved. The third press is ignored, so her ballot is for Laksa. The screen does then mark Laksa.
