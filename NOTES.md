# Notes
README.md explains the words that are used here, such as crew, roll and rest.

## Open questions
There are none.

## Rules that always hold
1. **The menu.** Once an owner has opened it, it never changes size. A dish gets on only by getting more votes than the dish that it named, and takes that dish's number. A dish comes off only by losing, so a tie keeps the incumbent.
2. **The rest.** A dish that survives can't be challenged for thirty days, which is 720 hours from the close.
3. **A challenge** sets a dish that's off the menu against one that's on it, in the name of whoever proposed it. Its dishes never change, and stay off and on the menu until it ends. A dish is in only one open challenge, on either side, even when two people propose at the same moment.
4. **Withdrawing.** A challenge can be withdrawn only until its vote opens, whether or not its tasting's day has passed. Disabling someone, whatever their role, withdraws each such challenge that they proposed, and no other. The disabling and its withdrawals are saved together or not at all.
5. **A vote** goes through these steps, and nothing happens by itself.
   - It opens with a roll, which has more than half of the crew at that moment, and nobody else. While it's open, an owner may add any of the crew. Nobody else adds to a roll, and nobody ever comes off one.
   - Only those on the roll vote, and only while the vote is open. Each has one ballot, which only they can cast or change.
   - It needs ballots from more than half of the roll that it opened with, and that number never changes.
   - Only an owner finishes it, and that's never changed or undone. They can always close a vote that has enough ballots, and its result is their count. From 168 hours after it opened, they can always end one that has too few, with no result. Neither is allowed at any other time.
   - A vote with no result leaves the menu as it is, gives no defense and no rest, and frees both dishes at once.
   - A vote that was opened before there were rolls has none. Everyone may vote in it, it needs one ballot, and it can't be ended with no result.
6. **Privacy.** Nobody is shown another person's ballot, or the score of a vote that's open or had no result, not even an owner. Visitors never see a roll. The final score is public and the crew see who voted, so voters are first warned that a one-sided result gives ballots away, and that anyone who is alone on a side can tell how the rest voted.
7. **A dish** is never renamed, since that would change the menu with no vote. Only the family or an owner change its price, description or picture.
8. **Names.** No dish takes another dish's name, no person takes another person's, and no name shows nothing. Twins that an earlier release saved stay separate dishes, each with its own record and challenges. People who already share a name keep it until one of them changes it.
9. **A tasting note** is in its author's name and is never edited. Only its author removes it, unless its challenge is withdrawn. A person may write fifty on a challenge.
10. **The crew.** Nobody joins without an invitation. Only an owner invites someone, sends an invitation again, withdraws one, gives a role, or disables or enables anyone, whether or not a vote is open. An owner who is demoted loses that at once.
11. **The ballot on the screen.** Once a voter's presses have been answered, their ballot is for the dish that they pressed last, unless they were told that it wasn't saved. A dish is marked only once the server has that ballot.
12. **Every screen** opens by its address with no panic, and a challenge's arrives drawn at every stage. Every date and time is Singapore's, wherever the reader is.

## Other rules
Each kind of person may also do all that's listed above them.

| Who | May |
|-|-|
| A visitor | See the menu, and every dish with its record, its scores and when it can be challenged. That includes a dish that has only just been proposed. They see no person's name, pitch or note |
| A helper | See the challenges, their rolls and who has voted. Propose, write tasting notes at any stage, and vote if they're on the roll. Move the tasting of their own proposal, or withdraw it |
| Family | Move any tasting, and tick who tasted both dishes, which opens the vote. Edit a dish's price, description and picture. See the crew's addresses and roles |
| An owner | Set up and open the menu, edit the signboard, withdraw any proposal, add to a roll, finish a vote even if they aren't on its roll, and change the crew |

### Dishes and proposals
- Until the menu is open, only an owner sees the list of first dishes. It needs at least one, and they're numbered in the order that they were added.
- A price is from $0.01 to $999.99.
- A dish's defenses are counted over all of its spells on the menu. A challenger that wins gets no rest, and its win isn't a defense. A dish that lost may try again at once, and keeps its record.
- A tasting is planned for a day from today to 60 days on. The family can open the vote before or after that day, and if it's before, the tasting's day becomes that of the opening.
- A withdrawn challenge leaves no record and gives no rest. Its notes go with it, and so does its challenger, if that was new.

### Votes
- The list to tick starts with nobody ticked, and the opener needn't be on it. Someone named twice counts once. A roll that's too short is refused with the number that's needed, and the ticks stay.
- Adding someone who is already on the roll changes nothing, and is refused if they've been disabled since.
- Someone who isn't on the roll gets no ballot and no reminder, and is told that the owner can add them. An owner is told "you can add yourself".
- The ballot's buttons are off until the page's script has come. A dish whose ballot is on its way shows as busy, and can be pressed again. In an outage of over 30 seconds the page stops trying and says so, until a later press is saved.
- Every ballot counts toward the number that's needed, whichever dish it's for. That includes an added taster's, and one whose voter has since been disabled.
- While a vote is short, the crew see how many more ballots it needs, and from when it can be ended. An owner's button to close it is off, and a close is refused with that number.
- Before a close or an ending, an owner is told who on the roll hasn't voted, even if they're disabled, and which of the crew aren't on it.
- A finished vote shows its own roll, and who on it voted.
- A vote with no result is listed among the results as "No result: too few voted", with its date and no score. Its notes stay, and its challenger stays in Records and may make a comeback.
- The Challenges screen lists the latest ten results. A dish's own screen has all of its results.

### People
- An owner is trusted with the crew, even though disabling people can make a roll of one.
- "Forgot your password?" sends nothing to an address that's only invited. It answers the same for every address, and tells everyone that only the owner can send an invitation again.
- If a disabling would withdraw anything, the owner is asked first. The question names each challenge, as in "Otah vs Laksa", and says that its notes go too. It doesn't mention one whose vote has opened. With nothing to withdraw, Disable works at once.
- What's withdrawn is decided as the disabling is saved. So a challenge that's proposed while the owner reads the question goes too, and one whose vote opens meanwhile stays.
- Enabling someone brings nothing back, and changing a role withdraws nothing. Someone who was disabled under an earlier release keeps their proposals, until an owner withdraws them or disables that person again.
- An owner who is demoted while their call is under way is told "You don't have permission to do that", and not that only the owner can.

### Names, text and times
- Two names, of dishes or of people, are the same if they differ only in case, spaces, hyphens, the usual apostrophes and quotation marks, characters that can't be seen, or the form of a letter, such as a Chinese keyboard's wide "Ｌ". Accents count.
- Such a name is refused if it has nothing but those spaces, marks and unseen characters, or has a character that changes the direction of text. Nor may it mix English letters with Cyrillic, Greek, Armenian, Cherokee, Coptic or Lisu ones, which look like them. A note, a reason or the signboard may be nothing but unseen characters, and then shows as blank.
- Someone who is disabled or only invited keeps their name, so withdraw a mistyped invitation before sending another. An owner that ADMIN_EMAIL adds is "Owner", or if that's taken, "Owner 2" and so on.
- No name makes a screen wider than a phone of 390 pixels. A long one wraps, and a dish's stays whole on the menu, the challenge and the ballot. The exception is a name that a browser takes for one enormous letter, such as thirty joined emoji, which can't wrap and is cut off at the edge.
- A name may run right to left, as in Arabic script, and is drawn where an English one would be. So read from left to right, each challenger comes just before its own incumbent.
- A note shows the minute in which it was written, as in "2 Mar 2027, 1:00am". The end of a rest, and the time from which a vote can be ended, are rounded up to the minute. So a vote that opens twenty seconds after 3pm shows 3:01pm.
