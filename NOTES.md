# Notes

## Open questions
There are none.

## Rules that always hold
1. Once the owner has opened the menu, it never changes size.
2. From then on, a dish gets on only by beating the dish that it named, and takes that dish's number. A dish comes off only by losing.
3. A challenger wins only with more votes than the incumbent. A tie keeps the incumbent.
4. A dish that survives can't be challenged for thirty days.
5. A dish is in only one open challenge, on either side, even when two people propose at the same moment.
6. A challenge sets a dish that's off the menu against one that's on it, in the name of whoever proposed it. Its dishes never change, and stay on and off the menu until it ends.
7. Nobody votes before the tasting, or once the vote has finished. Only those on its roll may vote. Each has one ballot, which only they can cast or change.
8. Only an owner finishes a vote, by closing it or by ending it with no result. A result is the count of its ballots. Neither kind of finish is ever changed or removed.
9. A challenge that has been tasted, which means that its vote has opened, can't be withdrawn, even by disabling its proposer.
10. No two dishes have the same name, and no dish is renamed, since that would change the menu with no vote.
11. Nobody is shown another person's ballot, or the score of a vote that's open or had no result, not even an owner. The final score is public and the crew see who voted, so a one-sided result gives ballots away, and anyone who is alone on a side can tell how the rest voted. Voters are told both before they vote.
12. A vote changes the menu, or gives a defense, only with the ballots that it needs, all from people on its roll. It needs more than half of the roll that it opened with, and that number never changes. An owner can always close a vote that has them.
13. Only the family or an owner change a dish's price, description or picture.
14. A tasting note is in its author's name and is never edited. Only its author removes it, unless its challenge is withdrawn.
15. Nobody takes a name that someone else has, or one that shows nothing.
16. Only an owner invites someone, sends an invitation again, withdraws one, or disables or enables anyone, whether or not a vote is open. An owner who is demoted loses that at once.
17. A vote opens with a roll of tasters, which has more than half of the crew and nobody else. Here the crew are those who can sign in at that moment, so nobody who's disabled or only invited.
18. Only an owner adds to a roll, only from the crew, and only while its vote is open. Nobody ever comes off a roll. Visitors never see one.
19. From 168 hours after a vote opens, an owner can always finish it, in exactly one way: by a close if it has enough ballots, and with no result if it hasn't. Until then it can only be closed. Nothing happens by itself.
20. A vote with no result leaves the menu as it is, gives no defense and no rest, and frees both dishes at once.
21. Disabling someone, whatever their role, withdraws each challenge that they proposed and that hasn't been tasted. It never withdraws one that someone else proposed.
22. A disabling and its withdrawals are saved together or not at all.
23. Once a voter's presses have been answered, their ballot is for the dish that they pressed last, unless they were told that it wasn't saved. A dish is marked only once the server has that ballot.
24. Opening a screen by its address never panics, and a challenge's arrives drawn at every stage.
25. Every date and time on a screen is Singapore's, wherever the reader is.

A vote that was opened before there were rolls has none, and is the exception to rules 7, 12 and 17 to 19. Everyone may vote in it, an owner can close it once it has one ballot, and it can't be ended with no result. A proposal from then gets its roll when its vote opens.

## Other rules
Each kind of person may also do all that's listed above them.

| Who | May |
|-|-|
| A visitor | See the menu, and every dish with its record, its scores and when it can be challenged. They see no person's name, roll, pitch or note |
| A helper | See the challenges, their rolls and who has voted. Propose, write tasting notes, and vote if they're on the roll. Move the tasting of their own proposal, or withdraw it |
| Family | Move any tasting, and tick who tasted both dishes, which opens the vote. Edit a dish's price, description and picture. See the crew's addresses and roles |
| An owner | Set up and open the menu, edit the signboard, withdraw any proposal, add to a roll, close or end votes, give roles, and invite, disable and enable people |

- Nobody joins without an invitation, since every account counts toward the crew and can be put on a roll. Invitations that the family sent under an earlier release still work, and the accounts that they made or disabled stay as they are.
- An owner who is demoted while their call is under way is told "You don't have permission to do that", and not that only the owner can.
- Until the menu is open, only an owner sees the list of first dishes. It needs at least one, and they're numbered in the order that they were added.
- Two names, of dishes or of people, are the same if they differ only in case, spaces, hyphens, the usual apostrophes and quotation marks, characters that can't be seen, or the form of a letter, such as a Chinese keyboard's wide "Ｌ". Accents count.
- Such a name is refused if it has nothing but those spaces, marks and unseen characters, or has a character that changes the direction of text. Nor may it mix English letters with Cyrillic, Greek, Armenian, Cherokee, Coptic or Lisu ones, which look like them.
- Someone who is disabled or only invited keeps their name, so withdraw a mistyped invitation before sending another. An owner that ADMIN_EMAIL adds is "Owner", or if that's taken, "Owner 2" and so on.
- No name makes a screen wider than a phone of 390 pixels. A long one wraps, and a dish's stays whole on the menu, the challenge and the ballot. The exception is a name that a browser takes for one enormous letter, such as thirty joined emoji, which can't wrap and is cut off at the edge.
- A name may run right to left, as in Arabic script, and is drawn where an English one would be. So read from left to right, each challenger comes just before its own incumbent.
- A price is from $0.01 to $999.99.
- A tasting is planned for a day from today to 60 days on. The family can open the vote before or after that day, and nothing happens by itself when it passes.
- A withdrawn challenge leaves no record and gives no rest. Its notes go with it, and so does its challenger, if that was new. It's the same whether it's withdrawn by hand or by disabling its proposer.
- If a disabling would withdraw anything, the owner is asked first. The question names each challenge, as in "Otah vs Laksa", and says that its notes go too. Cancelling changes nothing. With nothing to withdraw, Disable works at once.
- What's withdrawn is decided as the disabling is saved. So a challenge that's proposed while the owner reads the question goes too, and one whose vote opens meanwhile stays.
- Enabling someone brings nothing back, and changing a role withdraws nothing. Someone who was disabled under an earlier release keeps their proposals, until an owner withdraws them or disables that person again.
- A dish's defenses are the votes that it has survived as the incumbent, over all of its spells on the menu.
- The list to tick starts with nobody ticked, and the opener needn't be on it. Someone named twice counts once. A roll that's too short is refused with the number that's needed, and the ticks stay.
- Adding someone who is already on the roll changes nothing. It's refused if they've been disabled since, and they stay on it.
- Someone who isn't on the roll gets no ballot and no reminder, and is told that the owner can add them. An owner is told "you can add yourself".
- The ballot's buttons are off until the page's script has come. A dish whose ballot is on its way shows as busy, and can be pressed again. In an outage of over 30 seconds the page stops trying and says so, until a later press is saved.
- An added taster's ballot counts toward the number that's needed, and so does one whose voter is disabled before the close.
- While a vote is short, the crew see how many more ballots it needs, and from when it can be ended. An owner's button to close it is off, and a close is refused with that number.
- Before a close or an ending, an owner is told who on the roll hasn't voted, even if they're disabled, and which of the crew aren't on it.
- A finished vote shows its own roll, and who on it voted.
- A vote with no result is listed among the results as "No result: too few voted", with its date and no score. Its notes stay, and its challenger stays in Records and may make a comeback.
- Tasting notes can be written at any stage. Each shows the minute in which it was written, as in "2 Mar 2027, 1:00am".
- The Challenges screen lists the latest ten results. A dish's own screen has all of its results.

### Decided by the owner
- A leaver's challenge stays once its vote has opened, and the owner isn't told. It goes on until an owner closes it or ends it with no result.
- "Tasted" means that the vote has opened. Until then a proposer may withdraw, even after the tasting's day.
- An owner is trusted with the crew, even though disabling people can make a roll of one.
- Every ballot counts toward the number that's needed, even if its dish then loses.
- A proposed dish's name is public at once.
- The final score stays public, though it can give ballots away.
- A vote that has enough ballots needn't wait for everyone, and an owner may close it without being on its roll.
- Only an owner sends a lost invitation again. "Forgot your password?" sends nothing to an address that's only invited. It answers the same for every address, and tells everyone that only the owner can.
- Thirty days is 720 hours from the close, so the app shows a time with the date.
- The time from which a vote can be ended is shown rounded up to the minute, as the end of a rest is. So a vote that opens twenty seconds after 3pm shows 3:01pm.
- A challenger that wins gets no rest, and its win isn't a defense. A dish that lost may try again at once, and keeps its record.
- Some different names look alike, and no owner approves new ones. README.md gives that and the other known limits.
- Twins that an earlier release saved stay separate dishes, each with its own record. So both can be on the menu, or in open challenges, at once, which is the one exception to rule 10.
- A person may have fifty notes on a challenge, and needs a name of their own. People who already share a name keep it until one of them changes it.
- A note, a reason or the signboard may be nothing but unseen characters, and then shows as blank.
