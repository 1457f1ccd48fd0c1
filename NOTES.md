# Notes

## Open questions
This says what the app does until the owner decides otherwise.

- **May someone who has lost their invitation ask for it again themselves?** No. "Forgot your password?" sends nothing to an address that's only invited. It answers the same for every address, and tells everyone that only the owner can send an invitation again. The alternative is to let it send a new link, but then anyone who types the address could end the first one.

## Rules that always hold
1. Once the owner has opened the menu, it never changes size.
2. From then on, a dish gets on only by beating the dish that it named, and takes that dish's number. A dish comes off only by losing.
3. A challenger wins only with more votes than the incumbent. A tie keeps the incumbent.
4. A dish that survives can't be challenged for thirty days.
5. A dish is in only one open challenge, on either side, even when two people propose at the same moment.
6. A challenge sets a dish that's off the menu against one that's on it, in the name of whoever proposed it. Its dishes never change, and stay on and off the menu until it ends.
7. Nobody votes before the tasting or after the close. Everyone has one vote, which only they can cast or change.
8. Only an owner closes a vote. The result is the count of its ballots, and is never changed or removed.
9. A challenge that has been tasted can't be withdrawn.
10. No two dishes have the same name, and no dish is renamed, since that would change the menu with no vote.
11. Nobody is shown another person's ballot, and nobody is shown the score before the close, not even an owner. The final score is public and the crew see who voted, so a one-sided result gives ballots away. Voters are told that before they vote.
12. A vote that nobody has voted in stays open. An owner can always close any other.
13. Only the family or an owner change a dish's price, description or picture.
14. A tasting note is in its author's name and is never edited. Only its author removes it, unless its challenge is withdrawn.
15. Nobody takes a name that someone else has, or one that shows nothing.
16. Only an owner invites someone, sends an invitation again, withdraws one, or disables or enables anyone, whether or not a vote is open. An owner who is demoted loses that at once.

## Other rules
Each kind of person may also do all that's listed above them.

| Who | May |
|-|-|
| A visitor | See the menu, and every dish with its record, its scores and when it can be challenged. They see no person's name, pitch or note |
| A helper | See the challenges and who has voted. Propose, vote and write tasting notes. Move the tasting of their own proposal, or withdraw it |
| Family | Move any tasting, and say that it has been held, which opens the vote. Edit a dish's price, description and picture. See the crew's addresses and roles |
| An owner | Set up and open the menu, edit the signboard, withdraw any proposal, close votes, give roles, and invite, disable and enable people |

- Nobody joins without an invitation, since every account is a vote. Invitations that the family sent under an earlier release still work, and the accounts that they made or disabled stay as they are.
- An owner who is demoted while their call is under way is told "You don't have permission to do that", and not that only the owner can.
- Dates and times are Singapore's, wherever the reader is.
- Until the menu is open, only an owner sees the list of first dishes. It needs at least one, and they're numbered in the order that they were added.
- Two names, of dishes or of people, are the same if they differ only in case, spaces, hyphens, apostrophes or quotation marks of any kind, characters that can't be seen, or the form of a letter, such as a Chinese keyboard's wide "Ｌ". Accents count.
- Such a name is refused if it has nothing but those spaces, marks and unseen characters, or has a character that changes the direction of text. Nor may it mix English letters with Cyrillic, Greek, Armenian, Cherokee, Coptic or Lisu ones, which look like them.
- Someone who is disabled or only invited keeps their name, so withdraw a mistyped invitation before sending another. An owner that ADMIN_EMAIL adds is "Owner", or if that's taken, "Owner 2" and so on.
- No name makes a screen wider than a phone of 390 pixels. A long one wraps, and a dish's stays whole on the menu, the challenge and the ballot. The exception is a name that a browser takes for one enormous letter, such as thirty joined emoji, which can't wrap and is cut off at the edge.
- A price is from $0.01 to $999.99.
- A tasting is planned for a day from today to 60 days on. The family can open the vote before or after that day, and nothing happens by itself when it passes.
- A withdrawn challenge leaves no record and gives no rest. Its notes go with it, and so does its challenger, if that was new.
- A dish's defenses are the votes that it has survived as the incumbent, over all of its spells on the menu.
- A ballot still counts if its voter is disabled before the close.
- Tasting notes can be written at any stage.
- The Challenges screen lists the latest ten results. A dish's own screen has all of its results.

### Decided by the owner
- A vote needn't wait for everyone. The owner is told who hasn't voted, and may close it anyway.
- Thirty days is 720 hours from the close, so the app shows a time with the date.
- A challenger that wins gets no rest, and its win isn't a defense. A dish that lost may try again at once, and keeps its record.
- Some different names look alike, and no owner approves new ones. README.md gives that limit.
- Twins that an earlier release saved stay separate dishes, each with its own record. So both can be on the menu, or in open challenges, at once, which is the one exception to rule 10.
- A person may have fifty notes on a challenge, and needs a name of their own. People who already share a name keep it until one of them changes it.
- A note, a reason or the signboard may be nothing but unseen characters, and then shows as blank.
