# Notes

## Open questions about the spec
None.

## What must always hold
1. Opponents never peek. What they do depends only on their own cards and on what everyone has seen.
2. The hands that an opponent imagines fit what's been seen. A player who has failed to follow a suit is never imagined holding it.
3. My final score is what the posted rules say my captured cards are worth, and the tally shows it card by card.
4. The preview tells the truth. It lists every rewrite I may make, and each moves the scores just as shown.
5. Only a trick's winner rewrites, once for each trick, and changes just one rule's suit, rank or value.
6. Everyone plays fair: in turn, from their own hand, following suit if they can. The highest card of the suit led takes the trick.
7. The hand keeps moving. An opponent always comes up with a legal move, and doesn't keep me waiting.
8. The game goes to the highest total of its four hands.
9. Every hand is a fresh deal of the whole deck, and no card is ever lost, doubled or moved to another player's hand.
10. Each opponent plays with the temperament that the table shows. The rival that it watches is the one who leads the game, counting earlier hands.
11. When the last choice that I asked for was refused, Enter makes no move until I choose again.
12. Enter makes only the move that the screen shows as selected.
13. When an opponent imagines what follows a move, nobody there passes up a rewrite that gains them more on the other three.
14. A hint never peeks. In play or in the replay, it depends only on my own cards and on what everyone had seen by then.
15. I'm never shown an opponent's card until it's played or the hand is over.
16. The replay shows the hand just as it was played, and neither it nor a hint changes the game.
17. Looking back changes nothing: not the game, not my selection, not my place in the final tally, and not what anyone plays next.
18. When the seventh rewrite is mine and my last card is sure to take the last trick, no rewrite ends better than the hint, if I follow the hints afterward. A remark there gives the true difference.
19. No opponent passes up a win of the game at its last rewrite.

## Other rules
- The last trick's winner rewrites too, and the hand is scored after that.
- A winner can't pass.
- At the fourth hand's last rewrite, an opponent takes one that wins it the game alone, or failing that, one that shares the win. Among those, or among all if there's neither, its temperament chooses, and a tie goes to the lowest rule and then its topmost line. No earlier move of an opponent's counts on this, and nor does a hint.
- The rule that was rewritten last is wet ink, and off the menu for one trick. Otherwise two players could spend a hand flipping hearts back and forth.
- You lead the first hand, and the first lead moves clockwise with each hand. A trick's winner leads the next trick.
- Each of your turns begins with the first choice selected.
- On your turn, these digits are refused. Each clears the selection, and the status line says why:
  - A card that you can't play: "You can't play the Q♠. Follow hearts ♥."
  - A digit from 1 to 8 that's beyond your last card: "You have no card 7."
  - The wet rule: "Rule 4 is wet ink. Pick another."
- 9, 0, and 5 to 8 in the rewrite menu are ignored like any other key, so the selection stays.
- The latest reason stays until you select something, even after a visit to the tally, the replay or the help.
- While nothing is selected, no card is raised. The menu stays on the rule that it showed, with each line's shifts and no line marked. The sidebar has no arrow, and your cards show their worth by the posted rules.
- From no selection, → selects the first card that you may play, and ← the last. In the menu, ↓ selects the first line of the rule that's shown and ↑ the last, and ← and → go to that rule's neighbor.
- h works only on your turn at the table. It selects the move with the greatest average lead at the end of this hand, and makes no move. Your lead is your game total less the highest of the other three.
  - Wherever it looks ahead to a last rewrite of yours, it counts on your making the one that it would then advise. It imagines every other later move as an opponent does. Remarks are weighed the same way.
  - A tie goes to the leftmost card, or to the lowest rule and then its topmost line. The same position always gives the same hint.
  - The status is "Hint: play the 8♣." or "Hint: make rule 2 Diamonds ♦ +2." It stays until you choose again or move, even after a visit to the tally, the replay or the help.
  - It's a selection like any other: it ends a refusal, the menu turns to its rule, the sidebar previews it, and the arrows go on from it.
- r opens the replay of this hand's steps so far. Step 0 is the deal, and each card and each rewrite is a step, so a whole hand's last is 40.
  - From the table, on anyone's turn and in any pause, it always opens at the latest step. From the final tally it always opens at step 0. In the help, and in the tally that t opens, r does nothing.
  - r or Esc returns to the final tally, or to the table with the same selection, hint or refusal. A pause that was interrupted starts over, as it does after the tally or the help.
  - A step shows the cards that everyone still holds, in the order of your hand, and the trick so far. A finished trick stays in view for its rewrite.
  - The cards that an opponent hasn't played yet are face down. They come after the others, so that their places give nothing away.
  - The sidebar is as it stood just after that step, with no preview of a selected rewrite, and stays so while the help is open. Leaving the help returns to the same step.
  - The status is "The deal.", or like "Trick 1: Vex plays the 7♣." or "Trick 1: Otto makes rule 3 Nines +2."
  - A move of yours has a remark if the hint's average lead was higher by 1 or more before rounding, whether or not you asked: "The hint was to play the K♠, about 6 better." It's rounded to the nearest point, a half up.
  - The arrows stay put where there's no step to go to. Keys other than those, r, Esc, ? and q do nothing, and it never moves by itself.
  - No key keeps you waiting more than a second.
- The final tally keeps its player, its selected row and how far it's scrolled through the replay, the help or a terminal that's too small. Each hand's opens at the top of your own cards, and so does the tally that t opens.
- A hint, a step and a remark word a rule as the menu does, as in "make rule 4 The Q♠ +10".
- Players who tie for the highest score share the hand or the game.
- Two rules may cover the same cards, and even be identical.
- A preview counts only the cards that have been captured. The cards in your hand show what they'd be worth, too.
- The sidebar keeps the selected rewrite's effect while the tally or the help is open, unless the help was opened from the replay.
- The game waits while the help, the tally or the replay is open, or the terminal is smaller than 80 by 24.
- Esc and a key right behind it work as they do when pressed slowly. So Alt with a key counts as Esc and that key.
- q quits at once, and nothing is saved. It exits with 0, and Ctrl-C with 130.
- After the fourth hand, n starts a new game with new cards.
- An opponent always makes the same move in the same position, so the same seed and the same moves from you give the same game.
