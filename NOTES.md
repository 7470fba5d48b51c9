# Notes

## What must always hold
1. Opponents and hints never peek. A move depends only on that opponent's own cards and on what everyone has seen. A hint, in play or in the replay, depends only on my own cards and on what everyone had seen by then.
2. The hands that an opponent imagines fit what's been seen. A player who has failed to follow a suit is never imagined holding it.
3. I'm never shown an opponent's card until it's played or the hand is over.
4. Every hand is a fresh deal of the whole deck, and no card is ever lost, doubled or moved to another player's hand.
5. Everyone plays fair: in turn, from their own hand, following suit if they can. The highest card of the suit led takes the trick.
6. Only a trick's winner rewrites, once for each trick, and changes just one rule's suit, rank or value.
7. The preview tells the truth. It lists every rewrite I may make, and each moves the scores just as shown.
8. My final score is what the posted rules say my captured cards are worth, and the tally shows it card by card. The game goes to the highest total of its four hands.
9. The hand keeps moving. An opponent always comes up with a legal move, and doesn't keep me waiting.
10. Each opponent plays with the temperament that the table shows. The rival that it watches is the one who leads the game, counting earlier hands.
11. When an opponent imagines what follows a move, nobody there passes up a rewrite that gains them more on the other three.
12. No opponent passes up a win of the game at its last rewrite. It takes a rewrite that wins alone, or failing that, one that shares the win. Among those, or among all if there's neither, its temperament chooses, and a tie goes to the lowest rule and then its topmost line. No earlier move of an opponent's counts on this, and nor does a hint.
13. Enter makes only the move that the screen shows as selected. After a choice that was refused, it makes none until I choose again.
14. When the seventh rewrite is mine and my last card is sure to take the last trick, no rewrite ends better than the hint, if I follow the hints afterward. A remark there gives the true difference.
15. The replay shows the hand just as it was played. Looking back changes nothing: not the game, not my selection, not my place in the final tally, and not what anyone plays next. Nor does a hint change the game.

## Other rules
### The game
- You lead the first hand, and the first lead moves clockwise with each hand.
- Two rules may cover the same cards, and even be identical.
- Players who tie for the highest score share the hand or the game.
- An opponent always makes the same move in the same position, so the same seed and the same moves from you give the same game.

### Choosing
- Each of your turns begins with the first choice selected.
- A preview counts only the cards that have been captured. The cards in your hand show what they'd be worth, too.
- The sidebar keeps the selected rewrite's effect while the tally or the help is open, unless the help was opened from the replay.
- A refused digit clears the selection, and the status line gives the reason:
  - For a card that you can't play, it's "You can't play the Q♠. Follow hearts ♥."
  - For a digit from 1 to 8 that's beyond your last card, it's "You have no card 7."
  - For the wet rule, it's "Rule 4 is wet ink. Pick another."
- 9, 0, and 5 to 8 in the rewrite menu are ignored like any other key, so the selection stays.
- The latest reason or hint stays in the status line until you choose again or move, even after a visit to the tally, the replay or the help.
- While nothing is selected, no card is raised. The menu stays on the rule that it showed, with each line's shifts and no line marked. The sidebar has no arrow, and your cards show their worth by the posted rules.
- From no selection, → selects the first card that you may play, and ← the last. In the menu, ↓ selects the first line of the rule that's shown and ↑ the last, and ← and → go to that rule's neighbor.

### Hints
- h works only at the table. The status is like "Hint: play the 8♣." or "Hint: make rule 2 Diamonds ♦ +2."
- A hint is a selection like any other: it ends a refusal, the menu turns to its rule, the sidebar previews it, and the arrows go on from it.
- Apart from a last rewrite of yours, a hint imagines every later move as an opponent does. Remarks are weighed the same way.
- A tie goes to the leftmost card, or to the lowest rule and then its topmost line. The same position always gives the same hint.
- A hint, a step and a remark word a rule as the menu does, as in "make rule 4 The Q♠ +10".

### The replay
- Step 0 is the deal, and each card and each rewrite is a step, so a whole hand's last is 40.
- r works on anyone's turn and in any pause. In the help, and in the tally that t opens, it does nothing.
- A step shows the cards that everyone still holds, in the order of your hand, and the trick so far. A finished trick stays in view for its rewrite.
- Face-down cards come after the others, so that their places give nothing away.
- The sidebar is as it stood just after that step, with no preview of a selected rewrite, and stays so while the help is open. Leaving the help returns to the same step.
- The status is "The deal.", or like "Trick 1: Vex plays the 7♣." or "Trick 1: Otto makes rule 3 Nines +2."
- A move of yours has a remark if the hint's average lead was higher by 1 or more before rounding, whether or not you asked: "The hint was to play the K♠, about 6 better." It's rounded to the nearest point, a half up.
- The arrows stay put where there's no step to go to. Keys other than those, r, Esc, ? and q do nothing, and it never moves by itself.
- No key keeps you waiting more than a second.

### The tally and the terminal
- The final tally keeps its player, its selected row and how far it's scrolled through the replay, the help or a terminal that's too small. Each hand's opens at the top of your own cards, and so does the tally that t opens.
- The game waits while the help, the tally or the replay is open, or the terminal is smaller than 80 by 24. A pause that was interrupted starts over.
- Esc and a key right behind it work as they do when pressed slowly. So Alt with a key counts as Esc and that key.
- q quits at once, and nothing is saved. It exits with 0, and Ctrl-C with 130.
