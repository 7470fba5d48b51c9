# Reviews

## 2027-01-06, after "Let me look back during a hand"
**No bug found.** To "play plainly" is to leave the help, press Enter at each choice, and press n after a hand. Scores are in the order You, Mags, Otto, Vex.

### For the owner to decide
1. **Should the replay keep your place in the final tally?** With `--seed 13`, play hand 1 plainly, and press 4. The tally shows "Vex: 4 cards, worth +12". After r and r it shows "You: 20 cards, worth +3". A list that was scrolled goes back to its top, and the help turns the tally to your own cards too. Rule 17 says that looking back changes nothing, "not my selection". If that covers the tally's player and row, this is a small bug. I took it to mean the card or rewrite, as it does everywhere else.
2. **May an opponent pass up a sure win of the game?** With `--seed 49`, play all four hands plainly. The game's last move is "Mags makes rule 2 Clubs ♣ +3", and she loses, at -12, +52, +57, +51. Making rule 1 Diamonds ♦ +2 would have won, at -12, +46, +37, +45. She does likewise with seed 52, and those are the only two of seeds 0 to 119. It fits "greedy", since she scores more, but it changes who wins and may look like a blunder.

### What I tried
All of it was on the built program, in a real terminal.
- Seeds 0 to 23, for four hands and the first of a new game, with random choices, refused digits and hints. A separate model checked every step of each replay (turns, following suit, winners, rewrites, wet ink, hands, scores and totals), each line of the final tallies, and the winners. For each hand's last rewrite, it also worked out the remark, or the opponent's best choice by its temperament. All agreed.
- The same games again, looking back 60 times in each hand, with stray keys and the help inside the replay. They went just the same, and the latest step never showed an opponent's unplayed card (the open question in NOTES.md).
- Seeds 0 to 119 played plainly. Every game reached its end.
- r before the first card, after a hint or a refusal, and left open for ten seconds on an opponent's turn. A thousand presses at once of r, of h, or of the replay's arrows took under 0.3 s.
- A tally of no cards and one of all 32, and the longest menu and rule at 80 by 24. Resizing an open replay, from 1 by 1 to 1,000 by 500. Keys took about 0.1 s at most at 400 by 120. At 1,000 by 500, h took 1.3 s, counting the time to read the screen back.
- The largest seed and those out of range, no terminal, no color, Ctrl-Z and back, Ctrl-C, and closing the terminal.
