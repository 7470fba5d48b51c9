# Reviews

## 2027-01-06, after "Let me look back during a hand"
**No bug found.** To "play plainly" is to leave the help, press Enter at each choice, and press n after a hand. Scores are in the order You, Mags, Otto, Vex.

### For the owner to decide
1. **Should the replay keep your place in the final tally?** With `--seed 13`, play hand 1 plainly, and press 4. The tally shows "Vex: 4 cards, worth +12". After r and r it shows "You: 20 cards, worth +3". A list that was scrolled goes back to its top, and the help turns the tally to your own cards too. Rule 17 says that looking back changes nothing, "not my selection". If that covers the tally's player and row, this is a small bug. I took it to mean the card or rewrite, as it does everywhere else.
2. **May an opponent pass up a sure win of the game?** With `--seed 49`, play all four hands plainly. The game's last move is "Mags makes rule 2 Clubs ♣ +3", and she loses, at -12, +52, +57, +51. Making rule 1 Diamonds ♦ +2 would have won, at -12, +46, +37, +45. She does likewise with seed 52, and those are the only two of seeds 0 to 119. It fits "greedy", since she scores more, but it changes who wins and may look like a blunder.

### What I tried
All of it was on the built program, in a real terminal.
- Seeds 0 to 23, for four hands and the first of a new game, with random choices, refused digits and hints. A separate model checked every step of each replay (turns, following suit, winners, rewrites, wet ink, hands, scores and totals), each line of the final tallies, and the winners. For each hand's last rewrite, it also worked out the remark, or the opponent's best choice by its temperament. All agreed.
- The same games again, looking back 60 times in each hand, with stray keys and the help inside the replay. They went just the same, and the latest step never showed an opponent's unplayed card (the open question in NOTES.md).
- Seeds 0 to 119 played plainly. Every game reached its end.
- r before the first card, after a hint or a refusal, and left open for ten seconds on an opponent's turn. A thousand presses at once of r, of h, or of the replay's arrows took under 0.3 s.
- A tally of no cards and one of all 32, and the longest menu and rule at 80 by 24. Resizing an open replay, from 1 by 1 to 1,000 by 500. Keys took about 0.1 s at most at 400 by 120. At 1,000 by 500, h took 1.3 s, counting the time to read the screen back.
- The largest seed and those out of range, no terminal, no color, Ctrl-Z and back, Ctrl-C, and closing the terminal.

## 2027-01-06, a second review of the same program
**No bug found**, though the first question below comes close. The two questions above are still open.

### For the owner to decide
1. **May the coach fault a move that's certain to do better than its hint?** With `--seed 233`, play plainly until your rewrite after trick 7 of hand 2. You'll lead the only diamond left, so the last trick and rewrite are yours, and nothing is left to chance.
   - The hint is "make rule 2 Spades ♠ -1". Following it and the later hints gives totals of +23, +15, +12, +58, so you're 35 behind.
   - Make rule 4 The Q♣ +10 instead, and then follow the hints. The totals are +23, +24, +12, +49, so you're 26 behind. That's **9 better** than the hint, yet step 35 of the replay says "The hint was to make rule 2 Spades ♠ -1, about 14 better."
   - Likewise with `--seed 227`, after trick 7 of hand 1. The hint, The 8♦ +5, leaves you 6 ahead, and rule 2 Clubs ♣ +3 leaves you 12 ahead, but the hint is called "about 2 better".

   In plain games with seeds 120 to 299, you had the seventh rewrite and a sure last trick 33 times, and in 6 of those the hint fell short, by 1 to 9 points. If "the greatest average lead" in NOTES.md assumes that you go on following the hints, this is a bug. I didn't count it, since the coach's ticket says that it "reasons as an opponent does". By rule 13, it then imagines you taking the last rewrite that gains most on all three others, and not the one that it will advise. A separate model of that gave all six hints, and both remarks' numbers.
2. **Should Esc still work when another key follows at once?** With `--seed 2`, play plainly until your turn in trick 8 of hand 1, press r, and send Esc and Enter together. Both are lost, and it stays at "Step 38 of 38". Sent 60 ms apart, they play the A♦, as the ticket's case 4 says. The terminal library reads two such keys within 50 ms as Alt and a key, which the game doesn't use. A script or a slow connection could meet this, but a typist hardly would.

### What I tried
All of it was on the built program, in a pseudo-terminal.
- The 180 games above, comparing the hint with an exact count wherever the last two rewrites were sure to be yours.
- Seeds 300 to 317, with random rewrites, at sizes from 80 by 24 to 140 by 45, with spells in a terminal that was too small. A separate model agreed with 3,075 lines of rewrite menus, 576 announcements of how the scores moved, and 5,228 tally rows. Each row was reached by scrolling, during a hand or after it, sometimes with a resize on the way.
- 80 hands in one sitting. No move took over 0.2 s, and memory leveled off under 5 MB. It uses no processor time while it waits for you.
- h held down through the opponents' turns and pauses, which kept their pace. t, n and r in a hand's last pause, and n three times at the final tally, which dealt just once.
- Pasted text with q and Enter in it, the keypad's Enter, the other coding of an arrow key, control and function keys, broken escape sequences and invalid UTF-8. A paste that's never closed swallows the next key, but a terminal wouldn't send one.
- Starting with TERM as dumb, linux and vt100, and with LANG=C.
