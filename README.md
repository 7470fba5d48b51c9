# Winner Rewrites the Rules

A trick-taking card game for the terminal, against three computer opponents. Whoever wins a trick rewrites one scoring rule, and captured cards are scored only when the hand ends, so an early prize can turn to poison.

    stet build
    tmp/main             # needs a terminal of at least 80 by 24
    tmp/main --seed 1    # deals the same cards each time

## How to play
Each player gets eight cards from a deck of 32, sevens to aces. Follow suit if you can. The highest card of the suit led takes the trick, and there are no trumps. Its winner has to rewrite a rule, and then leads the next trick. The hand is scored after the last trick's rewrite. The highest total after four hands wins.

Each hand opens with these rules. A card that several rules cover gets the points of each.

| Rule | A trick's winner may change | Its values |
|-|-|-|
| Hearts +3 | the suit or the value | ±1, ±2, ±3 |
| Clubs -1 | the suit or the value | ±1, ±2, ±3 |
| Jacks +2 | the rank or the value | ±2, ±4 |
| The Q♠ -10 | the suit, the rank or the value | ±5, ±10 |

The rule that was rewritten last is *wet ink*, and the next winner has to pick another, so that two players can't spend a hand flipping hearts back and forth. The last trick's winner has the last word, so it pays to keep a high card.

| To | Press |
|-|-|
| Play a card | ← → or 1 to 8, then Enter |
| Rewrite a rule | ← → or 1 to 4 for the rule, ↑ ↓ for the change, then Enter. Each line previews everyone's score |
| Get a hint on your turn | h, which selects the best move. Enter makes it |
| Skip a pause | Space |
| Inspect the tally, at any time | t, then ← → for the player and ↑ ↓ for their cards |
| Replay the hand so far, from the table or the final tally | r, then ← → for a step and ↑ ↓ for the steps with a remark. r or Esc goes back |
| Deal the next hand, or a new game after the fourth | n |
| Get help, or quit | ? or q |

If a digit asks for a card that you can't play or don't have, or for the wet rule, the status line says so, and Enter does nothing until you choose again.

Mags is greedy, Otto is cautious and Vex is spiteful. For each card or rewrite, they imagine deals that fit what's been seen, and play out about 2,000 endings. That takes a tenth of a second or so at most. Whatever its temperament, an opponent with the game's last rewrite takes a win if there is one.

A hint reasons the same way from your seat, and picks the move with the greatest average lead at the end of the hand. Your lead is your game total less the highest of the other three. Wherever it imagines you taking the last trick, it counts on your making the last rewrite that it would then advise.

A hint is exact for a hand's last rewrite, and for the seventh if your last card is sure to take the last trick. Otherwise it's an estimate, and so is a remark's number. **Following every hint won 113 of 400 games, or 28.25%** (seeds 0 to 399, not counting shared wins). slow/hinted_games.stet measures that.

The replay shows everyone's cards at each of the hand's 40 steps. From the final tally it opens at the deal. During a hand it opens at the latest step, the game waits for you, and the cards that your opponents have yet to play stay face down. Where the hint would have done better than your move by a point or more on average, a remark says what it was, and by how much.

## What's proved
These rules are proved for the game behind the screen. What each key asks for, what's drawn, and that the game carries on after a pause are only tested. The proofs also assume that nothing panics, which is only tested too.

**Opponents never peek.**
- An opponent makes the same move in any two games in which it has the same hand and has seen the same plays, rewrites and scores, wherever the other cards are and whatever seed dealt them.
- An opponent thinks with its seat's temperament and everyone's earlier scores, and makes the move that it chose.

**An opponent takes a win at the game's last rewrite.**
- If the fourth hand's last rewrite is an opponent's, and one on the menu would win it the game alone, it wins alone. If one would share the win, it's among the winners.

**Every deal is whole, real or imagined.**
- Each card is in just one place, each hand is the right size, and nobody holds a suit that they've failed to follow.
- An imagined deal has the thinker's own cards, and the same plays and rules as the real one.

**Imagined players rewrite in their own interest.**
- In the endings that an opponent plays out after a move, each trick's winner takes a rewrite that gains it the most on the other three together, by the cards captured so far.

**Scores match the posted rules.**
- A score is what the posted rules make that player's captured cards worth.
- The tally lists just the cards that a player took, each with its trick. Each rule's points are in that rule's column, and they add up to the card's worth. The lines add up to the score.
- A total is this hand's score plus the earlier hands', as they were when each ended. The game's result comes from the totals, and the leaders are just those with the highest.
- A rewrite moves each score by just what its preview worked out.

**Everyone plays fair.**
- A card is accepted exactly when it's played in turn, from the player's hand, and follows suit if it can. It's then recorded. Play goes clockwise, the highest card of the suit led takes the trick, and its winner leads the next.
- A move takes the card that's played out of its player's hand, and no other card changes hands.
- Each trick is followed by one rewrite, by its winner, before another card is played. It changes one rule's suit, rank or value, and nothing else changes the rules during a hand.
- The rewrites on offer, and those that are accepted, are just those in the table above, less the rule that's wet.
- Opening the tally or the help, or choosing a card or a rewrite, never changes the game. Confirming makes just the move that's selected, and dealing again keeps every hand's scores until the game is over.

**A refused choice makes no move.**
- Asking for a card selects that card if it may be played, and asking for a rule selects one of its rewrites unless it's wet. Otherwise nothing is selected.
- With nothing selected, no move is made and nothing gets selected until you choose again.

**The hand keeps moving.**
- Until a hand is over, it's somebody's turn, and they have a legal move.
- An opponent's search ends, and the move that it returns is legal. Given a choice, it plays out at least as many endings as it's asked to, and a real game asks for at least 2,000.

**A hint never peeks.**
- You get the same hint in any two games in which you have the same hand and have seen the same plays, rewrites and scores. It's a legal move, it's worked out with the opponents' effort, and it's the move that's then selected.
- Over the endings that are imagined for each move, no move has a greater average lead than the hint, counting earlier hands. A tie goes to the first on offer. That this is the leftmost card or the topmost line is only tested.
- In those endings, a last rewrite of yours is one that leaves you the greatest lead, and every other later rewrite gains its maker the most on the other three.
- A remark names the hint for what you knew just before that move.
- A move earns a remark exactly when the hint's average lead is higher by 1 or more, so following the hint never does. The gap is rounded to the nearest point, a half up. That the replay has each remark that your moves earned, with that number, and no others, is only tested.

**The replay is the hand as it was played.**
- A replay has a step for the deal and for each of this hand's moves so far, with the plays and rules as they stood then. It opens at the latest step, or at the deal once the final tally has come.
- A step gives the move that was made, and the player who made it.
- Working out a player's earlier hand gives just the cards that they held, less any that an opponent has yet to play. That the replay does so for the right step and player is only tested, as are the cards' order and the number that are face down.
- Every face-up card in a replay's hands is your own, or has been played.
- Asking for a hint, and opening or moving through a replay, never change the game. A visit to the replay also keeps the card or rewrite that you've selected, and any hint or refusal, and doesn't skip a pause.
- Opening or leaving the replay or the help keeps the final tally's player and row. That its list is then drawn scrolled as it was is only tested.

**Where the proofs stop.**
- They don't cover which cards are played in an imagined ending, or how an opponent rates it. That an imagined ending is counted for the move that led to it is only tested.
- They don't rule out code that swaps the whole game, or its record of the hand, for an earlier copy. The limits in package.stet keep other modules from swapping in a new one.
- They take the claims of the `random` library as given.

## What's only tested
- The screen and the keys. Two whole games are checked screen by screen against a plain count of the cards: the rules, scores, previews, prompts, face-up cards and the digits that choose them. Other tests read the final tally and the winners, reach every legal rewrite from the menu, and check that nothing covers a card on larger screens.
- That Enter makes just the move that the screen shows as selected. Random keys are pressed for whole hands, and after each the selection, the status line and the game are compared with a plain model.
- That Esc and any of the game's keys do the same together as they do slowly.
- The replay's screen and keys. Each step of several games is compared with what the screen showed when it was played, and random keys with a plain model. A player who looks back at every turn and pause sees the same game as one who never does, and it carries on by itself afterward.
- That the final tally looks the same after the replay, the help or a terminal that's too small, wherever it was scrolled to, and that each tally opens at the top of your own cards.
- That no opponent's card is shown early. The screen is only ever given your own cards and the public record, even for the replay.
- That h and the replay's keys are quick, on a hand in which you take every trick. Measured once, h took under 0.2 s and r under 0.05 s, from the table or the final tally. Your moves are weighed while the game waits, so if a whole hand's keys are sent at once, r has to do that, and took 0.4 to 0.7 s.
- That a hint and a remark are exact where "How to play" says so. For random hands and earlier scores, they're compared with how each rewrite really ends.
- That following the hints scores more than playing plainly.
- That each hand is a fresh deal, that the shuffle is even, and that a game is four hands.
- That every deal that fits can be imagined, and is equally likely.
- That each temperament weighs points as it should, that the rival it watches is the game's leader, and that it picks the move that it rates best, or at the game's last rewrite, the first that it rates best of those that win. Its choices are compared with the best on average for a hand's last two rewrites, where that can be worked out.
- That opponents think quickly, and outscore players who go by rules of thumb.
- That they beat a plain player that shares none of their reasoning. It plays its lowest legal card, and takes the rewrite that gains it most on the others. The test is 20 games against opponents with a twentieth of their effort. At full effort, measured once, it won 2 of 60 games (seeds 0 to 59).
- That nothing panics. In particular, it isn't proved that an opponent's count of the deals that fit is never 0.

## What's checked as it runs
The game panics, rather than make a wrong move, if an opponent's move or the player's selection is refused, if an opponent has no deal to imagine, if a move is made or a pause ended while the replay is open, or if the next hand is dealt before this one is over.

## The code
| Files in src/ | What they have |
|-|-|
| cards, rules, board, deal, scoring | One hand: its public record, its hidden cards and its scores |
| guessing, playout, search | Imagining deals and playing them out, for opponents and hints alike |
| opponent | How an opponent picks its move |
| coach, replay | The hint, the remarks, and a hand's steps |
| game | Four hands, and the only real deal |
| app, view, main | The interface's state, its keys, and the terminal |
| felt, paper, sheets, sidebar, tally_view, replay_view, help, look | Drawing |
