# Winner Rewrites the Rules

A trick-taking card game for the terminal, against three computer opponents. Whoever wins a trick rewrites one scoring rule, and captured cards are scored only when the hand ends, so an early prize can turn to poison.

    stet build
    tmp/main             # needs a terminal of at least 80 by 24
    tmp/main --seed 1    # deals the same cards each time

## How to play
Each player gets eight cards from a deck of 32, sevens to aces. Follow suit if you can. The highest card of the suit led takes the trick, and there are no trumps. The highest total after four hands wins.

Each hand opens with these rules. A card that several rules cover gets the points of each.

| Rule | A trick's winner may change | Its values |
|-|-|-|
| Hearts +3 | the suit or the value | ±1, ±2, ±3 |
| Clubs -1 | the suit or the value | ±1, ±2, ±3 |
| Jacks +2 | the rank or the value | ±2, ±4 |
| The Q♠ -10 | the suit, the rank or the value | ±5, ±10 |

The rule that was rewritten last is *wet ink*, and the next winner has to pick another. The last trick's winner has the last word, so it pays to keep a high card.

| To | Press |
|-|-|
| Play a card | ← → or 1 to 8, then Enter |
| Rewrite a rule | ← → or 1 to 4 for the rule, ↑ ↓ for the change, then Enter. Each line previews everyone's score |
| Skip a pause | Space |
| Inspect the tally, at any time | t, then ← → for the player and ↑ ↓ for their cards |
| Deal the next hand | n |
| Get help, or quit | ? or q |

Mags is greedy, Otto is cautious and Vex is spiteful. For each card or rewrite, they imagine deals that fit what's been seen, and play out about 2,000 endings. That takes a tenth of a second or so at most.

## What's proved
These hold for every call that returns.
- An opponent makes the same choice however the cards that it can't see are placed.
- In an imagined deal, nobody else holds a suit that they've failed to follow, a card that's been played, or one of the thinker's own cards.
- A score is what the posted rules make that player's captured cards worth. Each line of the tally is its card's worth under those rules, and the lines add up to the score.
- A rewrite moves each score by just what its preview worked out.
- A card is accepted exactly when it's played in turn, from the player's hand, and follows suit if it can. The highest card of the suit led takes the trick.
- Each trick is followed by one rewrite, by its winner, before another card is played. It changes one rule's suit, rank or value, and nothing else in the rules.

## What's only tested
- The screen and the keys, including that they show the proved numbers, and that the menu reaches every legal rewrite.
- That each card is recorded as it's played and none is lost or doubled, that the tally lists just the cards a player took, and that the hands add up to the game's total.
- The menu of values, and wet ink.
- That imagined hands are the right size, and that every deal that fits is equally likely.
- That opponents always find a move, think quickly, and outscore players who go by rules of thumb. That their move is legal is also checked each time they make one.

## The code
| Files in src/ | What they have |
|-|-|
| cards, rules, board, deal, scoring | One hand: its public record, its hidden cards and its scores |
| guessing, playout, opponent | How an opponent thinks |
| game | Four hands, and the only real deal |
| app, view, main | The interface's state, its keys, and the terminal |
| felt, paper, sheets, sidebar, tally_view, help, look | Drawing |
