# Winner Rewrites the Rules

This is a trick-taking card game for the terminal, which you play against three computer opponents. Whoever wins a trick rewrites one scoring rule. Captured cards are scored only when the hand ends, so an early prize can turn to poison. The opponents never see your cards, and have to guess at them as you do at theirs.

## Build it and play a trick
You need Stet, and a terminal of at least 80 columns by 24 rows.

    stet build
    tmp/main --seed 1619694

A seed deals the same cards each time. Leave it out to get new ones.

1. Press Enter to leave the help. You hold J♠ Q♠ 8♥ 10♥ Q♥ K♥ A♥ 10♣, and the status line says "Your lead."
2. Press 6 to select the K♥, and Enter to play it. The others follow with the J♥, 9♥ and 7♥, and the status line says "You take the trick. It's worth +14, for now."
3. A moment later the rewrite menu opens. Each line shows how far it would move everyone's score.

        ╭─ Rewrite rule 1: Hearts ♥ +3 ───────────────╮
        │   1 ♥+3  2 ♣-1  3 J+2  4 Q♠-10              │
        │    becomes           You  Mags  Otto   Vex  │
        │  ▸ Hearts ♥ +2        -4     ·     ·     ·  │
        │    Hearts ♥ +1        -8     ·     ·     ·  │
        │    Hearts ♥ -1       -16     ·     ·     ·  │

4. Hearts suit you as they are, so press 3 to turn to the rule for jacks, and Enter to make them worth +4. Your score goes up to +16, and you lead the next trick.

## The rules
Each player gets eight cards from a deck of 32, sevens to aces. You must follow suit if you can. The highest card of the suit led takes the trick, and there are no trumps. Its winner has to rewrite a rule, and then leads the next trick. The hand is scored after the last trick's rewrite, and the highest total after four hands wins.

Each hand opens with these scoring rules. A card that several rules cover gets the points of each.

| Rule | A trick's winner may change | Its values |
|-|-|-|
| Hearts +3 | the suit or the value | ±1, ±2, ±3 |
| Clubs -1 | the suit or the value | ±1, ±2, ±3 |
| Jacks +2 | the rank or the value | ±2, ±4 |
| The Q♠ -10 | the suit, the rank or the value | ±5, ±10 |

The rule that was rewritten last is *wet ink*, and the next winner has to pick another, so that two players can't spend a hand flipping hearts back and forth. The last trick's winner has the last word, so it pays to keep a high card.

## The keys
| To | Press |
|-|-|
| Play a card | ← → or 1 to 8, then Enter |
| Rewrite a rule | ← → or 1 to 4 for the rule, ↑ ↓ for the change, then Enter |
| Get a hint on your turn | h, which selects the best move. Enter makes it |
| Skip a pause | Space |
| Inspect the tally, card by card | t, then ← → or 1 to 4 for the player and ↑ ↓ for their cards. t or Esc goes back |
| Replay the hand so far, from the table or the final tally | r, then ← → for a step and ↑ ↓ for the steps with a remark. r or Esc goes back |
| Deal the next hand, or a new game after the fourth | n |
| Get help, or quit | ? or q |

If a digit asks for a card that you can't play or don't have, or for the wet rule, the status line says so, and Enter does nothing until you choose again.

## Opponents, hints and the replay
Mags is greedy, Otto is cautious and Vex is spiteful. For each move, they imagine deals that fit what's been seen and play out about 2,000 endings, which takes a tenth of a second or so.

A hint reasons the same way from your seat, and picks the move with the greatest average lead at the end of the hand. Your *lead* is your game total less the highest of the other three. Wherever the hint imagines you taking the last trick, it counts on your making the last rewrite that it would then advise.

A hint is exact for a hand's last rewrite, and for the seventh if your last card is sure to take the last trick. Otherwise it's an estimate. **Following every hint won 113 of 400 games, or 28.25%** (seeds 0 to 399, not counting shared wins). slow/hinted_games.stet measures that.

The replay shows everyone's cards at each step of the hand, but those that your opponents have yet to play stay face down. It opens at the latest step during a hand, and at the deal from the final tally. Where the hint would have done better than your move by a point or more on average, a remark says what it was, and by how much. That number is exact just where a hint is.

## What's proved
`stet prove` shows that these hold for the game behind the screen, for every deal and every move.

- **Nobody peeks.** An opponent's move depends only on its own hand and on the plays, rewrites and scores that everyone has seen. The same goes for your hint. Every face-up card in a replay's hands is your own, or has been played.
- **Every deal is whole, whether real or imagined.** Each card is in one place, each hand is the right size, and nobody holds a suit that they've failed to follow. An imagined deal has the thinker's own cards and the real plays.
- **Everyone plays by the rules above.** A card is accepted exactly when it's played in turn, from the hand, and follows suit if it can. The right card takes the trick, and its winner makes one rewrite. The rewrites on offer are just those in the table, less the wet rule's.
- **Scores match the posted rules.** The tally lists just the cards that a player took, with each rule's points, and adds up to their score. A rewrite moves each score by what its preview worked out. Totals count every hand, and the game goes to the highest.
- **The hand keeps moving.** Until it's over, somebody has a legal move, and an opponent's search always ends.
- **Opponents try.** Each thinks with its own temperament, and makes the move that it chose. Given a choice, it plays out at least 2,000 endings, in which every later rewrite gains its maker the most on the other three together. At the game's last rewrite it wins alone if it can, or else shares the win if it can.
- **A hint is the best move in the endings that it imagined.** In those, a last rewrite of yours leaves you the greatest lead. A move earns a remark exactly when the hint's average lead is higher by 1 or more, and the remark names the hint for what you knew then.
- **Confirming makes just the move that's selected.** A refused choice selects nothing, and then no move is made until you choose again.
- **Looking changes nothing.** A hint, the tally, the help and the replay leave the game as it was. The last three keep your selection too, and the final tally keeps its player and row.
- **A replay has the hand as it was played,** with a step for the deal and for each move so far.

The proofs assume that nothing panics, and that the `random` library does what it claims. They don't rule out code that swaps the whole game for an earlier copy, though the limits in package.stet keep other modules from swapping in a new one.

## What's only tested
`stet test --scripts` tries these on examples and on random games.

- **The screen and the keys.** Whole games are checked screen by screen against a plain count of the cards, which also shows that no opponent's card appears early. Random keys are compared with a plain model of choosing. Other tests cover the layout at larger sizes, the tally's scrolling, that the game carries on after a pause, and the first trick above.
- **What the replay draws.** Each step is compared with what the screen showed at the time, including whose cards are where, which are face down, and the remarks.
- **How well opponents play.** The proofs don't cover which cards are played in an imagined ending, that it's counted for the right move, or how a temperament rates it and picks. Tests cover those, and show that every deal that fits is equally likely to be imagined. The opponents beat a plain player, who won 2 of 60 games when that was measured.
- **How good a hint is.** Hints and remarks are compared with how the hand really ends, wherever they should be exact. A tie goes to the first card or line, and following the hints scores more than playing plainly.
- **The deal.** The shuffle is even, each hand is a fresh deal, and a game has four hands.
- **Speed.** Opponents, hints and the replay are timed in the built program. On the hand with the most to weigh, h took under 0.2 s, and r took up to 0.7 s after a whole hand's keys were sent at once.
- **That nothing panics.** The game checks some things as it runs, and would panic rather than make an illegal move, go on behind the replay, or deal in the middle of a hand. It would also panic if an opponent had no deal to imagine.

## The code
| Files in src/ | What they have |
|-|-|
| cards, rules, board, deal, scoring | One hand: its public record, its hidden cards and its scores |
| guessing, playout, search | Imagining deals and playing them out, for opponents and hints alike |
| opponent | The temperaments, and how an opponent picks its move |
| coach, replay | The hint, the remarks, and a hand's steps |
| game | Four hands, and the only real deal |
| app, direction, view, main | The interface's state, its keys, and the terminal |
| felt, paper, sheets, sidebar, tally_view, replay_view, help, look | Drawing |
| view_tests/ | Tests of the screen, by feature. They share a player, a screen reader, some checks and a model of choosing (player, screen, checks, chooser) |

A module's own tests are in the .tests file beside it. The scripts in test/ and slow/ run the built program. NOTES.md has the rules that a change must keep.
