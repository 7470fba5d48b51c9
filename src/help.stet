// How to play. This is the first thing that a player sees.
import extra/term_ui as ui
import ./cards { Seat }
import ./game { player_name, temperament_at }
import ./look { run, seat_style }
import ./opponent { Temperament }

const paragraphs: List<Text> = [
  "Follow suit if you can. The highest card of the suit led takes the trick. Aces are high, and "
    + "there are no trumps.",
  "Whoever takes a trick must rewrite one rule: its suit, its rank or its value. The ink is wet "
    + "for one trick, so the next winner has to pick another rule.",
  "Your cards are scored when the hand ends, by the rules as they stand then. The highest total "
    + "after four hands wins.",
  "Press h on your turn for a hint. During a hand or after it, press r to replay it.",
]

table character(temperament: Temperament) -> Str {
  :greedy   => "is greedy, and gambles for big scores."
  :cautious => "is cautious, and hates to go below 0."
  :spiteful => "is spiteful, and drags down the leader."
}

pub fn show() {
  ui.panel(
    "Winner Rewrites the Rules",
    width: :fill,
    height: :fill,
    gap: 1,
    padding: (2, 0),
    () => {
      for paragraph in paragraphs { ui.text(paragraph) }
      ui.column(() => {
        for seat in Seat.all {
          temperament = temperament_at(seat) else continue
          ui.styled_text([
            run(player_name(seat), seat_style(seat)),
            run(" {character(temperament)}"),
          ])
        }

        ui.text("None of them can see your cards.")
      })
    },
  )
}
