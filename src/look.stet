// The wording and colors that several parts of the screen share.
import extra/tui { Color, Run, Style }
import ./cards { Seat, Suit }
import ./deal { Move }
import ./rules { Rule }

pub const muted = Style { dim: true }

pub fn signed(points: Int) -> Text {
  if points > 0 { "+{points}" } else { "{points}" }
}

pub table seat_color(seat: Seat) -> Color {
  :south => :cyan
  :west  => :yellow
  :north => :blue
  :east  => :magenta
}

pub fn seat_style(seat: Seat) -> Style { Style { color: seat_color(seat), bold: true } }

// This is for text on the terminal's own background. Cards on paper have inks of their own.
pub fn suit_style(suit: Suit) -> Style {
  Style { color: if suit.is_red { :red } else { :usual } }
}

pub fn points_style(points: Int) -> Style {
  if points == 0 {
    muted
  } else {
    Style { color: if points > 0 { :green } else { :red } }
  }
}

pub fn run(text: Str, style: Style = Style {}) -> Run { Run { text, style } }

pub fn in_full(rule: Rule) -> Text { "{rule.subject()} {signed(rule.value)}" }

// Words a move, as in "play the 8♣" or "make rule 2 Diamonds ♦ +2". `ending` goes on the verb.
pub fn in_words(move: Move, ending: Str = "") -> Text {
  match move {
    :play(card) => "play{ending} the {card.label()}"
    :rewrite(rewrite) => "make{ending} rule {rewrite.slot + 1} {in_full(rewrite.rule)}"
  }
}

// Writes a rule in a few columns, as in "♥+3", "J+2" or "Q♠-10".
pub fn shorthand(rule: Rule) -> Text {
  "{rule.rank?.symbol else ""}{rule.suit?.symbol else ""}{signed(rule.value)}"
}
