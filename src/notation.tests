// Lets tests write cards as they're shown, as in "10♥ Q♠".
import ./cards { Card, deck }

pub fn card(label: Str) -> Card {
  deck.first_where(candidate => candidate.label() == label) else panic("{label} isn't a card")
}

pub fn cards_of(labels: Str) -> List<Card> { labels.words().map(label => card(label)) }
