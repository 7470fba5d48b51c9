// The posted scoring rules, what they make a card worth, and how they may be rewritten.
import ./cards { Card, Rank, Suit }

pub const rule_count = 4

// A rule's position among the posted rules.
pub type Slot = Int where 0 <= it < rule_count
pub type Value = Int where -10 <= it <= 10

// Gives `value` to each captured card that has this suit and rank. A rule with no suit is about
// all suits, and one with no rank is about all ranks.
pub data Rule { suit: Suit? = none, rank: Rank? = none, value: Value }

pub type Rules = [Rule; rule_count]

// Replaces the rule in `slot` with `rule`.
pub data Rewrite { slot: Slot, rule: Rule }

pub const opening_rules: Rules = [
  Rule { suit: :hearts, value: 3 },
  Rule { suit: :clubs, value: -1 },
  Rule { rank: :jack, value: 2 },
  Rule { suit: :spades, rank: :queen, value: -10 },
]

// The fewer cards a rule covers, the more it may pay or cost for each.
const suit_values: List<Value> = [3, 2, 1, -1, -2, -3]
const rank_values: List<Value> = [4, 2, -2, -4]
const card_values: List<Value> = [10, 5, -5, -10]

pub fn Rule.covers(self, card: Card) -> Bool {
  (@suit is none or @suit == card.suit) and (@rank is none or @rank == card.rank)
}

pub fn Rule.points(self, card: Card) -> Value {
  if @covers(card) { @value } else { 0 }
}

// What one rule gives a card, as a player would read it.
pub spec fn posted_points(rule: Rule, card: Card) -> Int {
  match (rule.suit, rule.rank) {
    (some(suit), _) if suit != card.suit => 0
    (_, some(rank)) if rank != card.rank => 0
    else => rule.value
  }
}

// What a card is worth, as a player would work it out from the posted rules.
pub spec fn posted_worth(rules: Rules, card: Card) -> Int {
  rules.sum(rule => posted_points(rule, card))
}

pub fn worth(rules: Rules, card: Card) -> Int {
  claim result == posted_worth(rules, card)

  rules.sum(rule => Int(rule.points(card)))
}

fn Rule.value_menu(self) -> [Value] {
  if @rank is none { suit_values } else if @suit is none { rank_values } else { card_values }
}

pub spec fn differs_in_one_part(a: Rule, b: Rule) -> Bool {
  [a.suit != b.suit, a.rank != b.rank, a.value != b.value].count(differs => differs) == 1
}

// The menu of rewrites, as README.md gives it.
pub spec fn may_become(rule: Rule, next: Rule) -> Bool {
  is_same_kind =
    (rule.suit is none) == (next.suit is none) and (rule.rank is none) == (next.rank is none)
  is_value_on_menu = match (rule.suit, rule.rank) {
    (_, none) => 1 <= next.value.abs() <= 3
    (none, some(_)) => next.value.abs() is 2 | 4
    (some(_), some(_)) => next.value.abs() is 5 | 10
  }

  differs_in_one_part(rule, next)
    and is_same_kind
    and (next.value == rule.value or is_value_on_menu)
}

// Returns each rule that this one may become. A rule never gains or loses a suit or a rank, or
// else one rewrite could make the queen's ten points apply to every spade.
pub fn Rule.alternatives(self) -> List<Rule> {
  claim every rule: Rule { result.has(rule) == may_become(self, rule) }

  var found = List<Rule>()
  for value in @value_menu() {
    invariant every rule in found { may_become(self, rule) }

    if value != @value { found.push(Rule { ..self, value }) }
  }

  prove every rule: Rule {
    if may_become(self, rule) and rule.value != @value { found.has(rule) }
  }

  for suit in Suit.all {
    invariant every rule in found { may_become(self, rule) }

    if @suit is some(current) and suit != current { found.push(Rule { ..self, suit }) }
  }

  prove every rule: Rule {
    if may_become(self, rule) and rule.rank == @rank { found.has(rule) }
  }

  for rank in Rank.all {
    invariant every rule in found { may_become(self, rule) }

    if @rank is some(current) and rank != current { found.push(Rule { ..self, rank }) }
  }

  found
}

pub fn Rewrite.applied_to(self, rules: Rules) -> Rules {
  var rewritten = rules
  rewritten[@slot] = @rule
  rewritten
}

// Returns how much more the card would be worth after this rewrite.
pub fn Rewrite.shift(self, rules: Rules, card: Card) -> Int {
  claim result == posted_worth(@applied_to(rules), card) - posted_worth(rules, card)

  Int(@rule.points(card)) - rules[@slot].points(card)
}

// Names the cards that the rule covers, as in "Hearts", "Jacks" or "The Q♠".
pub fn Rule.subject(self) -> Text {
  match (@suit, @rank) {
    (some(suit), some(rank)) => "The {Card { suit, rank }.label()}"
    (some(suit), none) => "{suit.plural} {suit.symbol}"
    (none, some(rank)) => rank.plural
    (none, none) => "All cards"
  }
}
