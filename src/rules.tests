import ./helpers { card }

test "the opening rules price each card, and overlapping rules add up" {
  expect worth(opening_rules, card("7♥")) == 3
  expect worth(opening_rules, card("A♣")) == -1
  expect worth(opening_rules, card("J♦")) == 2
  expect worth(opening_rules, card("Q♠")) == -10
  expect worth(opening_rules, card("J♥")) == 5
  expect worth(opening_rules, card("J♣")) == 1
  expect worth(opening_rules, card("Q♦")) == 0
  expect worth(opening_rules, card("K♠")) == 0
}

fn menu(slot: Slot) -> Text {
  opening_rules[slot].alternatives().map(rule => "{rule.subject()} {rule.value}").join(", ")
}

test "a suit's rule can change its value or its suit" {
  expect menu(0)
    == "Hearts ♥ 2, Hearts ♥ 1, Hearts ♥ -1, Hearts ♥ -2, Hearts ♥ -3, "
      + "Spades ♠ 3, Clubs ♣ 3, Diamonds ♦ 3"
}

test "a rank's rule can change its value or its rank" {
  expect menu(2)
    == "Jacks 4, Jacks -2, Jacks -4, "
      + "Sevens 2, Eights 2, Nines 2, Tens 2, Queens 2, Kings 2, Aces 2"
}

test "a card's rule can change its value, its suit or its rank" {
  expect menu(3)
    == "The Q♠ 10, The Q♠ 5, The Q♠ -5, The Q♥ -10, The Q♣ -10, The Q♦ -10, "
      + "The 7♠ -10, The 8♠ -10, The 9♠ -10, The 10♠ -10, The J♠ -10, The K♠ -10, The A♠ -10"
}
