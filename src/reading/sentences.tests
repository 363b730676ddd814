import codec
import sha256

test "a whole deck deals every sentence once, and then no more" {
  set_time_limit(120s)
  var deck = Deck(100_000), seen = Set<Text>()
  for _ in 0..226_981 {
    seen.add(text_of(deck.deal() else panic("the deck ran out")))
  }

  expect seen.size == 226_981
  expect deck.deal() is none
}

test "every sentence has ten words, and 51 to 58 characters" {
  expect phrases.people.all(phrase => phrase.words().count() == 3 and 15 <= phrase.size <= 17)
  expect phrases.deeds.all(phrase => phrase.words().count() == 4 and 18 <= phrase.size <= 21)
  expect phrases.endings.all(phrase => phrase.words().count() == 3 and 15 <= phrase.size <= 17)
  for number in 0..61 {
    text = text_of(number)
    expect text.words().count() == word_count and 51 <= text.size <= longest_sentence
    expect text.words().all(word => word.size <= longest_word)
  }
}

test "no phrase comes twice in 50 sentences" (first: SentenceNumber) {
  var deck = Deck(first), seen = Set<Text>()
  for _ in 0..50 {
    words = text_of(deck.deal() else panic("the deck ran out")).words().list()
    for phrase in [words[..3], words[3..7], words[7..]] { seen.add(phrase.join(" ")) }
  }

  expect seen.size == 150
}

// Saved decks depend on which sentence each number stands for.
test "the sentences keep their numbers" {
  set_time_limit(120s)
  var hash = sha256.Sha256.new()
  for number in 0..supply by 59 { hash.add(text_of(number)) }
  expect codec.hex(hash.digest())[..16] == "ba9208800cb8afb6"
}
