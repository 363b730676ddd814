import codec
import sha256
import ./samples { phrases_in }

test "a whole deck deals every sentence once, and then no more" {
  set_time_limit(120s)
  var deck = Deck(100_000), seen = Set<Text>()
  for _ in 0..226_981 {
    seen.add(text_of(deck.deal() else panic("the deck ran out")))
  }

  expect seen.size == 226_981
  expect deck.deal() is none
}

test "every sentence has ten words, and 51 to 58 characters" {
  expect phrases.people.all(phrase => phrase.words().count() == 3 and 15 <= phrase.size <= 17)
  expect phrases.deeds.all(phrase => phrase.words().count() == 4 and 18 <= phrase.size <= 21)
  expect phrases.endings.all(phrase => phrase.words().count() == 3 and 15 <= phrase.size <= 17)
  for number in 0..61 {
    text = text_of(number)
    expect text.words().count() == word_count and 51 <= text.size <= longest_sentence
    expect text.words().all(word => word.size <= longest_word)
  }
}

fn Deck.deal_phrases(edit self) -> List<Text> {
  phrases_in(text_of(@deal() else panic("the deck ran out")))
}

test "no phrase comes twice in 50 sentences, with a restore anywhere or with none" (
  first: SentenceNumber,
) {
  for restore_at in 0..=50 {
    var deck = Deck(first), seen = Set<Text>()
    for at in 0..50 {
      if at == restore_at { deck = deck.as_of(restores: 1) }
      seen.extend(deck.deal_phrases())
    }

    expect seen.size == 150
  }
}

test "a sentence after a restore shares at most one phrase with any that was lost" (
  first: SentenceNumber,
) {
  var lost = Deck(first), restored = Deck(first).as_of(restores: 1)
  unknown = List.filled_by(50, _ => lost.deal_phrases())
  for _ in 0..50 {
    dealt = restored.deal_phrases()
    expect unknown.all(sentence => sentence.count(phrase => dealt.has(phrase)) <= 1)
  }
}

test "older builds' restores skip 1,000 each, and at least 3,782 in all" {
  (restores, dealt) = each((0, 0), (1, 3_782), (3, 3_782), (4, 4_000), (227, 226_981))
  deck = Deck(7).after_older_builds(restores)
  expect deck.dealt == dealt and deck.after_older_builds(restores) == deck
}

// Saved decks depend on which sentence each number stands for.
test "the sentences keep their numbers" {
  set_time_limit(120s)
  var hash = sha256.Sha256.new()
  for number in 0..supply by 59 { hash.add(text_of(number)) }
  expect codec.hex(hash.digest())[..16] == "ba9208800cb8afb6"
}
