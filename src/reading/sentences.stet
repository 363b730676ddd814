// Test sentences, and the deck that deals them to one reader without repeating any.
import server/store
import ./phrases { count }

// Every sentence has this many words.
pub const word_count = 10

// The most characters in a word with its full stop, and in a sentence.
pub const longest_word = 10
pub const longest_sentence = 58

pub const supply = count * count * count

pub type SentenceNumber = Int where 0 <= it < supply

// Each number has its own sentence. All three phrases move on from one number to the next, so that
// a reader can't guess a sentence from those that she has just read.
//
// A lap is 61 sentences, which go once through each list, and a round is 61 laps. Each lap shifts
// the deeds by one place against the people, and the endings by two. Each round shifts the endings
// by one more. So the 61 rounds have every combination once.
pub fn text_of(number: SentenceNumber) -> Text {
  claim never panics

  (step, lap, round) = (number % count, number / count % count, number / (count * count))
  person = phrases.people[step]
  deed = phrases.deeds[(step + lap) % count]
  ending = phrases.endings[(step + 2 * lap + round) % count]
  "{person} {deed} {ending}."
}

type Dealt = Int where 0 <= it <= supply

// How many times the data has been put back from a copy.
pub type Restores = u32

// A copy doesn't know what she has been dealt since it was made, so a restore skips 3,782
// sentences. Most numbers would land on phrases that she has just read. This one is a round and a
// lap, so each list goes on from about where she left it: the people from the same place, the deeds
// one further on, and the endings three. Those differ, so a lost sentence's phrases are split up.
const restore_skip = count * count + count

// One reader's way through the sentences. Readers start at different places, so that one who has
// overheard another's visit is unlikely to get the same sentences.
pub type Deck {
  pub readonly first: SentenceNumber,
  pub readonly dealt: Dealt = 0,        // including those that were skipped
  pub readonly restores: Restores = 0,  // those that `dealt` allows for
}

pub Deck is store.Row

pub fn Deck.new(first: SentenceNumber, restores: Restores = 0) -> Deck { Deck { first, restores } }

// This deck as it stands after that many restores in all. A restore only adds to the count, and a
// saved deck catches up when it's next dealt from, so one small change moves every reader on.
pub fn Deck.as_of(self, restores: Restores) -> Deck {
  claim result.first == @first and result.restores == max(@restores, restores)
  claim result.dealt == min(@dealt + 3_782 * (Int(result.restores) - @restores), supply)

  if restores <= @restores { return self }
  skipped = Int(restores - @restores) * restore_skip
  Deck { first: @first, dealt: min(@dealt + skipped, supply), restores }
}

pub fn Deck.has_dealt(self, number: SentenceNumber) -> Bool {
  (number + supply - @first) % supply < @dealt
}

// Returns none once she has had every sentence.
pub fn Deck.deal(edit self) -> SentenceNumber? {
  claim (result is none) == (old @dealt == supply)
  claim if result is some(number) { not (old self).has_dealt(number) and @has_dealt(number) }
  claim @follows(old self) and @restores == old @restores

  if @dealt == supply { return none }
  number = (@first + @dealt) % supply
  @dealt += 1
  number
}

// Whether this is `earlier`, after any number of deals.
pub fn Deck.follows(self, earlier: Deck) -> Bool {
  claim if result {
    every number in 0..supply {
      if earlier.has_dealt(number) { @has_dealt(number) }
    }
  }

  @first == earlier.first and @dealt >= earlier.dealt
}

// The rest is only for data in which an older build counted restores.

const older_restore_skip = 1_000

// This deck after the restores that older builds counted, which come before all others. They still
// skip what they did then, since 61 of today's skips would leave her no sentences. But any that she
// has yet to catch up with skip at least 3,782 together, to keep her phrases apart.
pub fn Deck.after_older_builds(self, their_restores: Int) -> Deck {
  claim result.first == @first and result.restores == max(Int(@restores), their_restores)

  if their_restores <= @restores { return self }
  skipped = max((their_restores - @restores) * older_restore_skip, restore_skip)
  Deck { first: @first, dealt: min(@dealt + skipped, supply), restores: Restores(their_restores) }
}
