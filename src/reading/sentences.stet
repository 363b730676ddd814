// Test sentences, and the deck that deals them to one reader without repeating any.
import server/store
import ./phrases { count }

// Every sentence has this many words.
pub const word_count = 10

// The most characters in a word with its full stop, and in a sentence.
pub const longest_word = 10
pub const longest_sentence = 58

pub const supply = count * count * count

pub type SentenceNumber = Int where 0 <= it < supply

// Each number has its own sentence. All three phrases move on from one number to the next, so that
// a reader can't guess a sentence from those that she has just read.
pub fn text_of(number: SentenceNumber) -> Text {
  claim never panics

  (step, lap, round) = (number % count, number / count % count, number / (count * count))
  person = phrases.people[step]
  deed = phrases.deeds[(step + lap) % count]
  ending = phrases.endings[(step + 2 * lap + round) % count]
  "{person} {deed} {ending}."
}

type Dealt = Int where 0 <= it <= supply

// How many times the data has been put back from a copy.
pub type Restores = u32

// A copy doesn't know what she has been dealt since it was made, so a restore skips this many.
const skipped_by_restore = 1_000

// One reader's way through the sentences. Readers start at different places, so that one who has
// overheard another's visit is unlikely to get the same sentences.
pub type Deck {
  pub readonly first: SentenceNumber,
  pub readonly dealt: Dealt = 0,        // including those that were skipped
  pub readonly restores: Restores = 0,  // those that `dealt` allows for
}

pub Deck is store.Row

pub fn Deck.new(first: SentenceNumber, restores: Restores = 0) -> Deck { Deck { first, restores } }

// This deck as it stands after that many restores in all. A restore only adds to the count, and a
// saved deck catches up when it's next dealt from, so one small change moves every reader on.
pub fn Deck.as_of(self, restores: Restores) -> Deck {
  claim result.first == @first and result.restores == max(@restores, restores)
  claim result.dealt == min(@dealt + 1_000 * (result.restores - @restores), supply)

  if restores <= @restores { return self }
  skipped = Int(restores - @restores) * skipped_by_restore
  Deck { first: @first, dealt: min(@dealt + skipped, supply), restores }
}

pub fn Deck.has_dealt(self, number: SentenceNumber) -> Bool {
  (number + supply - @first) % supply < @dealt
}

// Returns none once she has had every sentence.
pub fn Deck.deal(edit self) -> SentenceNumber? {
  claim (result is none) == (old @dealt == supply)
  claim if result is some(number) { not (old self).has_dealt(number) and @has_dealt(number) }
  claim @follows(old self) and @restores == old @restores

  if @dealt == supply { return none }
  number = (@first + @dealt) % supply
  @dealt += 1
  number
}

// Whether this is `earlier`, after any number of deals.
pub fn Deck.follows(self, earlier: Deck) -> Bool {
  claim if result {
    every number in 0..supply {
      if earlier.has_dealt(number) { @has_dealt(number) }
    }
  }

  @first == earlier.first and @dealt >= earlier.dealt
}
