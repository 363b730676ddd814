// Test sentences, and the deck that deals them to one reader without repeating any.
import server/store
import ./phrases { count }

// Every sentence has this many words.
pub const word_count = 10

// The most characters in a word with its full stop, and in a sentence.
pub const longest_word = 10
pub const longest_sentence = 58

pub const supply = count * count * count

pub type SentenceNumber = Int where 0 <= it < supply

// Each number has its own sentence. All three phrases move on from one number to the next, so that
// a reader can't guess a sentence from those that she has just read.
pub fn text_of(number: SentenceNumber) -> Text {
  claim never panics

  (step, lap, round) = (number % count, number / count % count, number / (count * count))
  person = phrases.people[step]
  deed = phrases.deeds[(step + lap) % count]
  ending = phrases.endings[(step + 2 * lap + round) % count]
  "{person} {deed} {ending}."
}

type Dealt = Int where 0 <= it <= supply

// How many times the data has been put back from a copy.
pub type Restores = u32

// A copy doesn't know what she has been dealt since it was made, so a restore skips this many. Most
// numbers would land on phrases that she has just read. A round and a lap move each list on by only
// a few places, and each by a different number, so the phrases of a lost sentence are split up.
const full_skip = count * count + count

// What older builds skipped. A saved deck may not have caught up with their restores yet.
const short_skip = 1_000

// One reader's way through the sentences. Readers start at different places, so that one who has
// overheard another's visit is unlikely to get the same sentences.
pub type Deck {
  pub readonly first: SentenceNumber,
  pub readonly dealt: Dealt = 0,        // including those that were skipped
  pub readonly restores: Restores = 0,  // those that `dealt` allows for
}

pub Deck is store.Row

pub fn Deck.new(first: SentenceNumber, restores: Restores = 0) -> Deck { Deck { first, restores } }

// This deck as it stands after that many restores in all. A restore only adds to the count, and a
// saved deck catches up when it's next dealt from, so one small change moves every reader on.
//
// The latest `full_restores` each have a full skip. Those before have short ones, but together at
// least a full one, to keep her phrases apart.
pub fn Deck.as_of(self, restores: Restores, full_restores: Restores) -> Deck {
  claim result.first == @first and result.restores == max(@restores, restores)
  claim {
    missed = Int(result.restores) - @restores
    short = max(missed - full_restores, 0)
    by_short = if 1 <= short <= 3 { 3_782 } else { 1_000 * short }
    result.dealt == min(@dealt + by_short + 3_782 * (missed - short), supply)
  }

  if restores <= @restores { return self }
  missed = Int(restores - @restores)
  full = min(missed, Int(full_restores))
  var skipped = full * full_skip
  if missed > full { skipped += max((missed - full) * short_skip, full_skip) }
  Deck { first: @first, dealt: min(@dealt + skipped, supply), restores }
}

pub fn Deck.has_dealt(self, number: SentenceNumber) -> Bool {
  (number + supply - @first) % supply < @dealt
}

// Returns none once she has had every sentence.
pub fn Deck.deal(edit self) -> SentenceNumber? {
  claim (result is none) == (old @dealt == supply)
  claim if result is some(number) { not (old self).has_dealt(number) and @has_dealt(number) }
  claim @follows(old self) and @restores == old @restores

  if @dealt == supply { return none }
  number = (@first + @dealt) % supply
  @dealt += 1
  number
}

// Whether this is `earlier`, after any number of deals.
pub fn Deck.follows(self, earlier: Deck) -> Bool {
  claim if result {
    every number in 0..supply {
      if earlier.has_dealt(number) { @has_dealt(number) }
    }
  }

  @first == earlier.first and @dealt >= earlier.dealt
}
