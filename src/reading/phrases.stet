// The phrases that test sentences are made of. A sentence has one from each list, in this order.
//
// Readers' decks are saved as positions in these lists. So don't add, remove or move a phrase, or a
// reader could be dealt a sentence that she has already seen.

pub const count = 61  // in each list

// Each has 3 words, and 15 to 17 characters.
pub const people: [Str; count] = [
  "Our kind neighbor", "The village baker", "My oldest brother", "The young farmer",
  "A friendly nurse", "The music teacher", "Her little sister", "The night porter",
  "A tired traveler", "My favorite aunt", "The ferry captain", "His older cousin",
  "The new postman", "A cheerful waiter", "The head gardener", "Our family doctor",
  "The museum guide", "A patient tailor", "The corner grocer", "My youngest niece",
  "The train driver", "A quiet student", "The local butcher", "Her proud father",
  "The old shepherd", "A clever lawyer", "The hotel manager", "My closest friend",
  "The school cook", "A famous painter", "The tall soldier", "His dear mother",
  "The piano player", "A gentle dentist", "The park keeper", "Our summer guest",
  "The busy plumber", "A smiling sailor", "The choir leader", "Her eldest uncle",
  "The town barber", "A careful pilot", "The retired judge", "My clumsy nephew",
  "The tennis coach", "A curious visitor", "The flower seller", "His shy daughter",
  "The deputy mayor", "A lively dancer", "The station clerk", "Our new landlord",
  "The brave fireman", "A wealthy banker", "The stable owner", "The street singer",
  "A polite stranger", "The island priest", "The sleepy writer", "A helpful cashier",
  "The taxi driver",
]

// Each has 4 words, and 18 to 21 characters.
pub const deeds: [Str; count] = [
  "baked a lemon cake",
  "painted the back door",
  "found a silver coin",
  "washed the blue car",
  "opened a small parcel",
  "mended the old fence",
  "bought some red wool",
  "wrote a long letter",
  "picked six ripe pears",
  "carried the heavy box",
  "fed the hungry ducks",
  "lost a leather glove",
  "planted an apple tree",
  "sang a cheerful song",
  "poured some hot cocoa",
  "caught a large trout",
  "swept the front steps",
  "borrowed a good book",
  "moved the oak table",
  "sold five brown eggs",
  "wound the hall clock",
  "packed a light lunch",
  "told a funny story",
  "locked the iron gate",
  "made some plum jam",
  "dropped a china plate",
  "heard a distant bell",
  "sliced the warm bread",
  "rented a small boat",
  "dusted the top shelf",
  "knitted a green scarf",
  "counted all the sheep",
  "fixed the leaky roof",
  "chose a yellow ribbon",
  "stirred the pea soup",
  "walked the black dog",
  "hung a large mirror",
  "paid the water bill",
  "built a wooden bench",
  "wore a purple jacket",
  "read the sports page",
  "filled the tin bucket",
  "shared a cheese pie",
  "raked the wet leaves",
  "saw three wild geese",
  "wrapped a tiny gift",
  "won the first prize",
  "missed the early bus",
  "lit a dozen candles",
  "tasted the new honey",
  "polished an old trunk",
  "took a short stroll",
  "shut the attic window",
  "played a slow waltz",
  "hid the spare keys",
  "tied a perfect knot",
  "ate some fresh grapes",
  "rode a rusty bicycle",
  "sent a pretty card",
  "cut the tall grass",
  "kept a paper ticket",
]

// Each has 3 words, and 15 to 17 characters.
pub const endings: [Str; count] = [
  "before the storm", "after the wedding", "on Monday morning", "during the night",
  "late last summer", "just before dawn", "early that spring", "after the concert",
  "on Friday evening", "before the party", "during the winter", "soon after lunch",
  "on Sunday night", "before the frost", "after the picnic", "only last Tuesday",
  "during the fair", "well before noon", "around ten thirty", "after the parade",
  "three weeks ago", "on Saturday night", "before the game", "during the rain",
  "right after dark", "earlier this week", "after the lesson", "a fortnight ago",
  "before the dance", "shortly after tea", "in early October", "after the harvest",
  "several days ago", "before the meal", "during the break", "late on Thursday",
  "just after sunset", "one foggy morning", "after the meeting", "many years later",
  "before the show", "in late November", "over the weekend", "one cold evening",
  "after the market", "twice last month", "before going home", "without any help",
  "with great care", "one sunny morning", "after the movie", "early in January",
  "once again today", "before the snow", "during the visit", "long after supper",
  "one windy Sunday", "with little fuss", "sometime last May", "the other evening",
  "without a sound",
]
