// The verses, and what she does if she reads one whole. No verse has the same word twice, so a
// player can name a stone by its word.

pub data Verse { line: Text, reply: Text }

const verses: List<(Text, Text)> = [
  ("THE LAST PLUM IS STILL YOURS", "SHE HOLDS OUT HER HAND."),
  ("FORTY SUMMERS AND THAT SAME HAT", "SHE TIPS THE HAT."),
  ("EVEN THE CARP ASK AFTER YOU", "SHE HAS BROUGHT THEM BREAD."),
  ("WALK SLOWER OLD FRIEND LOOK DOWN", "SHE HAD NOWHERE TO BE."),
  ("WE WERE WRONG ABOUT THE KITE", "SHE HAS WAITED THIRTY YEARS FOR THAT."),
  ("RAIN FORGETS BUT WE DO NOT", "SHE FOLDS HER PARASOL."),
  ("OUR BENCH TILTS WITHOUT YOUR WEIGHT", "SHE SITS. THE BENCH IS LEVEL."),
  ("YOUR CUP STILL WAITS BY MINE", "SHE ASKS IF THE TEA IS WARM."),

  ("THE WILLOW GREW WHILE YOU WERE GONE", "SO, SHE POINTS OUT, DID YOUR EYEBROWS."),
  ("NOBODY HAS MOVED YOUR KNIGHT SINCE SPRING", "CHECK, SHE SAYS."),
  ("ONE CICADA STILL SINGS YOUR PART BADLY", "SHE SHOWS IT HOW THE TUNE GOES."),
  ("WE SAVED YOU HALF OF THIS SHADE", "SHE TAKES THE LARGER HALF."),
  ("SNOW IN OUR HAIR AT HIGH NOON", "SHE SAYS THAT IT SUITS YOU."),
  ("ALL THE UNSENT LETTERS SAID COME HOME", "SHE PUTS DOWN HER SUITCASE."),
  ("THIS WILL FADE SO READ IT TWICE", "SHE READS IT THREE TIMES."),
  ("THE GEESE CAME BACK SO WE HOPED", "SHE TOOK THE SLOW TRAIN."),

  ("WE STILL SET OUT ONE BOWL TOO MANY", "SHE HAS NOT HAD LUNCH."),
  ("THE RIVER KEPT EVERY STONE YOU EVER SKIPPED", "SHE HAS ANOTHER IN HER POCKET."),
  ("WE HAVE YOUR UMBRELLA FROM THAT FIRST STORM", "SHE LOOKS AT THE SKY. KEEP IT."),
  ("SMALL CLOUD STAY UNTIL SHE HAS READ THIS", "THE CLOUD MOVES ON. SHE STAYS."),
  ("YEARS GO BY LIKE BICYCLES WITH NO BELLS", "SHE STEPS OUT OF THEIR WAY."),
  ("THE MOON WE SHARED HAS HARDLY BEEN USED", "SHE IS FREE THIS EVENING."),
  ("YOUR PEAR TREE NOW LOOKS OVER THE WALL", "IT ALWAYS WAS NOSY, SHE SAYS."),
  ("WHAT WE FOUGHT OVER DRIED UP LONG AGO", "SHE CANNOT REMEMBER IT EITHER."),
]

// A larger circle gets longer verses, so that everyone knows at least two stones.
pub fn for_circle(player_count: Int) -> List<Verse> {
  verses
    .filter(((line, _)) => line.words().count() == player_count + 4)
    .map(((line, reply)) => Verse { line, reply })
}

test "every verse is in use, and repeats no word" {
  expect [2, 3, 4].map(count => for_circle(count).size) == [8, 8, 8]
  expect verses.size == 24
  for (line, _) in verses {
    expect Set.of(line.words().map(word => "{word}")).size == line.words().count()
  }
}
