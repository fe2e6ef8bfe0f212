Page 4 (432 pt for art)
    On the wettest day of spring, Mabel had one red boot.
Page 5 (480 pt for art)
    Draw: She also had two feet.
--- turn ---
Page 6 (456 pt for art)
    She also had two feet.
Page 7 (480 pt for art)
    Draw: Stomp, squish. Stomp, squish.
--- turn ---
Page 8 (432 pt for art)
    Stomp, squish. Stomp, squish.
    "Who has got my boot?"
Page 9 (480 pt for art)
    Draw: She asked the goat.
--- turn ---
Page 10 (456 pt for art)
    She asked the goat.
Page 11 (480 pt for art)
    Draw: "Not me," he said. "This is your hat."
--- turn ---
Page 12 (432 pt for art)
    "Not me," he said. "This is your hat."
Page 13 (picture 1)
--- turn ---
Page 14 (432 pt for art)
    Stomp, squish. Stomp, squish.
    "Who has got my boot?"
Page 15 (480 pt for art)
    Draw: She asked the pig.
--- turn ---
Page 16 (456 pt for art)
    She asked the pig.
Page 17 (480 pt for art)
    Draw: "Not me," she said. "I like the squish."
--- turn ---
Page 18 (432 pt for art)
    "Not me," she said. "I like the squish."
Page 19 (480 pt for art)
    Draw: Stomp, squish. Stomp, squish.
--- turn ---
Page 20 (432 pt for art)
    Stomp, squish. Stomp, squish.
    "Who has got my boot?"
Page 21 (480 pt for art)
    Draw: Mabel sat down by the pond.
--- turn ---
Page 22 (456 pt for art)
    Mabel sat down by the pond.
Page 23 (480 pt for art)
    Draw: The reeds began to rustle.
--- turn ---
Page 24 (456 pt for art)
    The reeds began to rustle.
Page 25 (456 pt for art)
    And round the bend came...
--- turn ---
Page 26 (picture 2)
    SEVEN PIRATE MICE in a fine red ship!
Page 27 (picture 2)
--- turn ---
Page 28 (432 pt for art)
    "It's a bit of a squeeze," said the captain.
Page 29 (480 pt for art)
    Draw: Mabel looked at the mice.
--- turn ---
Page 30 (456 pt for art)
    Mabel looked at the mice.
Page 31 (456 pt for art)
    Mabel looked at her feet.
--- turn ---
Page 32 (432 pt for art)
    Squish, squish. Squish, squish. All the way home.
Page 33 (480 pt for art)
    Draw: Squish, squish. Squish, squish. All the way home.
--- turn ---
Page 34 (picture 3)
    [Two red ships sail away.]
Page 35 (480 pt for art)
    Draw: [Two red ships sail away.]

Compromises: 0
