Page 4 (408 pt for art)
    On the wettest day of spring, Mabel had one red boot.
    She also had two feet.
Page 5 (432 pt for art)
    Stomp, squish. Stomp, squish.
    "Who has got my boot?"
--- turn ---
Page 6 (360 pt for art)
    She asked the goat.
    "Not me," he said. "This is your hat."
    Stomp, squish. Stomp, squish.
    "Who has got my boot?"
Page 7 (picture 1)
--- turn ---
Page 8 (408 pt for art)
    She asked the pig.
    "Not me," she said. "I like the squish."
Page 9 (432 pt for art)
    Stomp, squish. Stomp, squish.
    "Who has got my boot?"
--- turn ---
Page 10 (432 pt for art)
    Mabel sat down by the pond.
    The reeds began to rustle.
Page 11 (456 pt for art)
    And round the bend came...
--- turn ---
Page 12 (picture 2)
    SEVEN PIRATE MICE in a fine red ship!
Page 13 (picture 2)
--- turn ---
Page 14 (408 pt for art)
    "It's a bit of a squeeze," said the captain.
    Mabel looked at the mice.
Page 15 (408 pt for art)
    Mabel looked at her feet.
    Squish, squish. Squish, squish. All the way home.
--- turn ---
Page 16 (picture 3)
    [Two red ships sail away.]

Compromises: 0
