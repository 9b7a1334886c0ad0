60 ballots, 7 candidates, 3 seats. The quota is 16.

Chance of a seat
  Ada       1   100%
  Emeka     1   100%
  Grace   3/4  75.0%
  Bjarne  1/4  25.0%
  Chen      0     0%
  Dalia     0     0%
  Farah     0     0%

Possible boards
  Board 1  3/4  75.0%  Ada, Emeka, Grace
  Board 2  1/4  25.0%  Ada, Bjarne, Emeka

Draws to witness: 2
Each changes the odds. Its table gives the chances of a seat after the lot.

Tie 1: Bjarne, Chen, with 8 votes each
  Chance that it comes up: 1 (100%)
  Already elected: Ada
  Already out: Farah
  If out  Then     Bjarne  Grace
  Bjarne  board 1  0       1
  Chen    tie 2    1/2     1/2

Tie 2: Bjarne, Grace, with 13 votes each
  Chance that it comes up: 1/2 (50.0%)
  Already elected: Ada, Emeka
  Already out: Chen, Dalia, Farah
  If out  Then     Bjarne  Grace
  Bjarne  board 1  0       1
  Grace   board 2  1       0

Neutral ties: none

Harmless ties: 1
Every way of settling one of these leads to the same board.

Tie 3: Chen, Dalia, with 10 votes each
  Chance that it comes up: 1/2 (50.0%)
  Already elected: Ada
  Already out: Bjarne, Farah
  Then: board 1
