; The crypt
-----------      -------
|....|....|      |.....|
|.<..+....+######+..$..|
|....|....|      |.....---
|----|-+--|      |.......|
|.........|      ----  ---
|...@.....|
-----------
