Lengths are in mm. Diagrams are from above: x runs right and y down, from the top left.

PALLET 1 OF 1: 197.0 kg, 1050 high

  1. tinned beans (line 1)  stop 3  at x    0, y    0, z    0  400 x 250, 400 high, tipped
  2. tinned beans (line 1)  stop 3  at x    0, y  250, z    0  400 x 250, 400 high, tipped
  3. tinned beans (line 1)  stop 3  at x    0, y  500, z    0  400 x 250, 400 high, tipped
  4. tinned beans (line 1)  stop 3  at x  400, y    0, z    0  400 x 250, 400 high, tipped
  5. tinned beans (line 1)  stop 3  at x  400, y  250, z    0  400 x 250, 400 high, tipped
  6. tinned beans (line 1)  stop 3  at x  400, y  500, z    0  400 x 250, 400 high, tipped

     +-------------------+-------------------+....................
     |                   |                   |....................
     |                   |                   |....................
     |         1         |         4         |....................
     |                   |                   |....................
     |                   |                   |....................
     +-------------------+-------------------+....................
     |                   |                   |....................
     |                   |                   |....................
     |         2         |         5         |....................
     |                   |                   |....................
     |                   |                   |....................
     |                   |                   |....................
     +-------------------+-------------------+....................
     |                   |                   |....................
     |                   |                   |....................
     |         3         |         6         |....................
     |                   |                   |....................
     |                   |                   |....................
     +-------------------+-------------------+....................
     .............................................................

  7. paper towels (line 3)  stop 2  at x    0, y    0, z  400  600 x 400, 350 high, upright
  8. paper towels (line 3)  stop 2  at x    0, y  400, z  400  600 x 400, 350 high, upright
  9. olive oil (line 2)     stop 2  at x  800, y    0, z    0  300 x 400, 350 high, upright
 10. olive oil (line 2)     stop 2  at x  800, y  400, z    0  300 x 400, 350 high, upright

     +-----------------------------+:::::::::+--------------+.....
     |                             |:::::::::|              |.....
     |                             |:::::::::|              |.....
     |                             |:::::::::|              |.....
     |                             |:::::::::|              |.....
     |              7              |:::::::::|      9       |.....
     |                             |:::::::::|              |.....
     |                             |:::::::::|              |.....
     |                             |:::::::::|              |.....
     |                             |:::::::::|              |.....
     +-----------------------------+:::::::::+--------------+.....
     |                             |:::::::::|              |.....
     |                             |:::::::::|              |.....
     |                             |:::::::::|              |.....
     |                             |:::::::::|              |.....
     |              8              |:::::::::|      10      |.....
     |                             |:::::::::|              |.....
     |                             |:::::::::|              |.....
     |                             |:::::::::|              |.....
     |                             |:::::::::|              |.....
     +-----------------------------+.........+--------------+.....

 11. olive oil (line 2)     stop 2  at x  800, y    0, z  350  300 x 400, 350 high, upright
 12. olive oil (line 2)     stop 2  at x  800, y  400, z  350  300 x 400, 350 high, upright
 13. eggs (line 4)          stop 1  at x    0, y    0, z  750  600 x 300, 300 high, upright
 14. eggs (line 4)          stop 1  at x    0, y  400, z  750  600 x 300, 300 high, upright

     +-----------------------------+:::::::::+--------------+.....
     |                             |:::::::::|              |.....
     |                             |:::::::::|              |.....
     |                             |:::::::::|              |.....
     |             13              |:::::::::|              |.....
     |                             |:::::::::|      11      |.....
     |                             |:::::::::|              |.....
     |                             |:::::::::|              |.....
     +-----------------------------+:::::::::|              |.....
     ::::::::::::::::::::::::::::::::::::::::|              |.....
     +-----------------------------+:::::::::+--------------+.....
     |                             |:::::::::|              |.....
     |                             |:::::::::|              |.....
     |                             |:::::::::|              |.....
     |             14              |:::::::::|              |.....
     |                             |:::::::::|      12      |.....
     |                             |:::::::::|              |.....
     |                             |:::::::::|              |.....
     +-----------------------------+:::::::::|              |.....
     ::::::::::::::::::::::::::::::::::::::::|              |.....
     :::::::::::::::::::::::::::::::.........+--------------+.....

 15. eggs (line 4)          stop 1  at x  800, y    0, z  700  300 x 600, 300 high, upright

     ::::::::::::::::::::::::::::::::::::::::+--------------+.....
     ::::::::::::::::::::::::::::::::::::::::|              |.....
     ::::::::::::::::::::::::::::::::::::::::|              |.....
     ::::::::::::::::::::::::::::::::::::::::|              |.....
     ::::::::::::::::::::::::::::::::::::::::|              |.....
     ::::::::::::::::::::::::::::::::::::::::|              |.....
     ::::::::::::::::::::::::::::::::::::::::|              |.....
     ::::::::::::::::::::::::::::::::::::::::|      15      |.....
     ::::::::::::::::::::::::::::::::::::::::|              |.....
     ::::::::::::::::::::::::::::::::::::::::|              |.....
     ::::::::::::::::::::::::::::::::::::::::|              |.....
     ::::::::::::::::::::::::::::::::::::::::|              |.....
     ::::::::::::::::::::::::::::::::::::::::|              |.....
     ::::::::::::::::::::::::::::::::::::::::|              |.....
     ::::::::::::::::::::::::::::::::::::::::|              |.....
     ::::::::::::::::::::::::::::::::::::::::+--------------+.....
     ::::::::::::::::::::::::::::::::::::::::::::::::::::::::.....
     ::::::::::::::::::::::::::::::::::::::::::::::::::::::::.....
     ::::::::::::::::::::::::::::::::::::::::::::::::::::::::.....
     ::::::::::::::::::::::::::::::::::::::::::::::::::::::::.....
     :::::::::::::::::::::::::::::::.........::::::::::::::::.....

LEFT OFF
     awning (line 5): too large for the pallet, however it's turned
