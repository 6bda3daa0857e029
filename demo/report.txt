scout: can stand on 2,075 cells, only crouch on 12, and reach 2,087
  error: 1 forbidden perch
    52 cells from 49,1 to 61,4
      route from 6,19 to 49,4:
        at 6,19: walk east 42, walk north 14, jump north 1, jump east 1
  warning: 2 one-way drops with a way back
    16 cells from 1,5 to 14,8: going south from 13,5, the floor falls 140
    13 cells from 49,4 to 61,4: going south from 49,4, the floor falls 170
  warning: 2 snags on lips
    26 cells from 14,24 to 22,31: going south from 15,24, the floor rises 38
    1 cell at 18,6: going north from 18,6, the floor rises 40
  warning: 2 snags on jutting walls
    1 cell at 10,37: going east from 10,37, the wall juts out by a cell
    1 cell at 13,37: going west from 13,37, the wall juts out by a cell

brute: can stand on 1,801 cells, only crouch on 20, and reach 1,769
  error: 1 trap
    48 cells from 47,27 to 54,32
      route from 6,19 to 47,27:
        at 6,19: walk east 23, crawl east 5, walk east 13, walk south 7
        at 47,26: drop south 1
  warning: 1 drop into a trap
    28 cells from 46,26 to 55,33: going south from 47,26, the floor falls 100
  warning: 1 one-way drop with a way back
    17 cells from 2,6 to 16,9: going south from 14,6, the floor falls 140
  warning: 1 snag on a lip
    1 cell at 18,7: going north from 18,7, the floor rises 60
  warning: 2 snags on low ceilings
    5 cells from 29,17 to 29,21: going east from 29,17, the headroom is 232
    5 cells from 34,17 to 34,21: going west from 34,17, the headroom is 232
  warning: 2 snags on jutting walls
    1 cell at 9,36: going east from 9,36, the wall juts out by a cell
    1 cell at 14,36: going west from 14,36, the wall juts out by a cell
