# Reviews

## 2027-01-07, after the overhang was added

One bug was found, and it's about time. No plan, route or sheet was seen to break a rule.

### Bug: small cartons on a load that sticks out take minutes, where seconds would do

Give packsheet this order.

```json
{"Pallet": {"Length": 1200, "Width": 800, "MaxHeight": 1500, "MaxWeight": 1000000, "Overhang": 40},
 "Lines": [
  {"Name": "tray", "Quantity": 4, "Stop": 2, "Length": 640, "Width": 440, "Height": 100,
   "Weight": 5000, "CrushLimit": 1000000, "MustStayUpright": true},
  {"Name": "box", "Quantity": 10000, "Stop": 1, "Length": 40, "Width": 30, "Height": 20,
   "Weight": 20, "CrushLimit": 1000000}]}
```

It should take a few seconds. It has two products, fills a quarter of one pallet and is half of
packsheet's limit. With an overhang of 0 or 39 it takes 2 s, and so does the second line by itself
with 40. README.md only warns of thousands of *different* small cartons.

It took **188 s**, for a sound plan of one pallet, and a call can't be canceled. Orders like it are
slow too. These times are from a busy machine, and each has four trays under the boxes.

| Trays | Boxes | No overhang | Overhang of 40 |
|-|-|-|-|
| 640 × 440 × 100 | 1,000 of 40 × 30 × 20 | under 0.1 s | 6 s |
| 640 × 440 × 100 | 4,000 of 40 × 30 × 20 | 0.3 s | 44 s |
| 640 × 440 × 100 | 19,996 of 30 × 30 × 30 | 6 s | 157 s |
| 640 × 440 × 200 | 4,000 of 75 × 35 × 25 | 0.3 s | 17 s |

### For the owner to decide

README.md or NOTES.md allows each of these, but it could hurt a user. The pallet is the one above,
and the cartons must stay upright.

1. **Should a load stick out when that gains nothing?** Two cartons of 610 × 405 × 300 sit within
   the deck with no overhang. With 10, they get `overhangs by 5`, on an almost empty pallet.
2. **Should a carton that hangs over the edge keep its whole crush limit?** Take twenty cartons of
   640 × 440 × 300 that weigh 10 kg and bear 40 kg. With an overhang of 40, each bottom one bears
   its full 40 kg, with two of its walls and three of its corners off the deck.
3. **May a tall, narrow pile hang over the edge?** Take a carton of 1100 × 800 × 100 for stop 2 that
   bears nothing, and fifteen of 140 × 700 × 100 for stop 1. With an overhang of 20, those form one
   pile, 140 wide and 1500 high, that's 20 past the edge. No step says to brace it.
4. **Should the diagrams mark the deck's edges?** A load that sticks out on all sides is drawn just
   like one that's flush. The sheet's first line says that x and y run from the top left, which is
   then not the deck's corner. Only the steps' negative numbers say where the deck is.
5. **May one small parcel cost a pallet?** With an overhang of 40, a 100 mm cube for stop 2 and
   fifteen cartons of 640 × 440 × 300 for stop 1 take two pallets. They'd fit one, as three piles of
   five with the cube in the fourth corner.

### What was tried

- 6,000 new orders and 1,000 routes with awkward overhangs, through the Go audits, and with more
  trucks. The committed audit ignores the overhang when it asks whether a carton could stand steady
  or lower, so it was given the overhang for this. All passed.
- Over 2,000 orders of one product, built from a grid that fills the deck, or the deck and its
  overhang. Each got one pallet, and none of those that fit the deck stuck out.
- 12,000 small orders of cartons with bases of 30 cm or more. Each load that stuck out was centered.
- Hundreds of mixed orders with and without an overhang, comparing pallets and times. Eight took
  more pallets with one, at worst 16 for 14, or 4 for 3.
- 24 routes of 600 cartons. Two with 500 stops took six and seven times as long as with no fleet,
  where README.md says about two to five. The slower took 17 s.
- 5,000 cartons that each need a pallet, which took 25 to 48 s.
- packsheet with bad, null, repeated and misplaced overhangs, empty input and odd names.

## 2027-01-07, a second look, with no overhang

Two bugs were found, one about time and one about wasted pallets. Neither needs an overhang. Unless
it says otherwise, the pallet is 1200 × 800, with limits of 1500 mm and 1,000 kg.

### Bug 1: two or three small products take minutes, once they're for several stops

Give packsheet these three lines for each of stops 1, 2 and 3, so nine lines and 18,000 cartons.

```json
{"Quantity": 2000, "Stop": 1, "Length": 40, "Width": 30, "Height": 20, "Weight": 20, "CrushLimit": 1000000},
{"Quantity": 2000, "Stop": 1, "Length": 45, "Width": 35, "Height": 25, "Weight": 20, "CrushLimit": 1000000},
{"Quantity": 2000, "Stop": 1, "Length": 50, "Width": 25, "Height": 15, "Weight": 10, "CrushLimit": 1000000}
```

It should take seconds, as the same cartons do when they're all for one stop. They fill a third of
one pallet, and are within packsheet's limit. README.md only warns of thousands of *different* small
cartons, and this has three products.

It took **314 s**, for one pallet that's 580 high, and a call can't be canceled. In these orders, each
stop gets an equal share of each product. Up to four ran at once, on four cores.

| Cartons | For one stop | For several |
|-|-|-|
| 9,000 of the three products above | 1.4 s | 26 s for 3 stops |
| 18,000 of them | 12 to 16 s | 26 s for 2 stops, 314 s for 3, and over 280 s for 10 |
| 20,000, of 65 × 45 × 20 at 20 g and 75 × 35 × 25 at 25 g | 7 s | 14 s for 2 stops, and 143 s for 10 |

### Bug 2: cartons of one size that tile a pallet get two

README.md says that up to 343 strong cartons of one size that tile a pallet get just one, even if no
two weigh the same. Give packsheet this order.

```json
{"Pallet": {"Length": 1200, "Width": 1000, "MaxHeight": 1500, "MaxWeight": 1000000},
 "Lines": [{"Name": "crate", "Quantity": 30, "Stop": 1, "Length": 600, "Width": 400, "Height": 250,
            "Weight": 10000, "CrushLimit": 1000000}]}
```

It should get one pallet, of six layers. Each has three crates one way and two the other, and they're
all steady. The planner finds that itself if the line has `"MustStayUpright": true`.

It got **two pallets**, with one crate on the second. With one truck of one place, that crate is left
off as `no room on the trucks`. These get two as well. Their cartons must stay upright, and bear
1,000 kg.

| Deck | Cartons | On the second pallet |
|-|-|-|
| 1200 × 1000 | 100 of 400 × 150 × 300, at 5 kg. A layer is a row of 8 and four rows of 3. | 6 |
| 1200 × 1000 | 50 of 400 × 300 × 300, weighing 10,000 g, 10,001 g and so on. At one weight, they get one pallet. | 5 |
| 1200 × 800 | 120 that are 100 high, weighing 1,000 g, 1,001 g and so on. The first is given as 300 × 400, the next as 400 × 300, and so on by turns. Given all as 400 × 300, they get one pallet. | 5 |

Of 30 sizes that only tile 1200 × 1000 with cartons turned both ways, 14 got an extra pallet, or 23
when no two weighed the same. Plain grids always got one, unless the weights differed and the sides
were given both ways round. Then about one size in seven didn't.

### For the owner to decide

README.md or NOTES.md allows each of these, but it could hurt a user.

1. **May fragile cartons nearly double an order's pallets?** This is the costliest thing seen. Take
   600 upright cartons of 600 × 400 × 300 for one stop: 480 that weigh 5 kg and bear 1,000 kg, and
   120 that weigh 3 kg and bear nothing. They fit 30 pallets, each with four strong layers and a
   fragile one on top. The planner finds just that if they're dealt evenly among 30 stops. For one
   stop it takes **54**, and 29 of those have a single layer. So the stop is split between two trucks
   of 33 places, and with only one, 81 cartons get `no room on the trucks`. A third of that order
   takes 13 pallets where 10 would do, and two thirds take 36 for 20. The fewest pallets aren't
   promised, but nothing warns of a gap this wide.
2. **Should the last truck leave almost empty, rather than start on a stop that has to be split
   anyway?** There's one truck of 8 places and 3,000 kg. Stop 2 has 180 of the strong cartons above,
   which is 9 pallets, and 160 of them go. Add a 100 mm cube for stop 1, and the truck takes just
   the cube. All 180 get `no room on the trucks`, with 7 places free. Rules 13 and 15 ask for that.
3. **Should packsheet refuse a pallet with no `MaxWeight`?** It reads that as 0, lists every carton as
   `heavier than the pallet's limit`, and exits with 0. A fleet with a missing field is refused.
4. **Does the Go service vendor its modules?** README.md's caller builds and runs as it says. After
   `go mod vendor`, it fails with `built/pallets.h: No such file or directory`.

### What was tried

- About 10,000 orders of one size that tile a pallet exactly, in a grid or turned both ways, with
  equal and unequal weights, a stop for each carton, and their sides given in other orders.
- Known best plans of strong and fragile cartons, and of heavy and light ones, repeated up to 30
  times. The heavy and light took 33 pallets, where 30 is the least that their weight allows.
- Times for 300 random orders of 2 to 6 products, with up to 6,000 small or flat cartons. The slowest
  took 8 s. Piles of up to 20,000 cards or sheets that are 1 to 3 mm thick took up to 20 s.
- Routes that are held back by their payload, or have far too few trucks. One van of two places took
  33 s for 20,000 different cartons, which is as long as planning them all.
- 400,000 calls of `Stack` and `Dispatch`, from 2,000 goroutines at a time. None failed, and memory
  stayed under 60 MB. README.md's caller also ran with the race detector and cgo's strict checks.
- packsheet with missing, null and fractional fields, a byte order mark, and a field repeated under
  another spelling.
