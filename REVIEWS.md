# Reviews

## 2027-01-07, after the overhang was added

One bug was found, and it's about time. No plan, route or sheet was seen to break a rule.

### Bug: small cartons on a load that sticks out take minutes, where seconds would do

Give packsheet this order.

```json
{"Pallet": {"Length": 1200, "Width": 800, "MaxHeight": 1500, "MaxWeight": 1000000, "Overhang": 40},
 "Lines": [
  {"Name": "tray", "Quantity": 4, "Stop": 2, "Length": 640, "Width": 440, "Height": 100,
   "Weight": 5000, "CrushLimit": 1000000, "MustStayUpright": true},
  {"Name": "box", "Quantity": 10000, "Stop": 1, "Length": 40, "Width": 30, "Height": 20,
   "Weight": 20, "CrushLimit": 1000000}]}
```

It should take a few seconds. It has two products, fills a quarter of one pallet and is half of
packsheet's limit. With an overhang of 0 or 39 it takes 2 s, and so does the second line by itself
with 40. README.md only warns of thousands of *different* small cartons.

It took **188 s**, for a sound plan of one pallet, and a call can't be canceled. Orders like it are
slow too. These times are from a busy machine, and each has four trays under the boxes.

| Trays | Boxes | No overhang | Overhang of 40 |
|-|-|-|-|
| 640 × 440 × 100 | 1,000 of 40 × 30 × 20 | under 0.1 s | 6 s |
| 640 × 440 × 100 | 4,000 of 40 × 30 × 20 | 0.3 s | 44 s |
| 640 × 440 × 100 | 19,996 of 30 × 30 × 30 | 6 s | 157 s |
| 640 × 440 × 200 | 4,000 of 75 × 35 × 25 | 0.3 s | 17 s |

### For the owner to decide

README.md or NOTES.md allows each of these, but it could hurt a user. The pallet is the one above,
and the cartons must stay upright.

1. **Should a load stick out when that gains nothing?** Two cartons of 610 × 405 × 300 sit within
   the deck with no overhang. With 10, they get `overhangs by 5`, on an almost empty pallet.
2. **Should a carton that hangs over the edge keep its whole crush limit?** Take twenty cartons of
   640 × 440 × 300 that weigh 10 kg and bear 40 kg. With an overhang of 40, each bottom one bears
   its full 40 kg, with two of its walls and three of its corners off the deck.
3. **May a tall, narrow pile hang over the edge?** Take a carton of 1100 × 800 × 100 for stop 2 that
   bears nothing, and fifteen of 140 × 700 × 100 for stop 1. With an overhang of 20, those form one
   pile, 140 wide and 1500 high, that's 20 past the edge. No step says to brace it.
4. **Should the diagrams mark the deck's edges?** A load that sticks out on all sides is drawn just
   like one that's flush. The sheet's first line says that x and y run from the top left, which is
   then not the deck's corner. Only the steps' negative numbers say where the deck is.
5. **May one small parcel cost a pallet?** With an overhang of 40, a 100 mm cube for stop 2 and
   fifteen cartons of 640 × 440 × 300 for stop 1 take two pallets. They'd fit one, as three piles of
   five with the cube in the fourth corner.

### What was tried

- 6,000 new orders and 1,000 routes with awkward overhangs, through the Go audits, and with more
  trucks. The committed audit ignores the overhang when it asks whether a carton could stand steady
  or lower, so it was given the overhang for this. All passed.
- Over 2,000 orders of one product, built from a grid that fills the deck, or the deck and its
  overhang. Each got one pallet, and none of those that fit the deck stuck out.
- 12,000 small orders of cartons with bases of 30 cm or more. Each load that stuck out was centered.
- Hundreds of mixed orders with and without an overhang, comparing pallets and times. Eight took
  more pallets with one, at worst 16 for 14, or 4 for 3.
- 24 routes of 600 cartons. Two with 500 stops took six and seven times as long as with no fleet,
  where README.md says about two to five. The slower took 17 s.
- 5,000 cartons that each need a pallet, which took 25 to 48 s.
- packsheet with bad, null, repeated and misplaced overhangs, empty input and odd names.
