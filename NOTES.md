# Notes

## Open questions about the spec
None.

## Rules that must always hold
1. **Nothing goes missing.** Each carton is on exactly one pallet, or is left off with a true
   reason. It's only left off if it couldn't go on an empty pallet or, with a fleet, if it and one
   empty pallet are over the payload, or else every truck has been used. The first of those is given.
2. **The load stays within the pallet's limits:** its overhang, its height and its weight. The
   overhang is measured from each of the deck's four edges, at every height. A load that's no longer
   than the deck stays within the deck's length, and the same goes for its width. Each carton keeps
   its real size, and one that must stay upright does.
3. **A carton never goes where another already is,** or under one that's already there.
4. **No carton is poorly supported,** at the step when it goes on or at any later one. Only the deck
   itself holds a load up, and the room past its edges holds nothing.
5. **Nothing gets crushed.** No carton bears more than its limit, counting all the weight passed
   down from above. A carton that rests on several others is charged in full to each, and one crush
   limit serves for every side.
6. **The driver never moves a later stop's freight** to reach this stop's, on the same pallet or
   another. A plan lists its pallets in loading order, and the first goes farthest from the door.
   From the first pallet's first step to the last pallet's last, the stop never rises. With a fleet,
   this holds within each truck.
7. **Every order gets a plan,** if the pallet and any fleet are valid. No pallet or truck is empty.
8. **The packer's sheet says just what the plan does.** Every step is either numbered in its
   diagram or listed directly under it, in rising order, as in `Too small to number: 1, 3, 4`.
9. **A carton that could stand steady always does,** even if that means tipping it or starting
   another pallet. It's steady if its height, as placed, is at most three times the shorter side of
   its base, whatever is beside it. Only the ways to stand that it's allowed, and that fit an empty
   pallet, count. If none of those is steady, it still ships, in the lowest of them.
10. **The packer is told to brace each carton that isn't standing steady,** and no other. Its Step
    has NeedsBracing, and its line on the sheet ends in `, brace it`.

With a fleet, these hold too. They don't count a carton that couldn't go even on an empty truck.

11. **No truck is over its places or its payload,** even if a pallet has to be built lighter. The
    payload counts the empty pallets, and a pallet's own limit doesn't.
12. **Truck 1 takes the lowest stops.** No carton is for a lower stop than one on an earlier truck.
13. **A stop that fits one truck arrives whole, or stays behind whole.** It's only split if its
    cartons, as an order of their own, need more than one truck. It then starts on an empty truck,
    and fills each as well as the search can. Its last truck may take further stops.
14. **A truck takes the next stop too** whenever the plan without a fleet, for its cartons and all of
    that stop's, is within its limits. If that plan for the whole order is, there's one truck, with
    just those pallets.
15. **Hiring another truck never changes a load.** Too few trucks are loaded exactly as the first of
    plenty would be, and the remaining cartons are left off as `no room on the trucks`.

## Other rules
- The overhang counts as room on an empty pallet, both for leaving a carton off and for rule 9. So a
  panel that can only lie flat by sticking out does so.
- Rule 4 may keep a carton from using all of the overhang. One on the deck needs three quarters of
  its base there, and at any height the middle of each quarter of its base has to be over the deck.
- A load that's longer or wider than the deck is centered on it, with any odd millimeter at the far
  edge. It may be off center if it has a small carton near an edge, which needs the deck under it.
- The search uses the overhang freely, so a load may stick out where another layout wouldn't. An
  overhang usually saves pallets, but now and then an order takes more with one than without.
- A pallet takes one place on a truck, however far it sticks out.
- Cartons are lowered straight down, so the space under one that juts out stays empty.
- Only cartons whose tops are at exactly the same height share in supporting another.
- Stops share a pallet where they fit, once all of the later stop's cartons have been placed.
- The search stops as soon as all the remaining cartons fit, and otherwise after a fixed amount of
  work for each pallet. It doesn't promise the fewest pallets, apart from README.md's two rules for
  cartons of one size. So one small parcel may cost a pallet.
- Support is for a pallet that's standing still, with each carton's weight near its middle. Tall,
  narrow piles are allowed, and the load isn't balanced across the deck, so it needs wrapping.
- Reaching a carton means lifting it straight up, whatever stands beside it on its pallet. That may
  be a later stop's freight, even on all four sides.
- A carton with a size or weight of zero or less, or a negative crush limit, is left off as badly
  measured, and the rest of the order is still planned.
- A pallet's length, width and height limit have to be from 1 mm to 1 km, and its weight limit can't
  be negative. Its overhang has to be from 0 to a twentieth of the deck's shorter side, and can't
  let a load be over 1 km long or wide. Otherwise the call is refused.
- More cartons sometimes pack better than fewer, so a truck may take several further stops together
  where the next alone wouldn't fit. The planner doesn't promise the fewest trucks.
- A fleet needs at least one truck and one place, and a pallet weight from zero up to the payload.
  Otherwise the call is refused, with an error of its own. A bad pallet is reported first.
- The cartons that are left off are listed in the order's sequence.
- Without a fleet, a sheet with more than one pallet has `Load the truck in this order: pallet 1 goes
  in first.` as its second line.
- With a fleet, each truck has a heading such as `TRUCK 2 OF 3: stops 4 to 7, 8 pallets, 2950.0 kg`,
  which counts the trucks used and includes the empty pallets' weight. Under it go the line about
  loading, if it has several pallets, and `Only part of stop 4 is on this truck.` for a split stop.
  Pallets are numbered within their truck, as in `TRUCK 2, PALLET 1 OF 8`.
- The heading of a pallet that sticks out ends with the farthest that any carton is past an edge, as
  in `, overhangs by 10`. Each of its diagrams takes in the deck and the whole finished load, and
  doesn't mark the deck's edges. Positions are from the deck's corner, so x and y may be negative.
- In packsheet's order, an overhang or a weight limit that's left out or null is 0.
- A fleet in packsheet's order needs all four of its fields. `"Fleet": null` means no fleet.
- The packer's sheet gives each carton's line in the order, as in "jam jars (line 2)", since names
  can look alike. Spacing in a name is evened out, and a control character counts as a space.
- packsheet takes one order at a time, and refuses input that goes on after it or gives a field twice.
- Each line of packsheet's order needs a quantity and a stop. Without a crush limit, nothing goes on
  the carton, and it may be tipped unless the line says otherwise. Its name may be left out.
- packsheet refuses an order of more than 20,000 cartons, counting any that would be left off. Its
  error gives the limit, and the line at which the total passes it. The library takes any number.
