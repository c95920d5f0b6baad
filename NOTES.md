# Notes

## Open questions about the spec
None.

## Rules that must always hold
1. **Every order gets a plan, and nothing goes missing,** if the pallet and any fleet are valid.
   Each carton is on exactly one pallet, or is left off with a true reason, in the order's sequence.
   It's only left off if it couldn't go on an empty pallet or, with a fleet, if it and one empty
   pallet are over the payload, or else every truck has been used. The first of those is given. No
   pallet or truck is empty.
2. **The load stays within the pallet's limits:** its overhang, its height and its weight. The
   overhang is measured from each of the deck's four edges, at every height, and counts as room on an
   empty pallet. A load that's no longer than the deck stays within the deck's length, and the same
   goes for its width. Each carton keeps its real size, and one that must stay upright does.
3. **A carton never goes where another already is,** or under one that's already there. Cartons are
   lowered straight down, so the space under one that juts out stays empty.
4. **No carton is poorly supported,** at the step when it goes on or at any later one. Only the deck
   itself holds a load up, and the room past its edges holds nothing, so a carton may not get to use
   all of the overhang. Cartons only share in supporting another if their tops are exactly level.
5. **Nothing gets crushed.** No carton bears more than its limit, counting all the weight passed
   down from above. A carton that rests on several others is charged in full to each, and one crush
   limit serves for every side.
6. **The driver never moves a later stop's freight** to reach this stop's, on the same pallet or
   another. Reaching a carton means lifting it straight up, even if a later stop's freight stands on
   all four sides of it. A plan lists its pallets in loading order, and the first goes farthest from
   the door. From the first pallet's first step to the last pallet's last, the stop never rises. With
   a fleet, this holds within each truck.
7. **A carton that could stand steady always does,** even if that means tipping it, letting it stick
   out or starting another pallet. It's steady if its height, as placed, is at most three times the
   shorter side of its base, whatever is beside it. Only the ways to stand that it's allowed, and
   that fit an empty pallet, count. If none of those is steady, it still ships, in the lowest of them.
   The packer is told to brace just those cartons: the Step has NeedsBracing, and its line on the
   sheet ends in `, brace it`.
8. **The packer's sheet says just what the plan does.** Every step is either numbered in its
   diagram or listed directly under it, in rising order, as in `Too small to number: 1, 3, 4`.

With a fleet, these hold too. They don't count a carton that couldn't go even on an empty truck.

9. **No truck is over its places or its payload,** even if a pallet has to be built lighter. A
   pallet takes one place, however far it sticks out. The payload counts the empty pallets, and a
   pallet's own limit doesn't.
10. **Truck 1 takes the lowest stops.** No carton is for a lower stop than one on an earlier truck.
11. **A stop that fits one truck arrives whole, or stays behind whole.** It's only split if its
    cartons, as an order of their own, need more than one truck. It then starts on an empty truck,
    and fills each as well as the search can. Its last truck may take further stops.
12. **A truck takes the next stop too** whenever the plan without a fleet, for its cartons and all of
    that stop's, is within its limits. If that plan for the whole order is, there's one truck, with
    just those pallets. More cartons sometimes pack better than fewer, so a truck may also take
    several further stops together, where the next alone wouldn't fit.
13. **Hiring another truck never changes a load.** Too few trucks are loaded exactly as the first of
    plenty would be, and the remaining cartons are left off as `no room on the trucks`.

## Other rules
The planner:
- A pallet's length, width and height limit have to be from 1 mm to 1 km, and its weight limit can't
  be negative. Its overhang can't be negative, or let a load be over 1 km long or wide. A fleet needs
  at least one truck and one place, and a pallet weight from zero up to the payload. If both are
  invalid, the error is the pallet's.
- A carton is badly measured if it has a size or weight of zero or less, or a negative crush limit.
- The search stops as soon as all the remaining cartons fit, and otherwise after a fixed amount of
  work for each pallet. So even one small parcel may cost a pallet, and now and then an order takes
  more pallets with an overhang than without.
- A load that's centered on the deck has any odd millimeter at the far edge. It may be off center if
  it has a small carton near an edge, which needs the deck under it.
- Support is for a pallet that's standing still, with each carton's weight near its middle. The load
  isn't balanced across the deck, so it needs wrapping.

The packer's sheet:
- It gives each carton's line in the order, as in "jam jars (line 2)", since names can look alike.
  Spacing in a name is evened out, and a control character counts as a space.
- With a fleet, each truck has a heading such as `TRUCK 2 OF 3: stops 4 to 7, 8 pallets, 2950.0 kg`,
  which counts the trucks used and includes the empty pallets' weight. A truck with a split stop also
  says `Only part of stop 4 is on this truck.` Pallets are numbered within their truck, as in
  `TRUCK 2, PALLET 1 OF 8`.
- Where there's more than one pallet to load, `Load the truck in this order: pallet 1 goes in first.`
  is the sheet's second line or, with a fleet, the line under that truck's heading.
- The heading of a pallet that sticks out ends with the farthest that any carton is past an edge, as
  in `, overhangs by 10`. Each of its diagrams takes in the deck and the whole finished load, and
  doesn't mark the deck's edges.

packsheet's order:
- Input that goes on after the order is refused.
- A field that's null counts as left out. The fleet may be left out, and an overhang or a weight
  limit that's left out is 0.
- Each line needs a quantity. Without a crush limit, nothing goes on the carton, and it may be tipped
  unless the line says otherwise. Its name may be left out.
- The limit of 20,000 cartons counts any that would be left off. Its error gives the limit, and the
  line at which the total passes it. The library takes any number.
