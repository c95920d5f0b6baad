package main

import (
	"slices"

	"pallets"
)

// A truckSummary is what a truck's heading says of its load.
type truckSummary struct {
	lowestStop, highestStop int64
	weight                  int64 // This includes the empty pallets.
	splitsLowestStop        bool  // A split stop starts on an empty truck, so only the lowest can be one.
}

func summarize(route pallets.Route, cartons []pallets.Carton, palletWeight int64) (summaries []truckSummary) {
	sizes := stopSizes(cartons, route.LeftOff)
	for _, truck := range route.Trucks {
		var stops []int64
		weight, onBoard := palletWeight*int64(len(truck.Pallets)), map[int64]int{}
		for _, step := range slices.Concat(truck.Pallets...) {
			carton := cartons[step.Index]
			stops = append(stops, carton.Stop)
			weight += carton.Weight
			onBoard[carton.Stop]++
		}
		lowest := slices.Min(stops)
		summaries = append(summaries, truckSummary{lowest, slices.Max(stops), weight, onBoard[lowest] < sizes[lowest]})
	}
	return summaries
}

// stopSizes counts each stop's cartons, apart from those that no truck could take. A stop that only
// lacks those isn't split.
func stopSizes(cartons []pallets.Carton, leftOff []pallets.LeftOff) map[int64]int {
	sizes := map[int64]int{}
	for _, carton := range cartons {
		sizes[carton.Stop]++
	}
	for _, left := range leftOff {
		if left.Reason != pallets.NoRoom {
			sizes[cartons[left.Index].Stop]--
		}
	}
	return sizes
}
