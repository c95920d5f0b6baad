// Plans how to stack an order's cartons on pallets.
