# Notes

## Open questions
The brief doesn't settle these. Each has the answer that the service gives today.

- **What does a swapped dish cost?** The price of the dish that the guest ended up with, whether
  that's more or less than the one that was ordered.
- **What does a guaranteed meal that nobody ate cost?** The price of a dish that was ordered and not
  served. If swaps leave a choice of those, the cheapest are billed first.
- **May the order change after the cutoff?** Meals may be added, which raises the guarantee. No
  dish's count may fall, or the absent guests could all be moved to the cheapest dish.
- **Are bottles guaranteed too?** No. The order says how many may be opened, and only those that are
  opened are charged. Any beyond the order are an extra, which needs approval.
- **What counts toward the minimum spend?** Meals, bottles and approved extras. There's no tax or
  service charge. The shortfall is shared as the meals are.
- **What if an event is canceled or moved?** That isn't handled. Its dates and its minimum spend are
  fixed when it's booked.

## Rules that must always hold
1. We pay for the meals we guaranteed or the meals served, whichever is more, and a guest who swaps
   a dish is still one meal.
2. Once the cutoff has passed, the guarantee never goes down.
3. We're never charged for an extra, or for a bottle beyond our order, unless one of our authorized
   hosts approved it.
4. The total is what we spent or the minimum spend, whichever is more.
5. Our shares add up to the total, to the cent, and my deposits come off my bill alone.
6. A settled bill never changes.
7. No other family sees or changes our event, and no other host sees my deposits.
