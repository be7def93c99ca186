import ./extras { Status }
import ./units { Price }

fn extra(price: Price, status: Status) -> Extra {
  Extra { id: 1, name: "Cake", price, quantity: 2, status, decided_by: none, decided_at: none }
}

fn host(meals_weight: Weight, bottles_weight: Weight, extras_weight: Weight) -> Host {
  Host { account_id: 1, is_authorized: true, meals_weight, bottles_weight, extras_weight }
}

test "only approved extras are charged, and only they count toward the minimum" {
  all = [extra(10, :approved), extra(100, :pending), extra(1000, :declined)]
  expect for_event([], 0, [], all, 0) == Parts(0, 0, 20, 0)
  expect for_event([], 0, [], all, 20) == Parts(0, 0, 20, 0)
  expect for_event([], 0, [], all, 20.01) == Parts(0, 0, 20, 0.01)
  expect for_event([], 0, [], [], 500).total() == 500
}

test "each part is shared by its own weights, and the odd cents go to the earliest" {
  shares = share_out(Parts(100, 71, 0.01, 0.05), [host(1, 1, 0), host(1, 0, 1), host(1, 0, 3)])
  expect shares
    == [Parts(33.34, 71, 0, 0.02), Parts(33.33, 0, 0, 0.02), Parts(33.33, 0, 0.01, 0.01)]
}

test "the largest charges and weights don't overflow" {
  most = Parts(5_200_000_000_000, 200_000_000_000, 2_000_000_000_000, 0)
  shares = share_out(most, List.filled(50, host(10_000, 10_000, 10_000)))
  expect shares.all(share => share.total() == 148_000_000_000)
}
