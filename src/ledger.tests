const noon = Moment.from_seconds(1_800_000_000)

fn with_purchases(numbers: [Int]) -> Ledger {
  offer = Offer { product: "day", label: "Daily", price: 5, helper: "buy" }
  var ledger = Ledger.new()
  for order, number in numbers { ledger.add(number, "251911000001", offer, noon + 1s * order) }
  ledger
}

fn Ledger.status(self, number: Int) -> Status? { @purchases.get(number)?.status }

test "purchases are launched in the order they were confirmed, and once each" {
  var ledger = with_purchases([8, 3])
  now = noon + 2s
  for number in [8, 3] {
    expect ledger.next_in_line(now) == number
    expect ledger.launch(number, now) is not none
    expect ledger.launch(number, now) is none
  }

  expect ledger.next_in_line(now) is none
}

test "a purchase that has waited over a minute is never launched" {
  var ledger = with_purchases([1])
  expect not ledger.sweep(30s, noon + 1m) and ledger.next_in_line(noon + 1m) == 1
  expect ledger.next_in_line(noon + 61s) is none
  expect ledger.sweep(30s, noon + 61s) and ledger.status(1) == :ended(:not_started)
  expect ledger.launch(1, noon + 61s) is none
}

test "a launch that's never heard from is unconfirmed, and is kept for 30 days" {
  var ledger = with_purchases([1])
  _ = ledger.launch(1, noon)
  expect not ledger.sweep(30s, noon + 30s) and ledger.is_pending(1)
  expect ledger.sweep(30s, noon + 31s) and ledger.status(1) == :ended(:unconfirmed)
  expect not ledger.sweep(30s, noon + 24h * 30)
  expect ledger.sweep(30s, noon + 24h * 31) and ledger.status(1) is none
}

test "a purchase that has ended is kept for a day" {
  var ledger = with_purchases([1])
  _ = ledger.launch(1, noon)
  ledger.end(1, :bought, noon)
  expect not ledger.sweep(30s, noon + 24h) and ledger.status(1) == :ended(:bought)
  expect ledger.sweep(30s, noon + 25h) and ledger.status(1) is none
}

test "an outcome is final, unless it's unconfirmed" (first: Outcome, second: Outcome) {
  var ledger = with_purchases([1])
  _ = ledger.launch(1, noon)
  ledger.end(1, first, noon)
  ledger.end(1, second, noon + 1s)
  expect ledger.status(1) == :ended(if first is :unconfirmed { second } else { first })
}

test "a purchase that was never launched can't have been bought" {
  var ledger = with_purchases([1])
  ledger.end(1, each(:bought, :no_balance, :declined, :unconfirmed, :cannot_receive), noon)
  expect ledger.status(1) == :queued
}

test "a gift's recipient is its fifth word" {
  var gift = with_purchases([1]).purchases.get(1) else panic("it was added")
  expect gift.arguments()[1..] == ["251911000001", "day", "5.00"]
  gift.offer.recipient = "251911000002"
  expect gift.arguments()[1..] == ["251911000001", "day", "5.00", "251911000002"]
}
