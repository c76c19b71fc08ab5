const noon = Moment.from_seconds(1_800_000_000)

fn with_purchases(numbers: [Int]) -> Ledger {
  offer = Offer { product: "day", label: "Daily", price: 5, helper: "buy" }
  var ledger = Ledger.new()
  for order, number in numbers { ledger.add(number, "251911000001", offer, noon + 1s * order) }
  ledger
}

fn Ledger.status(self, number: Int) -> Status? { @purchases.get(number)?.status }

test "purchases are launched in the order they were confirmed, and once each" {
  var ledger = with_purchases([8, 3])
  now = noon + 2s
  for number in [8, 3] {
    expect ledger.next_in_line(now) == number
    expect ledger.launch(number, now) is not none
    expect ledger.launch(number, now) is none
  }

  expect ledger.next_in_line(now) is none
}

test "a purchase that has waited over a minute is never launched" {
  var ledger = with_purchases([1])
  expect not ledger.sweep(30s, noon + 1m) and ledger.next_in_line(noon + 1m) == 1
  expect ledger.next_in_line(noon + 61s) is none
  expect ledger.sweep(30s, noon + 61s) and ledger.status(1) == :ended(:not_started)
  expect ledger.launch(1, noon + 61s) is none
}

test "a launch that's never heard from is unconfirmed, and is kept for 30 days" {
  var ledger = with_purchases([1])
  _ = ledger.launch(1, noon)
  expect not ledger.sweep(30s, noon + 30s) and ledger.is_pending(1)
  expect ledger.sweep(30s, noon + 31s) and ledger.status(1) == :ended(:unconfirmed)
  expect not ledger.sweep(30s, noon + 24h * 30)
  expect ledger.sweep(30s, noon + 24h * 31) and ledger.status(1) is none
}

test "a purchase that has ended is kept for a day" {
  var ledger = with_purchases([1])
  _ = ledger.launch(1, noon)
  ledger.end(1, :bought, noon)
  expect not ledger.sweep(30s, noon + 24h) and ledger.status(1) == :ended(:bought)
  expect ledger.sweep(30s, noon + 25h) and ledger.status(1) is none
}

test "an outcome is final, unless it's unconfirmed" (first: Outcome, second: Outcome) {
  var ledger = with_purchases([1])
  _ = ledger.launch(1, noon)
  ledger.end(1, first, noon)
  ledger.end(1, second, noon + 1s)
  expect ledger.status(1) == :ended(if first is :unconfirmed { second } else { first })
}

test "a purchase that was never launched can't have been bought" {
  var ledger = with_purchases([1])
  ledger.end(1, each(:bought, :no_balance, :declined, :unconfirmed, :cannot_receive), noon)
  expect ledger.status(1) == :queued
}

test "a gift's recipient is its fifth word" {
  var gift = with_purchases([1]).purchases.get(1) else panic("it was added")
  expect gift.arguments()[1..] == ["251911000001", "day", "5.00"]
  gift.offer.recipient = "251911000002"
  expect gift.arguments()[1..] == ["251911000001", "day", "5.00", "251911000002"]
}

const payer = "251911000001"

fn gift_at(price: Price) -> Offer {
  Offer { product: "day", label: "Daily", price, helper: "give", recipient: "251911000002" }
}

// Returns whether a gift of 5 birr that has this status leaves no room for another, at this age.
fn is_counted(status: Status, age: Duration) -> Bool {
  var ledger = Ledger.new()
  ledger.add(1, payer, gift_at(5), noon)
  if status is not :queued { _ = ledger.launch(1, noon + 1m) }
  if status is :ended(outcome) { ledger.end(1, outcome, noon + 2m) }
  ledger.is_over_limit(payer, gift_at(5), 9.99, noon + age)
}

test is_counted {
  :queued, 0s                     => true
  :launched, 1h                   => true
  :ended(:unconfirmed), 1h        => true
  :ended(:no_balance), 1h         => false
  :ended(:declined), 1h           => false
  :ended(:not_started), 1h        => false
  :ended(:cannot_receive), 1h     => false
  // The 24 hours count from Send, and not from the purchase's end.
  :ended(:bought), 24h            => true
  :ended(:bought), 24h + 1ms      => false
  :ended(:unconfirmed), 24h + 1ms => false
  // Setting the date back frees nothing.
  :ended(:bought), 0s - 24h * 9   => true
}

test "an unconfirmed gift stops counting if its helper reports late that it didn't charge" {
  var ledger = Ledger.new()
  ledger.add(1, payer, gift_at(5), noon)
  _ = ledger.launch(1, noon)
  expect ledger.sweep(30s, noon + 1m) and ledger.is_over_limit(payer, gift_at(5), 5, noon + 1m)
  ledger.end(1, :declined, noon + 2m)
  expect not ledger.is_over_limit(payer, gift_at(5), 5, noon + 2m)
}

test "a gift counts only for its payer, even against a number that begins the same" {
  var ledger = Ledger.new()
  ledger.add(1, payer, gift_at(5), noon)
  other = each("25191100000", "2519110000011", "251911000002")
  expect not ledger.is_over_limit(other, gift_at(5), 5, noon)
}

test "the largest prices add up without overflow" {
  most: Price = page.Birr.units(Int.max_value())
  var ledger = Ledger.new()
  expect not ledger.is_over_limit(payer, gift_at(most), most, noon)
  ledger.add(1, payer, gift_at(most), noon)
  expect not ledger.is_over_limit(payer, gift_at(0), most, noon)
  expect ledger.is_over_limit(payer, gift_at(each(0.01, most)), most, noon)
}
