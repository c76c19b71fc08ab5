// These tests break the store's rules on purpose. The daemon never does, so nothing else would
// notice if one were loosened.
import server/saved_state
import ../ledger { Ledger, Status }
import ../sessions { Handset, after_pressing, with_purchase }

// Returns the rule that's broken by going from one state to the other, at the second one's time.
fn broken_rule(before: Handset, after: Handset) -> Text? {
  var tx = saved_state.fake_tx("", after.context.now)
  saved_state.run_rules(before.state, after.state, edit tx)
  tx.broken_rule.map(problem => "{problem.text()}")
}

fn may_become(earlier: Status, later: Status) -> Bool {
  broken_rule(with_purchase(earlier), with_purchase(later)) is none
}

test may_become {
  :queued, :launched                    => true
  :queued, :ended(:not_started)         => true
  :queued, :ended(:bought)              => false
  :launched, :queued                    => false
  :launched, :ended(:declined)          => true
  :ended(:bought), :launched            => false
  :ended(:bought), :ended(:not_started) => false
  :ended(:not_started), :queued         => false
  :ended(:declined), :ended(:bought)    => false
  :ended(:unconfirmed), :launched       => false
  :ended(:unconfirmed), :ended(:bought) => true
}

test "the store refuses a change to a purchase's terms, or a status that's backdated" {
  refusal = "a purchase keeps its terms, and only moves forward"
  expect broken_rule(with_purchase(:queued), with_purchase(:launched, "1 2 1")) == refusal

  var backdated = with_purchase(:launched)
  backdated.context.now += 1s
  expect broken_rule(with_purchase(:queued), backdated) == refusal

  // A backdated gift would stop counting toward the limit too soon.
  var late = after_pressing("1 1 1")
  late.context.now += 1s
  expect broken_rule(after_pressing("1 1"), late) == refusal
}

fn may_remove(status: Status, age: Duration) -> Bool {
  before = with_purchase(status)
  var after = copy before
  after.state.ledger = Ledger.new()
  after.context.now += age
  broken_rule(before, after) is none
}

test may_remove {
  :queued, 24h * 99                   => false
  :launched, 24h * 99                 => false
  :ended(:bought), 24h                => false
  :ended(:bought), 24h + 1s           => true
  :ended(:unconfirmed), 24h * 30      => false
  :ended(:unconfirmed), 24h * 30 + 1s => true
}

test "the store refuses a purchase that wasn't offered, or that leaves its screen in use" {
  refusal = "a new purchase uses up a screen that offered it"
  offered = after_pressing("1 1")
  expect broken_rule(offered, after_pressing("1 1 1")) is none
  expect broken_rule(offered, after_pressing("1 2 1")) == refusal

  var unused = copy offered
  unused.state.ledger = after_pressing("1 1 1").state.ledger
  expect broken_rule(offered, unused) == refusal
}

test "the store refuses a screen's number that has been used" {
  expect broken_rule(after_pressing("1 1"), after_pressing(each("1", "1 2")))
    == "a screen's number is never used again"
}
