// The purchases that customers have confirmed, and how far each has got. A purchase is queued,
// then launched, then ended, and never goes back.
import server/store
import ./page { Offer, Price }
import ./words { Phrase }

// A customer who has waited longer than this no longer expects to be charged.
const max_queue_time = 1m
const gift_window = 24h
const keep_ended_for = 24h  // The gift limit needs this to be at least as long as its window.
const keep_unconfirmed_for = 24h * 30

// Keypresses wait for a sweep, so one handles at most this many rows of each kind.
pub const sweep_batch = 1000

pub type Outcome =
  | bought
  | no_balance
  | declined
  | not_started
  | unconfirmed     // The helper may or may not have charged the customer.
  | cannot_receive  // A gift's helper turned down its recipient, without a charge.

pub type Status = queued | launched | ended(Outcome)

pub table phrase_for(status: Status) -> Phrase {
  :queued or :launched                      => :in_progress
  :ended(:bought)                           => :bought
  :ended(:no_balance)                       => :no_balance
  :ended(:declined) or :ended(:not_started) => :not_bought
  :ended(:unconfirmed)                      => :unconfirmed
  :ended(:cannot_receive)                   => :cannot_receive
}

table may_be_charged(status: Status) -> Bool {
  :queued or :launched or :ended(:bought) or :ended(:unconfirmed)                             => true
  :ended(:no_balance) or :ended(:declined) or :ended(:not_started) or :ended(:cannot_receive) => false
}

// Statuses are grouped by how long they may last.
type Stage = queued | launched | ended | unconfirmed

table stage_of(status: Status) -> Stage {
  :queued              => :queued
  :launched            => :launched
  :ended(:unconfirmed) => :unconfirmed
  :ended(_)            => :ended
}

pub data Purchase {
  reference: Text,  // This names it to the helper and the operator.
  phone: Text,
  offer: Offer,
  status: Status,
  since: Moment,                          // when it got that status
  confirmed_at: Moment = Moment.epoch(),  // Releases before gifts didn't save this.
}

// The words that describe a purchase to its helper, and to the operator.
pub fn Purchase.arguments(self) -> List<Text> {
  var words: List<Text> = [@reference, @phone, @offer.product, @offer.price.text()]
  if @offer.recipient is some(number) { words.push(number) }
  words
}

pub data PurchaseIndexes {
  by_stage: store.Index<(Text, Moment)>,
  gifts_by_payer: store.Index<(Text, Moment)>,  // only those that count toward the limit
}

pub PurchaseIndexes is store.Indexes<Int, Purchase> {
  fn add_keys(edit self, _number: Int, purchase: Purchase) {
    @by_stage.add((stage_of(purchase.status).name, purchase.since))
    if purchase.offer.recipient is not none and may_be_charged(purchase.status) {
      @gifts_by_payer.add((purchase.phone, purchase.confirmed_at))
    }
  }
}

// A purchase's number is that of the screen on which it was confirmed.
pub type Ledger {
  pub readonly purchases: store.Table<Int, Purchase, store.InMemory, PurchaseIndexes> =
    store.Table(),
}

pub Ledger is store.Tables

pub fn Ledger.new() -> Ledger { Ledger {} }

pub fn Ledger.add(edit self, number: Int, phone: Str, offer: Offer, now: Moment) {
  // The time keeps references apart even if the data folder is lost and the numbers start again.
  reference = "{now.ms()}-{number}"
  @purchases.insert(number, Purchase {
    reference,
    phone,
    offer,
    status: :queued,
    since: now,
    confirmed_at: now,
  })
}

// Returns whether this would take the phone's gifts of the last 24 hours above the limit.
pub fn Ledger.is_over_limit(self, phone: Str, offer: Offer, limit: Price, now: Moment) -> Bool {
  claim result
    == (offer.recipient is not none
      and @given_since(phone, now - 24h) + offer.price.units > limit.units)

  if offer.recipient is none { return false }
  rows = @purchases.all_by(it => it.gifts_by_payer).under(phone).from((phone, now - gift_window))
  gifts = rows.to_map()

  // The index finds just the rows that count, so their sum is the whole table's.
  prove every number, gift in gifts { identical(@purchases.contents().get(number), some(gift)) }
  prove every _, gift in gifts { gift.cost_to(phone, now - 24h) == gift.offer.price.units }
  prove every number: Int {
    if @purchases.row(number) is some(row) and row.cost_to(phone, now - 24h) != 0 {
      gifts.has(number)
    }
  }

  proof sum_of_found(@purchases.contents(), SpecMap.of(gifts), row => row.cost_to(phone, now - 24h))
  prove @given_since(phone, now - 24h)
      == @purchases.contents().entry_list().sum(entry => entry.value.cost_to(phone, now - 24h)) by {
    unfold @purchases.sum(row => row.cost_to(phone, now - 24h))
  }

  // Prices have no upper bound, so their sum may not fit in one.
  gifts.values().sum(gift => i128(gift.offer.price.units)) + offer.price.units > limit.units
}

// The cents that a phone may have paid for the gifts that it has sent since this time. It adds up
// every purchase, and shares nothing with the index.
pub spec fn Ledger.given_since(self, phone: Str, time: Moment) -> Int {
  @purchases.sum(row => row.cost_to(phone, time))
}

spec fn Purchase.cost_to(self, phone: Str, time: Moment) -> Int {
  is_uncharged = @status is :ended(:no_balance | :declined | :not_started | :cannot_receive)
  is_their_gift = @phone == phone and @offer.recipient is not none
  if is_their_gift and @confirmed_at >= time and not is_uncharged { @offer.price.units } else { 0 }
}

// A sum over all rows is the sum over any of them that include each row that adds something.
proof fn sum_of_found(
  rows: SpecMap<Int, Purchase>,
  found: SpecMap<Int, Purchase>,
  amount: fn(Purchase) -> Int,
) {
  require every number: Int {
    if found.has(number) { identical(rows.get(number), found.get(number)) }
  }

  require every number: Int {
    if rows.get(number) is some(row) and amount(row) != 0 { found.has(number) }
  }

  claim rows.entry_list().sum(entry => amount(entry.value))
    == found.entry_list().sum(entry => amount(entry.value))
  decreases found.size()

  if found.entry_list().last() is some(last) {
    sum_of_found(rows.without(last.key), found.without(last.key), amount)
  }
}

pub fn Ledger.is_pending(self, number: Int) -> Bool {
  @purchases.get(number)?.status is some(:queued | :launched)
}

// Returns the purchase that has waited longest, among those that aren't yet too late to launch.
pub fn Ledger.next_in_line(self, now: Moment) -> Int? {
  stage = Stage.queued.name
  in_time = @purchases.all_by(it => it.by_stage).under(stage).from((stage, now - max_queue_time))
  in_time.limit(1).keys().first()
}

// Returns the purchase if its helper should now be run. The caller has to save this change first.
pub fn Ledger.launch(edit self, number: Int, now: Moment) -> Purchase? {
  claim (result is not none) == ((old @purchases).row(number)?.status == :queued)
  claim if result is some(launched) {
    launched.status is :launched and @purchases.row(number) == launched
  }

  purchase = try @purchases.get(number)
  if purchase.status is not :queued { return none }
  launched = Purchase { ..purchase, status: :launched, since: now }
  @purchases.put(number, launched)
  launched
}

// An outcome is final, except that a helper which reports late settles an unconfirmed purchase.
pub fn Ledger.end(edit self, number: Int, outcome: Outcome, now: Moment) {
  claim @purchases.differs_only_at(old @purchases, number)
  claim if (old @purchases).row(number)?.status == :launched {
    @purchases.row(number)?.status == :ended(outcome)
  }

  purchase = @purchases.get(number) else return
  is_news = match purchase.status {
    :queued => outcome is :not_started
    :launched => true
    :ended(earlier) => earlier is :unconfirmed and outcome is not :unconfirmed
  }

  if is_news {
    @purchases.put(number, Purchase { ..purchase, status: :ended(outcome), since: now })
  }
}

// Returns the purchases for the operator to look up in the billing system, oldest first.
pub fn Ledger.unconfirmed(self) -> List<Purchase> {
  @purchases.all_by(it => it.by_stage).under(Stage.unconfirmed.name).values()
}

fn Ledger.older_than(self, stage: Stage, time: Moment) -> List<Int> {
  claim every number in result {
    @purchases.row(number) is some(found) and stage_of(found.status) == stage and found.since < time
  }

  rows = @purchases.all_by(it => it.by_stage).under(stage.name).before((stage.name, time))
  rows.limit(sweep_batch).keys()
}

// Ends the purchases that are overdue, as after a crash, and forgets old ones. Returns whether it
// found any.
pub fn Ledger.sweep(edit self, max_run_time: Duration, now: Moment) -> Bool {
  claim @is_sweep_of(old self, max_run_time, now)

  too_late = @older_than(:queued, now - max_queue_time)
  abandoned = @older_than(:launched, now - max_run_time)
  forgotten = @older_than(:ended, now - keep_ended_for)
    + @older_than(:unconfirmed, now - keep_unconfirmed_for)
  for number in too_late {
    invariant @is_sweep_of(old self, max_run_time, now)

    @end(number, :not_started, now)
  }

  for number in abandoned {
    invariant @is_sweep_of(old self, max_run_time, now)

    @end(number, :unconfirmed, now)
  }

  for number in forgotten {
    invariant @is_sweep_of(old self, max_run_time, now)

    @purchases.remove(number)
  }

  too_late.size + abandoned.size + forgotten.size > 0
}

// What a sweep may do to each purchase. Above all, it never says "not charged" of one whose helper
// may have run.
spec fn Ledger.is_sweep_of(self, earlier: Ledger, max_run_time: Duration, now: Moment) -> Bool {
  every number: Int {
    was = earlier.purchases.row(number)
    swept = @purchases.row(number)
    swept == was
      or (was is some(row) and match row.status {
        :queued => row.since < now - 1m and swept == row.ended_as(:not_started, now)
        :launched => row.since < now - max_run_time and swept == row.ended_as(:unconfirmed, now)
        :ended(:unconfirmed) => row.since < now - 24h * 30 and swept is none
        :ended(_) => row.since < now - 24h and swept is none
      })
  }
}

spec fn Purchase.ended_as(self, outcome: Outcome, now: Moment) -> Purchase {
  Purchase { ..self, status: :ended(outcome), since: now }
}
