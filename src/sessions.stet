// What a dial or a keypress does. Nothing here waits or reads a clock.
//
// Each screen that's shown gets a number that's never used again, and a keypress names the screen
// that it answers. Only a phone's latest screen takes a key, and taking one replaces it, so a
// repeated or delayed keypress can't act a second time.
import server/saved_state
import server/store
import ./dial_string { Destination }
import ./ledger { Ledger, Purchase, Status }
import ./limits { Limits }
import ./meaning
import ./menu { Menu }
import ./messages
import ./page { Page, Spot }
import ./words { Language }

// What a request's answer depends on, apart from the State.
pub data Context { menu: Frozen<Menu>, limits: Limits, now: Moment }

pub data Keypress { screen: Int, key: Text }

// What a session is showing, in a form that can be drawn again.
pub type View =
  | menu(Spot)
  | offer_to_resume(Spot)
  | receipt(purchase: Int)
  | last_purchase(purchase: Int)
  | over_limit

pub data Session {
  calls: List<Text>,      // the gateway's ids for this phone's recent calls. The last is this one
  last_press: Keypress?,  // what led to this screen, unless the dial did
  screen: Int,
  view: View,
  page: Page,  // This is a copy, so that a reload can't change what its digits mean.
  shown_at: Moment,
}

pub data SessionIndexes { shown_at: store.Index<Moment> }

pub SessionIndexes is store.Indexes<Text, Session> {
  fn add_keys(edit self, _phone: Text, session: Session) { @shown_at.add(session.shown_at) }
}

// Sessions and languages are kept by phone number.
pub type State {
  pub readonly sessions: store.Table<Text, Session, store.InMemory, SessionIndexes> = store.Table(),
  pub readonly last_screen: Int = 0,
  languages: store.Table<Text, Language> = store.Table(),
  pub ledger: Ledger = Ledger.new(),
}

pub State is store.Tables

pub State is saved_state.Stored {
  fn rules(before: State, after: State, edit tx: saved_state.Tx) {
    purchases = after.ledger.purchases
    is_confirmed = purchases.all_changes(before.ledger.purchases, (number, was, now) => {
      purchase = now else return true
      was is not none
        or (before.sessions.get(purchase.phone) is some(session)
          and session.screen == number
          and session.page.choices.any(choice => choice.action == :buy(purchase.offer))
          and after.sessions.get(purchase.phone) is some(next)
          and next.screen > before.last_screen)
    })

    kept_confirmed = tx.keeps_rule("a new purchase uses up a screen that offered it", is_confirmed)
    proved require kept_confirmed

    moves_forward = purchases.all_changes(before.ledger.purchases, (_, was, now) => {
      later = now else return true
      earlier = was else return later.status is :queued and later.confirmed_at == tx.now
      later == earlier
        or (later == Purchase { ..earlier, status: later.status, since: tx.now }
          and may_follow(earlier.status, later.status))
    })

    kept_moves_forward =
      tx.keeps_rule("a purchase keeps its terms, and only moves forward", moves_forward)
    proved require kept_moves_forward

    removed_late = purchases.all_changes(before.ledger.purchases, (_, was, now) => {
      (some(removed), none) = (was, now) else return true
      :ended(outcome) = removed.status else return false
      removed.since < tx.now - if outcome is :unconfirmed { 24h * 30 } else { 24h }
    })

    kept_removed_late = tx.keeps_rule("a purchase is kept until long after it ends", removed_late)
    proved require kept_removed_late

    numbers_are_new = after.last_screen >= before.last_screen
      and after.sessions.all_changes(before.sessions, (_, _, now) => {
        session = now else return true
        before.last_screen < session.screen <= after.last_screen
      })

    kept_numbers_are_new = tx.keeps_rule("a screen's number is never used again", numbers_are_new)
    proved require kept_numbers_are_new
  }
}

// Only the rules use this, so that a slip in the ledger isn't in them too.
table may_follow(earlier: Status, later: Status) -> Bool {
  :queued              | :launched or :ended(:not_started) => true
  :launched            | :ended(_)                         => true
  :ended(:unconfirmed) | :ended(:unconfirmed)              => false
  :ended(:unconfirmed) | :ended(_)                         => true
  _                    | _                                 => false
}

pub const database = saved_state.Database<State>.new()

pub type Answer =
  | show(screen: Int, page: Page)
  | receipt(purchase: Int)
  | expired
  | stale  // The customer has moved on, so there's nothing to show for this request.

// A delayed copy of an even older dial would interrupt the customer, but can't buy anything.
const remembered_calls = 16

pub fn State.language(self, phone: Str, current: Menu) -> Language {
  @languages.get(phone) else current.default_language
}

fn Session.is_live(self, context: Context) -> Bool {
  context.now < @shown_at + context.limits.idle_timeout
}

fn Session.answer(self, context: Context) -> Answer {
  if @view is :receipt(purchase) { return :receipt(purchase) }
  if @is_live(context) { :show(@screen, @page) } else { :expired }
}

// The page that's sent to the customer is the one that their next key is looked up in.
spec fn State.is_showing(self, phone: Str, answer: Answer) -> Bool {
  :show(screen, page) = answer else return true
  @sessions.row(phone) is some(session) and session.screen == screen and session.page == page
}

// The phone's session has just moved to this view, and the answer shows that view's page. Only a
// page of the menu can offer anything to buy.
spec fn State.has_shown(self, phone: Str, view: View, answer: Answer, context: Context) -> Bool {
  session = @sessions.row(phone) else return false
  language = @languages.row(phone) else context.menu.default_language
  is_its_page = match view {
    :menu(spot) => session.page == context.menu.page_to_show(language, spot)
    :offer_to_resume(spot) => session.page.action_for("1") == :go(spot)
      and meaning.only_moves(session.page.choices)
      and session.page.gift_of is none
    :receipt(_) => session.page.choices.is_empty()
    :over_limit =>
      session.page == messages.over_limit(language) and meaning.only_moves(session.page.choices)
    :last_purchase(number) => match @ledger.purchases.row(number) {
      some(purchase) => session.page == messages.last_purchase(language, purchase)
        and meaning.only_moves(session.page.choices)
      none => session.page == context.menu.page_to_show(language, :top)
    }
  }

  // With no time to answer, a screen would expire as it was shown.
  is_answered = match view {
    :receipt(number) => answer == :receipt(number)
    else => answer == :show(session.screen, session.page)
      or context.now + context.limits.idle_timeout <= context.now
  }

  is_its_place = match view {
    :menu(spot) => session.view == :menu(context.menu.place_of(language, spot))
    else => session.view == view
  }

  is_its_place and session.shown_at == context.now and is_its_page and is_answered
}

// The session has shown a screen after this time, or its purchase hadn't ended by then.
spec fn State.is_recent(self, session: Session, time: Moment) -> Bool {
  session.shown_at > time
    or (session.view is :receipt(number)
      and @ledger.purchases.row(number) is some(purchase)
      and (purchase.status is not :ended(_) or purchase.since > time))
}

spec fn State.resumed_view(self, was: Session, context: Context) -> View {
  if not @is_recent(was, context.now - context.limits.resume_within) { return :menu(:top) }
  match was.view {
    :menu(:top) | :over_limit => :menu(:top)
    :menu(:ask_again(item)) => :offer_to_resume(:ask_number(item))
    :menu(spot) => :offer_to_resume(spot)
    :offer_to_resume(_) => was.view
    :receipt(number) | :last_purchase(number) => match @ledger.purchases.row(number)?.status {
      some(:queued | :launched) => :receipt(number)
      some(:ended(_)) | none => :last_purchase(number)
    }
  }
}

spec fn State.page_answered(self, phone: Str, press: Keypress, context: Context) -> Page? {
  session = try @sessions.row(phone)
  is_in_time = context.now < session.shown_at + context.limits.idle_timeout
  if session.screen == press.screen and is_in_time and session.view is not :receipt(_) {
    session.page
  } else {
    none
  }
}

// The dial has keys and is a new call, and no purchase would be told of if it had none.
spec fn State.takes_keys(self, phone: Str, call: Str, keys: Str, context: Context) -> Bool {
  if keys.is_empty() { return false }
  was = @sessions.row(phone) else return true
  not was.calls.has(call) and match @resumed_view(was, context) {
    :receipt(number) | :last_purchase(number) => @ledger.purchases.row(number) is none
    else => true
  }
}

// Begins a call, which takes the place of any other that the phone has. `keys` is its dial string.
pub fn State.dial(edit self, phone: Str, call: Str, context: Context, keys: Str = "") -> Answer {
  claim @is_showing(phone, result)

  // A repeated dial changes nothing.
  claim if (old @sessions).row(phone) is some(was) and was.calls.has(call) {
    identical(self, old self)
  }

  // Unless its keys are followed, a new call that comes in time offers the spot that was reached,
  // even after other redials, or else tells of the purchase that was made. Any other starts at the
  // main menu.
  claim if not (old self).takes_keys(phone, call, keys, context) {
    identical(@languages, old @languages) and match (old @sessions).row(phone) {
      none => @has_shown(phone, :menu(:top), result, context)
      some(was) => was.calls.has(call)
        or @has_shown(phone, (old self).resumed_view(was, context), result, context)
    }
  }

  // Keys that are followed lead from the main menu, in the caller's language. The session is then
  // on that page, just as a pressed key would have left it, and keeps any language that they chose.
  claim if (old self).takes_keys(phone, call, keys, context) {
    had_chosen = (old @languages).row(phone)
    language = had_chosen else context.menu.default_language
    reached = Destination { spot: :top, chosen: none }.after(keys, 0, phone, language, context.menu)
    @has_shown(phone, :menu(reached.spot), result, context)
      and @languages.row(phone) == (reached.chosen else had_chosen)
  }

  // However late it comes, it gives no way to buy while the customer's purchase is in progress.
  claim if (old @sessions).row(phone)?.view is some(:receipt(number))
      and @ledger.purchases.row(number)?.status is some(:queued | :launched) {
    result is not :show(_, _) and @sessions.row(phone)?.view == :receipt(number)
  }

  // It buys nothing, whatever its keys, and leaves other phones alone.
  claim identical(@ledger, old @ledger) and @sessions.differs_only_at(old @sessions, phone)
  claim @languages.differs_only_at(old @languages, phone)

  var view: View = :menu(:top), calls: List<Text> = [copy call]
  if @sessions.get(phone) is some(session) {
    if session.calls.has(call) {
      is_repeat = session.calls.last() == call and session.last_press is none
      return if is_repeat { session.answer(context) } else { :stale }
    }

    view = @view_on_redial(session, context)
    calls = session.calls.last_items(remembered_calls - 1) + calls
  }

  if not keys.is_empty() and not @tells_of_purchase(view) {
    reached = dial_string.follow(keys, phone, @language(phone, context.menu), context.menu)
    if reached.chosen is some(language) { @languages.put(phone, language) }
    view = :menu(reached.spot)
  }

  @show(phone, view, calls, none, context)
}

// Redials can keep a session going until its purchase is forgotten, and it then has nothing to
// tell.
fn State.tells_of_purchase(self, view: View) -> Bool {
  view is :receipt(number) | :last_purchase(number) and @ledger.purchases.get(number) is not none
}

// A purchase keeps its session active until it ends. Its customer was told to dial again for the
// result, and might buy again if they were shown the menu instead.
fn State.was_active_after(self, session: Session, time: Moment) -> Bool {
  if session.shown_at > time { return true }
  :receipt(number) = session.view else return false
  @ledger.is_pending(number)
    or (@ledger.purchases.get(number) is some(ended) and ended.since > time)
}

// Resuming draws the page afresh from the current menu. A session that has confirmed a purchase
// has no spot left to go back to, so it can only be told how that went.
fn State.view_on_redial(self, session: Session, context: Context) -> View {
  if not @was_active_after(session, context.now - context.limits.resume_within) {
    return :menu(:top)
  }

  match session.view {
    :menu(:top) | :over_limit => :menu(:top)
    :menu(spot) => :offer_to_resume(spot.resumed())
    :offer_to_resume(spot) => :offer_to_resume(spot)
    :receipt(number) | :last_purchase(number) => {
      if @ledger.is_pending(number) { :receipt(number) } else { :last_purchase(number) }
    }
  }
}

pub fn State.press(edit self, phone: Str, press: Keypress, context: Context) -> Answer {
  claim @is_showing(phone, result)

  // A key that's late, or for any screen but the phone's latest, changes nothing.
  claim if (old self).page_answered(phone, press, context) is none { identical(self, old self) }

  // Otherwise it does what that page said, whatever the menu is now.
  claim if (old self).page_answered(phone, press, context) is some(page) {
    match page.response_to(press.key, phone) {
      none =>
        (old @sessions).row(phone) is some(was) and @has_shown(phone, was.view, result, context)
      some(:go(spot)) => @has_shown(phone, :menu(spot), result, context)
      some(:speak(language)) =>
        @languages.row(phone) == language and @has_shown(phone, :menu(:top), result, context)
      some(:buy(offer))
        if (old @ledger).is_over_limit(phone, offer, context.limits.gift_limit, context.now) =>
          identical(@ledger, old @ledger) and @has_shown(phone, :over_limit, result, context)
      some(:buy(offer)) => {
        @ledger.purchases.row(press.screen) is some(made)
          and made.offer == offer
          and made.phone == phone
          and @has_shown(phone, :receipt(press.screen), result, context)
      }
    }
  }

  // No key takes anyone's gifts of the last 24 hours above the limit, or further above it.
  claim every payer: Text {
    had_given = (old @ledger).given_since(payer, context.now - 24h)
    @ledger.given_since(payer, context.now - 24h) <= max(had_given, context.limits.gift_limit.units)
  }

  // It leaves other phones alone.
  claim @sessions.differs_only_at(old @sessions, phone)
    and @languages.differs_only_at(old @languages, phone)

  // Only the key for Buy or Send buys anything.
  claim identical(@ledger, old @ledger)
    or ((old self).page_answered(phone, press, context) is some(page)
      and page.action_for(press.key) is some(:buy(_)))

  session = @sessions.get(phone) else return :expired
  if press.screen != session.screen {
    return if session.last_press == press { session.answer(context) } else { :stale }
  }

  if session.view is :receipt(_) { return :stale }
  if not session.is_live(context) { return :expired }

  view: View = match session.page.response_to(press.key, phone) {
    none => session.view
    some(:go(spot)) => :menu(spot)
    some(:speak(language)) => {
      @languages.put(phone, language)
      :menu(:top)
    }
    some(:buy(offer))
      if @ledger.is_over_limit(phone, offer, context.limits.gift_limit, context.now) => :over_limit
    some(:buy(offer)) => {
      @ledger.add(session.screen, phone, offer, context.now)
      :receipt(session.screen)
    }
  }

  @show(phone, view, session.calls, press, context)
}

fn State.show(
  edit self,
  phone: Str,
  view: View,
  calls: [Text],
  last_press: Keypress?,
  context: Context,
) -> Answer {
  language = @language(phone, context.menu)
  page = @draw(view, language, context.menu)
  place: View = if view is :menu(spot) {
    :menu(context.menu.place_of(language, spot))
  } else {
    view
  }

  @last_screen += 1
  session = Session {
    calls,
    last_press,
    screen: @last_screen,
    view: place,
    page,
    shown_at: context.now,
  }

  @sessions.put(phone, session)
  session.answer(context)
}

pub fn State.draw(self, view: View, language: Language, current: Menu) -> Page {
  match view {
    :menu(spot) => current.page_to_show(language, spot)
    :offer_to_resume(spot) => messages.offer_to_resume(language, spot)
    :over_limit => messages.over_limit(language)
    :last_purchase(number) => {
      purchase = @ledger.purchases.get(number) else return current.page_to_show(language, :top)
      messages.last_purchase(language, purchase)
    }
    :receipt(number) => {
      purchase = @ledger.purchases.get(number) else return messages.expired(language)
      messages.receipt(language, purchase)
    }
  }
}

// Forgets a batch of the sessions that haven't been active since before `time`. Returns whether it
// forgot any.
pub fn State.forget_sessions(edit self, time: Moment, batch: Size = ledger.sweep_batch) -> Bool {
  // It never forgets one that's newer, or whose purchase is in progress.
  claim every phone: Text {
    if (old @sessions).row(phone) is some(was) and (old self).is_recent(was, time) {
      @sessions.row(phone) == was
    }
  }

  // Those that are kept don't count toward the batch, or they could hide all that come after them.
  var silent = List<Text>()
  for row in @sessions.all_by(it => it.shown_at).before(time) {
    invariant every found in silent {
      @sessions.row(found) is some(was) and not @is_recent(was, time)
    }

    if silent.size == batch { break }
    phone = row.key()
    session = @sessions.get(phone) else continue
    if not @was_active_after(session, time) { silent.push(phone) }
  }

  for phone in silent {
    invariant every other: Text {
      if not silent.has(other) { @sessions.row(other) == (old @sessions).row(other) }
    }

    @sessions.remove(phone)
  }

  not silent.is_empty()
}
