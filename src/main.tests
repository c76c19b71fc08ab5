// These tests run the real main on a simulated machine.
import exec { Script }
import sim
import system
import tasks
import unix
import server/scenarios {
  CommandResult, DiskFault, main_host, run_command, stored_rows, wait, write_file,
}
import ./daemon_tests/gateway {
  abebe, ask_for_each, dial, dial_keys, dial_many, follow, from_main_menu, gift_receipt, give,
  is_over_limit, list_unconfirmed, mother, number_of, press,
}
import ./daemon_tests/machine {
  Exit, cut_power_and_restart, edit_menu, helper_runs, serve_command, set_helper, with_daemon,
}
import ./ledger
import ./page { Price }
import ./protocol
import ./test_menus { buy_helper, english_sample, gift_helper, gift_menu, sample }

with scenarios

// Runs a scene on a machine that has this menu file, where the daemon hasn't been started.
pub fn with_machine(menu_text: Str, scene: fn()) {
  scenarios.run(main, autostart: false, files: [("menu.json", menu_text.bytes)], scene)
}

test "check prints a menu's screens, or its mistake" {
  with_machine(sample, () => {
    expect run_command("check --menu menu.json").stdout.contains("Welcome\n1. Internet\n2. Voice\n")

    write_file("menu.json", sample.replace("day-20min", "help"))
    expect run_command("check --menu menu.json")
      == CommandResult { exit_code: 1, stderr: "error: two items have the id help\n" }
  })
}

test "the gateway's commands print one screen each" {
  with_daemon(() => {
    expect dial("a").stdout
      == "continue 1 gsm7\nWelcome\n1. Internet\n2. Voice\n3. Help\n4. Language\n"
    expect press(1, "4").stdout == "continue 2 ucs2\nLanguage\n1. አማርኛ\n2. English\n0. Back\n"
    expect press(1, "2")
      == CommandResult { exit_code: 3, stderr: "menud: the session has moved past this request\n" }
    expect press(2, each("--help", "''", "--socket=x")).stdout
      .starts_with("continue 3 ucs2\nLanguage")
    expect dial("b", phone: "0911000001").exit_code == 2
    main_host().send_sigterm()
    expect main_host().take_service_exit_codes() == [0]
    expect dial("b").exit_code == 1
  })
}

test "a helper is told what to sell, and its exit code is the receipt" {
  with_daemon(() => {
    exit = each(Exit.all)
    set_helper(buy_helper, Script { code: exit.code })
    expect follow(dial("a"), "1 2 1").stdout == "end - gsm7\nDaily 500MB\n{exit.news}\n"
    expect Exec.calls.size == 1 and Exec.calls[0][2..] == [abebe, "day-500mb", "17.50"]
    expect list_unconfirmed().is_empty() == (exit is not :broken)
  })
}

test "a helper that's missing has charged nobody" {
  with_daemon(english_sample.replace(buy_helper, "missing"), () => {
    Exec.only_scripts = true
    expect follow(dial("a"), "1 1 1").stdout.contains("You were not charged.")
  })
}

test "a helper that can't start for want of descriptors has charged nobody" {
  with_daemon(() => {
    Exec.spawn.answer_next(:failed(:too_many))
    expect follow(dial("a"), "1 1 1").stdout.contains("You were not charged.")
    expect list_unconfirmed().is_empty()
  })
}

test "a start that fails is unconfirmed just if the helper may have run" (cause: system.FsError) {
  with_daemon(() => {
    Exec.spawn.answer_next(:failed(cause))
    may_have_run = cause is :busy | :canceled | :other  // See `stet doc exec.ExitStatus`.
    news = if may_have_run { Exit.broken.news } else { Exit.declined.news }
    expect follow(dial("a"), "1 1 1").stdout == "end - gsm7\nDaily 100MB\n{news}\n"
    expect list_unconfirmed().is_empty() != may_have_run
    expect Exec.spawn.calls.size == 1
  })
}

test "a helper that hangs holds nobody else up, and isn't run again" {
  with_daemon(() => {
    set_helper(buy_helper, Script { steps: [:sleep(1h)], ignores_signals: true })
    expect follow(dial("a"), "1 1 1").stdout.contains("In progress.")
    expect dial("b").stdout.contains("In progress.")
    expect dial("c", phone: "251911000002").stdout.contains("Welcome")
    wait(30s)
    expect dial("d").stdout.contains("Not confirmed.")
    expect Exec.calls.size == 1 and Exec.signals.has(:kill)
  })
}

test "a helper that outlasts the time to resume keeps the menu shut, and its result is told" {
  with_daemon(flags: "--helper-timeout 10m --resume-within 1m", () => {
    set_helper(buy_helper, Script { steps: [:sleep(5m)] })
    _ = follow(dial("a"), "1 1 1")
    wait(3m)
    if each(true, false) { expect dial("b").stdout.contains("In progress.") }
    wait(150s)
    expect dial("c").stdout.contains("Purchase complete.") and Exec.calls.size == 1
    wait(70s)
    expect stored_rows("sessions").is_empty()
  })
}

test "a shutdown lets a running helper finish" {
  with_daemon(() => {
    set_helper(buy_helper, Script { steps: [:sleep(20s)] })
    _ = follow(dial("a"), "1 1 1")
    main_host().send_sigterm()
    main_host().start()
    expect dial("b").stdout.contains("Purchase complete.") and Exec.calls.size == 1
  })
}

test "a purchase that a power cut interrupts is unconfirmed, and isn't run again" {
  with_daemon(() => {
    set_helper(buy_helper, Script { steps: [:sleep(20s)] })
    _ = follow(dial("a"), "1 1 1")
    cut_power_and_restart()
    wait(1m)
    expect press(3, "1").stdout.contains("Not confirmed.") and Exec.calls.size == 1
    expect list_unconfirmed() == Exec.calls[0][1..].join(" ") + "\n"
  })
}

test "customers who each send Buy twice at once are each charged once" {
  // A simulation may hold up a save for seconds, and a reply then rightly says "In progress".
  is_prompt = each(true, false)
  if is_prompt { sim.set_max_delay(50ms) }
  with_daemon(() => {
    set_helper(buy_helper, Script { steps: [:sleep(1s)] })
    phones: List<Text> = [abebe, "251911000002"]
    screens = phones.map(phone => number_of(follow(dial("a", phone), "1 1", phone)))
    replies =
      simulate(only: [], () => tasks.map_index(4, i => press(screens[i % 2], "1", phones[i % 2])))
    if is_prompt {
      expect replies.all(reply => reply.stdout.contains("Purchase complete."))
    }

    for i, phone in phones {
      expect press(screens[i], "1", phone).stdout.contains("Purchase complete.")
    }

    expect Exec.calls.map(call => copy call[2]).sorted() == phones
  })
}

test "a purchase that finds every helper busy for a minute fails without a charge" {
  with_daemon(flags: "--helper-timeout 10m", () => {
    set_helper(buy_helper, Script { steps: [:sleep(5m)] })
    _ = tasks.map_index(64, i => follow(dial("a", "2512{i}"), "1 1 1", "2512{i}"))
    expect follow(dial("a"), "1 1 1").stdout.contains("In progress.")
    wait(70s)
    expect dial("b").stdout.contains("You were not charged.")
    wait(5m)
    expect Exec.calls.size == 64 and Exec.calls.all(call => call[2] != abebe)
  })
}

test "a purchase that's queued at a power cut is run once, unless it's then too late" {
  with_daemon(() => {
    set_helper(buy_helper, Script { steps: [:sleep(20s)] })
    _ = tasks.map_index(64, i => follow(dial("a", "2512{i}"), "1 1 1", "2512{i}"))
    receipt = press(number_of(follow(dial("a"), "1 1")), "1")
    expect receipt.stdout.contains("In progress.")

    (outage, exit, runs) = each((30s, Exit.bought, 1), (1m, Exit.declined, 0))
    main_host().power_loss()
    wait(outage)
    main_host().start()
    wait(1m)
    expect dial("b").stdout.contains(exit.news)
    expect Exec.calls.count(call => call[2] == abebe) == runs and Exec.calls.size == 64 + runs
  })
}

test "overdue purchases are ended at the next sweep, however many there are" {
  set_time_limit(120s)
  with_daemon(() => {
    set_helper(buy_helper, Script { steps: [:sleep(1h)] })
    var shown = dial_many(2 * ledger.sweep_batch + 200, "a")
    for _ in 0..3 {
      screens = shown.map(display => display.screen else panic("the call is continuing"))
      shown = ask_for_each(screens.size, index => {
        :press(protocol.Press { phone: "2512{index}", screen: screens[index], key: "1" })
      })
    }

    expect shown.all(receipt => receipt.text.contains("In progress."))
    main_host().power_loss()
    wait(2m)
    main_host().start()
    wait(7s)
    expect dial_many(shown.size, "b").all(told => told.text.starts_with("Your last purchase:"))
  })
}

test "each bundle is sold by its own helper" {
  with_daemon(() => {
    edit_menu(`17.50, "helper": "buy-bundle"`, `17.50, "helper": "other"`)
    set_helper("other", Script {})
    _ = follow(dial("a"), "1 2 1")
    _ = follow(dial("b"), "0 1 1 1")
    expect Exec.calls.map(call => "{call[0]} {call[3]}")
      == ["/helpers/other day-500mb", "/helpers/buy-bundle day-100mb"]
  })
}

test "a customer reads and buys in Amharic, which is the sample's default" {
  with_daemon(sample, () => {
    offered = follow(dial("a"), "1 9 1")
    expect offered.stdout == "continue 4 ucs2\nሳምንታዊ 1GB\nዋጋ 60 ብር\n1. ግዛ\n0. ተመለስ\n"
    expect follow(offered, "1").stdout == "end - ucs2\nሳምንታዊ 1GB\nግዢው ተሳክቷል።\n"
    expect Exec.calls.size == 1 and Exec.calls[0][2..] == [abebe, "week-1gb", "60.00"]
  })
}

test "a Buy that races a redial is charged once" {
  with_daemon(() => {
    _ = follow(dial("a"), "1 1")
    _ = simulate(only: [], () => tasks.all(() => press(3, "1"), () => dial("b")))
    expect follow(dial("c"), "1 1").stdout.contains("Purchase complete.") and Exec.calls.size == 1
  })
}

test "whatever fails, a repeated Buy runs one helper at most, and the receipt is true" {
  // Minutes may pass while a simulated fault clears, and the session has to outlast them.
  with_daemon(flags: "--idle-timeout 1h", () => {
    set_helper(buy_helper, Script { steps: [:sleep(1s)] })
    _ = follow(dial("a"), "1 1")
    simulate(() => { _ = press(3, "1") })
    _ = press(3, "1")
    cut_power_and_restart()
    wait(70s)

    receipt = press(3, "1").stdout
    expect Exec.calls.size <= 1
    match receipt.strip_prefix("end - gsm7\nDaily 100MB\n") {
      some("Purchase complete.\n") => expect Exec.calls.size == 1
      some("Purchase failed. You were not charged.\n") => expect Exec.calls.is_empty()
      news => expect news == "Not confirmed. Check your balance.\n"
    }
  })
}

test "check refuses a character that UCS-2 lacks, and says where it is" {
  (before, place) = each(
    ("Daily 100MB", "items[0].items[0].label.en"),
    ("ድምፅ", "items[1].label.am"),
    ("Welcome", "title.en"),
    ("ለመግዛት", "items[2].text.am"),
  )

  with_machine(sample.replace(before, "Hot 🔥"), () => {
    checked = run_command("check --menu menu.json")
    expect checked.exit_code == 1 and checked.stdout.is_empty()
    expect checked.stderr.contains(place) and checked.stderr.contains("above U+FFFF")
  })
}

test "a gift is sent once, by the gift helper, and leaves its recipient's session alone" {
  with_daemon(gift_menu(), () => {
    expect from_main_menu("1").stdout
      == "continue 2 gsm7\nDaily\nPrice 5 Br\n1. Buy\n2. Gift\n0. Back\n"
    expect press(2, "2").stdout
      == "continue 3 gsm7\nDaily\nEnter the recipient's number.\n0. Back\n"
    expect press(3, each("0911000002", "+251911000002")).stdout
      == "continue 4 gsm7\nDaily\nFor 0911000002\nPrice 5 Br\n1. Send\n0. Back\n"
    for _ in 0..2 { expect press(4, "1").stdout == gift_receipt }
    cut_power_and_restart()
    expect press(4, "1").stdout == gift_receipt
    expect helper_runs() == ["/helpers/gift-bundle 251911000001 day 5.00 251911000002"]
    expect dial("a", mother).stdout == "continue 6 gsm7\nWelcome\n1. Daily 5 Br\n"
  })
}

test "the gateway can pass an empty answer, or one with a space, as a key" {
  with_daemon(gift_menu(), () => {
    expect press(number_of(from_main_menu("1 2")), each("''", "'0911 000002'")).stdout
      == "continue 4 gsm7\nDaily\nEnter a number like 09xxxxxxxx.\n0. Back\n"
  })
}

test "202 is a refusal for gifts alone, and an unconfirmed gift is listed with its recipient" {
  with_daemon(gift_menu(), () => {
    opening = "end - gsm7\nDaily\nFor 0911000002\n"
    set_helper(gift_helper, Script { code: 202 })
    expect give().stdout == "{opening}That number can't receive it. You were not charged.\n"
    set_helper(gift_helper, Script { code: 1 })
    expect give().stdout == "{opening}Not confirmed. Check your balance.\n"
    set_helper(buy_helper, Script { code: 202 })
    expect from_main_menu("1 1").stdout == "end - gsm7\nDaily\nNot confirmed. Check your balance.\n"
    expect list_unconfirmed().lines() == [
      "{Exec.calls[1][1]} 251911000001 day 5.00 251911000002",
      "{Exec.calls[2][1]} 251911000001 day 5.00",
    ]
  })
}

test "a gift's last screen leaves out a long label, and keeps the number" {
  with_daemon(gift_menu(amharic_letters: 44), () => {
    label = "ሀ".repeat(44)
    expect from_main_menu("1 2 0911000002").stdout
      == "continue 4 ucs2\n{label}\nለ 0911000002\nዋጋ 5 ብር\n1. ላክ\n0. ተመለስ\n"
    expect press(4, "1").stdout == "end - ucs2\n{label}\nለ 0911000002\nግዢው ተሳክቷል።\n"
    expect dial("b").stdout == "continue 6 ucs2\nየመጨረሻ ግዢዎ፦\nለ 0911000002\nግዢው ተሳክቷል።\n0. ዋና ማውጫ\n"
  })
}

test "check refuses a label that's too long only for a gift's screens" {
  with_machine(gift_menu(amharic_letters: 45), () => {
    checked = run_command("check --menu menu.json")
    expect checked.exit_code == 1 and checked.stderr.contains(" day ")
    write_file("menu.json", gift_menu(can_be_given: false, amharic_letters: 45))
    expect run_command("check --menu menu.json").exit_code == 0
  })
}

test "only gifts that may have been charged count toward the limit, even after a restart" {
  with_daemon(gift_menu(), flags: "--gift-limit 10", () => {
    _ = from_main_menu("1 1")
    for code in [200, 202, 0, 1] {
      set_helper(gift_helper, Script { code })
      _ = give()
    }

    expect Exec.calls.size == 5
    cut_power_and_restart()
    set_helper(gift_helper, Script { code: 0 })
    expect is_over_limit(give()) and Exec.calls.size == 5
    expect dial("b").stdout.ends_with("\nWelcome\n1. Daily 5 Br\n")
    expect from_main_menu("1 1").stdout == "end - gsm7\nDaily\nPurchase complete.\n"
    expect give("251911000003").stdout == gift_receipt
  })
}

// Lets time pass with the daemon stopped, and then gives it time to sweep.
fn skip(time: Duration) {
  main_host().send_sigterm()
  wait(time - 10s)
  main_host().start()
  wait(10s)
}

test "the limit is on any 24 hours, and not on each day" {
  with_daemon(gift_menu(), flags: "--gift-limit 10", () => {
    expect give().stdout == gift_receipt
    skip(12h)
    expect give().stdout == gift_receipt
    skip(12h - 1m)
    expect is_over_limit(give())
    skip(2m)
    expect give().stdout == gift_receipt
    skip(2m)
    expect is_over_limit(give()) and Exec.calls.size == 3
  })
}

test "the limit is written like a price, is 1000 by default, and can be reached exactly" {
  (flags, price, is_allowed): (Str, Price, Bool) = each(
    ("--gift-limit 0", 5, false),
    ("--gift-limit 0", 0, true),
    ("--gift-limit 17.5", 17.50, true),
    ("--gift-limit 17.49", 17.50, false),
    ("", 1000, true),
    ("", 1000.01, false),
  )

  with_daemon(gift_menu(price: price), flags, () => {
    expect is_over_limit(give()) != is_allowed and Exec.calls.is_empty() != is_allowed
  })
}

test "serve refuses a limit that isn't a price" {
  with_machine(gift_menu(), () => {
    refused = run_command("{serve_command} --gift-limit {each("-1", "1.005", "ten")}")
    expect refused.exit_code == 2 and refused.stderr.contains("--gift-limit")
  })
}

test "givers who each press Send twice at once, and redial, give once and stay within the limit" {
  with_daemon(gift_menu(), flags: "--gift-limit 5", () => {
    phones: List<Text> = [abebe, "251911000003"]
    screens = phones.map(phone => number_of(from_main_menu("1 2 0911000002", phone)))
    _ = simulate(only: [], () => tasks.map_index(6, i => {
      if i < 4 { press(screens[i % 2], "1", phones[i % 2]) } else { dial("b", phones[i % 2]) }
    }))

    // Whether the Send or the redial came first, this leaves each with one gift.
    wait(10s)
    for phone in phones {
      _ = give(phone)
      expect is_over_limit(give(phone))
    }

    expect helper_runs().sorted()
      == phones.map(phone => "/helpers/gift-bundle {phone} day 5.00 {mother}")
  })
}

test "two numbers that race for one screen leave a Send screen for just the one that's shown" {
  with_daemon(gift_menu(), () => {
    _ = from_main_menu("1 2")
    replies = simulate(only: [], () => tasks.map_index(2, i => press(3, "091100000{i + 2}")))
    expect replies.map(reply => reply.exit_code).sorted() == [0, 3]
    last_digit = if replies[0].exit_code == 0 { 2 } else { 3 }
    expect replies[last_digit - 2].stdout.contains("For 091100000{last_digit}\n")
    _ = press(4, "1")
    expect helper_runs() == ["/helpers/gift-bundle {abebe} day 5.00 25191100000{last_digit}"]
  })
}

test "whatever fails, a gift that may have been sent counts toward the limit" {
  with_daemon(gift_menu(), flags: "--gift-limit 5 --idle-timeout 1h", () => {
    set_helper(gift_helper, Script { steps: [:sleep(1s)] })
    _ = from_main_menu("1 2 0911000002")
    simulate(() => { _ = press(4, "1") })
    _ = press(4, "1")
    cut_power_and_restart()
    wait(70s)

    was_free = press(4, "1").stdout.contains("You were not charged.")
    expect is_over_limit(give()) != was_free
    expect Exec.calls.size <= 1
  })
}

const amharic_main_menu = "እንኳን ደህና መጡ\n1. ኢንተርኔት\n2. ድምፅ\n3. እገዛ\n4. Language\n"
const amharic_voice = "ድምፅ\n1. ዕለታዊ 20 ደቂቃ 5 ብር\n2. ሳምንታዊ 100 ደቂቃ 25 ብር\n0. ተመለስ\n"

test "a dial string opens one screen, and Back leads to the page that has its bundle" {
  with_daemon(sample, () => {
    expect dial_keys("a", "1*9*9*3").stdout
      == "continue 1 ucs2\nወርሃዊ 50GB\nዋጋ 1200 ብር\n1. ግዛ\n0. ተመለስ\n"
    expect press(1, "0").stdout.lines() == [
      "continue 2 ucs2",
      "ኢንተርኔት",
      "1. ወርሃዊ 10GB 480 ብር",
      "2. ወርሃዊ 20GB 750 ብር",
      "3. ወርሃዊ 50GB 1200 ብር",
      "0. ተመለስ",
    ]
  })
}

test "a dial string chooses a language, and a later one gives way to the purchase that was made" {
  with_daemon(sample, () => {
    expect dial_keys("a", each("4*2*2*2", "4*2*2*2*1")).stdout
      == "continue 1 gsm7\nWeekly 100 min\nPrice 25 Br\n1. Buy\n0. Back\n"
    wait(10s)
    expect Exec.calls.is_empty()
    expect press(1, "1").stdout == "end - gsm7\nWeekly 100 min\nPurchase complete.\n"
    expect dial_keys("b", "2").stdout
      == "continue 3 gsm7\nYour last purchase:\nWeekly 100 min\nPurchase complete.\n0. Main menu\n"
    expect press(3, "0").stdout
      == "continue 4 gsm7\nWelcome\n1. Internet\n2. Voice\n3. Help\n4. Language\n"
    expect helper_runs() == ["/helpers/buy-bundle {abebe} week-100min 25.00"]
  })
}

test "a dial string gives a gift's number, or is asked for it again" {
  with_daemon(sample, () => {
    expect dial_keys("a", "4*2*1*5*2*0911000002").stdout
      == "continue 1 gsm7\nMonthly 2GB\nFor 0911000002\nPrice 130 Br\n1. Send\n0. Back\n"
    expect dial_keys("b", "1*5*2*0811").stdout
      == "continue 2 gsm7\nMonthly 2GB\nEnter a number like 09xxxxxxxx.\n0. Back\n"
  })
}

test "a dial string shows the screen where it stopped, with no message" {
  with_daemon(sample, () => {
    expect dial_keys("a", each("2*7*1", "2**1", "2*0*2")).stdout
      == "continue 1 ucs2\n{amharic_voice}"
    expect dial_keys("b", each("8*2", "--help", "-1")).stdout
      == "continue 2 ucs2\n{amharic_main_menu}"
  })
}

test "a dial string replaces the place to resume at, and empty keys resume there after a restart" {
  with_daemon(sample, () => {
    second_page = "ካቆሙበት መቀጠል ይችላሉ። ለአንድ ግዢ ሁለት ጊዜ አይከፍሉም።\n0. ተመለስ\n"
    _ = dial_keys("a", "2")
    expect dial_keys("b", "3*9").stdout == "continue 2 ucs2\n{second_page}"
    cut_power_and_restart()
    expect dial_keys("c", "").stdout == "continue 3 ucs2\nካቆሙበት መቀጠል ይፈልጋሉ?\n1. ቀጥል\n0. ዋና ማውጫ\n"
    expect press(3, "1").stdout == "continue 4 ucs2\n{second_page}"
  })
}

test "a repeated dial is known by its call id, whatever its keys" {
  with_daemon(sample, () => {
    for keys in ["2", "3"] {
      expect dial_keys("a", keys).stdout == "continue 1 ucs2\n{amharic_voice}"
    }

    expect press(1, "1").stdout == "continue 2 ucs2\nዕለታዊ 20 ደቂቃ\nዋጋ 5 ብር\n1. ግዛ\n0. ተመለስ\n"
    expect dial_keys("a", "2").exit_code == 3
  })
}

test "a dial string of more than 160 bytes is malformed, and leaves the session alone" {
  with_daemon(sample, () => {
    longest = "2*0*".repeat(40)
    expect dial_keys("a", longest).stdout == "continue 1 ucs2\n{amharic_main_menu}"
    expect dial_keys("b", each("{longest}2", "፩".repeat(54))).exit_code == 2
    expect press(1, "2").stdout == "continue 2 ucs2\n{amharic_voice}"
  })
}

test "two dial strings that race leave just the later one's screen taking keys" {
  with_daemon(() => {
    shown = simulate(only: [], () => tasks.map_index(2, i => dial_keys("call-{i}", "2*{i + 1}*1")))
    expect shown[0].stdout.contains("Price 5 Br") and shown[1].stdout.contains("Price 25 Br")
    expect press(1, "1").exit_code == 3 and Exec.calls.is_empty()
    _ = press(2, "1")
    sold = if number_of(shown[0]) == 2 { "day-20min 5.00" } else { "week-100min 25.00" }
    expect helper_runs() == ["/helpers/buy-bundle {abebe} {sold}"]
  })
}

test "a Buy that races a dial string for the same bundle is charged once" {
  with_daemon(() => {
    _ = dial_keys("a", "1*1")
    (bought, dialed) =
      simulate(only: [], () => tasks.all(() => press(1, "1"), () => dial_keys("b", "1*1*1")))
    expect dialed.stdout.contains("1. Buy") == (bought.exit_code == 3)
    _ = press(2, "1")
    wait(10s)
    expect Exec.calls.size == 1
  })
}

test "whatever fails, a repeated dial string shows one screen, and its language is kept" {
  with_daemon(sample, flags: "--idle-timeout 1h", () => {
    simulate(() => { _ = dial_keys("a", "4*2*2*2*1") })
    expect dial_keys("a", "4*2*2*2*1").stdout
      == "continue 1 gsm7\nWeekly 100 min\nPrice 25 Br\n1. Buy\n0. Back\n"
    cut_power_and_restart()
    expect press(1, "0").stdout.starts_with("continue 2 gsm7\nVoice\n") and Exec.calls.is_empty()
  })
}

// Opens the Send screen for 750 Br, in English, and returns its number.
fn offer_large_gift() -> Int { number_of(dial_keys("a", "4*2*1*7*2*0911000002")) }

// Goes from "Your last purchase" to a gift of 480 Br, which is over the limit if the first counts.
fn send_second_gift(told: CommandResult) -> CommandResult {
  _ = follow(told, "0")
  follow(dial_keys("c", "1*6*2*0911000002"), "1")
}

// Presses 1, and has the disk fail from a time after that.
fn press_before_fault(screen: Int, delay: Duration, length: Duration, fault: DiskFault = :error) {
  _ = tasks.all(
    () => press(screen, "1"),
    () => {
      wait(delay)
      main_host().set_disk_fault(fault)
      wait(length)
      main_host().set_disk_fault(:ok)
    },
  )
}

test "a helper's answer is saved once a disk fault is over" {
  (exit, length) = each((Exit.no_balance, 1.5s), (Exit.bought, 1m))
  with_daemon(sample, () => {
    set_helper(gift_helper, Script { steps: [:sleep(1s)], code: exit.code })
    press_before_fault(offer_large_gift(), 900ms, length, each(DiskFault.error, DiskFault.full))
    wait(10s)

    told = dial("b")
    expect told.stdout.lines()[1..]
      == ["Your last purchase:", "Monthly 20GB", "For 0911000002", exit.news, "0. Main menu"]
    expect list_unconfirmed().is_empty() and Exec.calls.size == 1
    expect is_over_limit(send_second_gift(told)) == (exit is :bought)
    expect Exec.calls.size == if exit is :bought { 1 } else { 2 }
  })
}

// Two customers press Buy at once, and this returns 3 seconds later. Both helpers exit in this way,
// the first after 4 seconds.
fn start_two_purchases(exit: Exit, second_takes: Duration) {
  for time in [4s, second_takes] {
    Exec.register_once("/helpers/buy-bundle", Script { steps: [:sleep(time)], code: exit.code })
  }

  phones: List<Text> = [abebe, mother]
  screens = phones.map(phone => number_of(dial_keys("a", "1*1", phone)))
  _ = tasks.map_index(2, i => press(screens[i], "1", phones[i]))
}

fn expect_both_told(exit: Exit) {
  for phone in [abebe, mother] {
    expect dial("b", phone).stdout.lines()[1..]
      == ["Your last purchase:", "Daily 100MB", exit.news, "0. Main menu"]
  }

  expect Exec.calls.size == 2
}

type FaultSeconds = Int where 0 <= it <= 400

test "however long the disk fails, each answer is on it ten seconds after it works" (
  exit: Exit,
  fault_seconds: FaultSeconds,
  is_full: Bool,
  working_syncs: u8,
) {
  set_time_limit(120s)
  with_daemon(flags: "--resume-within 1h", () => {
    start_two_purchases(exit, second_takes: 6s)
    main_host().set_disk_fault(if is_full { :full } else { :error_after(working_syncs % 3) })
    wait(1s * fault_seconds)
    main_host().set_disk_fault(:ok)
    wait(10s)
    cut_power_and_restart()
    expect_both_told(exit)
  })
}

test "a daemon that's stopping still saves an answer, if the disk works before it has stopped" {
  (second_takes, length) = each((4s, 2.5s), (25s, 12s))
  with_daemon(() => {
    start_two_purchases(:bought, second_takes)
    main_host().set_disk_fault(:error)
    _ = tasks.all(
      () => main_host().send_sigterm(),
      () => {
        wait(length)
        main_host().set_disk_fault(:ok)
      },
    )

    main_host().start()
    expect_both_told(:bought)
  })
}

test "SIGTERM stops a daemon whose disk stays broken, and its purchases are then unconfirmed" {
  with_daemon(() => {
    start_two_purchases(:bought, second_takes: 6s)
    main_host().set_disk_fault(:error)
    wait(each(0s, 2m))
    signaled_at = Clock.now()
    main_host().send_sigterm()
    expect Clock.now() - signaled_at < 10s and main_host().take_service_exit_codes() == [0]

    main_host().power_loss()
    main_host().set_disk_fault(:ok)
    main_host().start()
    wait(1m)
    expect_both_told(:broken)
    expect list_unconfirmed().lines().size == 2
  })
}

// The next start of a helper fails with this error of Linux's, or with none behind it.
fn fail_next_start(failure: system.FsError, error_number: Int?) {
  Exec.spawn.answer_next(:failed(failure))
  FileInfo.take_cause.answer_next(error_number.map(number => unix.SystemError { number }))
}

test "a helper that's open for writing has charged nobody, and leaves the gift limit free" {
  with_daemon(sample, () => {
    screen = offer_large_gift()
    fail_next_start(:busy, error_number: 26)  // This is ETXTBSY.
    expect press(screen, "1").stdout
      == "end - gsm7\nMonthly 20GB\nFor 0911000002\nPurchase failed. You were not charged.\n"
    expect list_unconfirmed().is_empty()
    expect send_second_gift(dial("b")).stdout.ends_with("Purchase complete.\n")
  })
}

test "whatever error is behind a failed start, it's uncharged just if Linux refused it" {
  set_time_limit(120s)
  with_daemon(() => {
    // Each of these may also mean that the helper started, and was then killed.
    failure = each(system.FsError.busy, system.FsError.canceled, system.FsError.other)
    for number in 0..=133 {
      phone = "2512{number}"
      screen = number_of(dial_keys("a", "1*1", phone))
      fail_next_start(failure, if number == 0 { none } else { number })

      // These say that the file is open for writing, and that there can be no new process.
      was_refused =
        failure is :busy and unix.SystemError { number }.name() is some("ETXTBSY" | "EAGAIN")
      news = if was_refused { Exit.declined.news } else { Exit.broken.news }
      expect press(screen, "1", phone).stdout == "end - gsm7\nDaily 100MB\n{news}\n"
    }
  })
}
