// These tests run the real main on a simulated machine.
import exec { Script }
import tasks
import server/scenarios { CommandResult, main_host, run_command, wait, write_file }
import ./daemon_tests/gateway {
  abebe, dial, dial_keys, from_main_menu, gift_receipt, give, is_over_limit, mother, number_of,
  press,
}
import ./daemon_tests/machine {
  cut_power_and_restart, helper_runs, serve_command, set_helper, with_daemon,
}
import ./page { Price }
import ./test_menus { gift_helper, gift_menu, sample }

with scenarios

// Runs a scene on a machine that has this menu file, where the daemon hasn't been started.
pub fn with_machine(menu_text: Str, scene: fn()) {
  scenarios.run(main, autostart: false, files: [("menu.json", menu_text.bytes)], scene)
}

test "check prints a menu's screens, or its mistake" {
  with_machine(sample, () => {
    expect run_command("check --menu menu.json").stdout.contains("Welcome\n1. Internet\n2. Voice\n")

    write_file("menu.json", sample.replace("day-20min", "help"))
    expect run_command("check --menu menu.json")
      == CommandResult { exit_code: 1, stderr: "error: two items have the id help\n" }
  })
}

test "the gateway's commands print one screen each" {
  with_daemon(() => {
    expect dial("a").stdout
      == "continue 1 gsm7\nWelcome\n1. Internet\n2. Voice\n3. Help\n4. Language\n"
    expect press(1, "4").stdout == "continue 2 ucs2\nLanguage\n1. አማርኛ\n2. English\n0. Back\n"
    expect press(1, "2")
      == CommandResult { exit_code: 3, stderr: "menud: the session has moved past this request\n" }
    expect press(2, each("--help", "''", "--socket=x")).stdout
      .starts_with("continue 3 ucs2\nLanguage")
    expect dial("b", phone: "0911000001").exit_code == 2
    main_host().send_sigterm()
    expect main_host().take_service_exit_codes() == [0]
    expect dial("b").exit_code == 1
  })
}

test "check refuses a character that UCS-2 lacks, and says where it is" {
  (before, place) = each(
    ("Daily 100MB", "items[0].items[0].label.en"),
    ("ድምፅ", "items[1].label.am"),
    ("Welcome", "title.en"),
    ("ለመግዛት", "items[2].text.am"),
  )

  with_machine(sample.replace(before, "Hot 🔥"), () => {
    checked = run_command("check --menu menu.json")
    expect checked.exit_code == 1 and checked.stdout.is_empty()
    expect checked.stderr.contains(place) and checked.stderr.contains("above U+FFFF")
  })
}

test "a gift is sent once, by the gift helper, and leaves its recipient's session alone" {
  with_daemon(gift_menu(), () => {
    expect from_main_menu("1").stdout
      == "continue 2 gsm7\nDaily\nPrice 5 Br\n1. Buy\n2. Gift\n0. Back\n"
    expect press(2, "2").stdout
      == "continue 3 gsm7\nDaily\nEnter the recipient's number.\n0. Back\n"
    expect press(3, each("0911000002", "+251911000002")).stdout
      == "continue 4 gsm7\nDaily\nFor 0911000002\nPrice 5 Br\n1. Send\n0. Back\n"
    for _ in 0..2 { expect press(4, "1").stdout == gift_receipt }
    cut_power_and_restart()
    expect press(4, "1").stdout == gift_receipt
    expect helper_runs() == ["/helpers/gift-bundle 251911000001 day 5.00 251911000002"]
    expect dial("a", mother).stdout == "continue 6 gsm7\nWelcome\n1. Daily 5 Br\n"
  })
}

test "the gateway can pass an empty answer, or one with a space, as a key" {
  with_daemon(gift_menu(), () => {
    expect press(number_of(from_main_menu("1 2")), each("''", "'0911 000002'")).stdout
      == "continue 4 gsm7\nDaily\nEnter a number like 09xxxxxxxx.\n0. Back\n"
  })
}

test "a gift's last screen leaves out a long label, and keeps the number" {
  with_daemon(gift_menu(amharic_letters: 44), () => {
    label = "ሀ".repeat(44)
    expect from_main_menu("1 2 0911000002").stdout
      == "continue 4 ucs2\n{label}\nለ 0911000002\nዋጋ 5 ብር\n1. ላክ\n0. ተመለስ\n"
    expect press(4, "1").stdout == "end - ucs2\n{label}\nለ 0911000002\nግዢው ተሳክቷል።\n"
    expect dial("b").stdout == "continue 6 ucs2\nየመጨረሻ ግዢዎ፦\nለ 0911000002\nግዢው ተሳክቷል።\n0. ዋና ማውጫ\n"
  })
}

test "check refuses a label that's too long only for a gift's screens" {
  with_machine(gift_menu(amharic_letters: 45), () => {
    checked = run_command("check --menu menu.json")
    expect checked.exit_code == 1 and checked.stderr.contains(" day ")
    write_file("menu.json", gift_menu(can_be_given: false, amharic_letters: 45))
    expect run_command("check --menu menu.json").exit_code == 0
  })
}

test "only gifts that may have been charged count toward the limit, even after a restart" {
  with_daemon(gift_menu(), flags: "--gift-limit 10", () => {
    _ = from_main_menu("1 1")
    for code in [200, 202, 0, 1] {
      set_helper(gift_helper, Script { code })
      _ = give()
    }

    expect Exec.calls.size == 5
    cut_power_and_restart()
    set_helper(gift_helper, Script { code: 0 })
    expect is_over_limit(give()) and Exec.calls.size == 5
    expect dial("b").stdout.ends_with("\nWelcome\n1. Daily 5 Br\n")
    expect from_main_menu("1 1").stdout == "end - gsm7\nDaily\nPurchase complete.\n"
    expect give("251911000003").stdout == gift_receipt
  })
}

// Lets time pass with the daemon stopped, and then gives it time to sweep.
fn skip(time: Duration) {
  main_host().send_sigterm()
  wait(time - 10s)
  main_host().start()
  wait(10s)
}

test "the limit is on any 24 hours, and not on each day" {
  with_daemon(gift_menu(), flags: "--gift-limit 10", () => {
    expect give().stdout == gift_receipt
    skip(12h)
    expect give().stdout == gift_receipt
    skip(12h - 1m)
    expect is_over_limit(give())
    skip(2m)
    expect give().stdout == gift_receipt
    skip(2m)
    expect is_over_limit(give()) and Exec.calls.size == 3
  })
}

test "the limit is written like a price, is 1000 by default, and can be reached exactly" {
  (flags, price, is_allowed): (Str, Price, Bool) = each(
    ("--gift-limit 0", 5, false),
    ("--gift-limit 0", 0, true),
    ("--gift-limit 17.5", 17.50, true),
    ("--gift-limit 17.49", 17.50, false),
    ("", 1000, true),
    ("", 1000.01, false),
  )

  with_daemon(gift_menu(price: price), flags, () => {
    expect is_over_limit(give()) != is_allowed and Exec.calls.is_empty() != is_allowed
  })
}

test "serve refuses a limit that isn't a price" {
  with_machine(gift_menu(), () => {
    refused = run_command("{serve_command} --gift-limit {each("-1", "1.005", "ten")}")
    expect refused.exit_code == 2 and refused.stderr.contains("--gift-limit")
  })
}

test "givers who each press Send twice at once, and redial, give once and stay within the limit" {
  with_daemon(gift_menu(), flags: "--gift-limit 5", () => {
    phones: List<Text> = [abebe, "251911000003"]
    screens = phones.map(phone => number_of(from_main_menu("1 2 0911000002", phone)))
    _ = simulate(only: [], () => tasks.map_index(6, i => {
      if i < 4 { press(screens[i % 2], "1", phones[i % 2]) } else { dial("b", phones[i % 2]) }
    }))

    // Whether the Send or the redial came first, this leaves each with one gift.
    wait(10s)
    for phone in phones {
      _ = give(phone)
      expect is_over_limit(give(phone))
    }

    expect helper_runs().sorted()
      == phones.map(phone => "/helpers/gift-bundle {phone} day 5.00 {mother}")
  })
}

test "two numbers that race for one screen leave a Send screen for just the one that's shown" {
  with_daemon(gift_menu(), () => {
    _ = from_main_menu("1 2")
    replies = simulate(only: [], () => tasks.map_index(2, i => press(3, "091100000{i + 2}")))
    expect replies.map(reply => reply.exit_code).sorted() == [0, 3]
    last_digit = if replies[0].exit_code == 0 { 2 } else { 3 }
    expect replies[last_digit - 2].stdout.contains("For 091100000{last_digit}\n")
    _ = press(4, "1")
    expect helper_runs() == ["/helpers/gift-bundle {abebe} day 5.00 25191100000{last_digit}"]
  })
}

test "whatever fails, a gift that may have been sent counts toward the limit" {
  with_daemon(gift_menu(), flags: "--gift-limit 5 --idle-timeout 1h", () => {
    set_helper(gift_helper, Script { steps: [:sleep(1s)] })
    _ = from_main_menu("1 2 0911000002")
    simulate(() => { _ = press(4, "1") })
    _ = press(4, "1")
    cut_power_and_restart()
    wait(70s)

    was_free = press(4, "1").stdout.contains("You were not charged.")
    expect is_over_limit(give()) != was_free
    expect Exec.calls.size <= 1
  })
}

const amharic_main_menu = "እንኳን ደህና መጡ\n1. ኢንተርኔት\n2. ድምፅ\n3. እገዛ\n4. Language\n"
const amharic_voice = "ድምፅ\n1. ዕለታዊ 20 ደቂቃ 5 ብር\n2. ሳምንታዊ 100 ደቂቃ 25 ብር\n0. ተመለስ\n"

test "a dial string opens one screen, and Back leads to the page that has its bundle" {
  with_daemon(sample, () => {
    expect dial_keys("a", "1*9*9*3").stdout
      == "continue 1 ucs2\nወርሃዊ 50GB\nዋጋ 1200 ብር\n1. ግዛ\n0. ተመለስ\n"
    expect press(1, "0").stdout.lines() == [
      "continue 2 ucs2",
      "ኢንተርኔት",
      "1. ወርሃዊ 10GB 480 ብር",
      "2. ወርሃዊ 20GB 750 ብር",
      "3. ወርሃዊ 50GB 1200 ብር",
      "0. ተመለስ",
    ]
  })
}

test "a dial string chooses a language, and a later one gives way to the purchase that was made" {
  with_daemon(sample, () => {
    expect dial_keys("a", each("4*2*2*2", "4*2*2*2*1")).stdout
      == "continue 1 gsm7\nWeekly 100 min\nPrice 25 Br\n1. Buy\n0. Back\n"
    wait(10s)
    expect Exec.calls.is_empty()
    expect press(1, "1").stdout == "end - gsm7\nWeekly 100 min\nPurchase complete.\n"
    expect dial_keys("b", "2").stdout
      == "continue 3 gsm7\nYour last purchase:\nWeekly 100 min\nPurchase complete.\n0. Main menu\n"
    expect press(3, "0").stdout
      == "continue 4 gsm7\nWelcome\n1. Internet\n2. Voice\n3. Help\n4. Language\n"
    expect helper_runs() == ["/helpers/buy-bundle {abebe} week-100min 25.00"]
  })
}

test "a dial string gives a gift's number, or is asked for it again" {
  with_daemon(sample, () => {
    expect dial_keys("a", "4*2*1*5*2*0911000002").stdout
      == "continue 1 gsm7\nMonthly 2GB\nFor 0911000002\nPrice 130 Br\n1. Send\n0. Back\n"
    expect dial_keys("b", "1*5*2*0811").stdout
      == "continue 2 gsm7\nMonthly 2GB\nEnter a number like 09xxxxxxxx.\n0. Back\n"
  })
}

test "a dial string shows the screen where it stopped, with no message" {
  with_daemon(sample, () => {
    expect dial_keys("a", each("2*7*1", "2**1", "2*0*2")).stdout
      == "continue 1 ucs2\n{amharic_voice}"
    expect dial_keys("b", each("8*2", "--help", "-1")).stdout
      == "continue 2 ucs2\n{amharic_main_menu}"
  })
}

test "a dial string replaces the place to resume at, and empty keys resume there after a restart" {
  with_daemon(sample, () => {
    second_page = "ካቆሙበት መቀጠል ይችላሉ። ለአንድ ግዢ ሁለት ጊዜ አይከፍሉም።\n0. ተመለስ\n"
    _ = dial_keys("a", "2")
    expect dial_keys("b", "3*9").stdout == "continue 2 ucs2\n{second_page}"
    cut_power_and_restart()
    expect dial_keys("c", "").stdout == "continue 3 ucs2\nካቆሙበት መቀጠል ይፈልጋሉ?\n1. ቀጥል\n0. ዋና ማውጫ\n"
    expect press(3, "1").stdout == "continue 4 ucs2\n{second_page}"
  })
}

test "a repeated dial is known by its call id, whatever its keys" {
  with_daemon(sample, () => {
    for keys in ["2", "3"] {
      expect dial_keys("a", keys).stdout == "continue 1 ucs2\n{amharic_voice}"
    }

    expect press(1, "1").stdout == "continue 2 ucs2\nዕለታዊ 20 ደቂቃ\nዋጋ 5 ብር\n1. ግዛ\n0. ተመለስ\n"
    expect dial_keys("a", "2").exit_code == 3
  })
}

test "a dial string of more than 160 bytes is malformed, and leaves the session alone" {
  with_daemon(sample, () => {
    longest = "2*0*".repeat(40)
    expect dial_keys("a", longest).stdout == "continue 1 ucs2\n{amharic_main_menu}"
    expect dial_keys("b", each("{longest}2", "፩".repeat(54))).exit_code == 2
    expect press(1, "2").stdout == "continue 2 ucs2\n{amharic_voice}"
  })
}

test "two dial strings that race leave just the later one's screen taking keys" {
  with_daemon(() => {
    shown = simulate(only: [], () => tasks.map_index(2, i => dial_keys("call-{i}", "2*{i + 1}*1")))
    expect shown[0].stdout.contains("Price 5 Br") and shown[1].stdout.contains("Price 25 Br")
    expect press(1, "1").exit_code == 3 and Exec.calls.is_empty()
    _ = press(2, "1")
    sold = if number_of(shown[0]) == 2 { "day-20min 5.00" } else { "week-100min 25.00" }
    expect helper_runs() == ["/helpers/buy-bundle {abebe} {sold}"]
  })
}

test "a Buy that races a dial string for the same bundle is charged once" {
  with_daemon(() => {
    _ = dial_keys("a", "1*1")
    (bought, dialed) =
      simulate(only: [], () => tasks.all(() => press(1, "1"), () => dial_keys("b", "1*1*1")))
    expect dialed.stdout.contains("1. Buy") == (bought.exit_code == 3)
    _ = press(2, "1")
    wait(10s)
    expect Exec.calls.size == 1
  })
}

test "whatever fails, a repeated dial string shows one screen, and its language is kept" {
  with_daemon(sample, flags: "--idle-timeout 1h", () => {
    simulate(() => { _ = dial_keys("a", "4*2*2*2*1") })
    expect dial_keys("a", "4*2*2*2*1").stdout
      == "continue 1 gsm7\nWeekly 100 min\nPrice 25 Br\n1. Buy\n0. Back\n"
    cut_power_and_restart()
    expect press(1, "0").stdout.starts_with("continue 2 gsm7\nVoice\n") and Exec.calls.is_empty()
  })
}
