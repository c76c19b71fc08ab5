// How a helper is run, and what its customer is told when it ends or can't start.
import exec { Script }
import system
import unix
import server/scenarios { main_host, stored_rows, wait }
import ../test_menus { buy_helper, english_sample, gift_helper, gift_menu, sample }
import ./gateway {
  abebe, dial, dial_keys, follow, from_main_menu, give, list_unconfirmed, number_of,
  offer_large_gift, press, send_second_gift,
}
import ./machine { Exit, edit_menu, set_helper, with_daemon }

with scenarios

test "a helper is told what to sell, and its exit code is the receipt" {
  with_daemon(() => {
    exit = each(Exit.all)
    set_helper(buy_helper, Script { code: exit.code })
    expect follow(dial("a"), "1 2 1").stdout == "end - gsm7\nDaily 500MB\n{exit.news}\n"
    expect Exec.calls.size == 1 and Exec.calls[0][2..] == [abebe, "day-500mb", "17.50"]
    expect list_unconfirmed().is_empty() == (exit is not :broken)
  })
}

test "each bundle is sold by its own helper" {
  with_daemon(() => {
    edit_menu(`17.50, "helper": "buy-bundle"`, `17.50, "helper": "other"`)
    set_helper("other", Script {})
    _ = follow(dial("a"), "1 2 1")
    _ = follow(dial("b"), "0 1 1 1")
    expect Exec.calls.map(call => "{call[0]} {call[3]}")
      == ["/helpers/other day-500mb", "/helpers/buy-bundle day-100mb"]
  })
}

test "202 is a refusal for gifts alone, and an unconfirmed gift is listed with its recipient" {
  with_daemon(gift_menu(), () => {
    opening = "end - gsm7\nDaily\nFor 0911000002\n"
    set_helper(gift_helper, Script { code: 202 })
    expect give().stdout == "{opening}That number can't receive it. You were not charged.\n"
    set_helper(gift_helper, Script { code: 1 })
    expect give().stdout == "{opening}Not confirmed. Check your balance.\n"
    set_helper(buy_helper, Script { code: 202 })
    expect from_main_menu("1 1").stdout == "end - gsm7\nDaily\nNot confirmed. Check your balance.\n"
    expect list_unconfirmed().lines() == [
      "{Exec.calls[1][1]} 251911000001 day 5.00 251911000002",
      "{Exec.calls[2][1]} 251911000001 day 5.00",
    ]
  })
}

test "a helper that hangs holds nobody else up, and isn't run again" {
  with_daemon(() => {
    set_helper(buy_helper, Script { steps: [:sleep(1h)], ignores_signals: true })
    expect follow(dial("a"), "1 1 1").stdout.contains("In progress.")
    expect dial("b").stdout.contains("In progress.")
    expect dial("c", phone: "251911000002").stdout.contains("Welcome")
    wait(30s)
    expect dial("d").stdout.contains("Not confirmed.")
    expect Exec.calls.size == 1 and Exec.signals.has(:kill)
  })
}

test "a helper that outlasts the time to resume keeps the menu shut, and its result is told" {
  with_daemon(flags: "--helper-timeout 10m --resume-within 1m", () => {
    set_helper(buy_helper, Script { steps: [:sleep(5m)] })
    _ = follow(dial("a"), "1 1 1")
    wait(3m)
    if each(true, false) { expect dial("b").stdout.contains("In progress.") }
    wait(150s)
    expect dial("c").stdout.contains("Purchase complete.") and Exec.calls.size == 1
    wait(70s)
    expect stored_rows("sessions").is_empty()
  })
}

test "a shutdown lets a running helper finish" {
  with_daemon(() => {
    set_helper(buy_helper, Script { steps: [:sleep(20s)] })
    _ = follow(dial("a"), "1 1 1")
    main_host().send_sigterm()
    main_host().start()
    expect dial("b").stdout.contains("Purchase complete.") and Exec.calls.size == 1
  })
}

test "a helper that's missing has charged nobody" {
  with_daemon(english_sample.replace(buy_helper, "missing"), () => {
    Exec.only_scripts = true
    expect follow(dial("a"), "1 1 1").stdout.contains("You were not charged.")
  })
}

test "a helper that can't start for want of descriptors has charged nobody" {
  with_daemon(() => {
    Exec.spawn.answer_next(:failed(:too_many))
    expect follow(dial("a"), "1 1 1").stdout.contains("You were not charged.")
    expect list_unconfirmed().is_empty()
  })
}

test "a start that fails is unconfirmed just if the helper may have run" (cause: system.FsError) {
  with_daemon(() => {
    Exec.spawn.answer_next(:failed(cause))
    may_have_run = cause is :busy | :canceled | :other  // See `stet doc exec.ExitStatus`.
    news = if may_have_run { Exit.broken.news } else { Exit.declined.news }
    expect follow(dial("a"), "1 1 1").stdout == "end - gsm7\nDaily 100MB\n{news}\n"
    expect list_unconfirmed().is_empty() != may_have_run
    expect Exec.spawn.calls.size == 1
  })
}

// The next start of a helper fails with this error of Linux's, or with none behind it.
fn fail_next_start(failure: system.FsError, error_number: Int?) {
  Exec.spawn.answer_next(:failed(failure))
  FileInfo.take_cause.answer_next(error_number.map(number => unix.SystemError { number }))
}

test "a helper that's open for writing has charged nobody, and leaves the gift limit free" {
  with_daemon(sample, () => {
    screen = offer_large_gift()
    fail_next_start(:busy, error_number: 26)  // This is ETXTBSY.
    expect press(screen, "1").stdout
      == "end - gsm7\nMonthly 20GB\nFor 0911000002\nPurchase failed. You were not charged.\n"
    expect list_unconfirmed().is_empty()
    expect send_second_gift(dial("b")).stdout.ends_with("Purchase complete.\n")
  })
}

test "whatever error is behind a failed start, it's uncharged just if Linux refused it" {
  set_time_limit(120s)
  with_daemon(() => {
    // Each of these may also mean that the helper started, and was then killed.
    failure = each(system.FsError.busy, system.FsError.canceled, system.FsError.other)
    for number in 0..=133 {
      phone = "2512{number}"
      screen = number_of(dial_keys("a", "1*1", phone))
      fail_next_start(failure, if number == 0 { none } else { number })

      // These say that the file is open for writing, and that there can be no new process.
      was_refused =
        failure is :busy and unix.SystemError { number }.name() is some("ETXTBSY" | "EAGAIN")
      news = if was_refused { Exit.declined.news } else { Exit.broken.news }
      expect press(screen, "1", phone).stdout == "end - gsm7\nDaily 100MB\n{news}\n"
    }
  })
}
