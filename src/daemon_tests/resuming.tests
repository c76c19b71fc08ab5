// Sessions across restarts, redials and silences.
import server/scenarios { main_host, stored_rows, wait, write_file }
import ../test_menus { gift_menu, sample, sample_with_data }
import ./gateway {
  dial, dial_keys, dial_many, follow, from_main_menu, gift_receipt, number_of, press,
}
import ./machine { cut_power_and_restart, edit_menu, helper_runs, reload, with_daemon }

with scenarios

test "a session outlasts a power cut" {
  with_daemon(() => {
    shown = follow(dial("a"), "2")
    cut_power_and_restart()
    expect press(1, "2") == shown
    expect follow(shown, "1").stdout.contains("Daily 20 min\nPrice 5 Br")
  })
}

test "a caller resumes their place after a restart, until five minutes have passed" {
  with_daemon(() => {
    reached = follow(dial("a"), each("1 9", "1 2", "3 9")).stdout.lines()[1..].join("\n")
    if each(true, false) { main_host().send_sigterm() } else { main_host().power_loss() }
    wait(4m)
    main_host().start()
    wait(45s)
    expect follow(dial("b"), "1").stdout.lines()[1..].join("\n") == reached

    main_host().power_loss()
    wait(5m)
    main_host().start()
    expect dial("c").stdout.contains("Welcome")
  })
}

test "a caller resumes in a menu that has been reloaded" {
  with_daemon(() => {
    _ = follow(dial("a"), "1 2")
    edit_menu("17.50", "19")
    expect follow(dial("b"), "1").stdout.contains("Daily 500MB\nPrice 19 Br")
  })
}

test "after Back, a list's page is resumed by its first entry, and not the one that was opened" {
  (removed, entries) = each(
    ("month-2gb", "1. ሳምንታዊ 1GB 60 ብር\n2. ሳምንታዊ 3GB 150 ብር\n3. ወርሃዊ 10GB 480 ብር"),
    ("week-1gb", "1. ዕለታዊ 100MB 5 ብር\n2. ዕለታዊ 500MB 17.50 ብር"),
  )

  with_daemon(sample, () => {
    _ = dial_keys("a", "1*9*3*0")
    reload(sample_with_data(items => items.filter(item => item.id() != removed)))
    expect follow(dial("b"), "1").stdout == "continue 3 ucs2\nኢንተርኔት\n{entries}\n9. ቀጣይ\n0. ተመለስ\n"
  })
}

test "a resumed Send screen shows the current price, and then sells what it shows" {
  with_daemon(gift_menu(), () => {
    _ = from_main_menu("1 2 0911000002")
    main_host().send_sigterm()
    write_file("menu.json", gift_menu(price: 6))
    main_host().start()
    resumed = follow(dial("b"), "1")
    expect resumed.stdout.ends_with("\nDaily\nFor 0911000002\nPrice 6 Br\n1. Send\n0. Back\n")

    asked = from_main_menu("1 2", "251911000003")
    reload(gift_menu(price: 7, can_be_given: false))
    expect follow(resumed, "1").stdout == gift_receipt
    expect follow(asked, "0911000002", "251911000003").stdout
      .ends_with("gsm7\nThat choice is no longer offered.\n0. Main menu\n")
    expect helper_runs() == ["/helpers/gift-bundle 251911000001 day 6.00 251911000002"]
  })
}

test "a screen that waits longer than the time to resume isn't forgotten" {
  with_daemon(flags: "--idle-timeout 10m --resume-within 1m", () => {
    shown = follow(dial("a"), "2")
    wait(9m)
    expect follow(shown, "1").stdout.contains("Daily 20 min\nPrice 5 Br")
  })
}

test "a silent session expires, and is later forgotten" {
  with_daemon(() => {
    timed_out = "end - gsm7\nThe session timed out. Please dial again.\n"
    _ = dial("a")
    wait(1m)
    expect press(1, "1").stdout == timed_out and stored_rows("sessions").size == 1
    wait(5m)
    expect press(1, "1").stdout == timed_out and stored_rows("sessions").is_empty()
    expect number_of(dial("a")) == 2
  })
}

test "old sessions are forgotten at the next sweep, however many there are" {
  set_time_limit(120s)
  with_daemon(flags: "--idle-timeout 1s --resume-within 1s", () => {
    _ = dial_many(3500, "a")
    wait(7s)
    expect dial_many(3500, "a").count(shown => shown.text.starts_with("Welcome")) == 3500
  })
}
