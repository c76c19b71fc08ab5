// The limit on what one phone gives in any 24 hours.
import exec { Script }
import tasks
import server/scenarios { main_host, wait }
import ../page { Price }
import ../test_menus { english_sample, gift_helper, gift_menu }
import ./gateway {
  abebe, dial, dial_keys, follow, from_main_menu, gift_receipt, give, is_over_limit, mother,
  number_of, press,
}
import ./machine { cut_power_and_restart, helper_runs, serve_command, set_helper, with_daemon }

with scenarios

test "only gifts that may have been charged count toward the limit, even after a restart" {
  with_daemon(gift_menu(), flags: "--gift-limit 10", () => {
    _ = from_main_menu("1 1")
    for code in [200, 202, 0, 1] {
      set_helper(gift_helper, Script { code })
      _ = give()
    }

    expect Exec.calls.size == 5
    cut_power_and_restart()
    set_helper(gift_helper, Script { code: 0 })
    expect is_over_limit(give()) and Exec.calls.size == 5
    expect dial("b").stdout.ends_with("\nWelcome\n1. Daily 5 Br\n")
    expect from_main_menu("1 1").stdout == "end - gsm7\nDaily\nPurchase complete.\n"
    expect give("251911000003").stdout == gift_receipt
  })
}

// Lets time pass with the daemon stopped, and then gives it time to sweep.
fn skip(time: Duration) {
  main_host().send_sigterm()
  wait(time - 10s)
  main_host().start()
  wait(10s)
}

test "the limit is on any 24 hours, and not on each day" {
  with_daemon(gift_menu(), flags: "--gift-limit 10", () => {
    expect give().stdout == gift_receipt
    skip(12h)
    expect give().stdout == gift_receipt
    skip(12h - 1m)
    expect is_over_limit(give())
    skip(2m)
    expect give().stdout == gift_receipt
    skip(2m)
    expect is_over_limit(give()) and Exec.calls.size == 3
  })
}

test "the limit is written like a price, is 1000 by default, and can be reached exactly" {
  (flags, price, is_allowed): (Str, Price, Bool) = each(
    ("--gift-limit 0", 5, false),
    ("--gift-limit 0", 0, true),
    ("--gift-limit 17.5", 17.50, true),
    ("--gift-limit 17.49", 17.50, false),
    ("", 1000, true),
    ("", 1000.01, false),
  )

  with_daemon(gift_menu(price: price), flags, () => {
    expect is_over_limit(give()) != is_allowed and Exec.calls.is_empty() != is_allowed
  })
}

// Starting another service would bring back the first too, so this starts a plain command.
fn restart_with_limit(limit: Str) {
  main_host().send_sigterm()
  _ = main_host().start_command("{serve_command} --gift-limit {limit}")
  wait(1s)
}

test "a phone that's above a lowered limit can't send a free gift, but one that's at it can" {
  with_daemon(english_sample.replace(`"price": 480`, `"price": 0`), () => {
    _ = follow(dial_keys("a", "1*5*2*0911000002"), "1")
    _ = follow(dial("b"), "0")
    restart_with_limit("129.99")
    expect is_over_limit(follow(dial_keys("c", "1*6*2*0911000002"), "1"))
    restart_with_limit("130")
    expect follow(dial_keys("d", "1*6*2*0911000002"), "1").stdout
      == "end - gsm7\nMonthly 10GB\nFor 0911000002\nPurchase complete.\n"
    expect helper_runs() == [
      "/helpers/gift-bundle {abebe} month-2gb 130.00 {mother}",
      "/helpers/gift-bundle {abebe} month-10gb 0.00 {mother}",
    ]
  })
}

test "givers who each press Send twice at once, and redial, give once and stay within the limit" {
  with_daemon(gift_menu(), flags: "--gift-limit 5", () => {
    phones: List<Text> = [abebe, "251911000003"]
    screens = phones.map(phone => number_of(from_main_menu("1 2 0911000002", phone)))
    _ = simulate(only: [], () => tasks.map_index(6, i => {
      if i < 4 { press(screens[i % 2], "1", phones[i % 2]) } else { dial("b", phones[i % 2]) }
    }))

    // Whether the Send or the redial came first, this leaves each with one gift.
    wait(10s)
    for phone in phones {
      _ = give(phone)
      expect is_over_limit(give(phone))
    }

    expect helper_runs().sorted()
      == phones.map(phone => "/helpers/gift-bundle {phone} day 5.00 {mother}")
  })
}

test "whatever fails, a gift that may have been sent counts toward the limit" {
  with_daemon(gift_menu(), flags: "--gift-limit 5 --idle-timeout 1h", () => {
    set_helper(gift_helper, Script { steps: [:sleep(1s)] })
    _ = from_main_menu("1 2 0911000002")
    simulate(() => { _ = press(4, "1") })
    _ = press(4, "1")
    cut_power_and_restart()
    wait(70s)

    was_free = press(4, "1").stdout.contains("You were not charged.")
    expect is_over_limit(give()) != was_free
    expect Exec.calls.size <= 1
  })
}
