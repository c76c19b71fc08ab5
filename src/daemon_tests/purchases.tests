// A purchase is made once, through repeats, races, queues and power cuts.
import exec { Script }
import sim
import tasks
import server/scenarios { main_host, wait }
import ../ledger
import ../protocol
import ../test_menus { buy_helper, sample }
import ./gateway {
  abebe, ask_for_each, dial, dial_many, follow, list_unconfirmed, number_of, press,
}
import ./machine { Exit, cut_power_and_restart, set_helper, with_daemon }

with scenarios

test "a customer reads and buys in Amharic, which is the sample's default" {
  with_daemon(sample, () => {
    offered = follow(dial("a"), "1 9 1")
    expect offered.stdout == "continue 4 ucs2\nሳምንታዊ 1GB\nዋጋ 60 ብር\n1. ግዛ\n0. ተመለስ\n"
    expect follow(offered, "1").stdout == "end - ucs2\nሳምንታዊ 1GB\nግዢው ተሳክቷል።\n"
    expect Exec.calls.size == 1 and Exec.calls[0][2..] == [abebe, "week-1gb", "60.00"]
  })
}

test "customers who each send Buy twice at once are each charged once" {
  // A simulation may hold up a save for seconds, and a reply then rightly says "In progress".
  is_prompt = each(true, false)
  if is_prompt { sim.set_max_delay(50ms) }
  with_daemon(() => {
    set_helper(buy_helper, Script { steps: [:sleep(1s)] })
    phones: List<Text> = [abebe, "251911000002"]
    screens = phones.map(phone => number_of(follow(dial("a", phone), "1 1", phone)))
    replies =
      simulate(only: [], () => tasks.map_index(4, i => press(screens[i % 2], "1", phones[i % 2])))
    if is_prompt {
      expect replies.all(reply => reply.stdout.contains("Purchase complete."))
    }

    for i, phone in phones {
      expect press(screens[i], "1", phone).stdout.contains("Purchase complete.")
    }

    expect Exec.calls.map(call => copy call[2]).sorted() == phones
  })
}

test "a Buy that races a redial is charged once" {
  with_daemon(() => {
    _ = follow(dial("a"), "1 1")
    _ = simulate(only: [], () => tasks.all(() => press(3, "1"), () => dial("b")))
    expect follow(dial("c"), "1 1").stdout.contains("Purchase complete.") and Exec.calls.size == 1
  })
}

test "whatever fails, a repeated Buy runs one helper at most, and the receipt is true" {
  // Minutes may pass while a simulated fault clears, and the session has to outlast them.
  with_daemon(flags: "--idle-timeout 1h", () => {
    set_helper(buy_helper, Script { steps: [:sleep(1s)] })
    _ = follow(dial("a"), "1 1")
    simulate(() => { _ = press(3, "1") })
    _ = press(3, "1")
    cut_power_and_restart()
    wait(70s)

    receipt = press(3, "1").stdout
    expect Exec.calls.size <= 1
    match receipt.strip_prefix("end - gsm7\nDaily 100MB\n") {
      some("Purchase complete.\n") => expect Exec.calls.size == 1
      some("Purchase failed. You were not charged.\n") => expect Exec.calls.is_empty()
      news => expect news == "Not confirmed. Check your balance.\n"
    }
  })
}

test "a purchase that a power cut interrupts is unconfirmed, and isn't run again" {
  with_daemon(() => {
    set_helper(buy_helper, Script { steps: [:sleep(20s)] })
    _ = follow(dial("a"), "1 1 1")
    cut_power_and_restart()
    wait(1m)
    expect press(3, "1").stdout.contains("Not confirmed.") and Exec.calls.size == 1
    expect list_unconfirmed() == Exec.calls[0][1..].join(" ") + "\n"
  })
}

test "a purchase that finds every helper busy for a minute fails without a charge" {
  with_daemon(flags: "--helper-timeout 10m", () => {
    set_helper(buy_helper, Script { steps: [:sleep(5m)] })
    _ = tasks.map_index(64, i => follow(dial("a", "2512{i}"), "1 1 1", "2512{i}"))
    expect follow(dial("a"), "1 1 1").stdout.contains("In progress.")
    wait(70s)
    expect dial("b").stdout.contains("You were not charged.")
    wait(5m)
    expect Exec.calls.size == 64 and Exec.calls.all(call => call[2] != abebe)
  })
}

test "a purchase that's queued at a power cut is run once, unless it's then too late" {
  with_daemon(() => {
    set_helper(buy_helper, Script { steps: [:sleep(20s)] })
    _ = tasks.map_index(64, i => follow(dial("a", "2512{i}"), "1 1 1", "2512{i}"))
    receipt = press(number_of(follow(dial("a"), "1 1")), "1")
    expect receipt.stdout.contains("In progress.")

    (outage, exit, runs) = each((30s, Exit.bought, 1), (1m, Exit.declined, 0))
    main_host().power_loss()
    wait(outage)
    main_host().start()
    wait(1m)
    expect dial("b").stdout.contains(exit.news)
    expect Exec.calls.count(call => call[2] == abebe) == runs and Exec.calls.size == 64 + runs
  })
}

test "overdue purchases are ended at the next sweep, however many there are" {
  set_time_limit(120s)
  with_daemon(() => {
    set_helper(buy_helper, Script { steps: [:sleep(1h)] })
    var shown = dial_many(2 * ledger.sweep_batch + 200, "a")
    for _ in 0..3 {
      screens = shown.map(display => display.screen else panic("the call is continuing"))
      shown = ask_for_each(screens.size, index => {
        :press(protocol.Press { phone: "2512{index}", screen: screens[index], key: "1" })
      })
    }

    expect shown.all(receipt => receipt.text.contains("In progress."))
    main_host().power_loss()
    wait(2m)
    main_host().start()
    wait(7s)
    expect dial_many(shown.size, "b").all(told => told.text.starts_with("Your last purchase:"))
  })
}
