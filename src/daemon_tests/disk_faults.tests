// A helper's answer is kept while the disk fails, and saved once it works.
import exec { Script }
import tasks
import server/scenarios { DiskFault, main_host, wait }
import ../test_menus { gift_helper, sample }
import ./gateway {
  abebe, dial, dial_keys, is_over_limit, list_unconfirmed, mother, number_of, offer_large_gift,
  press, send_second_gift,
}
import ./machine { Exit, cut_power_and_restart, set_helper, with_daemon }

with scenarios

// Presses 1, and has the disk fail from a time after that.
fn press_before_fault(screen: Int, delay: Duration, length: Duration, fault: DiskFault = :error) {
  _ = tasks.all(
    () => press(screen, "1"),
    () => {
      wait(delay)
      main_host().set_disk_fault(fault)
      wait(length)
      main_host().set_disk_fault(:ok)
    },
  )
}

test "a helper's answer is saved once a disk fault is over" {
  (exit, length) = each((Exit.no_balance, 1.5s), (Exit.bought, 1m))
  with_daemon(sample, () => {
    set_helper(gift_helper, Script { steps: [:sleep(1s)], code: exit.code })
    press_before_fault(offer_large_gift(), 900ms, length, each(DiskFault.error, DiskFault.full))
    wait(10s)

    told = dial("b")
    expect told.stdout.lines()[1..]
      == ["Your last purchase:", "Monthly 20GB", "For 0911000002", exit.news, "0. Main menu"]
    expect list_unconfirmed().is_empty() and Exec.calls.size == 1
    expect is_over_limit(send_second_gift(told)) == (exit is :bought)
    expect Exec.calls.size == if exit is :bought { 1 } else { 2 }
  })
}

// Two customers press Buy at once, and this returns 3 seconds later. Both helpers exit in this way,
// the first after 4 seconds.
fn start_two_purchases(exit: Exit, second_takes: Duration) {
  for time in [4s, second_takes] {
    Exec.register_once("/helpers/buy-bundle", Script { steps: [:sleep(time)], code: exit.code })
  }

  phones: List<Text> = [abebe, mother]
  screens = phones.map(phone => number_of(dial_keys("a", "1*1", phone)))
  _ = tasks.map_index(2, i => press(screens[i], "1", phones[i]))
}

fn expect_both_told(exit: Exit) {
  for phone in [abebe, mother] {
    expect dial("b", phone).stdout.lines()[1..]
      == ["Your last purchase:", "Daily 100MB", exit.news, "0. Main menu"]
  }

  expect Exec.calls.size == 2
}

type FaultSeconds = Int where 0 <= it <= 400

test "however long the disk fails, each answer is on it ten seconds after it works" (
  exit: Exit,
  fault_seconds: FaultSeconds,
  is_full: Bool,
  working_syncs: u8,
) {
  set_time_limit(120s)
  with_daemon(flags: "--resume-within 1h", () => {
    start_two_purchases(exit, second_takes: 6s)
    main_host().set_disk_fault(if is_full { :full } else { :error_after(working_syncs % 3) })
    wait(1s * fault_seconds)
    main_host().set_disk_fault(:ok)
    wait(10s)
    cut_power_and_restart()
    expect_both_told(exit)
  })
}

test "a daemon that's stopping still saves an answer, if the disk works before it has stopped" {
  (second_takes, length) = each((4s, 2.5s), (25s, 12s))
  with_daemon(() => {
    start_two_purchases(:bought, second_takes)
    main_host().set_disk_fault(:error)
    _ = tasks.all(
      () => main_host().send_sigterm(),
      () => {
        wait(length)
        main_host().set_disk_fault(:ok)
      },
    )

    main_host().start()
    expect_both_told(:bought)
  })
}

test "SIGTERM stops a daemon whose disk stays broken, and its purchases are then unconfirmed" {
  with_daemon(() => {
    start_two_purchases(:bought, second_takes: 6s)
    main_host().set_disk_fault(:error)
    wait(each(0s, 2m))
    signaled_at = Clock.now()
    main_host().send_sigterm()
    expect Clock.now() - signaled_at < 10s and main_host().take_service_exit_codes() == [0]

    main_host().power_loss()
    main_host().set_disk_fault(:ok)
    main_host().start()
    wait(1m)
    expect_both_told(:broken)
    expect list_unconfirmed().lines().size == 2
  })
}
