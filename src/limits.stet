// The options of `serve` that a request's answer depends on.
import cli
import ./page { Price }

// A purchase has to stay in the ledger for longer than its session can ask about it.
pub type Timeout = Duration where 1s <= it <= 12h

pub data Limits {
  idle_timeout: Timeout = 1m,   // how long a screen waits for a key
  resume_within: Timeout = 5m,  // how long after its last activity a session can be resumed
  gift_limit: Price = 1000,     // how many birr one phone may give in any 24 hours
}

pub Limits is cli.Cli { gift_limit as "--gift-limit BIRR" }
