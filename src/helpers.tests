test outcome_of {
  :exited(0), true    => :bought
  :exited(200), true  => :no_balance
  :exited(201), true  => :declined
  :exited(202), true  => :cannot_receive
  :exited(202), false => :unconfirmed
  :exited(203), true  => :unconfirmed
}
