test outcome_of {
  :exited(0), none, true              => :bought
  :exited(200), none, true            => :no_balance
  :exited(201), none, true            => :declined
  :exited(202), none, true            => :cannot_receive
  :exited(202), none, false           => :unconfirmed
  :exited(203), none, true            => :unconfirmed
  :failed(:busy), "ETXTBSY", false    => :not_started
  :failed(:busy), "EAGAIN", false     => :not_started
  :failed(:busy), "EBUSY", false      => :unconfirmed
  :failed(:busy), none, false         => :unconfirmed
  // That error says nothing of a helper that ended in any other way.
  :failed(:canceled), "EAGAIN", false => :unconfirmed
  :exited(1), "EAGAIN", false         => :unconfirmed
}
