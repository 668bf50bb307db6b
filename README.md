# steady

A live terminal tree of chosen processes, for Linux.

    stet build
    tmp/main PID...
