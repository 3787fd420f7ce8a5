nodes a b c
set ceiling-lead 500ms

0s      clock b -300ms
1s      local a            # a saves a ceiling of 1.500.
1020ms  shut-down a        # With a crash here, b would refuse a's message.
1100ms  restart a
1200ms  send a b
