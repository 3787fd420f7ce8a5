nodes web db cache

0s     clock db -200ms     # A slow clock: db seems to answer before it's asked.
1s     request web db

2s     drift cache +100%   # A clock that runs away.
2.9s   send cache web
4s     request web cache

5s     local db            # A crash, and a clock that goes back.
5s     clock db -400ms
5s     restart db
5.1s   local db
