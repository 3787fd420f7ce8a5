# A clock that jumps, a broken disk, a slow link, a cut and a crash.
nodes a b c d e
set max-offset 250ms

1s     clock e +1h         # The readings that e already has contradict it at once.
1s     send e a
1.5s   restart e           # It has lost them now, so it waits for new ones.
1.5s   local e
2s     clock e 0s          # It never issued a bad stamp, so it can rejoin.
2s     send e a

3s     break-disk b
3s     local b
3.5s   mend-disk b
3.5s   local b

4s     delay a b 300ms     # The second message overtakes the first.
4s     send a b
4.1s   delay a b 5ms
4.1s   send a b

5s     cut c
5s     send c d
5.5s   heal c d
5.5s   crash d
5.5s   request c d
