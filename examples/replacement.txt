nodes a b c
spares d

0s     crash b             # b is dead, but keeps its vote.
1s     retire b
2s     join d
3s     drift a +100%       # c alone couldn't have outvoted a while b was a member.
5s     local a
5s     local d
