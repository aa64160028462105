# Three engineers open three boards, and no two of them edit the same list.
ann: open atlas
bob: open borealis
cy: open legacy
ann: part vrm cap-10uF 6
bob: part borealis fan-header 4
cy: part legacy fan-header 1
ann: commit
bob: commit
cy: commit
